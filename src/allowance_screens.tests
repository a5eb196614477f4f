// Allowances, through the page.
import test_tabs { css }
import server/scenarios { wait }
import ./allowances
import ./main { play }
import ./support/screens { badge, cells, figure, map_on, preview }
import ./support/team { let_days_pass, set_up, set_up_sample }

with scenarios, test_tabs

test "a duty scientist grants an allowance, which a technician can only read, and withdraws it" {
  play(() => {
    crew = set_up()
    tab = crew.sif.open_tab("/failures")
    tab.click("Allow fewer sensors")
    tab.type("Which volcano", crew.ids["katla"])
    tab.type("Sensors needed", "2")
    tab.type("First day", "2027-03-08")
    tab.type("Last day", "2027-03-10")
    tab.type("Reason for it", "Mast repair")
    tab.click("Save")
    expect tab.is_visible("Katla usually needs 2, so the number has to be lower.")
    tab.type("Sensors needed", "1")
    tab.click("Save")

    other = crew.tor.open_tab("/failures")
    expect cells(other, part: ".allowances")
      == "Katla|1 sensor|8–10 Mar 2027|sif, 1 Mar 2027|Mast repair"
    expect not other.is_visible("Allow fewer sensors")
    tab.click("Withdraw Katla's allowance for 8–10 Mar 2027")
    tab.click("Withdraw it")
    wait(3s)
    expect other.is_visible("Every volcano needs its usual number.")
  })
}

test "a reason may have 200 characters, whatever their bytes, and the form refuses 201 or a blank" {
  play(() => {
    (crew, letter) = (set_up(), each("a", "ð"))
    tab = crew.sif.open_tab("/failures")
    tab.click("Allow fewer sensors")
    tab.type("Which volcano", crew.ids["katla"])
    tab.type("Sensors needed", "1")
    tab.type("Reason for it", " ")
    tab.click("Save")
    expect tab.is_visible("Give a reason.")
    tab.type("Reason for it", letter.repeat(201))
    tab.click("Save")
    expect tab.is_visible("Give a reason in up to 200 characters.")
    expect crew.plan().allowances.is_empty()
    tab.type("Reason for it", letter.repeat(200))
    tab.click("Save")
    expect cells(tab, part: ".allowances")
      == "Katla|1 sensor|1 Mar 2027|sif, 1 Mar 2027|{letter.repeat(200)}|Withdraw"
  })
}

test "an allowance is listed through its last day, and no longer" {
  play(() => {
    crew = set_up()
    _ = (
      crew.sif.send(crew.allowing("katla", 1, 1, 1)),
      crew.sif.send(crew.allowing("hekla", 0, 1, 2)),
    )
    wait(24h)
    expect cells(crew.una.open_tab("/failures"), part: ".allowances")
      == "Hekla|0 sensors|1–2 Mar 2027|sif, 1 Mar 2027|All quiet"
  })
}

test "the volcano's form warns of withdrawals only for a rise, with the bookings that rest on them" {
  play(() => {
    crew = set_up()
    for (volcano, day) in [("katla", 1), ("katla", 8), ("hekla", 5)] {
      _ = crew.sif.send(crew.allowing(volcano, 0, day, day))
    }

    _ = (crew.tor.send(crew.request("summit", 8, 8)), crew.tor.send(crew.request("farm", 5, 5)))
    tab = crew.sif.open_tab("/network")
    expect tab.texts(css("tbody .badge")) == ["0 today, by an allowance"]
    tab.click("Edit Katla")
    tab.type("Working sensors needed", each("1", "2"))
    expect tab.count(css("dialog .notice")) == 0
    tab.type("Working sensors needed", "3")
    expect tab.texts(css("dialog .notice strong"))
      == ["This will withdraw 2 allowances", "This will flag 1 booking"]
    expect tab.texts(css("dialog li"))
      == ["0 sensors for 1 Mar: All quiet", "0 sensors for 8 Mar: All quiet", "Summit, 8 Mar"]
  })
}

test "the map and the calendar mark just the days and the volcano that are under an allowance" {
  play(() => {
    crew = set_up()
    _ = crew.sif.send(crew.allowing("katla", 1, 2, 3))
    _ = crew.tor.send(crew.request("summit", 3, 3))
    tab = crew.una.open_tab("/")
    expect tab.texts(css(".strip .allowed strong")) == ["2", "3"]
    expect tab.count(css(".volcanoes .allowance")) == 0
    tab.click("3 Mar: 1 off, under an allowance")
    expect tab.texts(css(".figure")) == ["1 of 3, needs 1", "1 of 1, needs 1"]
    expect tab.texts(css(".volcanoes .allowance")) == ["Under an allowance. It usually needs 2."]
    tab.click("Calendar")
    expect tab.texts(css("a.count.allowed")) == ["3", "1"] and tab.count(css("a.count.short")) == 0
    expect tab.is_visible("Katla has 1 on 3 Mar, and needs 1, under an allowance")
    expect tab.is_visible("Katla has 3 on 4 Mar, and needs 2")
  })
}

test "an allowance lets work go on around a failure, and only on its own days" {
  play(() => {
    crew = set_up_sample()
    id = crew.tor.send(crew.request("haf", 10, 12))
    _ = crew.una.send(crew.failing(:station, "vad"))
    expect figure(map_on(crew, 1), "Askja") == "1 of 3, needs 2"
    expect badge(crew, id) == "Overlaps a shortage"
    expect crew.refusal("vad", 3, 4)
      == "Not confirmed. With or without this downtime, Askja has 1 sensor connected on 3–4 Mar, and needs 2."

    _ = crew.sif.send(crew.allowing("askja", 1, 1, 12))
    expect badge(crew, id) == "Confirmed"
    expect badge(crew, crew.tor.send(crew.request("vad", 3, 4))) == "Confirmed"
    expect crew.refusal("sva", 3, 4)
      .ends_with("Askja has 0 sensors connected on 3–4 Mar, and needs 1.")
    expect crew.refusal("mid", 12, 13)
      .ends_with("Askja has 1 sensor connected on 13 Mar, and needs 2.")
    expect badge(crew, crew.tor.send(crew.request("mid", 11, 12))) == "Confirmed"
  })
}

test "an allowance opens its days, and a rise withdraws it for good" {
  play(() => {
    crew = set_up_sample()
    _ = crew.sif.send(crew.allowing("svartsengi", 2, 8, 10))
    expect crew.refusal("rey", 2, 4).starts_with("Not confirmed.")
    expect preview(crew, "rey", 2, 4).is_visible("Use the next safe days, 8–10 Mar 2027")
    expect crew.refusal("rey", 8, 11)
      .ends_with("Svartsengi has 2 sensors connected on 11 Mar, and needs 3.")
    id = crew.tor.send(crew.request("rey", 8, 10))
    expect badge(crew, id) == "Confirmed"
    expect crew.sif.send(crew.allowing("svartsengi", 1, 10, 12)) fails e
      and e.message == "Svartsengi already has an allowance for 8–10 Mar."
    expect crew.sif.send(crew.allowing("svartsengi", 3, 20, 21)) fails e
      and e.message == "Svartsengi usually needs 3, so the number has to be lower."
    expect crew.tor.send(crew.allowing("svartsengi", 2, 20, 21)) fails e and e.kind is :forbidden

    tab = crew.sif.open_tab("/network")
    tab.click("Edit Svartsengi")
    tab.type("Working sensors needed", "4")
    expect tab.texts(css("dialog li"))
      == ["2 sensors for 8–10 Mar: All quiet", "Reykjanestá, 8–10 Mar"]
    tab.click("Save")
    expect figure(map_on(crew, 9), "Svartsengi") == "2 of 4, needs 4"
      and badge(crew, id) == "Unsafe"
    expect crew.log()[0] == "sif withdrew Svartsengi's allowance of 2 sensors for 8–10 Mar"
    crew.set_requirement("svartsengi", 3)
    expect figure(map_on(crew, 9), "Svartsengi") == "2 of 4, needs 3"
      and badge(crew, id) == "Unsafe"
    expect crew.una.open_tab("/failures").is_visible("Every volcano needs its usual number.")
  })
}

test "a withdrawal flags downtime that has begun, and past days keep the allowance" {
  play(() => {
    crew = set_up_sample()
    allowed = crew.sif.send(crew.allowing("svartsengi", 2, 1, 5))
    id = crew.tor.send(crew.request("rey", 1, 5))
    let_days_pass(2)
    crew.sif.send(Server.allowances.withdraw(allowed))
    expect badge(crew, id) == "Unsafe"
    before = map_on(crew, 2)
    expect figure(before, "Svartsengi") == "2 of 4, needs 2"
    expect before.is_visible("Every volcano has enough sensors")
    expect before.is_visible("Svartsengi: Volcano, under an allowance")
    for day in 3..=5 {
      tab = map_on(crew, day)
      expect figure(tab, "Svartsengi") == "2 of 4, needs 3"
      expect tab.is_visible("Reykjanestá: Switched off")
      expect tab.is_visible("Svartsengi: Volcano short of sensors")
    }
  })
}

test "an allowance in the middle of a shortage splits it in two, and the badge stays" {
  play(() => {
    crew = set_up_sample()
    id = crew.tor.send(crew.request("mid", 10, 12))
    crew.set_requirement("askja", 4)
    tab = crew.tor.open_tab("/bookings/{id}")
    rest = "and needs 4. It's short even with every station on."
    expect tab.texts(css("h1 .badge")) == ["Overlaps a shortage"]
    expect tab.texts(css(".shortages li")) == ["Askja has 3 sensors connected on 10–12 Mar, {rest}"]
    _ = crew.sif.send(crew.allowing("askja", 3, 11, 11))
    wait(4s)
    expect tab.texts(css("h1 .badge")) == ["Overlaps a shortage"]
    expect tab.texts(css(".shortages li"))
      == [10, 12].map(day => "Askja has 3 sensors connected on {day} Mar, {rest}")
  })
}
