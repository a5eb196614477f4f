// The owner's eight cases of failures and allowances, on the sample network and through the page.
import calls { Edit, Seen }
import test_tabs { css }
import server/scenarios
import ../share/network { Sensor }
import ./allowances
import ./bookings
import ./failures
import ./main { play }
import ./sensors
import ./support/screens { badge, figure, map_on, preview, silent }
import ./support/team { let_days_pass, set_up_sample }

with scenarios, test_tabs

test "case 1: a second failed sensor makes a booking unsafe, until it's repaired" {
  play(() => {
    crew = set_up_sample()
    id = crew.tor.send(crew.request("haf", 10, 12))
    _ = crew.una.send(crew.failing(:sensor, "god1"))
    today = map_on(crew, 1)
    expect figure(today, "Katla") == "4 of 5, needs 3" and silent(today) == ["GOD1"]
    expect badge(crew, id) == "Confirmed"
    expect crew.tor.send(crew.failing(:sensor, "god1")) fails e
      and e.message == "GOD1 has already been reported failed."

    second = crew.una.send(crew.failing(:sensor, "god2"))
    expect figure(map_on(crew, 1), "Katla") == "3 of 5, needs 3"
    for day in 10..=12 {
      expect figure(map_on(crew, day), "Katla") == "2 of 5, needs 3"
    }

    expect badge(crew, id) == "Unsafe"
    crew.tor.send(Server.failures.report_repaired(second))
    expect badge(crew, id) == "Confirmed"
  })
}

test "case 2: a failed relay stops downtime on the other way round, until it's repaired" {
  play(() => {
    crew = set_up_sample()
    id = crew.una.send(crew.failing(:station, "hei"))
    expect silent(map_on(crew, 1)) == ["HAF1"]
    next_year = crew.una.open_tab("/?date=2028-03-01")
    expect silent(next_year) == ["HAF1"]
    shortage = "Katla has 1 sensor connected on 5–6 Mar, and needs 3."
    expect crew.refusal("hvo", 5, 6) == "Not confirmed. With this downtime, {shortage}"
    expect preview(crew, "hvo", 5, 6).texts(css(".shortages li"))
      == ["{shortage} Off then: Hvolsfjall. Failed: Heimaey."]
    crew.una.send(Server.failures.report_repaired(id))
    expect badge(crew, crew.tor.send(crew.request("hvo", 5, 6))) == "Confirmed"
  })
}

test "case 3: an allowance lets work go on around a failure, and only on its own days" {
  play(() => {
    crew = set_up_sample()
    id = crew.tor.send(crew.request("haf", 10, 12))
    _ = crew.una.send(crew.failing(:station, "vad"))
    expect figure(map_on(crew, 1), "Askja") == "1 of 3, needs 2"
    expect badge(crew, id) == "Overlaps a shortage"
    expect crew.refusal("vad", 3, 4)
      == "Not confirmed. With or without this downtime, Askja has 1 sensor connected on 3–4 Mar, and needs 2."

    _ = crew.sif.send(crew.allowing("askja", 1, 1, 12))
    expect badge(crew, id) == "Confirmed"
    expect badge(crew, crew.tor.send(crew.request("vad", 3, 4))) == "Confirmed"
    expect crew.refusal("sva", 3, 4)
      .ends_with("Askja has 0 sensors connected on 3–4 Mar, and needs 1.")
    expect crew.refusal("mid", 12, 13)
      .ends_with("Askja has 1 sensor connected on 13 Mar, and needs 2.")
    expect badge(crew, crew.tor.send(crew.request("mid", 11, 12))) == "Confirmed"
  })
}

test "cases 4 and 5: an allowance opens its days, and a rise withdraws it for good" {
  play(() => {
    crew = set_up_sample()
    _ = crew.sif.send(crew.allowing("svartsengi", 2, 8, 10))
    expect crew.refusal("rey", 2, 4).starts_with("Not confirmed.")
    expect preview(crew, "rey", 2, 4).is_visible("Use the next safe days, 8–10 Mar 2027")
    expect crew.refusal("rey", 8, 11)
      .ends_with("Svartsengi has 2 sensors connected on 11 Mar, and needs 3.")
    id = crew.tor.send(crew.request("rey", 8, 10))
    expect badge(crew, id) == "Confirmed"
    expect crew.sif.send(crew.allowing("svartsengi", 1, 10, 12)) fails e
      and e.message == "Svartsengi already has an allowance for 8–10 Mar."
    expect crew.sif.send(crew.allowing("svartsengi", 3, 20, 21)) fails e
      and e.message == "Svartsengi usually needs 3, so the number has to be lower."
    expect crew.tor.send(crew.allowing("svartsengi", 2, 20, 21)) fails e and e.kind is :forbidden

    tab = crew.sif.open_tab("/network")
    tab.click("Edit Svartsengi")
    tab.type("Working sensors needed", "4")
    expect tab.texts(css("dialog li"))
      == ["2 sensors for 8–10 Mar: All quiet", "Reykjanestá, 8–10 Mar"]
    tab.click("Save")
    expect figure(map_on(crew, 9), "Svartsengi") == "2 of 4, needs 4"
      and badge(crew, id) == "Unsafe"
    expect crew.log()[0] == "sif withdrew Svartsengi's allowance of 2 sensors for 8–10 Mar"
    crew.set_requirement("svartsengi", 3)
    expect figure(map_on(crew, 9), "Svartsengi") == "2 of 4, needs 3"
      and badge(crew, id) == "Unsafe"
    expect crew.una.open_tab("/failures").is_visible("Every volcano needs its usual number.")
  })
}

test "case 6: a withdrawal flags downtime that has begun, and past days keep the allowance" {
  play(() => {
    crew = set_up_sample()
    allowed = crew.sif.send(crew.allowing("svartsengi", 2, 1, 5))
    id = crew.tor.send(crew.request("rey", 1, 5))
    let_days_pass(2)
    crew.sif.send(Server.allowances.withdraw(allowed))
    expect badge(crew, id) == "Unsafe"
    before = map_on(crew, 2)
    expect figure(before, "Svartsengi") == "2 of 4, needs 2"
    expect before.is_visible("Every volcano has enough sensors")
    expect before.is_visible("Svartsengi: Volcano, under an allowance")
    for day in 3..=5 {
      tab = map_on(crew, day)
      expect figure(tab, "Svartsengi") == "2 of 4, needs 3"
      expect tab.is_visible("Reykjanestá: Switched off")
      expect tab.is_visible("Svartsengi: Volcano short of sensors")
    }
  })
}

test "case 7: restoring doesn't end a failure, and past days show it after its repair" {
  play(() => {
    crew = set_up_sample()
    failure = crew.una.send(crew.failing(:station, "haf"))
    id = crew.tor.send(crew.request("haf", 2, 3))
    expect badge(crew, id) == "Confirmed"
    let_days_pass(1)
    crew.tor.send(Server.bookings.report_restored(id, crew.seen(id)))
    tab = map_on(crew, 2)
    expect badge(crew, id) == "Restored"
      and tab.is_visible("Háfell: Failed")
      and silent(tab) == ["HAF1"]
    tab.close()

    let_days_pass(2)
    crew.tor.send(Server.failures.report_repaired(failure))
    repaired = map_on(crew, 4)
    expect repaired.is_visible("Háfell: Connected") and silent(repaired).is_empty()
    repaired.close()

    let_days_pass(1)
    for day in 0..=5 {
      expect map_on(crew, day)
        .is_visible("Háfell: {if 1 <= day <= 4 { "Failed" } else { "Connected" }}")
    }
  })
}

test "case 8: a station isn't blamed for its failed sensor, which a rename keeps and a removal closes" {
  play(() => {
    crew = set_up_sample()
    id = crew.tor.send(crew.request("sva", 10, 12))
    for sensor in ["sva1", "vad1"] { _ = crew.una.send(crew.failing(:sensor, sensor)) }
    expect figure(map_on(crew, 1), "Askja") == "1 of 3, needs 2"
    expect badge(crew, id) == "Overlaps a shortage"

    listed = crew.network().sensors
    renamed = Sensor { ..listed["vad1"], name: "VAD9" }
    _ = crew.sif.send(Server.sensors.update("vad1", Edit.of(listed["vad1"], renamed)))
    expect silent(map_on(crew, 1)) == ["SVA1", "VAD9"]
    crew.sif.send(Server.sensors.remove("sva1", Seen.of(listed["sva1"])))
    expect crew.una.open_tab("/failures").texts(css(".failures tbody tr > :first-child"))
      == ["VAD9"]
  })
}
