// Changing a booking's station and days, through the page.
import test_tabs { BrowserTab, css }
import server/scenarios { wait }
import ./bookings
import ./main { play }
import ./support/screens { badge, cells, figure, map_on, silent }
import ./support/team { Team, march, set_up, set_up_sample }

with scenarios, test_tabs

fn change_form(crew: Team, id: Str) -> BrowserTab { crew.tor.open_tab("/bookings/{id}/change") }

fn listed(crew: Team) -> Text { cells(crew.una.open_tab("/bookings")) }

test "the booking moves to the station that's chosen, from the list or on the map" {
  play(() => {
    crew = set_up_sample()
    id = crew.tor.send(crew.request("blf", 10, 12))
    tab = change_form(crew, id)
    expect tab.value("Station") == "blf" and tab.is_visible("No sensor goes silent because of it.")
    if each(true, false) {
      tab.type("Station", "haf")
    } else {
      tab.press_in("Háfell: Connected", "enter")
    }

    expect tab.value("Station") == "haf" and tab.is_visible("It silences HAF1.")
    expect tab.is_visible("Bláfell: Connected") and tab.is_visible("Háfell: Switched off")
    tab.click("Save")
    expect tab.address() == "/bookings/{id}" and tab.texts(css("h1")) == ["Háfell Confirmed"]
    expect listed(crew) == "Háfell|10–12 Mar 2027|Confirmed|tor|New batteries"
    map = map_on(crew, 11)
    expect map.is_visible("Bláfell: Connected") and map.is_visible("Háfell: Switched off")
    expect silent(map) == ["HAF1"]
    expect crew.una.open_tab("/log").texts(css(".deed"))[0]
      == "tor moved the downtime at Bláfell to Háfell, for 10–12 Mar"
    expect badge(crew, crew.una.send(crew.request("blf", 10, 12))) == "Confirmed"
  })
}

test "an unsafe station is refused, even for fewer days" {
  play(() => {
    crew = set_up_sample()
    tab = change_form(crew, crew.tor.send(crew.request("haf", 10, 12)))
    log = crew.log()
    tab.type("Station", "rey")
    for last in [12, 11] {
      tab.type("Last day", "{march(last)}")
      expect tab.is_visible("This can't be confirmed")
      tab.click("Save")
      expect tab.is_visible(
        "Not confirmed. With this downtime, Svartsengi has 2 sensors connected on 10–{last} Mar, and needs 3."
      )
    }

    expect listed(crew) == "Háfell|10–12 Mar 2027|Confirmed|tor|New batteries" and crew.log() == log
  })
}

test "the old station doesn't count against the new one" {
  play(() => {
    crew = set_up_sample()
    tab = change_form(crew, crew.tor.send(crew.request("hvo", 5, 6)))
    expect crew.una.send(crew.request("hei", 5, 6)) fails e
      and e.message.ends_with("Katla has 1 sensor connected on 5–6 Mar, and needs 3.")
    tab.type("Station", "hei")
    expect tab.is_visible("Every volcano keeps enough sensors")
    expect tab.is_visible("It silences HAF1.")
    tab.click("Save")
    expect tab.texts(css("h1")) == ["Heimaey Confirmed"]
    expect figure(map_on(crew, 5), "Katla") == "4 of 5, needs 3"
  })
}

test "a station that's taken is refused, and station, days and work change in one go" {
  play(() => {
    crew = set_up_sample()
    unas = crew.una.send(crew.request("haf", 12, 14))
    before = crew.plan().bookings[unas]
    tab = change_form(crew, crew.tor.send(crew.request("blf", 10, 12)))
    tab.type("Station", "haf")
    expect tab.is_visible("Háfell is already booked for 12–14 Mar.")
    tab.click("Save")
    expect tab.is_visible("Not confirmed. Háfell is already booked for 12–14 Mar.")
    tab.type("First day", "2027-03-09")
    tab.type("Last day", "2027-03-11")
    tab.type("Work to be done", "New mast")
    tab.click("Save")
    expect listed(crew)
      == "Háfell|9–11 Mar 2027|Confirmed|tor|New mast|Háfell|12–14 Mar 2027|Confirmed|una|New batteries"
    expect crew.plan().bookings[unas] == before
  })
}

test "the next safe days are those of the station that's chosen" {
  play(() => {
    crew = set_up_sample()
    _ = crew.sif.send(crew.allowing("svartsengi", 2, 8, 10))
    tab = change_form(crew, crew.tor.send(crew.request("mid", 2, 4)))
    tab.type("Station", "rey")
    expect tab.is_visible("This can't be confirmed")
    tab.click("Use the next safe days, 8–10 Mar 2027")
    tab.click("Save")
    expect listed(crew) == "Reykjanestá|8–10 Mar 2027|Confirmed|tor|New batteries"
    for day in 2..=4 { expect map_on(crew, day).is_visible("Miðnes: Connected") }
  })
}

test "a duty scientist moves an unsafe booking, which stays its technician's" {
  play(() => {
    crew = set_up_sample()
    id = crew.tor.send(crew.request("haf", 10, 12))
    for sensor in ["god1", "god2"] { _ = crew.una.send(crew.failing(:sensor, sensor)) }
    expect badge(crew, id) == "Unsafe"
    expect crew.una.send(crew.moving_to(id, "mid", 10, 12)) fails e and e.kind is :forbidden
    tab = crew.sif.open_tab("/bookings/{id}/change")
    tab.type("Station", "mid")
    tab.click("Save")
    expect listed(crew) == "Miðnes|10–12 Mar 2027|Confirmed|tor|New batteries"
    map = map_on(crew, 11)
    expect figure(map, "Katla") == "3 of 5, needs 3"
    expect figure(map, "Svartsengi") == "3 of 4, needs 3"
  })
}

test "the map, the calendar, the list and the flags follow a change on screens that are open" {
  play(() => {
    crew = set_up_sample()
    id = crew.tor.send(crew.request("haf", 10, 12))
    for sensor in ["god1", "god2"] { _ = crew.una.send(crew.failing(:sensor, sensor)) }
    (map, calendar, list) =
      (map_on(crew, 11), crew.una.open_tab("/calendar"), crew.una.open_tab("/bookings"))
    expect map.is_visible("1 booking needs attention")
    expect calendar.is_visible("Háfell, 10–12 Mar: Unsafe")
    _ = crew.tor.send(crew.moving_to(id, "mid", 10, 12))
    wait(4s)
    expect map.is_visible("Háfell: Connected") and map.is_visible("Miðnes: Switched off")
    expect map.count(css(".attention")) == 0 and calendar.count(css(".attention")) == 0
    expect calendar.is_visible("Miðnes, 10–12 Mar: Confirmed")
    expect not calendar.screen().contains("Háfell, 10–12 Mar")
    expect cells(list) == "Miðnes|10–12 Mar 2027|Confirmed|tor|New batteries"
  })
}

test "a form that's open as its downtime begins says why the station has to stay" {
  play(() => {
    crew = set_up_sample()
    id = crew.tor.send(crew.request("blf", 2, 4))
    wait(14h + 57m)
    tab = change_form(crew, id)
    tab.type("Station", "haf")
    expect tab.is_visible("Every volcano keeps enough sensors")
    wait(4m)
    reason = "This downtime has begun, so its station can't change. Report it restored once it's back on, and book the other."
    expect tab.texts(css("form .notice")) == [reason]
    expect tab.is_visible("Bláfell: Switched off") and tab.is_visible("Háfell: Connected")
    tab.click("Save")
    expect tab.is_visible("Not confirmed. {reason}")
    tab.type("Station", "blf")
    tab.type("Last day", "2027-03-05")
    tab.click("Save")
    expect listed(crew) == "Bláfell|2–5 Mar 2027|Switched off|tor|New batteries"
  })
}

test "a form that's open takes in someone else's change of station, and doesn't undo it" {
  play(() => {
    crew = set_up_sample()
    id = crew.tor.send(crew.request("blf", 10, 12))
    tab = change_form(crew, id)
    tab.type("Work to be done", "New mast")
    _ = crew.sif.send(crew.moving_to(id, "haf", 10, 12))
    wait(4s)
    expect tab.value("Station") == "haf" and tab.is_visible("It silences HAF1.")
    tab.click("Save")
    expect listed(crew) == "Háfell|10–12 Mar 2027|Confirmed|tor|New batteries"
    tab.click("Save")
    expect listed(crew) == "Háfell|10–12 Mar 2027|Confirmed|tor|New mast"
  })
}

test "a station that was chosen and then left isn't saved, or offered again" {
  play(() => {
    crew = set_up_sample()
    tab = change_form(crew, crew.tor.send(crew.request("blf", 10, 12)))
    tab.type("Station", "haf")
    tab.click("Leave it as it is")
    expect tab.texts(css("h1")) == ["Bláfell Confirmed"]
    tab.click("Change")
    expect tab.value("Station") == "blf"
  })
}

test "a technician moves a booking, which doesn't get in its own way" {
  play(() => {
    crew = set_up()
    tab = crew.tor.open_tab("/bookings/{crew.tor.send(crew.request("east", 3, 5))}")
    tab.click("Change")
    tab.type("Last day", "2027-03-02")
    expect tab.is_visible("The last day can't be before the first.")
    tab.type("Last day", "2207-03-08")
    expect tab.is_visible("A booking can last at most 90 days.")
    tab.type("Last day", "2027-03-08")
    expect tab.is_visible("It silences K3.")
    tab.click("Save")
    expect tab.is_visible("3–8 Mar 2027 · tor · New batteries")
  })
}

test "the form lets a flagged booking give up days behind an overdue one, but not take any" {
  play(() => {
    crew = set_up()
    (_, id) = (crew.una.send(crew.request("east", 1, 1)), crew.tor.send(crew.request("east", 3, 6)))
    crew.set_requirement("katla", 3)
    wait(24h)
    tab = crew.tor.open_tab("/bookings/{id}/change")
    tab.type("Last day", "2027-03-07")
    expect tab.is_visible("East is overdue, and has to be reported restored first.")
    tab.type("Last day", "2027-03-04")
    expect tab.is_visible("This can be saved, but it stays flagged")
    tab.click("Save")
    expect tab.texts(css("h1")) == ["East Unsafe"]
    expect tab.is_visible("3–4 Mar 2027 · tor · New batteries")
  })
}

test "the form doesn't call a booking overdue once it has been reported restored" {
  play(() => {
    crew = set_up()
    id = crew.tor.send(crew.request("east", 1, 1))
    crew.sif.send(Server.bookings.report_restored(id, crew.seen(id)))
    wait(24h)
    expect crew.tor.open_tab("/bookings/{id}/change").texts(css("form .notice"))
      == ["This station has already been reported restored."]
  })
}

type Fate = upcoming | under_way | overdue | restored | canceled

test "a form that's left open says just what the server would, whatever becomes of its booking" {
  set_time_limit(2m)
  play(() => {
    crew = set_up()
    person = if each(true, false) { crew.tor } else { crew.una }
    fate = Fate.all[each(0..Fate.all.size)]
    day = if fate is :upcoming | :canceled { 3 } else { 1 }
    id = crew.tor.send(crew.request("east", day, day))
    saving = crew.moving(id, day, day)
    wait(14h + 57m)
    tab = person.open_tab("/bookings/{id}/change")
    match fate {
      :upcoming | :under_way => {}
      :overdue => wait(4m)
      :restored => crew.sif.send(Server.bookings.report_restored(id, crew.seen(id)))
      :canceled => crew.sif.send(Server.bookings.cancel(id, crew.seen(id)))
    }

    wait(5s)
    said = tab.texts(css("form .notice strong"))
    var answer = "Every volcano keeps enough sensors"
    _ = person.send(saving) catch e { answer = e.message }
    expect said == [answer]
  })
}
