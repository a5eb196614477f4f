// Failures, through the page.
import calls { Edit, Seen }
import test_tabs { BrowserTab, css, role }
import server/scenarios { wait }
import ../share/network { Sensor }
import ./bookings
import ./failures
import ./main { play }
import ./sensors
import ./support/accounts { signed_in }
import ./support/screens { badge, cells, figure, map_on, preview, silent }
import ./support/team { Team, let_days_pass, set_up, set_up_sample }

with scenarios, test_tabs

fn fill_in(tab: BrowserTab, crew: Team, kind: Str, id: Str) {
  tab.click("Report a failure")
  tab.type(role(:field, "What has failed"), kind)
  tab.type("Which one", crew.ids[id])
  tab.type("What's wrong", "No signal")
}

test "one technician reports a failure, and another sees who, when and why, and closes it" {
  play(() => {
    crew = set_up()
    tab = crew.una.open_tab("/")
    tab.click("Failures")
    expect tab.is_visible("Nothing has failed.")
    fill_in(tab, crew, "sensor", "k1")
    tab.click("Save")
    tab.close()
    wait(24h)
    _ = crew.sif.send(crew.failing(:station, "east"))
    other = crew.tor.open_tab("/failures")
    east = "East|Station|2 Mar 2027|sif|Iced up|Report repaired"
    expect cells(other, part: ".failures")
      == "K1|Sensor|1 Mar 2027|una|No signal|Report repaired|{east}"
    other.click("Report K1 repaired")
    other.click("Yes, it works")
    expect cells(other, part: ".failures") == east
  })
}

test "the slower of two people who report the same failure is told, and keeps their note" {
  play(() => {
    crew = set_up()
    tab = crew.una.open_tab("/failures")
    fill_in(tab, crew, "station", "east")
    _ = crew.tor.send(crew.failing(:station, "east"))
    wait(3s)
    tab.click("Save")
    expect tab.is_visible("East has already been reported failed.")
    expect tab.value("What's wrong") == "No signal" and crew.open_failures() == ["East"]
  })
}

test "a report needs a note, and another choice once its kind is changed" {
  play(() => {
    crew = set_up()
    tab = crew.una.open_tab("/failures")
    fill_in(tab, crew, "station", "east")
    tab.type("What's wrong", " ")
    tab.click("Save")
    expect tab.is_visible("Say what's wrong.")
    tab.type("What's wrong", "No signal")
    tab.type(role(:field, "What has failed"), "sensor")
    tab.click("Save")
    expect tab.value("Which one") == "" and crew.open_failures().is_empty()
  })
}

test "a note may have 200 characters, whatever their bytes, and the form refuses 201" {
  play(() => {
    (crew, letter) = (set_up(), each("a", "ð"))
    tab = crew.una.open_tab("/failures")
    fill_in(tab, crew, "station", "east")
    tab.type("What's wrong", letter.repeat(201))
    tab.click("Save")
    expect tab.is_visible("Say what's wrong in up to 200 characters.")
    expect crew.open_failures().is_empty()
    tab.type("What's wrong", letter.repeat(200))
    tab.click("Save")
    expect cells(tab, part: ".failures")
      == "East|Station|1 Mar 2027|una|{letter.repeat(200)}|Report repaired"
  })
}

test "the map tells failed from switched off, and says why each sensor is silent" {
  play(() => {
    crew = set_up()
    _ = crew.tor.send(crew.request("east", 2, 2))
    _ = (crew.una.send(crew.failing(:station, "west")), crew.una.send(crew.failing(:sensor, "k1")))
    tab = crew.una.open_tab("/")
    expect tab.texts(css(".strip .state"))[..3] == ["2 failed", "Short", "2 failed"]
    expect tab.is_visible("West: Failed") and tab.texts(css(".figure"))[0] == "2 of 3, needs 2"
    expect tab.texts(css("ul.failed span")) == ["West since 1 Mar", "K1 since 1 Mar"]
    tab.press_in("Summit: Connected, 1 sensor failed", "enter")
    expect tab.is_visible("Sensors: K1 (failed), K2")
    tab.click("2 Mar: Short")
    expect tab.is_visible("West: Failed") and tab.is_visible("East: Switched off")
    expect tab.texts(css(".silent small"))
      == ["Katla · It has failed", "Katla · East is off · West has failed", "Katla · East is off"]

    tab.click(css(".attention a"))
    expect tab.texts(css(".shortages li")) == [
      "Katla has 0 sensors connected on 2 Mar, and needs 2. Off then: East. Failed: West and K1.",
    ]
  })
}

test "a station that's both failed and switched off says so, and so does its booking" {
  play(() => {
    crew = set_up()
    _ = (crew.una.send(crew.failing(:station, "east")), crew.tor.send(crew.request("east", 1, 1)))
    tab = crew.tor.open_tab("/?station={crew.ids["east"]}")
    expect tab.is_visible("East: Failed") and tab.is_visible("1 Mar: 1 off, 1 failed")
    expect tab.texts(css(".route")) == ["Failed and switched off on this day."]
    tab.click("East, 1 Mar Switched off")
    expect tab.screen().contains("East has failed, and stays off until it's")
  })
}

test "a failure of over a year names both years, on the map and in the calendar" {
  play(() => {
    crew = set_up_sample()
    id = crew.tor.send(crew.failing(:sensor, "god1"))
    wait(24h * 370)
    signed_in("tor").send(Server.failures.report_repaired(id))
    wait(24h * each(1, 365))  // to 2028, or to 2029
    tab = signed_in("tor").open_tab("/?date=2027-09-01")
    expect tab.texts(css("ul.failed span")) == ["GOD1 on 1 Mar 2027 – 5 Mar 2028"]
    tab.visit("/calendar?date=2027-09-01")
    expect tab.attribute("GOD1: Failed on 1 Mar 2027 – 5 Mar 2028", "data-tip")
      == "Failed on 1 Mar 2027 – 5 Mar 2028 · Iced up"
  })
}

test "a second failed sensor makes a booking unsafe, until it's repaired" {
  play(() => {
    crew = set_up_sample()
    id = crew.tor.send(crew.request("haf", 10, 12))
    _ = crew.una.send(crew.failing(:sensor, "god1"))
    today = map_on(crew, 1)
    expect figure(today, "Katla") == "4 of 5, needs 3" and silent(today) == ["GOD1"]
    expect badge(crew, id) == "Confirmed"
    expect crew.tor.send(crew.failing(:sensor, "god1")) fails e
      and e.message == "GOD1 has already been reported failed."

    second = crew.una.send(crew.failing(:sensor, "god2"))
    expect figure(map_on(crew, 1), "Katla") == "3 of 5, needs 3"
    for day in 10..=12 {
      expect figure(map_on(crew, day), "Katla") == "2 of 5, needs 3"
    }

    expect badge(crew, id) == "Unsafe"
    crew.tor.send(Server.failures.report_repaired(second))
    expect badge(crew, id) == "Confirmed"
  })
}

test "a failed relay stops downtime on the other way round, until it's repaired" {
  play(() => {
    crew = set_up_sample()
    id = crew.una.send(crew.failing(:station, "hei"))
    expect silent(map_on(crew, 1)) == ["HAF1"]
    next_year = crew.una.open_tab("/?date=2028-03-01")
    expect silent(next_year) == ["HAF1"]
    shortage = "Katla has 1 sensor connected on 5–6 Mar, and needs 3."
    expect crew.refusal("hvo", 5, 6) == "Not confirmed. With this downtime, {shortage}"
    expect preview(crew, "hvo", 5, 6).texts(css(".shortages li"))
      == ["{shortage} Off then: Hvolsfjall. Failed: Heimaey."]
    crew.una.send(Server.failures.report_repaired(id))
    expect badge(crew, crew.tor.send(crew.request("hvo", 5, 6))) == "Confirmed"
  })
}

test "restoring doesn't end a failure, and past days show it after its repair" {
  play(() => {
    crew = set_up_sample()
    failure = crew.una.send(crew.failing(:station, "haf"))
    id = crew.tor.send(crew.request("haf", 2, 3))
    expect badge(crew, id) == "Confirmed"
    let_days_pass(1)
    crew.tor.send(Server.bookings.report_restored(id, crew.seen(id)))
    tab = map_on(crew, 2)
    expect badge(crew, id) == "Restored"
      and tab.is_visible("Háfell: Failed")
      and silent(tab) == ["HAF1"]
    tab.close()

    let_days_pass(2)
    crew.tor.send(Server.failures.report_repaired(failure))
    repaired = map_on(crew, 4)
    expect repaired.is_visible("Háfell: Connected") and silent(repaired).is_empty()
    repaired.close()

    let_days_pass(1)
    for day in 0..=5 {
      expect map_on(crew, day)
        .is_visible("Háfell: {if 1 <= day <= 4 { "Failed" } else { "Connected" }}")
    }
  })
}

test "a station doesn't block its failed sensor, which a rename keeps and a removal closes" {
  play(() => {
    crew = set_up_sample()
    id = crew.tor.send(crew.request("sva", 10, 12))
    for sensor in ["sva1", "vad1"] { _ = crew.una.send(crew.failing(:sensor, sensor)) }
    expect figure(map_on(crew, 1), "Askja") == "1 of 3, needs 2"
    expect badge(crew, id) == "Overlaps a shortage"

    listed = crew.network().sensors
    renamed = Sensor { ..listed["vad1"], name: "VAD9" }
    _ = crew.sif.send(Server.sensors.update("vad1", Edit.of(listed["vad1"], renamed)))
    expect silent(map_on(crew, 1)) == ["SVA1", "VAD9"]
    crew.sif.send(Server.sensors.remove("sva1", Seen.of(listed["sva1"])))
    expect crew.una.open_tab("/failures").texts(css(".failures tbody tr > :first-child"))
      == ["VAD9"]
  })
}

test "each short volcano and each silent sensor has its own causes" {
  play(() => {
    crew = set_up_sample()
    id = crew.tor.send(crew.request("bur", 10, 12))
    _ = (crew.una.send(crew.failing(:station, "blf")), crew.una.send(crew.failing(:sensor, "grf1")))
    tab = crew.tor.open_tab("/bookings/{id}")
    expect tab.texts(css("h1")) == ["Búrfell Unsafe"]
    lost = "has 0 sensors connected on 10–12 Mar, and needs 2. Off then: Búrfell."
    expect tab.texts(css(".shortages li"))
      == ["Askja {lost} Failed: Bláfell.", "Grímsvötn {lost} Failed: Bláfell and GRF1."]
    for (sensor, causes) in [
      ("GRF1", "Grímsvötn · It has failed"),
      ("GRF2", "Grímsvötn · Búrfell is off · Bláfell has failed"),
      ("JOK1", "Grímsvötn · Búrfell is off"),
    ] {
      at = silent(tab).find(sensor) else panic("it isn't silent")
      expect tab.texts(css(".silent small"))[at] == causes
    }
  })
}
