// The map, through the page.
import calls { Edit }
import test_tabs { BrowserTab, browser_only, css }
import server/scenarios { kill, start, wait }
import ../share/network { Station, Volcano, observatory }
import ../share/requests { Dates }
import ./main { play }
import ./support/accounts { invited, signed_in }
import ./support/team { march, set_up }
import ./bookings { Request }
import ./sample
import ./stations
import ./volcanoes

with scenarios, test_tabs

fn is_drawn(tab: BrowserTab, traffic: Str, links: [Str]) -> Bool {
  tab.count(css(".radio.{traffic}")) == links.size
    and links.all(name => tab.count(css(".radio.{traffic}[aria-label='{name}']")) == 1)
}

test "the map shows which links carry readings, and traces the way round a station that's off" {
  play(() => {
    crew = set_up()
    _ = crew.tor.send(crew.request("east", 1, 2))
    tab = crew.una.open_tab("/")
    expect tab.texts(css(".place.off .name")) == ["East"]
    expect is_drawn(tab, "dead", ["Summit to East", "East to Observatory"])
    tab.click("Summit: Connected")
    expect is_drawn(tab, "traced", ["Summit to West", "West to Observatory"])
    expect is_drawn(tab, "working", ["Farm to Observatory"])
  })
}

test "trying a station off names the sensors that would go silent, and saves nothing" {
  play(() => {
    crew = set_up()
    _ = crew.tor.send(crew.request("east", 3, 4))
    tab = crew.una.open_tab("/")
    expect tab.texts(css(".figure")) == ["3 of 3, needs 2", "1 of 1, needs 1"]
    expect tab.texts(css(".strip .state"))[..5] == ["All on", "All on", "1 off", "1 off", "All on"]
    tab.click("3 Mar: 1 off")
    expect tab.is_visible("Wednesday 3 March 2027")
      and tab.is_visible("Every volcano has enough sensors")
    expect tab.texts(css(".silent span")) == ["K3 Seismometer at East"]
    expect tab.texts(css(".switched-off li")) == ["East, 3–4 Mar Confirmed"]

    tab.click("West: Connected")
    tab.click("Show it switched off")
    expect tab.is_visible("Too few sensors at Katla") and tab.is_visible("Summit: Cut off")
    expect tab.texts(css(".figure")) == ["0 of 3, needs 2", "1 of 1, needs 1"]
    expect tab.texts(css(".silent strong")) == ["K1", "K2", "K3"]
    expect tab.texts(css(".silent small"))[1..]
      == ["Katla · East and West are off", "Katla · East is off"]
    expect crew.plan().bookings.size == 1
  })
}

test "an overdue station is off on every later date until it's restored, and the past is kept" {
  play(() => {
    crew = set_up()
    id = crew.tor.send(crew.request("east", 1, 1))
    wait(24h)
    tab = crew.una.open_tab("/")
    tab.type("Date", "2099-01-01")
    expect tab.is_visible("Thursday 1 January 2099") and tab.is_visible("East: Switched off")
    crew.tor.send(Server.bookings.report_restored(id, crew.seen(id)))
    wait(3s)
    expect tab.is_visible("East: Connected")
    tab.click("Today")
    expect tab.is_visible("East: Connected")
    tab.click("Previous day")
    expect tab.is_visible("East: Switched off")
  })
}

test "a day months ago still shows what was off, and so do the days around it" {
  play(() => {
    crew = set_up()
    id = crew.tor.send(crew.request("east", 1, 1))
    crew.tor.send(Server.bookings.report_restored(id, crew.seen(id)))
    kill()
    wait(24h * 70)
    start([])
    tab = signed_in("una").open_tab("/?date=2027-03-14")
    tab.click("1 Mar: 1 off")
    expect tab.texts(css(".switched-off li")) == ["East, 1 Mar Restored"]
  })
}

test "the map can be drawn at either end of the calendar" {
  play(() => {
    tab = set_up().una.open_tab("/?date={each("0000-01-01", "9999-12-31")}")
    expect tab.is_visible("East: Connected") and tab.count(css(".strip button")) > 0
  })
}

test "a new server offers the sample only to a duty scientist" {
  play(() => {
    expect not invited("tor").0.open_tab("/").is_visible("Load a made-up sample")
    tab = invited("sif", :scientist).0.open_tab("/")
    tab.click("Load a made-up sample")
    tab.click("Háfell: Connected")
    expect tab.texts(css(".route")) == ["Háfell → Heimaey → Bláfjöll → Observatory"]
    tab.click("Vaðalda: Connected")
    tab.click("Show it switched off")
    expect tab.texts(css(".short_volcano .name")) == ["Askja"]
  })
}

test "in a small window, a station can be tapped or clicked and no screen is too wide" {
  set_time_limit(2m)
  browser_only()
  play(() => {
    tab = invited("sif", :scientist).0.open_tab("/")
    tab.resize(390, 800)
    tab.click("Load a made-up sample")
    tab.tap(css("[aria-label='Bláfell: Connected'] .shape"))
    expect tab.texts(css(".route")) == ["Bláfell → Skálafell → Observatory"]
    tab.point_at(css("[aria-label='Svartárkot: Connected'] .shape"), 8.0, 8.0)
    tab.pointer_down()
    tab.pointer_up()
    expect tab.texts(css(".station-card h2")) == ["Svartárkot"]
    for address in ["/", "/calendar", "/book", "/bookings", "/failures", "/network", "/log"] {
      tab.visit(address)
      expect not tab.overflows_horizontally(css("html"))
    }

    tab.resize(770, 800)
    expect not tab.overflows_horizontally(css("html"))
  })
}

// Points at a station's marker, clear of its cross. That fails if anything is drawn over it.
fn point_at_marker(tab: BrowserTab, label: Str) {
  tab.point_at(css("[aria-label='{label}'] .shape"), 9.0, 4.0)
  tab.pointer_down()
  tab.pointer_up()
}

test "a station that's off shows, though others on the same hill are on" {
  play(() => {
    crew = set_up()  // Its stations are all in one place.
    _ = crew.tor.send(crew.request("east", 1, 2))
    tab = crew.una.open_tab("/")
    point_at_marker(tab, "East: Switched off")
    expect tab.texts(css(".station-card h2")) == ["East"]
  })
}

test "a station that's off or cut off is never covered by something that matters less" {
  set_time_limit(2m)
  play(() => {
    crew = set_up()
    (north, west) = (64.13, 21.91)  // the observatory's place
    crew.set_requirement("katla", 0)
    _ = crew.sif.send(Server.stations.add(Station { name: "Mast", north, west }))
    for day, name in ["Early", "Late"] {
      station = Station { name, north, west, reaches: [observatory] }
      station_id = crew.sif.send(Server.stations.add(station))
      dates = Dates { first: march(day + 2), last: march(day + 2) }
      _ = crew.tor.send(Server.bookings.book(Request { station_id, dates, work: "Paint" }))
    }

    _ = crew.sif.send(Server.volcanoes.add(Volcano { name: "Spare", required: 0, north, west }))
    _ = crew.sif.send(Server.volcanoes.add(Volcano { name: "Short", required: 1, north, west }))
    tab = crew.una.open_tab("/")
    for day, label in ["Mast: Cut off", "Early: Switched off", "Late: Switched off"] {
      tab.visit("/?date={march(day + 1)}")
      point_at_marker(tab, label)
      expect tab.texts(css(".station-card h2")) == [label.cut(':').0]
    }
  })
}

test "at 1280 by 800 the zoom buttons are in view, however much a notice has to say" {
  set_time_limit(3m)
  play(() => {
    sif = invited("sif", :scientist).0
    sif.send(Server.sample.load())
    var id = ""
    for week in 0..each(1, 150) {
      dates = Dates { first: march(week * 7 + 1), last: march(week * 7 + 2) }
      id = sif.send(Server.bookings.book(Request { station_id: "haf", dates, work: "Paint" }))
    }

    katla = Volcano { name: "Katla", required: 3, north: 63.63, west: 19.05 }
    _ = sif.send(Server.volcanoes.update("katla", Edit.of(katla, Volcano { ..katla, required: 5 })))
    tab = sif.open_tab("/")
    tab.resize(1280, 800)
    for address in [Text("/"), "/bookings/{id}"] {
      tab.visit(address)
      button = tab.bounding_box("Zoom in")
      expect tab.count(css(".notice.danger")) > 0 and 0.0 < button.y < 800.0 - button.height
    }
  })
}
