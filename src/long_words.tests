// Names and texts with no space to break at. These tests need a layout, so they run in Chromium.
import test_tabs { BrowserTab, css }
import server/scenarios { TestClient, wait }
import ../share/downtime { Work }
import ../share/failure { Equipment }
import ../share/network { Sensor, Station, Volcano, observatory }
import ../share/requests { Dates }
import ./allowances { Grant }
import ./bookings { Request }
import ./failures { Report }
import ./main { play }
import ./sensors
import ./stations
import ./support/accounts { invited }
import ./support/team { march, set_up_sample }
import ./volcanoes

with scenarios, test_tabs

const link =
  "See https://docs.example.com/document/d/1BxiMVs0XRA5nFMdKvBdBZjgmUUqptlbs74OgvE2upms/edit"

fn is_in_view(tab: BrowserTab, target: Str) -> Bool {
  tab.bounding_boxes(target)
    .all(it => it.x >= 0.0 and it.x + it.width <= 390.0 and it.y + it.height <= 800.0)
}

test "a link in a booking's description wraps on a phone, and leaves the bottom bar in view" {
  set_time_limit(2m)
  play(() => {
    (crew, dates) = (set_up_sample(), Dates { first: march(10), last: march(12) })
    work = Work.of(each(Text(link), "W".repeat(200))) else panic("it's short enough")
    id = crew.tor.send(Server.bookings.book(Request { station_id: "haf", dates, work }))
    tab = crew.tor.open_tab("/")
    tab.resize(390, 800)
    tab.visit("/bookings/{id}")
    expect not tab.overflows_horizontally(css("html, hgroup p"))
    expect tab.has_text(css("hgroup p"), work) and is_in_view(tab, css("hgroup p, nav a"))
  })
}

const volcano = "M".repeat(40)
const station = "W".repeat(40)
const sensor = "Æ".repeat(40)
const text = "W".repeat(200)

// Fills in everything that people type with one word, as long as it may be. Returns whoever did,
// the station's id, and that of a booking there.
fn type_long_words() -> (TestClient, Text, Text) {
  (user, _) = invited("w".repeat(60), :admin, full_name: "W".repeat(100))
  volcano_id =
    user.send(Server.volcanoes.add(Volcano { name: volcano, required: 1, north: 64.5, west: 18.0 }))
  station_id = user.send(Server.stations.add(Station {
    name: station,
    north: 64.0,
    west: 19.0,
    reaches: [observatory],
  }))

  far = user.send(Server.stations.add(Station {
    name: sensor,
    north: 65.0,
    west: 17.0,
    reaches: [station_id],
  }))

  _ = user.send(Server.sensors.add(Sensor {
    name: sensor,
    station_id: far,
    volcano_ids: [volcano_id],
  }))

  dates = Dates { first: march(2), last: march(5) }
  _ = user.send(Server.allowances.grant(Grant { volcano_id, required: 0, dates, reason: text }))
  id = user.send(Server.bookings.book(Request { station_id, dates, work: text }))
  equipment = Equipment { kind: :station, id: station_id }
  _ = user.send(Server.failures.report(Report { equipment, note: text }))
  (user, station_id, id)
}

// What holds text, apart from the calendar and the strip of days, which are meant to scroll.
const boxes = """
  html, dialog, header, form, h1, h2, p, li:not(.volcanoes li), .volcanoes strong, :has(> table),
  td, label, .notice, .card, .title span, [role=alert], [role=tooltip]
  """

test "the longest word that anyone can type fits wherever it's shown" {
  set_time_limit(3m)
  play(() => {
    (user, station_id, id) = type_long_words()
    (tab, width) = (user.open_tab("/"), each(390, 1000))
    tab.resize(width, 800)
    places: List<(Text, List<Text>)> = [
      ("/?station={station_id}", []),
      ("/?date=2027-03-02", []),
      ("/bookings", ["Filter by Technician"]),
      ("/bookings/{id}", ["Cancel booking"]),
      ("/bookings/{id}/change", []),
      ("/book?station={station_id}", []),
      ("/failures", ["Report {station} repaired"]),
      ("/failures", [css(".allowances td button")]),
      ("/failures", ["Report a failure"]),
      ("/failures", ["Allow fewer sensors"]),
      ("/network", ["Edit {volcano}", "Remove", "Remove it"]),
      ("/network?show=stations", ["Edit {station}", css("#picker")]),
      ("/network?show=sensors", ["Edit {sensor}"]),
      ("/log", []),
      ("/people", []),
      ("/calendar", []),
    ]

    for (address, clicks) in places {
      tab.visit(address)
      expect not tab.overflows_horizontally(css(boxes))
      for target in clicks {
        tab.click(target)
        expect not tab.overflows_horizontally(css(boxes))
      }
    }

    tab.resize(width, 2000)  // Scrolling to the bar would close its tooltip.
    tab.hover(css("a.bar.confirmed"))
    wait(2s)
    expect tab.has_text(css("[role=tooltip]"), text) and not tab.overflows_horizontally(css(boxes))

    // A rise names the allowance that it withdraws, and the booking that it flags.
    tab.visit("/network")
    tab.click("Edit {volcano}")
    tab.type("Working sensors needed", "2")
    expect tab.count(css("dialog li")) == 2 and not tab.overflows_horizontally(css(boxes))
    tab.click("Save")
    for address in ["/", "/bookings/{id}"] {
      tab.visit(address)
      expect tab.screen().contains("Unsafe") and not tab.overflows_horizontally(css(boxes))
    }
  })
}
