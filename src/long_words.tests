// Names and texts with no space to break at. These tests need a layout, so they run in Chromium.
import test_tabs { BrowserTab, css }
import server/scenarios
import ../share/downtime { Work }
import ../share/requests { Dates }
import ./bookings { Request }
import ./main { play }
import ./team { march, set_up_sample }

with scenarios, test_tabs

const link =
  "See https://docs.example.com/document/d/1BxiMVs0XRA5nFMdKvBdBZjgmUUqptlbs74OgvE2upms/edit"

fn is_in_view(tab: BrowserTab, target: Str) -> Bool {
  tab.bounding_boxes(target)
    .all(it => it.x >= 0.0 and it.x + it.width <= 390.0 and it.y + it.height <= 800.0)
}

test "a link in a booking's description wraps on a phone, and leaves the bottom bar in view" {
  set_time_limit(2m)
  play(() => {
    (crew, dates) = (set_up_sample(), Dates { first: march(10), last: march(12) })
    work = Work.of(each(Text(link), "W".repeat(200))) else panic("it's short enough")
    id = crew.tor.send(Server.bookings.book(Request { station_id: "haf", dates, work }))
    tab = crew.tor.open_tab("/")
    tab.resize(390, 800)
    tab.visit("/bookings/{id}")
    expect not tab.overflows_horizontally(css("html, hgroup p"))
    expect tab.has_text(css("hgroup p"), work) and is_in_view(tab, css("hgroup p, nav a"))
  })
}
