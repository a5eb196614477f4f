// The calendar, through the page.
import test_tabs { BrowserTab, css }
import server/scenarios { wait }
import ./failures
import ./main { play }
import ./support/team { set_up }

with scenarios, test_tabs

// Katla's count on each of the 28 days.
fn katla_counts(tab: BrowserTab) -> Text { tab.texts(css("a.count"))[..28].join("") }

fn is_at(tab: BrowserTab, bar: Str, columns: Str) -> Bool {
  (tab.attribute(bar, "style") else "").replace(";", "").ends_with(": {columns}")
}

test "each booking covers its days, and lowers the counts above them" {
  play(() => {
    crew = set_up()
    _ = (crew.tor.send(crew.request("east", 6, 9)), crew.una.send(crew.request("west", 27, 33)))
    tab = crew.una.open_tab("/calendar")
    expect katla_counts(tab) == "3333322223333333333333333333"
    expect is_at(tab, "East, 6–9 Mar: Confirmed", "7 / span 4")
    expect is_at(tab, "West, 27 Mar – 2 Apr: Confirmed", "28 / span 2")
    tab.click("Next week")
    expect tab.texts(css("h1")) == ["8 Mar – 4 Apr 2027"]
    expect is_at(tab, "East, 6–9 Mar: Confirmed", "2 / span 2")
    tab.click("Only booked stations")
    expect tab.texts(css(".station .title")) == ["East", "West"]
  })
}

test "an overdue station runs to the edge, and flags the booking that counted on it" {
  play(() => {
    crew = set_up()
    _ = (crew.tor.send(crew.request("east", 2, 2)), crew.una.send(crew.request("west", 5, 6)))
    wait(48h)
    tab = crew.una.open_tab("/calendar")
    expect katla_counts(tab) == "3222002222222222222222222222"
      and tab.count(css("a.count.short")) == 2
    expect is_at(tab, "East, 2 Mar: Overdue", "3 / span 27")
    expect is_at(tab, "West, 5–6 Mar: Unsafe", "6 / span 2")
    expect tab.is_visible("2 bookings need attention")
  })
}

test "a screen that's left open over midnight shows that a station has become overdue" {
  play(() => {
    crew = set_up()
    _ = crew.tor.send(crew.request("east", 1, 1))
    wait(14h + 57m)
    tab = crew.una.open_tab("/calendar")
    expect tab.is_visible("East, 1 Mar: Switched off")
    wait(4m)
    expect tab.is_visible("East, 1 Mar: Overdue")
  })
}

test "an empty day opens the form for that station and day" {
  play(() => {
    crew = set_up()
    tab = crew.una.open_tab("/calendar")
    tab.click("Book West on 12 Mar")
    expect tab.value("Station") == crew.ids["west"] and tab.value("Last day") == "2027-03-12"
  })
}

test "an overdue booking doesn't cover a later one, whichever was booked first" {
  play(() => {
    crew = set_up()
    var spans: List<(Int, Int)> = [(1, 1), (7, 12)]
    if each(false, true) { spans.reverse() }
    for (first, last) in spans { _ = crew.tor.send(crew.request("east", first, last)) }

    wait(24h)
    tab = crew.una.open_tab("/calendar?date={each("2027-03-01", "2027-03-08")}")
    tab.point_at("East, 7–12 Mar: Confirmed", 8.0, 8.0)
    tab.pointer_down()
    tab.pointer_up()
    expect tab.texts(css("h1")) == ["East Confirmed"]
  })
}

test "each step down from full cover has its own mark, and the key has all four" {
  play(() => {
    crew = set_up()
    crew.set_requirement("katla", 0)
    for (station, first, last) in [("east", 2, 2), ("summit", 3, 4), ("east", 4, 4)] {
      _ = crew.tor.send(crew.request(station, first, last))
    }

    crew.set_requirement("katla", 1)
    tab = crew.una.open_tab("/calendar")
    for i, classes in ["spare", "spare reduced", "tight reduced", "short reduced"] {
      expect tab.attribute("Katla has {3 - i} on {i + 1} Mar, and needs 1", "class")
        == "count {classes}"
    }

    expect tab.texts(css(".key"))[..4] == ["Full cover", "Some silent", "None to spare", "Too few"]
  })
}

test "a failure has a lane of its own, from its report to its repair or the edge" {
  play(() => {
    crew = set_up()
    _ = crew.tor.send(crew.request("west", 2, 3))
    wait(24h)
    id = crew.una.send(crew.failing(:station, "west"))
    wait(24h)
    _ = crew.una.send(crew.failing(:sensor, "k1"))
    crew.una.send(Server.failures.report_repaired(id))
    wait(24h)
    tab = crew.una.open_tab("/calendar")
    expect katla_counts(tab) == "3322222222222222222222222222"
    expect is_at(tab, "West: Failed on 2–3 Mar", "3 / span 2")
    expect is_at(tab, "K1: Failed since 3 Mar", "4 / span 26")
    expect is_at(tab, "West, 2–3 Mar: Overdue", "3 / span 27")
    expect tab.count(css(".slot.failed")) == 2
    tab.click("Next week")
    expect tab.texts(css(".failure .title span")) == ["K1"]
  })
}
