// Bookings, through the page.
import test_tabs { css }
import server/scenarios { wait }
import ./main { play }
import ./setup_screens { cells }
import ./team { set_up }

with scenarios, test_tabs

test "a raised requirement flags a booking on a screen that's already open" {
  play(() => {
    crew = set_up()
    _ = (crew.una.send(crew.request("west", 2, 2)), crew.tor.send(crew.request("east", 3, 5)))
    tab = crew.tor.open_tab("/")
    expect tab.count(css(".attention")) == 0
    crew.set_requirement("katla", 3)
    wait(4s)
    expect tab.is_visible("1 booking needs attention") and tab.is_visible("3 Mar: Short")
    tab.click("East, 3–5 Mar Unsafe")
    expect tab.texts(css(".shortages li"))
      == ["Katla has 2 sensors connected on 3–5 Mar, and needs 3. Off then: East."]
    tab.click("Bookings")
    expect cells(tab)
      == "East|3–5 Mar 2027|Unsafe|tor|New batteries|West|2 Mar 2027|Confirmed|una|New batteries"

    tab.click("East")
    tab.click("Cancel booking")
    tab.click("Cancel it")
    expect tab.texts(css("h1")) == ["East Canceled"]
    tab.click("Map")
    expect tab.count(css(".attention")) == 0
  })
}

test "only its technician and a duty scientist are offered an overdue station's report" {
  play(() => {
    crew = set_up()
    address = "/bookings/{crew.tor.send(crew.request("east", 1, 2))}"
    wait(72h)
    expect crew.una.open_tab(address).texts(css(".actions > *")).is_empty()
    expect crew.sif.open_tab(address).texts(css(".actions > *")) == ["Report restored"]
    tab = crew.tor.open_tab(address)
    expect tab.is_visible("Overdue by 2 days") and tab.is_visible("East: Switched off")
    tab.click("Report restored")
    tab.click("Yes, it's on")
    expect tab.is_visible("Reported restored on 4 Mar.") and not tab.is_visible("Report restored")
  })
}

test "an empty list and a wrong address each say so" {
  play(() => {
    tab = set_up().tor.open_tab("/bookings")
    expect tab.is_visible("Nobody has booked any downtime yet.")
    tab.visit("/bookings/nothing")
    expect tab.is_visible("There's no such booking.")
  })
}
