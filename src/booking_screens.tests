// Making, listing and ending bookings, through the page. change_screen.tests has changing one.
import test_tabs { BrowserTab, css }
import time
import server/scenarios { wait }
import ./allowances
import ./bookings
import ./main { play }
import ./support/screens { badge, cells, figure, map_on, preview, silent }
import ./support/team { Team, march, set_up, set_up_sample }

with scenarios, test_tabs

test "a raised requirement flags a booking on a screen that's already open" {
  play(() => {
    crew = set_up()
    _ = (crew.una.send(crew.request("west", 2, 2)), crew.tor.send(crew.request("east", 3, 5)))
    tab = crew.tor.open_tab("/")
    expect tab.count(css(".attention")) == 0
    crew.set_requirement("katla", 3)
    wait(4s)
    expect tab.is_visible("1 booking needs attention") and tab.is_visible("3 Mar: Short")
    tab.click("East, 3–5 Mar Unsafe")
    expect tab.texts(css(".shortages li"))
      == ["Katla has 2 sensors connected on 3–5 Mar, and needs 3. Off then: East."]
    tab.click("Bookings")
    expect cells(tab)
      == "East|3–5 Mar 2027|Unsafe|tor|New batteries|West|2 Mar 2027|Confirmed|una|New batteries"

    tab.click("East")
    tab.click("Cancel booking")
    tab.click("Cancel it")
    expect tab.texts(css("h1")) == ["East Canceled"]
    tab.click("Map")
    expect tab.count(css(".attention")) == 0
  })
}

test "a station on a spur isn't named as a blocker, on any screen or in a refusal" {
  play(() => {
    crew = set_up()
    crew.set_requirement("katla", 0)
    crew.set_links("west", ["summit"])
    _ = (crew.tor.send(crew.request("east", 3, 5)), crew.una.send(crew.request("west", 3, 3)))
    crew.set_requirement("katla", 2)
    tab = crew.una.open_tab("/")
    expect tab.is_visible("East, 3–5 Mar Unsafe")
    tab.click("West, 3 Mar Overlaps a shortage")
    expect tab.is_visible("A volcano is short during this downtime, though not because of it")
    expect tab.texts(css(".shortages li"))
      == ["Katla has 0 sensors connected on 3 Mar, and needs 2. Off then: East."]
    expect tab.texts(css(".silent small")) == List.filled(3, Text("Katla · East is off"))
    expect crew.una.send(crew.request("west", 5, 5)) fails e
      and e.message.contains("With or without this downtime")
  })
}

test "only its technician and a duty scientist are offered an overdue station's report" {
  play(() => {
    crew = set_up()
    address = "/bookings/{crew.tor.send(crew.request("east", 1, 2))}"
    wait(72h)
    expect crew.una.open_tab(address).texts(css(".actions > *")).is_empty()
    expect crew.sif.open_tab(address).texts(css(".actions > *")) == ["Report restored"]
    tab = crew.tor.open_tab(address)
    expect tab.is_visible("Overdue by 2 days") and tab.is_visible("East: Switched off")
    tab.click("Report restored")
    tab.click("Yes, it's on")
    expect tab.is_visible("Reported restored on 4 Mar.") and not tab.is_visible("Report restored")
  })
}

test "an empty list and a wrong address each say so" {
  play(() => {
    tab = set_up().tor.open_tab("/bookings")
    expect tab.is_visible("Nobody has booked any downtime yet.")
    tab.visit("/bookings/nothing")
    expect tab.is_visible("There's no such booking.")
  })
}

fn fill_in(tab: BrowserTab, crew: Team, station: Str, first: Int, last: Int) {
  tab.type("Station", crew.ids[station])
  tab.type("First day", "{march(first)}")
  tab.type("Last day", "{march(last)}")
  tab.type("Work to be done", "De-ice the mast")
}

test "a technician sees what would go silent, takes the next safe days, and books them" {
  play(() => {
    crew = set_up()
    _ = crew.una.send(crew.request("west", 5, 7))
    tab = crew.tor.open_tab("/book")
    fill_in(tab, crew, "east", 3, 5)
    expect tab.is_visible("This can't be confirmed")
      and tab.is_visible("It silences K1, K2, and K3.")
    expect tab.texts(css(".shortages li"))
      == ["Katla has 0 sensors connected on 5 Mar, and needs 2. Off then: West and East."]
    expect tab.is_visible("The network on Friday 5 March 2027")
      and tab.is_visible("Summit: Cut off")
    tab.click("Use the next safe days, 8–10 Mar 2027")
    expect tab.is_visible("Every volcano keeps enough sensors")
      and tab.is_visible("It silences K3.")
    tab.click("Book it")
    expect tab.texts(css("h1")) == ["East Confirmed"]
    expect tab.is_visible("8–10 Mar 2027 · tor · De-ice the mast")
  })
}

test "of two technicians who both see their days as safe, the slower is told why not" {
  play(() => {
    crew = set_up()
    (tor, una) = (crew.tor.open_tab("/book"), crew.una.open_tab("/book"))
    fill_in(tor, crew, "east", 3, 5)
    fill_in(una, crew, "west", 5, 6)
    expect una.is_visible("No sensor goes silent because of it.")
    una.set_network(:late_request(2s))
    una.click("Book it")
    tor.click("Book it")
    wait(5s)
    expect una.is_visible(
      "Not confirmed. With this downtime, Katla has 0 sensors connected on 5 Mar, and needs 2."
    )
    expect una.value("Work to be done") == "De-ice the mast" and crew.plan().bookings.size == 1
  })
}

test "downtime is booked once, whatever the network does" {
  play(() => {
    crew = set_up()
    tab = crew.tor.open_tab("/book")
    fill_in(tab, crew, "east", 3, 5)
    tab.set_network(each(:lost_request(1), :lost_reply(1), :repeat(5s)))
    tab.click("Book it")
    wait(45s)
    expect tab.texts(css("h1")) == ["East Confirmed"] and crew.plan().bookings.size == 1
  })
}

// A browser reports a date after each of its parts, so this one is 28 April before it's 1 April.
test "typing a later first day, a part at a time, leaves the last day alone" {
  play(() => {
    crew = set_up()
    tab = crew.tor.open_tab("/bookings/{crew.tor.send(crew.request("east", 28, 35))}/change")
    tab.type("First day", "2027-04-28")
    tab.type("First day", "2027-04-01")
    tab.click("Save")
    expect tab.texts(css("hgroup p")) == ["1–4 Apr 2027 · tor · New batteries"]
  })
}

type March = Int where 1 <= it <= 60

test "the last day moves only as far as the first day that's finally typed" (
  on_the_way: (March, March),
  first: March,
  last: March,
  earlier: March,
) {
  set_time_limit(2m)
  play(() => {
    tab = set_up().tor.open_tab("/book")
    tab.type("Last day", "{march(last)}")
    for day in [on_the_way.0, on_the_way.1, first] { tab.type("First day", "{march(day)}") }
    expect tab.value("Last day") == "{march(max(first, last))}"

    // Once they've gone on to another field, the last day that's shown is theirs.
    tab.type("Work to be done", "De-ice the mast")
    tab.type("First day", "{march(earlier)}")
    expect tab.value("Last day") == "{march(max(earlier, max(first, last)))}"
  })
}

type Ahead = Int where 3 <= it <= 900

test "wherever a booking's days are named, so is their year if it isn't this one" (first: Ahead) {
  set_time_limit(2m)
  play(() => {
    crew = set_up()
    (day, year) = (march(first), march(first).year)
    short = "{day.day} {time.month_names[day.month - 1].first_bytes(3)}"
    named = if year == 2027 { short } else { "{short} {year}" }
    id = crew.tor.send(crew.request("east", first, first))
    expect crew.una.send(crew.request("east", first, first)) fails e
      and e.message.ends_with("booked for {named}.")
    expect crew.una.send(crew.request("west", first, first)) fails e
      and e.message.contains("on {named}, and")

    tab = crew.sif.open_tab("/network")
    tab.click("Edit Katla")
    tab.type("Working sensors needed", "3")
    expect tab.texts(css("dialog li")) == ["East, {named}"]
    tab.click("Save")
    tab.visit("/calendar?date={day}")
    expect tab.is_visible("East, {named}: Unsafe")
    tab.click("East, {named} Unsafe")
    expect tab.texts(css(".shortages li"))[0].contains("on {named}, and")

    _ = crew.tor.send(crew.moving(id, first, first))
    crew.tor.send(Server.bookings.cancel(id, crew.seen(id)))
    tab.click("Log")
    expect tab.texts(css(".deed")).count(deed => deed.ends_with(named)) == 3
  })
}

test "the next safe days have to end within 365, though later ones can be booked" {
  play(() => {
    crew = set_up_sample()
    allowed = crew.sif.send(crew.allowing("svartsengi", 2, 364, 366))
    tab = preview(crew, "rey", 2, 4)
    expect tab.texts(css("form .notice button")) == ["Use the next safe days, 27–29 Feb 2028"]
    crew.sif.send(Server.allowances.withdraw(allowed))
    _ = crew.sif.send(crew.allowing("svartsengi", 2, 365, 367))
    wait(4s)
    expect tab.is_visible("This can't be confirmed") and tab.count(css("form .notice button")) == 0
    tab.type("First day", "2028-02-28")
    tab.type("Last day", "2028-03-01")
    tab.type("Work to be done", "De-ice the mast")
    tab.click("Book it")
    expect tab.texts(css("h1")) == ["Reykjanestá Confirmed"]
  })
}

test "cutting a link makes a booking unsafe, until it's put back" {
  play(() => {
    crew = set_up_sample()
    id = crew.tor.send(crew.request("hvo", 10, 12))
    crew.set_links("hei", [])
    today = map_on(crew, 1)
    expect figure(today, "Katla") == "4 of 5, needs 3" and silent(today) == ["HAF1"]
    expect today.texts(css(".silent small")) == ["Katla · No route is listed"]
    expect badge(crew, id) == "Unsafe"
    expect crew.tor.open_tab("/bookings/{id}").texts(css(".shortages li"))
      == ["Katla has 1 sensor connected on 10–12 Mar, and needs 3. Off then: Hvolsfjall."]
    crew.set_links("hei", ["bla"])
    expect badge(crew, id) == "Confirmed"
  })
}

test "a booking goes by its station's new name, and the log keeps the old one" {
  play(() => {
    crew = set_up_sample()
    _ = crew.tor.send(crew.request("haf", 305, 308))
    tab = crew.sif.open_tab("/network?show=stations")
    tab.click("Edit Háfell")
    tab.type("Name", "Háfell II")
    tab.click("Save")
    tab.click("Bookings")
    expect cells(tab) == "Háfell II|30 Dec – 2 Jan 2028|Confirmed|tor|New batteries"
    expect crew.log()[1] == "tor booked downtime at Háfell for 30 Dec – 2 Jan 2028"
  })
}
