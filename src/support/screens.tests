// Reading the page and working its controls, for the tests of every screen.
import test_tabs { BrowserTab, css }
import ./team { Team, march }

// Every cell of the table that's inside `part`, a row at a time, as in "Hekla|1|1|1|Katla|2|3|3".
pub fn cells(tab: BrowserTab, part: Str = "main") -> Text {
  tab.texts(css("{part} tbody :is(td, th)")).join("|")
}

// Adds a choice to the picker in the form that's open.
pub fn pick(tab: BrowserTab, name: Str) {
  tab.type(css("#picker"), name)
  tab.click(css("[role=option]", text: name))
}

pub fn map_on(crew: Team, day: Int) -> BrowserTab { crew.una.open_tab("/?date={march(day)}") }

// A volcano's count beside the map, as in "4 of 5, needs 3".
pub fn figure(tab: BrowserTab, volcano: Str) -> Text {
  at = tab.texts(css(".volcanoes strong")).find(volcano) else panic("it isn't listed")
  tab.texts(css(".figure"))[at]
}

// The names of the silent sensors beside the map.
pub fn silent(tab: BrowserTab) -> List<Text> { tab.texts(css(".silent strong")) }

// The badge on a booking's own screen.
pub fn badge(crew: Team, id: Str) -> Text {
  tab = crew.tor.open_tab("/bookings/{id}")
  shown = tab.texts(css("h1 .badge")).join("")
  tab.close()
  shown
}

// Tor's form for a new booking, with its station and days filled in.
pub fn preview(crew: Team, station: Str, first: Int, last: Int) -> BrowserTab {
  tab = crew.tor.open_tab("/book?station={crew.ids[station]}&first={march(first)}")
  tab.type("Last day", "{march(last)}")
  tab
}
