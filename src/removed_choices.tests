// Forms that are open while something that's chosen in them is removed.
import calls { Seen }
import test_tabs { BrowserTab, css, role }
import server/scenarios { wait }
import ../share/network { Name, Sensor, Volcano }
import ./main { play }
import ./sensors
import ./stations
import ./support/accounts { signed_in }
import ./support/screens { pick }
import ./support/team { Team, add_station, set_up_sample }
import ./volcanoes

with scenarios, test_tabs

const asks_for_a_station = "Choose a station and days, to see what would go silent."

fn add_volcano(crew: Team, name: Name) -> Text {
  crew.sif.send(Server.volcanoes.add(Volcano { name, required: 0 }))
}

// Removes a volcano, a station or a sensor.
fn remove(crew: Team, id: Str) {
  listed = crew.network()
  if listed.volcanoes.get(id) is some(volcano) {
    crew.sif.send(Server.volcanoes.remove(id, Seen.of(volcano)))
  } else if listed.stations.get(id) is some(station) {
    crew.sif.send(Server.stations.remove(id, Seen.of(station)))
  } else {
    crew.sif.send(Server.sensors.remove(id, Seen.of(listed.sensors[id])))
  }
}

// Gives an open page the time to hear of other people's changes.
fn catch_up() { wait(4s) }

test "a station's form saves just the links that it shows, and the name that was typed" {
  play(() => {
    crew = set_up_sample()
    tab = crew.sif.open_tab("/network?show=stations")
    tab.click("Edit Bláfell")
    tab.type("Name", "Bláfell II")
    pick(tab, "Svartárkot")
    for id in ["sva1", "sva"] { remove(crew, id) }
    catch_up()
    expect tab.is_visible("Remove: Skálafell") and not tab.is_visible("Remove: Svartárkot")
    tab.click("Save")
    saved = copy crew.network().stations["blf"]
    expect saved.name == "Bláfell II" and saved.reaches == ["ska"]
  })
}

test "a sensor's form saves just the volcanoes that it shows" {
  play(() => {
    crew = set_up_sample()
    krafla = add_volcano(crew, "Krafla")
    tab = crew.sif.open_tab("/network?show=sensors")
    tab.click("Edit HAF1")
    pick(tab, "Krafla")
    remove(crew, krafla)
    catch_up()
    tab.click("Save")
    expect tab.count(css("dialog")) == 0 and crew.network().sensors["haf1"].volcano_ids == ["katla"]
  })
}

test "both of a booking's forms ask for a station again once the chosen one is removed" {
  play(() => {
    crew = set_up_sample()
    (spare, id) = (add_station(crew.sif, "Spare"), crew.tor.send(crew.request("blf", 10, 12)))
    (changing, booking) = (crew.tor.open_tab("/bookings/{id}/change"), crew.una.open_tab("/book"))
    for tab in [changing, booking] { tab.type("Station", spare) }
    before = crew.plan().bookings
    remove(crew, spare)
    catch_up()
    for tab in [changing, booking] {
      expect tab.texts(css("form [role=status]")) == [asks_for_a_station]
    }

    changing.click("Save")
    expect crew.plan().bookings == before
    changing.type("Station", "haf")
    changing.click("Save")
    expect changing.texts(css("h1")) == ["Háfell Confirmed"]
    expect changing.is_visible("10–12 Mar 2027 · tor · New batteries")
  })
}

test "the server refuses a Save that a removal overtakes, and the next one works" {
  play(() => {
    crew = set_up_sample()
    spare = add_station(crew.sif, "Spare")
    tab = crew.sif.open_tab("/network?show=stations")
    tab.click("Edit Bláfell")
    pick(tab, "Spare")
    tab.set_network(:late_request(5s))
    tab.click("Save")
    remove(crew, spare)
    tab.set_network(:ok)
    wait(10s)
    expect tab.is_visible("One of the stations that it reaches has been removed.")
    tab.click("Save")
    expect tab.count(css("dialog")) == 0 and crew.network().stations["blf"].reaches == ["ska"]
  })
}

test "a form follows someone who takes a saved choice out, and then removes it" {
  play(() => {
    var crew = set_up_sample()
    crew.ids["spare"] = add_station(crew.sif, "Spare")
    crew.ids["observatory"] = "observatory"
    crew.set_links("blf", ["ska", "spare"])
    id = crew.tor.send(crew.request("spare", 10, 12))
    (links, booking) =
      (crew.sif.open_tab("/network?show=stations"), crew.tor.open_tab("/bookings/{id}/change"))
    links.click("Edit Bláfell")
    for tab in [links, booking] { tab.set_network(:offline) }
    crew.set_links("blf", ["ska", "observatory"])
    _ = crew.tor.send(crew.moving_to(id, "haf", 10, 12))
    remove(crew, crew.ids["spare"])
    for tab in [links, booking] { tab.set_network(:ok) }
    wait(1m)
    expect links.is_visible("Remove: Observatory") and booking.value("Station") == "haf"
    for tab in [links, booking] { tab.click("Save") }
    expect links.count(css("dialog")) == 0 and booking.texts(css("h1")) == ["Háfell Confirmed"]
    expect crew.network().stations["blf"].reaches == ["ska", "observatory"]
  })
}

type Listed = volcano | station | sensor

fn add_spare(crew: Team, kind: Listed) -> Text {
  match kind {
    :volcano => add_volcano(crew, "Spare")
    :station => add_station(crew.sif, "Spare")
    :sensor => crew.sif.send(Server.sensors.add(Sensor { name: "Spare", station_id: "haf" }))
  }
}

// Every field that chooses from the network. A picker has no `select`.
table Choice     | address: Str             | opener: Str           | kind: Listed | select: Str {
  new_link       | "/network?show=stations" | "Add a station"       | :station     | ""
  link           | "/network?show=stations" | "Edit Bláfell"        | :station     | ""
  new_watched    | "/network?show=sensors"  | "Add a sensor"        | :volcano     | ""
  watched        | "/network?show=sensors"  | "Edit HAF1"           | :volcano     | ""
  new_wiring     | "/network?show=sensors"  | "Add a sensor"        | :station     | "Wired to"
  wiring         | "/network?show=sensors"  | "Edit HAF1"           | :station     | "Wired to"
  failed_station | "/failures"              | "Report a failure"    | :station     | "Which one"
  failed_sensor  | "/failures"              | "Report a failure"    | :sensor      | "Which one"
  allowed        | "/failures"              | "Allow fewer sensors" | :volcano     | "Which volcano"
  booked         | "/bookings"              | "Book downtime"       | :station     | "Station"
  changed        | "/bookings"              | "Bláfell"             | :station     | "Station"
}

// Opens a form, and fills in its other fields.
fn open_form(tab: BrowserTab, choice: Choice) {
  tab.click(choice.opener)
  if choice is :changed { tab.click("Change") }
  if choice is :failed_sensor { tab.type(role(:field, "What has failed"), "sensor") }
  for (label, text) in [
    ("Name", "Typed"),
    ("Latitude (°N)", "64.5"),
    ("Longitude (°W)", "19.5"),
    ("Wired to", "haf"),
    ("What's wrong", "Typed"),
    ("Sensors needed", "0"),
    ("Reason for it", "Typed"),
    ("Work to be done", "Typed"),
  ] {
    if tab.is_visible(role(:field, label)) { tab.type(role(:field, label), text) }
  }
}

fn submit(tab: BrowserTab) { tab.click(css("form button.primary")) }

test "every form treats a choice that has been removed as one that was never made" {
  set_time_limit(2m)
  play(() => {
    (crew, choice) = (set_up_sample(), Choice.all[each(0..Choice.all.size)])
    _ = crew.tor.send(crew.request("blf", 10, 12))
    id = add_spare(crew, choice.kind)
    tab = crew.sif.open_tab(choice.address)
    open_form(tab, choice)
    if choice.select.is_empty() { pick(tab, "Spare") } else { tab.type(choice.select, id) }
    remove(crew, id)
    before = crew.log()
    catch_up()
    if choice.select.is_empty() {
      submit(tab)
      expect crew.log().size == before.size + 1 and crew.log()[0].ends_with(" Typed")
    } else {
      empty = signed_in("admin").open_tab(choice.address)
      open_form(empty, choice)
      empty.type(choice.select, "")
      expect tab.texts(css("form, .stack > h2")) == empty.texts(css("form, .stack > h2"))
      for it in [tab, empty] { submit(it) }
      expect tab.texts(css("form")) == empty.texts(css("form")) and crew.log() == before
    }
  })
}
