// Forms that are open while something that's chosen in them is removed.
import calls { Seen }
import test_tabs { BrowserTab, css }
import server/scenarios { wait }
import ../share/network { Name, Station, Volcano }
import ./main { play }
import ./sensors
import ./setup_screens { pick }
import ./stations
import ./team { Team, set_up_sample }
import ./volcanoes

with scenarios, test_tabs

const asks_for_a_station = "Choose a station and days, to see what would go silent."

fn add_station(crew: Team, name: Name) -> Text {
  crew.sif.send(Server.stations.add(Station { name, north: 64.0, west: 19.0 }))
}

fn add_volcano(crew: Team, name: Name) -> Text {
  crew.sif.send(Server.volcanoes.add(Volcano { name, required: 0 }))
}

// Removes a volcano, a station or a sensor.
fn remove(crew: Team, id: Str) {
  listed = crew.network()
  if listed.volcanoes.get(id) is some(volcano) {
    crew.sif.send(Server.volcanoes.remove(id, Seen.of(volcano)))
  } else if listed.stations.get(id) is some(station) {
    crew.sif.send(Server.stations.remove(id, Seen.of(station)))
  } else {
    crew.sif.send(Server.sensors.remove(id, Seen.of(listed.sensors[id])))
  }
}

// Gives an open page the time to hear of other people's changes.
fn catch_up() { wait(4s) }

test "a station's form saves just the links that it shows, and the name that was typed" {
  play(() => {
    crew = set_up_sample()
    tab = crew.sif.open_tab("/network?show=stations")
    tab.click("Edit Bláfell")
    tab.type("Name", "Bláfell II")
    pick(tab, "Svartárkot")
    for id in ["sva1", "sva"] { remove(crew, id) }
    catch_up()
    expect tab.is_visible("Remove: Skálafell") and not tab.is_visible("Remove: Svartárkot")
    tab.click("Save")
    saved = copy crew.network().stations["blf"]
    expect saved.name == "Bláfell II" and saved.reaches == ["ska"]
  })
}

test "a sensor's form saves just the volcanoes that it shows" {
  play(() => {
    crew = set_up_sample()
    krafla = add_volcano(crew, "Krafla")
    tab = crew.sif.open_tab("/network?show=sensors")
    tab.click("Edit HAF1")
    pick(tab, "Krafla")
    remove(crew, krafla)
    catch_up()
    tab.click("Save")
    expect tab.count(css("dialog")) == 0 and crew.network().sensors["haf1"].volcano_ids == ["katla"]
  })
}

test "both of a booking's forms ask for a station again once the chosen one is removed" {
  play(() => {
    crew = set_up_sample()
    (spare, id) = (add_station(crew, "Spare"), crew.tor.send(crew.request("blf", 10, 12)))
    (changing, booking) = (crew.tor.open_tab("/bookings/{id}/change"), crew.una.open_tab("/book"))
    for tab in [changing, booking] { tab.type("Station", spare) }
    before = crew.plan().bookings
    remove(crew, spare)
    catch_up()
    for tab in [changing, booking] {
      expect tab.texts(css("form [role=status]")) == [asks_for_a_station]
    }

    changing.click("Save")
    expect crew.plan().bookings == before
    changing.type("Station", "haf")
    changing.click("Save")
    expect changing.texts(css("h1")) == ["Háfell Confirmed"]
    expect changing.is_visible("10–12 Mar 2027 · tor · New batteries")
  })
}
