// Listing the network, through the page.
import test_tabs { css, role }
import server/scenarios { wait }
import ./main { play }
import ./support/screens { cells, pick }
import ./support/team { add_station, set_up }

with scenarios, test_tabs

test "a duty scientist adds a volcano, and removes it" {
  play(() => {
    tab = set_up().sif.open_tab("/network")
    tab.click("Add a volcano")
    tab.type("Name", "Askja")
    tab.type("Working sensors needed", "100")
    tab.click("Save")
    expect tab.is_visible("Enter a number from 0 to 99.")
    tab.type("Working sensors needed", "4")
    tab.click("Save")
    expect cells(tab) == "Askja|4|0|0|Hekla|1|1|1|Katla|2|3|3"
    tab.click("Edit Askja")
    tab.click("Remove")
    tab.click("Remove it")
    expect cells(tab) == "Hekla|1|1|1|Katla|2|3|3"
  })
}

test "raising a requirement first shows which bookings it will flag" {
  play(() => {
    crew = set_up()
    _ = (crew.tor.send(crew.request("east", 1, 5)), crew.tor.send(crew.request("west", 8, 9)))
    tab = crew.sif.open_tab("/network")
    tab.click("Edit Katla")
    tab.type("Working sensors needed", "3")
    expect tab.texts(css("dialog li")) == ["East, 1–5 Mar"]
    tab.click("Save")
    expect cells(tab) == "Hekla|1|1|1|Katla|3|2|3"
  })
}

test "a technician reads the lists, with nothing to edit" {
  play(() => {
    tab = set_up().tor.open_tab("/network")
    expect tab.is_visible("Katla")
    expect not tab.is_visible("Edit Katla") and not tab.is_visible("Add a volcano")
  })
}

test "a duty scientist adds a station, and then links it" {
  play(() => {
    tab = set_up().sif.open_tab("/network?show=stations")
    tab.click("Add a station")
    tab.type("Name", "Crater")
    tab.type("Latitude (°N)", "63.6")
    tab.type("Longitude (°W)", "19.1")
    tab.click("Save")
    expect cells(tab).starts_with("Crater||0|No route|East|Observatory|1|1|")
    tab.click("Edit Crater")
    pick(tab, "Summit")
    tab.click("Save")
    expect cells(tab).starts_with("Crater|Summit|0|3|")
    expect cells(tab).ends_with("|Summit|East, West|2|2|West|Observatory|0|1")
  })
}

test "a duty scientist adds a sensor that watches two volcanoes" {
  play(() => {
    crew = set_up()
    tab = crew.sif.open_tab("/network?show=sensors")
    tab.click("Add a sensor")
    tab.type("Name", "Both")
    tab.type(role(:field, "Instrument"), "gps")
    tab.type("Wired to", crew.ids["west"])
    pick(tab, "Katla")
    pick(tab, "Hekla")
    tab.click("Save")
    expect cells(tab).starts_with("Both|GPS|West|Katla, Hekla|H1|Seismometer|Farm|Hekla|")
    tab.click(role(:tab, "Volcanoes"))
    expect cells(tab) == "Hekla|1|2|2|Katla|2|4|4"
  })
}

table Listed | address: Str             | adder: Str      | row: Str {
  volcano    | "/network"               | "Add a volcano" | "Katla"
  station    | "/network?show=stations" | "Add a station" | "Farm"
  sensor     | "/network?show=sensors"  | "Add a sensor"  | "K1"
}

test "each list's forms say what a name has to be" {
  play(() => {
    listed = Listed.all[each(0..Listed.all.size)]
    tab = set_up().sif.open_tab(listed.address)
    tab.click(each(Text(listed.adder), "Edit {listed.row}"))
    tab.type("Name", "")
    tab.click("Save")
    expect tab.is_visible("Enter a name of up to 40 characters.")
  })
}

test "Remove is stopped once by a change that comes while it's being confirmed" {
  play(() => {
    var crew = set_up()
    crew.ids["spare"] = add_station(crew.sif, "Spare")
    tab = crew.sif.open_tab("/network?show=stations")
    tab.click("Edit Spare")
    tab.click("Remove")
    crew.set_links("spare", ["east"])
    wait(4s)
    tab.click("Remove it")
    expect crew.network().stations.has(crew.ids["spare"])
    wait(1s)
    tab.click("Remove")
    tab.click("Remove it")
    expect not crew.network().stations.has(crew.ids["spare"]) and tab.count(css("dialog")) == 0
  })
}
