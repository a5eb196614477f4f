// Listing the network, through the page.
import test_tabs { BrowserTab, css }
import server/scenarios
import ./main { play }
import ./team { set_up }

with scenarios, test_tabs

pub fn cells(tab: BrowserTab) -> Text { tab.texts(css("tbody td, tbody th")).join("|") }

test "a duty scientist adds a volcano, and removes it" {
  play(() => {
    tab = set_up().sif.open_tab("/")
    tab.click("Add a volcano")
    tab.type("Name", "Askja")
    tab.type("Working sensors needed", "100")
    tab.click("Save")
    expect tab.is_visible("Enter a number from 0 to 99.")
    tab.type("Working sensors needed", "4")
    tab.click("Save")
    expect cells(tab) == "Askja|4|0|0|Hekla|1|1|1|Katla|2|3|3"
    tab.click("Edit Askja")
    tab.click("Remove")
    tab.click("Remove it")
    expect cells(tab) == "Hekla|1|1|1|Katla|2|3|3"
  })
}

test "raising a requirement first shows which bookings it will flag" {
  play(() => {
    crew = set_up()
    _ = (crew.tor.send(crew.request("east", 1, 5)), crew.tor.send(crew.request("west", 8, 9)))
    tab = crew.sif.open_tab("/")
    tab.click("Edit Katla")
    tab.type("Working sensors needed", "3")
    expect tab.texts(css("dialog li")) == ["East, 1–5 Mar"]
    tab.click("Save")
    expect cells(tab) == "Hekla|1|1|1|Katla|3|2|3"
  })
}

test "a technician reads the lists, with nothing to edit" {
  play(() => {
    tab = set_up().tor.open_tab("/")
    expect tab.is_visible("Katla")
    expect not tab.is_visible("Edit Katla") and not tab.is_visible("Add a volcano")
  })
}
