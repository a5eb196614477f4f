import test_tabs { BrowserTab, css }
import server/scenarios
import ./main { play }
import ./schedule
import ./support/accounts { invited, signed_in }
import ./support/screens { figure }

test "the sample loads once, and covers every volcano" with scenarios {
  play(() => {
    (sif, _) = invited("sif", :scientist)
    sif.send(Server.sample.load())
    plan = sif.send(Server.schedule.plan())
    expect plan.network.stations.size == 20 and plan.is_safe_on(plan.today)
    expect sif.send(Server.sample.load()) fails e and e.message.contains("while nothing is listed")
  })
}

test "the example in README.md goes as it says" with scenarios, test_tabs {
  play(() => {
    tab = signed_in("admin").open_tab("/")
    expect tab.is_visible("No stations are listed yet")
    tab.click("Load a made-up sample")
    expect tab.is_visible("Every volcano has enough sensors")
    expect figure(tab, "Katla") == "5 of 5, needs 3"
    ask_for_tomorrow(tab, "hvo")
    expect tab.is_visible("Every volcano keeps enough sensors")
    tab.click("Book it")
    expect tab.is_visible("Your downtime is confirmed.")
    expect tab.texts(css("h1")) == ["Hvolsfjall Confirmed"]
    tab.click("Bookings")
    ask_for_tomorrow(tab, "hei")
    expect tab.is_visible("This can't be confirmed")
    expect tab.is_visible("It silences GOD1, GOD2, HAF1, and RJU1.")
    tab.click("Book it")
    expect tab.is_visible(
      "Not confirmed. With this downtime, Katla has 1 sensor connected on 2 Mar, and needs 3."
    )
  })
}

fn ask_for_tomorrow(tab: BrowserTab, station_id: Str) {
  tab.click("Book downtime")
  tab.type("Station", station_id)
  tab.type("First day", "2027-03-02")
  tab.type("Work to be done", "New batteries")
}
