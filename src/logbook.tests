import test_tabs { css }
import server/scenarios
import ./bookings
import ./main { play }
import ./support/team { set_up }

with scenarios, test_tabs

test "the log says who did what, and leaves out what was refused" {
  play(() => {
    crew = set_up()
    (east, west) =
      (crew.tor.send(crew.request("east", 1, 2)), crew.una.send(crew.request("west", 5, 5)))
    expect crew.una.send(crew.request("summit", 8, 9)) fails _
    _ = crew.una.send(crew.moving(west, 6, 7))
    crew.set_requirement("katla", 3)
    crew.tor.send(Server.bookings.report_restored(east, crew.seen(east)))
    crew.sif.send(Server.bookings.cancel(west, crew.seen(west)))
    tab = crew.una.open_tab("/log")
    expect tab.texts(css(".deed"))[..7] == [
      "sif canceled the downtime at West on 6–7 Mar",
      "tor reported East restored",
      "sif changed what Katla needs from 2 to 3 sensors",
      "una changed the downtime at West, which is now 6–7 Mar",
      "una booked downtime at West for 5 Mar",
      "tor booked downtime at East for 1–2 Mar",
      "sif added the sensor H1",
    ]
    expect tab.texts(css("main li small"))[0] == "Monday 1 March 2027, 09:00"
  })
}

test "the older page starts where the first one ends" {
  play(() => {
    crew = set_up()
    for required in 3..=43 { crew.set_requirement("katla", required) }
    tab = crew.una.open_tab("/log")
    expect tab.texts(css(".deed")).last() == "sif added the volcano Hekla, which needs 1 sensor"
    tab.click("Older")
    expect tab.texts(css(".deed")) == ["sif added the volcano Katla, which needs 2 sensors"]
  })
}

test "the log says when downtime is in another year" {
  play(() => {
    crew = set_up()
    id = crew.tor.send(crew.request("east", 3, 5))
    _ = crew.tor.send(crew.moving(id, 369, 371))
    expect crew.una.open_tab("/log").texts(css(".deed"))[..2] == [
      "tor changed the downtime at East, which is now 3–5 Mar 2028",
      "tor booked downtime at East for 3–5 Mar",
    ]
  })
}
