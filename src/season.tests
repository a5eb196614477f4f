// A busy season on a large network, through the page. A scene's clock is simulated, so it's
// test/wide_outage.sh that times the screens.
import calls { Edit }
import test_tabs { css }
import server/scenarios { TestClient }
import ../share/network { Name, Sensor, Volcano, observatory }
import ../share/requests { Dates }
import ./bookings { Request }
import ./main { play }
import ./sensors
import ./support/accounts { signed_in }
import ./support/team { add_station, march }
import ./volcanoes

with scenarios, test_tabs

fn book_for_90_days(admin: TestClient, station_id: Text, first: Int) {
  dates = Dates { first: march(first), last: march(first + 89) }
  _ = admin.send(Server.bookings.book(Request { station_id, dates, work: "Refit" }))
}

// Katla's 100 sensors are behind one hub, which is off. Nothing depends on the 60 spare stations,
// and their bookings each begin a day after the last.
test "each screen has the right badges when a raised requirement flags a whole season" {
  play(() => {
    admin = signed_in("admin")
    katla = Volcano { name: "Katla", required: 0 }
    katla_id = admin.send(Server.volcanoes.add(katla))
    hub = add_station(admin, "Hub", reaches: [observatory])
    book_for_90_days(admin, hub, 2)
    for i in 0..60 {
      book_for_90_days(admin, add_station(admin, "Spare {i}", reaches: [observatory]), 2 + i)
    }

    var masts: List<Text> = [hub]
    for i in 0..100 {
      station_id = add_station(admin, "Mast {i}", reaches: copy masts[max(0, masts.size - 3)..])
      name = Name.of("K{i}") else panic("it's short")
      sensor = Sensor { name, station_id, volcano_ids: [katla_id] }
      _ = admin.send(Server.sensors.add(sensor))
      masts.push(station_id)
    }

    raising = Edit.of(katla, Volcano { ..katla, required: 1 })
    _ = admin.send(Server.volcanoes.update(katla_id, raising))
    (address, marks, expected) = each(
      ("/", ".attention .badge.warning", 60),
      ("/?date=2027-05-20", ".switched-off .badge.warning", 60),
      ("/calendar?date=2027-05-20", "a.bar.overlaps", 60),
      ("/bookings", "tbody .badge.danger", 1),
    )

    expect admin.open_tab(address).count(css(marks)) == expected
  })
}
