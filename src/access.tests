import calls { Edit, Seen }
import server/access_test { Customer }
import server/scenarios { TestClient, anonymous }
import server/two_worlds
import ../share/failure { Equipment }
import ../share/network { Sensor, Volcano }
import ../share/requests { Dates }
import ./allowances { Grant }
import ./bookings { Request }
import ./failures { Report }
import ./main { play }
import ./people
import ./sample
import ./schedule
import ./sensors
import ./stations
import ./support/accounts { invited, signed_in }
import ./support/team { add_station, march }
import ./volcanoes

// Everyone works on the same network, so this is about roles. It finds each export by itself, and
// fails if a visitor, a technician or someone who has left can use one that isn't meant for them.
// bookings.tests covers what one technician may do to another's booking.
test "each route refuses those who may not use it" with scenarios {
  set_time_limit(5m)
  access_test.run(play, set_up_users, [
    :shared("/_calls/account/join"),
    :shared("/_calls/reset/*"),
    :shared("/_calls/schedule/*"),
    :shared("/_calls/logbook/newest"),
    :shared("/_calls/bookings/book"),
    :shared("/_calls/failures/*"),
  ])
}

// The test above lets a `:shared` route send anything. This one plays a scene twice, changing only
// a secret, and fails if any route then sends an outsider something different.
test "only staff can tell what a member's email address is" with scenarios {
  set_time_limit(5m)
  two_worlds.run(play, worlds => {
    (admin, (bo, _)) = (signed_in("admin"), invited("bo"))
    _ = worlds.secretly_either(
      owner: admin,
      outsiders: [copy bo, anonymous()],
      () => admin.post_call(Server.people.invite("Ann", "ann@example.com", :technician)),
      () => admin.post_call(Server.people.invite("Ann", "amy@example.com", :technician)),
    )
    work_on_a_station(admin, bo, "bo")
    for id, station in bo.send(Server.schedule.plan()).network.stations {
      removing = Server.stations.remove(id, Seen.of(station))
      expect bo.send(removing) fails e and e.kind is :forbidden
      expect anonymous().send(removing) fails e and e.kind is :signed_out
    }

    katla = Volcano { name: "Katla", required: 1 }
    volcano_id = admin.send(Server.volcanoes.add(katla))
    raising = Server.volcanoes.update(volcano_id, Edit.of(katla, Volcano { ..katla, required: 2 }))
    expect bo.send(raising) fails e and e.kind is :forbidden
    expect anonymous().send(raising) fails e and e.kind is :signed_out
    dates = Dates { first: march(1), last: march(9) }
    granting = Server.allowances.grant(Grant { volcano_id, required: 0, dates, reason: "Quiet" })
    _ = admin.send(granting)
    expect bo.send(granting) fails e and e.kind is :forbidden
    expect anonymous().send(granting) fails e and e.kind is :signed_out
    expect bo.send(Server.sample.load()) fails e and e.kind is :forbidden
    expect anonymous().send(Server.sample.load()) fails e and e.kind is :signed_out
  })
}

// List what a lower role may use after `except`, so that a route that's added later is refused too.
const only_for_admins = """
  /_calls/people/* except /_calls/people/list /_calls/people/invite /_calls/people/withdraw
  /_calls/people/set_disabled
  """

const only_for_scientists: List<Text> = [
  "/_calls/allowances/*", "/_calls/people/*", "/_calls/sample/*", "/_calls/sensors/*",
  "/_calls/stations/*", "/_calls/volcanoes/*",
]

// This is called for each of two users, on one server. If the test can't make an export work, it
// prints a line to add here, and a release waits for that.
fn set_up_users(name: Str) -> Customer {
  (user, signed_out, admin) = (invited(name).0, invited("old-{name}").0, signed_in("admin"))
  expect signed_out.post("/_calls/sign_out", "").status() == 204
  ((clerk, _), (leaver, leaver_id)) =
    (invited("clerk-{name}", :scientist), invited("left-{name}", :scientist))
  drop_requirements(admin)
  work_on_a_station(admin, user, name)
  Customer {
    people: [user],
    staff: [copy admin, copy clerk],  // They may see every user's data.
    staff_only: only_for_scientists,
    refused: [
      (signed_out, "/_calls/account/me /_calls/schedule/* /_calls/bookings/* /_calls/failures/*"),
      (clerk, only_for_admins),
    ],
    leavers: [(leaver, admin.new_call(Server.people.set_disabled(leaver_id, true)))],
  }
}

// Sends each call about bookings and failures, since the tests above can't make those up.
fn work_on_a_station(admin: TestClient, technician: TestClient, name: Str) {
  station_id = add_station(admin, "Mast of {name}")
  asked = [1, 3, 5].map(day => Request {
    station_id,
    dates: Dates { first: march(day), last: march(day) },
    work: "Work by {name}",
  })

  ids = asked.map(request => technician.send(Server.bookings.book(request)))
  saved = technician.send(Server.schedule.plan()).bookings
  technician.send(Server.bookings.report_restored(ids[0], Seen.of(saved[ids[0]])))
  technician.send(Server.bookings.cancel(ids[1], Seen.of(saved[ids[1]])))
  reworded = Request { ..asked[2], work: "More work by {name}" }
  _ = technician.send(Server.bookings.change(ids[2], Edit.of(asked[2], reworded)))
  sensor_id = admin.send(Server.sensors.add(Sensor { name: "Gauge of {name}", station_id }))
  reports = [
    Equipment { kind: :station, id: station_id },
    Equipment { kind: :sensor, id: sensor_id },
  ].map(equipment => Report { equipment, note: "Seen by {name}" })
  failure_ids = reports.map(report => technician.send(Server.failures.report(report)))
  technician.send(Server.failures.report_repaired(failure_ids[0]))
}

// The access test makes up volcanoes that have no sensors, which would rightly stop every booking.
fn drop_requirements(admin: TestClient) {
  for id, volcano in admin.send(Server.schedule.plan()).network.volcanoes {
    _ = admin.send(Server.volcanoes.update(id, Edit.of(volcano, Volcano {
      ..volcano,
      required: 0,
    })))
  }
}
