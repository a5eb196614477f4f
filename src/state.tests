// These tests break each rule in `State.rules` on purpose. The mutations never do, so nothing else
// would notice if a rule were weakened or removed.
import ../share/network { small_network }
import ../share/planning { booking }

// Today is day 0, and Tor has booked East for days 3 to 5.
fn sample_state() -> State {
  listed = small_network()
  var db = State {}
  for id, volcano in listed.volcanoes { db.volcanoes.put(id, volcano) }
  for id, station in listed.stations { db.stations.put(id, station) }
  for id, sensor in listed.sensors { db.sensors.put(id, sensor) }
  db.bookings.put("east", booking("east", 3, 5))
  db
}

// Returns whether the rules let `user_id` make this edit to `sample_state`.
fn is_allowed(user_id: Str, role: Int = 0, make_edit: fn(edit State)) -> Bool {
  before = sample_state()
  var after = copy before, tx = saved_state.fake_tx(user_id, Moment.epoch(), role)
  make_edit(edit after)
  saved_state.run_rules(before, after, edit tx)
  tx.broken_rule is none  // It's an Error, whose text() is the rule's message, or else its name.
}

test "only staff can set someone else's name" {
  expect is_allowed("ann", current => current.names.put("ann", "Ann"))
  expect not is_allowed("bo", current => current.names.put("ann", "Ann"))
  expect is_allowed("bo", Role.scientist.rank(), current => current.names.put("ann", "Ann"))
}

test "only a duty scientist edits the network" {
  hekla = Volcano { name: "Hekla", required: 0 }
  expect is_allowed("sif", Role.scientist.rank(), db => db.volcanoes.put("hekla", hekla))
  expect not is_allowed("tor", db => db.volcanoes.put("hekla", hekla))
  expect not is_allowed("tor", db => db.sensors.remove("k1"))
  expect not is_allowed("tor", db => { _ = db.stations.update("east", it => it.reaches.clear()) })
}

test "links and sensors name only what's listed" {
  expect not is_allowed(
    "sif",
    Role.scientist.rank(),
    db => db.stations.remove(each("west", "farm")),
  )
  expect not is_allowed("sif", Role.scientist.rank(), db => db.volcanoes.remove("hekla"))
}

test "downtime is confirmed only if every volcano keeps enough sensors" {
  expect is_allowed("tor", db => db.bookings.put("new", booking("west", 6, 7)))
  expect not is_allowed("tor", db => db.bookings.put("new", booking("west", 5, 7)))
  expect not is_allowed("tor", db => {
    db.bookings.put("new", booking("west", 6, 7))
    db.bookings.put("east", booking("east", 3, 6))
  })
}

test "nobody books a day that has passed or is taken" {
  expect not is_allowed("tor", db => db.bookings.put("new", booking("west", -1, 1)))
  expect not is_allowed("tor", db => db.bookings.put("new", booking("east", 5, 6)))
}

test "an open booking's station is listed" {
  expect not is_allowed("tor", db => db.bookings.put("new", booking("gone", 6, 7)))
}
