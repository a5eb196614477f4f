// These tests break each rule in `State.rules` on purpose. The mutations never do, so nothing else
// would notice if a rule were weakened or removed.
import ../share/downtime { Status }
import ../share/network { small_network }
import ../share/planning { allowance, booking, failure }

// Tor has booked East for days 3 to 5.
fn sample_state() -> State {
  listed = small_network()
  var db = State {}
  for id, volcano in listed.volcanoes { db.volcanoes.put(id, volcano) }
  for id, station in listed.stations { db.stations.put(id, station) }
  for id, sensor in listed.sensors { db.sensors.put(id, sensor) }
  db.bookings.put("east", booking("east", 3, 5))
  db.log.put("1", LogEntry { at: Moment.epoch(), user_id: "tor", deed: "booked East" })
  db
}

// Returns whether the rules let `user_id` make this edit to `sample_state`.
fn is_allowed(user_id: Str, role: Int = 0, today: Day = 0, make_edit: fn(edit State)) -> Bool {
  before = sample_state()
  var after = copy before
  make_edit(edit after)
  keeps_rules(before, after, user_id, role, today)
}

fn keeps_rules(before: State, after: State, user_id: Str, role: Int = 0, today: Day = 0) -> Bool {
  var tx = saved_state.fake_tx(user_id, Moment.epoch() + 24h * today, role)
  saved_state.run_rules(before, after, edit tx)
  tx.broken_rule is none  // It's an Error, whose text() is the rule's message, or else its name.
}

test "only staff can set someone else's name" {
  expect is_allowed("ann", current => current.names.put("ann", "Ann"))
  expect not is_allowed("bo", current => current.names.put("ann", "Ann"))
  expect is_allowed("bo", Role.scientist.rank(), current => current.names.put("ann", "Ann"))
}

test "an open invitation's sender can still invite people" {
  expect not is_allowed("sif", Role.admin.rank(), db => db.inviters.put("ann", "someone-gone"))
}

test "only a duty scientist edits the network" {
  hekla = Volcano { name: "Hekla", required: 0 }
  expect is_allowed("sif", Role.scientist.rank(), db => db.volcanoes.put("hekla", hekla))
  expect not is_allowed("tor", db => db.volcanoes.put("hekla", hekla))
  expect not is_allowed("tor", db => db.sensors.remove("k1"))
  expect not is_allowed("tor", db => { _ = db.stations.update("east", it => it.reaches.clear()) })
}

test "links and sensors name only what's listed" {
  expect not is_allowed(
    "sif",
    Role.scientist.rank(),
    db => db.stations.remove(each("west", "farm")),
  )
  expect not is_allowed("sif", Role.scientist.rank(), db => db.volcanoes.remove("hekla"))
}

test "downtime is confirmed only if every volcano keeps enough sensors" {
  expect is_allowed("tor", db => db.bookings.put("new", booking("west", 6, 7)))
  expect not is_allowed("tor", db => db.bookings.put("new", booking("west", 5, 7)))
  expect not is_allowed("tor", db => {
    db.bookings.put("new", booking("west", 6, 7))
    db.bookings.put("east", booking("east", 3, 6))
  })
}

test "nobody books a day that has passed or is taken" {
  expect not is_allowed("tor", db => db.bookings.put("new", booking("west", -1, 1)))
  expect not is_allowed("tor", db => db.bookings.put("new", booking("east", 5, 6)))
  expect not is_allowed("tor", today: 6, db => db.bookings.put("new", booking("east", 20, 21)))
  expect not is_allowed("tor", today: 5, db => db.bookings.put("east", booking("east", 3, 4)))
}

test "behind an overdue booking, a later one may give up days but not take any" {
  var before = sample_state()
  before.bookings.put("later", booking("east", 10, 12))
  for (first, last, is_kept) in [(11, 11, true), (9, 12, false), (10, 13, false)] {
    var after = copy before
    after.bookings.put("later", booking("east", first, last))
    expect keeps_rules(before, after, "tor", today: 6) == is_kept
  }
}

test "an open booking's station is listed" {
  expect not is_allowed("tor", db => db.bookings.put("new", booking("gone", 6, 7)))
}

fn set_status(edit db: State, status: Status) {
  _ = db.bookings.update("east", east => { east.status = status })
}

test "a change to the network leaves every booking as it is" {
  katla = Volcano { name: "Katla", required: 3 }
  expect is_allowed("sif", Role.scientist.rank(), db => db.volcanoes.put("katla", katla))
  expect not is_allowed("sif", Role.scientist.rank(), db => {
    db.volcanoes.put("katla", katla)
    set_status(edit db, :canceled)
  })
}

test "only its technician or a duty scientist changes a booking" {
  expect is_allowed("tor", db => set_status(edit db, :canceled))
  expect is_allowed("sif", Role.scientist.rank(), db => set_status(edit db, :canceled))
  expect not is_allowed("una", db => set_status(edit db, :canceled))
  expect not is_allowed("una", db => db.bookings.put("new", booking("west", 6, 7)))
}

test "a station that's off stays off until it's reported restored" {
  today: Day = each(3, 5, 6)
  expect is_allowed("tor", today: today, db => set_status(edit db, :restored(today)))
  expect not is_allowed("tor", today: today, db => set_status(edit db, :restored(today - 1)))
  expect not is_allowed("tor", today: today, db => set_status(edit db, :canceled))
  expect not is_allowed("tor", today: today, db => db.bookings.remove("east"))
  expect not is_allowed("tor", today: today, db => db.bookings.put("east", booking("east", 8, 9)))
  expect not is_allowed("tor", today: today, db => db.bookings.put("east", booking("west", 3, 5)))
  expect not is_allowed("tor", today: 6, db => db.bookings.put("east", booking("east", 3, 9)))
}

test "a booking changes its station only before it begins, and only to a safe one" {
  expect is_allowed("tor", today: 2, db => db.bookings.put("east", booking("west", 3, 5)))
  expect not is_allowed("tor", today: 2, db => db.bookings.put("east", booking("summit", 3, 4)))
  for (status, today) in [(Status.canceled, 2), (Status.restored(3), 3)] {
    ended = Booking { ..booking("west", 3, 5), status }
    expect not is_allowed("tor", today: today, db => db.bookings.put("east", ended))
  }
}

test "a booking keeps its technician, whoever changes it" {
  changed = booking(each("east", "west"), 3, 5)
  expect is_allowed("sif", Role.scientist.rank(), db => db.bookings.put("east", changed))
  taken = Booking { ..changed, technician_id: "sif" }
  expect not is_allowed("sif", Role.scientist.rank(), db => db.bookings.put("east", taken))
}

test "a finished booking never changes" {
  east = booking("east", 3, 5)
  expect not is_next_step_of_booking(
    Booking { ..east, status: each(:canceled, :restored(3)) },
    east,
    "tor",
    3,
  )
}

// Whether the rules let Sif make this edit on day 3, when K1 and West have been failed since day 0.
fn is_allowed_after_failures(make_edit: fn(edit State)) -> Bool {
  var before = sample_state()
  before.failures.put("k1", failure(:sensor, "k1", 0))
  before.failures.put("west", failure(:station, "west", 0))
  var after = copy before
  make_edit(edit after)
  keeps_rules(before, after, "sif", Role.scientist.rank(), today: 3)
}

fn close(edit db: State, id: Str, day: Day) {
  _ = db.failures.update(id, it => { it.closed_on = day })
}

test "a failure is only ever reported today, or closed today" {
  expect is_allowed("una", today: 3, db => db.failures.put("new", failure(:sensor, "k1", 3)))
  expect not is_allowed("tor", today: 3, db => db.failures.put("new", failure(:sensor, "k1", 3)))
  expect not is_allowed(
    "una",
    today: 3,
    db => db.failures.put("new", failure(:sensor, "k1", each(2, 4))),
  )
  expect is_allowed_after_failures(db => close(edit db, "k1", 3))
  expect not is_allowed_after_failures(db => close(edit db, "k1", 2))
  expect not is_allowed_after_failures(db => db.failures.remove("k1"))
  expect not is_allowed_after_failures(db => db.failures.put("k1", failure(:sensor, "k2", 0)))
}

test "a station or a sensor has one open failure at most" {
  for (id, is_kept) in [("k2", true), ("k1", false), ("gone", false)] {
    new = Failure { ..failure(:sensor, id, 3), reporter_id: "sif" }
    expect is_allowed_after_failures(db => db.failures.put("new", new)) == is_kept
  }
}

test "only its own report or a removal changes a failure" {
  expect not is_allowed_after_failures(db => db.sensors.remove("k1"))
  for (id, is_kept) in [("k1", true), ("k2", false)] {
    expect is_kept == is_allowed_after_failures(db => {
      db.sensors.remove(id)
      close(edit db, "k1", 3)
    })
  }

  expect not is_allowed_after_failures(db => {
    set_status(edit db, :restored(3))
    close(edit db, "west", 3)
  })
}

test "downtime isn't confirmed on the strength of something that has failed" {
  for (station, is_kept) in [("west", true), ("east", false)] {
    new = Booking { ..booking(station, 8, 9), technician_id: "sif" }
    expect is_allowed_after_failures(db => db.bookings.put("new", new)) == is_kept
  }
}

// Whether the rules let Sif make this edit on day 3, when Katla is allowed 1 for days 2 to 8.
fn is_allowed_after_a_grant(role: Role = :scientist, make_edit: fn(edit State)) -> Bool {
  var before = sample_state()
  before.allowances.put("katla", allowance("katla", 1, 2, 8))
  var after = copy before
  make_edit(edit after)
  keeps_rules(before, after, "sif", role.rank(), today: 3)
}

fn withdraw(edit db: State, day: Day) {
  _ = db.allowances.update("katla", it => { it.withdrawn_on = day })
}

test "only a duty scientist changes the allowances, and that leaves every booking as it is" {
  expect not is_allowed_after_a_grant(role: :technician, db => withdraw(edit db, 3))
  expect not is_allowed_after_a_grant(db => {
    withdraw(edit db, 3)
    set_status(edit db, :restored(3))
  })
}

test "an allowance is granted within its limits, and is then only withdrawn" {
  for (new, is_kept) in [
    (allowance("katla", 1, 9, 98), true),
    (allowance("katla", 1, 9, 99), false),
    (allowance("katla", 1, 8, 9), false),
    (allowance("katla", 2, 9, 9), false),
    (allowance("hekla", 0, 2, 3), false),
    (Allowance { ..allowance("hekla", 0, 3, 3), granter_id: "tor" }, false),
  ] {
    expect is_allowed_after_a_grant(db => db.allowances.put("new", new)) == is_kept
  }

  expect is_allowed_after_a_grant(db => withdraw(edit db, 3))
  expect not is_allowed_after_a_grant(db => withdraw(edit db, each(2, 4)))
  expect not is_allowed_after_a_grant(db => db.allowances.put("katla", allowance("katla", 0, 2, 8)))
  expect not is_allowed_after_a_grant(db => db.allowances.remove("katla"))
}

test "no allowance outlasts a rise in its volcano's requirement, or the volcano itself" {
  is_ended = each(false, true)
  expect is_ended == is_allowed_after_a_grant(db => {
    db.volcanoes.put("katla", Volcano { name: "Katla", required: 3 })
    if is_ended { withdraw(edit db, 3) }
  })

  expect is_ended == is_allowed_after_a_grant(db => {
    for id in ["k1", "k2", "k3"] { db.sensors.remove(id) }
    db.volcanoes.remove("katla")
    if is_ended { db.allowances.remove("katla") }
  })
}

test "a failure or an allowance that was saved with a long text keeps it, and can still be ended" {
  long = "ð".repeat(201)
  var before = sample_state()
  before.failures.put("k1", Failure { ..failure(:sensor, "k1", 0), note: long })
  before.allowances.put("katla", Allowance { ..allowance("katla", 1, 2, 8), reason: long })
  var after = copy before
  close(edit after, "k1", 3)
  withdraw(edit after, 3)
  expect keeps_rules(before, after, "sif", Role.scientist.rank(), today: 3)
}

test "the log is only ever added to" {
  expect not is_allowed("tor", Role.admin.rank(), db => db.log.remove("1"))
}
