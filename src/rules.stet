// The rules on how saved data may change, by subject. One that's followed by `proved require` is
// proved of every mutation, as well as checked.
part of state

pub State is saved_state.Stored {
  keeps_members = true
  keeps_jobs = true
  staff_role = Role.scientist.rank()  // The lowest rank for an export that takes `Staff`.

  // This runs after every change, whichever mutation, job or sign-up made it. If a rule is broken,
  // nothing is saved. state.tests breaks each on purpose.
  fn rules(before: State, after: State, edit tx: Tx) {
    // A new table won't compile until it's listed here. Give it its rules too.
    State {
      names: _,
      inviters: _,
      volcanoes: _,
      stations: _,
      sensors: _,
      bookings: _,
      failures: _,
      allowances: _,
      log: _,
    } = after

    check_people(before, after, edit tx)
    check_network(before, after, edit tx)
    check_bookings(before, after, edit tx)
    check_failures(before, after, edit tx)
    check_allowances(before, after, edit tx)

    // One `proved require` has to be here, or the helpers' wouldn't be passed on to the mutations.
    only_grows = after.log.all_old_rows(before.log, _ => false)
    kept_log = tx.keeps_rule("the log is only ever added to", only_grows)
    proved require kept_log
  }

  // Whatever a row names is listed. These are also checked on the rows that a release starts with.
  fn invariants(_before: State, after: State, edit checks: saved_state.Checks) {
    checks.guard_rule("links and sensors name only what's listed", after.network().is_complete())
    has_stations = after.open_bookings().all((_, booking) => after.stations.has(booking.station_id))
    checks.guard_rule("an open booking's station is listed", has_stations)
    has_equipment = after.open_failures().all((_, failure) => after.lists(failure.equipment))
    checks.guard_rule("an open failure's station or sensor is listed", has_equipment)
    has_volcanoes = after.allowances.all().values().all(it => after.volcanoes.has(it.volcano_id))
    checks.guard_rule("an allowance's volcano is listed", has_volcanoes)
  }
}

// ## People

fn check_people(before: State, after: State, edit tx: Tx) {
  only_own_name = after.names.all_changes(before.names, (id, _, _) => id == tx.user_id)
  tx.guard_rule("only staff can set someone else's name", only_own_name or is_scientist(tx))

  has_senders = after.inviters.all()
    .to_list()
    .all(((id, sender_id)) => { has_accepted(tx, id) or may_invite(tx, sender_id) })

  tx.guard_rule("an open invitation's sender can still invite people", has_senders)
}

fn has_accepted(tx: Tx, member_id: Str) -> Bool { tx.members.get(member_id)?.invited == false }

fn may_invite(tx: Tx, member_id: Str) -> Bool {
  tx.members.get(member_id) is some(member)
    and not member.disabled
    and member.role >= Role.scientist.rank()
}

// An admin counts as one too.
fn is_scientist(tx: Tx) -> Bool { tx.role >= Role.scientist.rank() }

// ## The network

fn check_network(before: State, after: State, edit tx: Tx) {
  is_same = has_same_network(before, after)
  kept_network =
    tx.keeps_rule("only a duty scientist edits the network", is_same or is_scientist(tx))
  proved require kept_network

  kept_booked = tx.keeps_rule(
    "a change to the network leaves every booking as it is",
    is_same or has_same_bookings(before, after),
  )
  proved require kept_booked
}

fn has_same_network(before: State, after: State) -> Bool {
  after.volcanoes.all_changes(before.volcanoes, (_, _, _) => false)
    and after.stations.all_changes(before.stations, (_, _, _) => false)
    and after.sensors.all_changes(before.sensors, (_, _, _) => false)
}

// ## Bookings

fn check_bookings(before: State, after: State, edit tx: Tx) {
  today = day_at(tx.now)
  is_safe = after.bookings.all_changes(before.bookings, (_, saved, changed) => {
    booking = changed else return true
    booking.status is not :open
      or requests.only_gives_up_days(saved, booking)
      or after.plan(today).is_safe_throughout(booking.span)
  })

  kept_safe =
    tx.keeps_rule("downtime is confirmed only if every volcano keeps enough sensors", is_safe)
  proved require kept_safe

  fits_calendar = after.bookings.all_changes(before.bookings, (id, saved, changed) => {
    booking = changed else return true
    booking.status is not :open
      or (requests.timing_objection(saved, booking, today) is none
        and (requests.only_gives_up_days(saved, booking)
          or after.plan(today).clash(id, booking) is none))
  })

  kept_calendar = tx.keeps_rule("nobody books a day that has passed or is taken", fits_calendar)
  proved require kept_calendar

  only_own = after.bookings.all_old_rows(before.bookings, it => it.technician_id == tx.user_id)
  kept_owners = tx.keeps_rule(
    "only its technician or a duty scientist changes a booking",
    only_own or is_scientist(tx),
  )
  proved require kept_owners

  in_order = after.bookings.all_changes(before.bookings, (_, saved, changed) => {
    is_next_step_of_booking(saved, changed, tx.user_id, today)
  })

  kept_off = tx.keeps_rule("a station that's off stays off until it's reported restored", in_order)
  proved require kept_off
}

// A booking begins open, stays in its maker's name, and is never removed. It can be canceled or
// change its station before its first day, and from then on only a report ends it.
fn is_next_step_of_booking(saved: Booking?, changed: Booking?, user_id: Str, today: Day) -> Bool {
  next = changed else return false
  held = saved else return next.status is :open and next.technician_id == user_id
  if next.technician_id != held.technician_id { return false }
  may_change_station = next.status is :open and today < held.span.first
  if next.station_id != held.station_id and not may_change_station { return false }
  held.status is :open and match next.status {
    :open =>
      today <= held.span.last and (today < held.span.first or next.span.first == held.span.first)
    :canceled => today < held.span.first
    :restored(day) => day == today and held.span.first <= today and next.span == held.span
  }
}

fn has_same_bookings(before: State, after: State) -> Bool {
  after.bookings.all_changes(before.bookings, (_, _, _) => false)
}

// ## Failures

fn check_failures(before: State, after: State, edit tx: Tx) {
  today = day_at(tx.now)
  in_order = after.failures.all_changes(before.failures, (_, saved, changed) => {
    is_next_step_of_failure(saved, changed, tx.user_id, today)
  })

  kept_failed = tx.keeps_rule("a failure is only ever reported today, or closed today", in_order)
  proved require kept_failed

  has_one_failure = after.failures.all_changes(before.failures, (id, _, changed) => {
    failure = changed else return true
    not failure.is_open()
      or after.open_failures()
        .all((other_id, other) => other_id == id or other.equipment != failure.equipment)
  })

  kept_one = tx.keeps_rule("a station or a sensor has one open failure at most", has_one_failure)
  proved require kept_one

  // So restoring ends no failure, repairing ends no booking, and an edit keeps its failure.
  stands_alone = after.failures.all_changes(before.failures, (_, _, changed) => {
    is_removal = changed is some(failure) and not after.lists(failure.equipment)
    has_same_bookings(before, after) and (has_same_network(before, after) or is_removal)
  })

  kept_apart = tx.keeps_rule("only its own report or a removal changes a failure", stands_alone)
  proved require kept_apart
}

// A failure begins today and in its reporter's name. It's closed once, and is never removed.
fn is_next_step_of_failure(saved: Failure?, changed: Failure?, user_id: Str, today: Day) -> Bool {
  next = changed else return false
  held =
    saved else return next.is_open() and next.reporter_id == user_id and next.reported_on == today
  held.is_open() and next == Failure { ..held, closed_on: today }
}

// ## Allowances

fn check_allowances(before: State, after: State, edit tx: Tx) {
  today = day_at(tx.now)
  is_same = after.allowances.all_changes(before.allowances, (_, _, _) => false)
  kept_granters = tx.keeps_rule(
    "only a duty scientist changes the allowances, and that leaves every booking as it is",
    is_same or (is_scientist(tx) and has_same_bookings(before, after)),
  )
  proved require kept_granters

  in_order = after.allowances.all_changes(before.allowances, (id, saved, changed) => {
    is_next_step_of_allowance(after, id, saved, changed, tx.user_id, today)
  })

  kept_allowed = tx.keeps_rule(
    "an allowance is granted within its limits, and is then only withdrawn or removed with its volcano",
    in_order,
  )
  proved require kept_allowed

  ends_at_a_rise = after.volcanoes.all_changes(before.volcanoes, (id, saved, changed) => {
    (some(held), some(next)) = (saved, changed) else return true
    next.required <= held.required or has_no_standing_allowance(after, id, today)
  })

  kept_rise =
    tx.keeps_rule("no allowance outlasts a rise in its volcano's requirement", ends_at_a_rise)
  proved require kept_rise
}

// An allowance begins within its limits and in its granter's name. It can be withdrawn while it's
// current or coming, and is only removed with its volcano.
fn is_next_step_of_allowance(
  after: State,
  id: Str,
  saved: Allowance?,
  changed: Allowance?,
  user_id: Str,
  today: Day,
) -> Bool {
  match (saved, changed) {
    (none, some(new)) => new.withdrawn_on is none
      and new.granter_id == user_id
      and after.plan(today).allowance_objection(id, new) is none
    (some(held), some(next)) => held.stands(today)
      and next == Allowance { ..held, withdrawn_on: today }
    (some(held), none) => not after.volcanoes.has(held.volcano_id)
    (none, none) => true
  }
}

fn has_no_standing_allowance(db: State, volcano_id: Str, today: Day) -> Bool {
  db.allowances_since(today).all((_, it) => it.volcano_id != volcano_id or not it.stands(today))
}
