// What the server saves, and the rules that it follows. Rows are held in memory, and each change is
// synced to a log on disk before the reply is sent.
import server/members
import server/saved_state
import server/store
import ../share/allowance { Allowance }
import ../share/days { Day, day_at }
import ../share/downtime { Booking }
import ../share/failure { Equipment, Failure }
import ../share/network { Network, Sensor, Station, Volcano, observatory }
import ../share/planning { Plan }
import ../share/requests
import ./roles { Role }

// A form shows the message that follows each `where`.
pub type UserName = Text
  where not it.is_blank() and it.char_count() <= 100, "Enter a name of up to 100 characters."

pub data LogEntry { at: Moment, user_id: Text, deed: Text, booking_id: Text? = none }

// Finished bookings pile up over the years, and no decision needs them.
pub data BookingIndexes { open: store.Index<Text>, restored_on: store.Index<Int> }

pub BookingIndexes is store.Indexes<Text, Booking> {
  fn add_keys(edit self, id: Text, booking: Booking) {
    if booking.status is :open { @open.add(id) }
    if booking.status is :restored(day) { @restored_on.add(day) }
  }
}

// `until` is the last day on which a failure may hold.
pub data FailureIndexes { open: store.Index<Text>, until: store.Index<Int> }

pub FailureIndexes is store.Indexes<Text, Failure> {
  fn add_keys(edit self, id: Text, failure: Failure) {
    if failure.is_open() { @open.add(id) }
    @until.add(if failure.closed_on is some(day) { day } else { Int.max_value() })
  }
}

pub data AllowanceIndexes { last: store.Index<Int> }

pub AllowanceIndexes is store.Indexes<Text, Allowance> {
  fn add_keys(edit self, _id: Text, allowance: Allowance) { @last.add(allowance.span.last) }
}

// Everyone who is signed in may see all of these rows, so none is private.
pub type State {
  // By user id. Show these to others, and not email addresses.
  pub names: store.Table<Text, UserName> = store.Table(),

  // The id of whoever last invited each user, by that user's id. It's kept once they've accepted.
  // An invitation from before this was recorded has no row.
  pub inviters: store.Table<Text, Text> = store.Table(),

  // The rest are by id.
  pub volcanoes: store.Table<Text, Volcano> = store.Table(),
  pub stations: store.Table<Text, Station> = store.Table(),
  pub sensors: store.Table<Text, Sensor> = store.Table(),
  pub bookings: store.Table<Text, Booking, store.InMemory, BookingIndexes> = store.Table(),
  pub failures: store.Table<Text, Failure, store.InMemory, FailureIndexes> = store.Table(),
  pub allowances: store.Table<Text, Allowance, store.InMemory, AllowanceIndexes> = store.Table(),
  pub log: store.Table<Text, LogEntry> = store.Table(),
}

pub State is store.Tables

pub fn State.network(self) -> Network {
  Network {
    volcanoes: @volcanoes.all().to_map(),
    stations: @stations.all().to_map(),
    sensors: @sensors.all().to_map(),
  }
}

// Whether `listed` has exactly the volcanoes, stations and sensors that are saved.
pub spec fn State.has_network(self, listed: Network) -> Bool {
  every id: Text {
    listed.volcanoes.get(id) == @volcanoes.row(id)
      and identical(listed.stations.get(id), @stations.row(id))
      and listed.sensors.get(id) == @sensors.row(id)
  }
}

pub fn State.lists(self, equipment: Equipment) -> Bool {
  match equipment.kind {
    :station => @stations.has(equipment.id)
    :sensor => @sensors.has(equipment.id)
  }
}

pub fn State.open_failures(self) -> Map<Text, Failure> { @failures.all_by(it => it.open).to_map() }

pub fn State.failures_since(self, day: Int) -> Map<Text, Failure> {
  claim @has_failures(result, day)

  @failures.all_by(it => it.until).from(day).to_map()
}

// Whether `found` has each failure that wasn't closed before `day`, and none that isn't saved.
pub spec fn State.has_failures(self, found: Map<Text, Failure>, day: Int) -> Bool {
  (every id, failure in found { @failures.row(id) == failure }) and every id: Text {
    if @failures.row(id) is some(failure) and not (failure.closed_on is some(last) and last < day) {
      found.get(id) == failure
    }
  }
}

pub fn State.allowances_since(self, day: Int) -> Map<Text, Allowance> {
  claim @has_allowances(result, day)

  @allowances.all_by(it => it.last).from(day).to_map()
}

// Whether `found` has each allowance that lasts until `day` or later, and none that isn't saved.
pub spec fn State.has_allowances(self, found: Map<Text, Allowance>, day: Int) -> Bool {
  (every id, allowance in found { @allowances.row(id) == allowance }) and every id: Text {
    if @allowances.row(id) is some(allowance) and day <= allowance.span.last {
      found.get(id) == allowance
    }
  }
}

pub fn State.open_bookings(self) -> Map<Text, Booking> { @bookings.all_by(it => it.open).to_map() }

pub fn State.plan(self, today: Day) -> Plan {
  // The rules and the mutations both call this, so only these claims would notice a missing row.
  claim result.today == today
  claim @has_network(result.network)
  claim @has_failures(result.failures, today) and @has_allowances(result.allowances, today)
  claim every id: Text {
    if @bookings.row(id) is some(booking) and booking.status is :open {
      result.bookings.get(id) == booking
    }
  }

  claim every id, booking in result.bookings { @bookings.row(id) == booking }

  Plan {
    network: @network(),
    bookings: @open_bookings(),
    failures: @failures_since(today),
    allowances: @allowances_since(today),
    today,
  }
}

pub const database = saved_state.Database<State>.new()

// Users sign in with an email address that they've shown is theirs. Their session is in a cookie.
pub const store_options: saved_state.Options = saved_state.Options {
  members: members.Options {
    token_transport: :cookie,
    names: :confirmed_emails,
    // Any admin can demote or disable the rest, so that one who leaves can be shut out.
    top_role: Role.admin.rank(),
  },
}

pub State is saved_state.Stored {
  keeps_members = true
  keeps_jobs = true
  staff_role = Role.scientist.rank()  // The lowest rank for an export that takes `Staff`.

  // This runs after every change, whichever mutation, job or sign-up made it. If a rule is broken,
  // nothing is saved. state.tests breaks each on purpose.
  fn rules(before: State, after: State, edit tx: saved_state.Tx) {
    // A new table won't compile until it's listed here. Give it a rule, or write `name: _`.
    State { names, inviters, volcanoes, stations, sensors, bookings, failures, allowances, log } =
      after
    (today, is_scientist) = (day_at(tx.now), tx.role >= Role.scientist.rank())

    only_own_name = names.all_changes(before.names, (member_id, _, _) => member_id == tx.user_id)
    tx.guard_rule("only staff can set someone else's name", only_own_name or is_scientist)

    has_senders = inviters.all().to_list().all(((id, sender_id)) => {
      tx.members.get(id)?.invited == false
        or (tx.members.get(sender_id) is some(sender)
          and not sender.disabled
          and sender.role >= Role.scientist.rank())
    })

    tx.guard_rule("an open invitation's sender can still invite people", has_senders)

    is_same_network = volcanoes.all_changes(before.volcanoes, (_, _, _) => false)
      and stations.all_changes(before.stations, (_, _, _) => false)
      and sensors.all_changes(before.sensors, (_, _, _) => false)
    kept_network =
      tx.keeps_rule("only a duty scientist edits the network", is_same_network or is_scientist)
    proved require kept_network

    is_same_bookings = bookings.all_changes(before.bookings, (_, _, _) => false)
    kept_booked = tx.keeps_rule(
      "a change to the network leaves every booking as it is",
      is_same_network or is_same_bookings,
    )
    proved require kept_booked

    is_safe = bookings.all_changes(before.bookings, (_, saved, changed) => {
      booking = changed else return true
      booking.status is not :open
        or requests.only_gives_up_days(saved, booking)
        or after.plan(today).is_safe_throughout(booking.span)
    })

    kept_safe =
      tx.keeps_rule("downtime is confirmed only if every volcano keeps enough sensors", is_safe)
    proved require kept_safe

    fits_calendar = bookings.all_changes(before.bookings, (id, saved, changed) => {
      booking = changed else return true
      booking.status is not :open
        or (requests.timing_objection(saved, booking, today) is none
          and (requests.only_gives_up_days(saved, booking)
            or after.plan(today).clash(id, booking) is none))
    })

    kept_calendar = tx.keeps_rule("nobody books a day that has passed or is taken", fits_calendar)
    proved require kept_calendar

    only_own = bookings.all_old_rows(before.bookings, it => it.technician_id == tx.user_id)
    kept_owners = tx.keeps_rule(
      "only its technician or a duty scientist changes a booking",
      only_own or is_scientist,
    )
    proved require kept_owners

    in_order = bookings.all_changes(before.bookings, (_, saved, changed) => {
      is_next_step(saved, changed, tx.user_id, today)
    })

    kept_off =
      tx.keeps_rule("a station that's off stays off until it's reported restored", in_order)
    proved require kept_off

    failures_in_order = failures.all_changes(before.failures, (_, saved, changed) => {
      is_next_step_of_failure(saved, changed, tx.user_id, today)
    })

    kept_failed =
      tx.keeps_rule("a failure is only ever reported today, or closed today", failures_in_order)
    proved require kept_failed

    has_one_failure = failures.all_changes(before.failures, (id, _, changed) => {
      failure = changed else return true
      not failure.is_open()
        or after.open_failures()
          .all((other_id, other) => other_id == id or other.equipment != failure.equipment)
    })

    kept_one = tx.keeps_rule("a station or a sensor has one open failure at most", has_one_failure)
    proved require kept_one

    // So restoring ends no failure, repairing ends no booking, and an edit keeps its failure.
    stands_alone = failures.all_changes(before.failures, (_, _, changed) => {
      is_same_bookings
        and (is_same_network or (changed is some(failure) and not after.lists(failure.equipment)))
    })

    kept_apart = tx.keeps_rule("only its own report or a removal changes a failure", stands_alone)
    proved require kept_apart

    is_same_allowances = allowances.all_changes(before.allowances, (_, _, _) => false)
    kept_granters = tx.keeps_rule(
      "only a duty scientist changes the allowances, and that leaves every booking as it is",
      is_same_allowances or (is_scientist and is_same_bookings),
    )
    proved require kept_granters

    allowances_in_order = allowances.all_changes(before.allowances, (id, saved, changed) => {
      match (saved, changed) {
        (none, some(new)) => new.withdrawn_on is none
          and new.granter_id == tx.user_id
          and after.plan(today).allowance_objection(id, new) is none
        (some(held), some(next)) => held.stands(today)
          and next == Allowance { ..held, withdrawn_on: today }
        (some(held), none) => not volcanoes.has(held.volcano_id)
        (none, none) => true
      }
    })

    kept_allowed = tx.keeps_rule(
      "an allowance is granted within its limits, and is then only withdrawn or removed with its volcano",
      allowances_in_order,
    )
    proved require kept_allowed

    ends_at_a_rise = volcanoes.all_changes(before.volcanoes, (id, saved, changed) => {
      (some(held), some(next)) = (saved, changed) else return true
      next.required <= held.required
        or after.allowances_since(today).all((_, it) => it.volcano_id != id or not it.stands(today))
    })

    kept_rise =
      tx.keeps_rule("no allowance outlasts a rise in its volcano's requirement", ends_at_a_rise)
    proved require kept_rise

    kept_log =
      tx.keeps_rule("the log is only ever added to", log.all_old_rows(before.log, _ => false))
    proved require kept_log
  }

  fn invariants(_before: State, after: State, edit checks: saved_state.Checks) {
    checks.guard_rule("links and sensors name only what's listed", after.network().is_complete())
    has_stations = after.open_bookings().all((_, booking) => after.stations.has(booking.station_id))
    checks.guard_rule("an open booking's station is listed", has_stations)
    has_equipment = after.open_failures().all((_, failure) => after.lists(failure.equipment))
    checks.guard_rule("an open failure's station or sensor is listed", has_equipment)
    has_volcanoes = after.allowances.all().values().all(it => after.volcanoes.has(it.volcano_id))
    checks.guard_rule("an allowance's volcano is listed", has_volcanoes)
  }
}

// A booking begins open, stays in its maker's name, and is never removed. It can be canceled or
// change its station before its first day, and from then on only a report ends it.
fn is_next_step(saved: Booking?, changed: Booking?, user_id: Str, today: Day) -> Bool {
  next = changed else return false
  held = saved else return next.status is :open and next.technician_id == user_id
  if next.technician_id != held.technician_id { return false }
  may_change_station = next.status is :open and today < held.span.first
  if next.station_id != held.station_id and not may_change_station { return false }
  held.status is :open and match next.status {
    :open =>
      today <= held.span.last and (today < held.span.first or next.span.first == held.span.first)
    :canceled => today < held.span.first
    :restored(day) => day == today and held.span.first <= today and next.span == held.span
  }
}

// A failure begins today and in its reporter's name. It's closed once, and is never removed.
fn is_next_step_of_failure(saved: Failure?, changed: Failure?, user_id: Str, today: Day) -> Bool {
  next = changed else return false
  held =
    saved else return next.is_open() and next.reporter_id == user_id and next.reported_on == today
  held.is_open() and next == Failure { ..held, closed_on: today }
}
