// Who may see the plan and the log, and who may change a booking. Queries and mutations get those
// rows from here. The ones that edit the network or the allowances take `Staff` instead, which
// admits duty scientists and admins. Who may invite someone or change an account is in people.stet.
import calls
import server/backend { User }
import server/store
import ../share/allowance { Allowance }
import ../share/days { Day }
import ../share/downtime { Booking, Stage }
import ../share/failure { Failure }
import ../share/planning { Plan }
import ./roles { Role }
import ./state { LogEntry, State }

// Everyone who is signed in sees the whole network, and every booking, failure and allowance.
pub fn plan(db: State, _user: User, today: Day, since: Int) -> Plan {
  claim is_whole_plan(result, db, today, since)

  var shown = db.plan(today)
  spec open = shown.bookings
  restored = db.bookings.all_by(it => it.restored_on).from(since).to_map()
  prove every id: Text {
    if db.bookings.row(id) is some(booking) and booking.status is :restored(day) and since <= day {
      restored.get(id) == booking
    }
  }

  for id, booking in restored {
    invariant every other, kept in shown.bookings { db.bookings.row(other) == kept }
    invariant every other, _ in open { shown.bookings.has(other) }
    invariant every other, _ in restored { _rest.has(other) or shown.bookings.has(other) }

    shown.bookings[id] = booking
  }

  shown.failures = db.failures_since(min(since, today))
  shown.allowances = db.allowances_since(min(since, today))
  shown
}

// Whether a page can draw every day from `since` onward by this plan, and flag its bookings. It has
// to have the network, each booking that's open or had a station off on one of those days, the
// failures and allowances of those days and of all to come, and nothing that isn't saved.
pub spec fn is_whole_plan(shown: Plan, db: State, today: Day, since: Int) -> Bool {
  has_bookings = every id: Text {
    if db.bookings.row(id) is some(booking)
        and (booking.status is :open
          or any day: Day { since <= day and booking.keeps_off(day, today) }) {
      shown.bookings.get(id) == booking
    }
  }

  shown.today == today
    and db.has_network(shown.network)
    and db.has_failures(shown.failures, min(since, today))
    and db.has_allowances(shown.allowances, min(since, today))
    and has_bookings
    and every id, booking in shown.bookings { db.bookings.row(id) == booking }
}

pub fn bookings_to_read(db: State, _user: User) -> List<(Text, Booking)> {
  db.bookings.all().to_list()
}

pub fn booking_to_read(db: State, _user: User, id: Str) -> Booking {
  db.bookings.get(id) else fail calls.not_found("There's no such booking.")
}

pub fn open_failures(db: State, _user: User) -> Map<Text, Failure> { db.open_failures() }

pub fn standing_allowances(db: State, _user: User, today: Day) -> Map<Text, Allowance> {
  db.allowances_since(today).filter((_, allowance) => allowance.stands(today))
}

pub fn log(db: State, _user: User) -> store.Iter<Text, LogEntry> {
  from db
  claim not result.has_started

  db.log.all()
}

pub type BookingAction = change | cancel | restore

// Returns why `user` may not do this to a booking, or none if they may. The page is sent these
// answers too, so it offers only what the server would allow.
pub fn booking_refusal(user: User, saved: Booking, action: BookingAction, today: Day) -> Str? {
  claim if result is none {
    saved.technician_id == user.id or user.role >= Role.scientist.rank()
  }

  if saved.technician_id != user.id and user.role < Role.scientist.rank() {
    return "Only the technician who booked this, or a duty scientist, can do that."
  }

  stage_refusal(saved.stage(today), action)
}

table stage_refusal(stage: Stage, action: BookingAction) -> Str? {
  :restored  | _                  => "This station has already been reported restored."
  :canceled  | _                  => "This booking has been canceled."
  :upcoming  | :restore           => "This downtime hasn't begun. Cancel it instead."
  :under_way | :cancel            => "This downtime has begun. Report the station restored instead."
  :overdue   | :change or :cancel => "This booking is overdue, so it can only be reported restored."
  _          | _                  => none
}

pub fn booking(db: State, user: User, id: Str, action: BookingAction, today: Day) -> Booking {
  saved = booking_to_read(db, user, id)
  if booking_refusal(user, saved, action, today) is some(reason) { fail calls.forbidden(reason) }
  saved
}
