// Booking downtime. Changes take effect one at a time, so each request is judged with every booking
// that was confirmed before it.
import calls { Edit, Seen }
import server/backend { Tx, User }
import ../share/days { Day, Span, day_at }
import ../share/downtime { Booking, Status, Work }
import ../share/requests { Dates, Proposal }
import ./access
import ./logbook
import ./roles { Role }
import ./state { State }

pub data Request { station_id: Text, dates: Dates, work: Work }

fn Request.of(booking: Booking) -> Request {
  Request { station_id: booking.station_id, dates: Dates.of(booking.span), work: booking.work }
}

spec fn is_as_asked(booking: Booking, request: Request) -> Bool {
  booking.status is :open
    and booking.station_id == request.station_id
    and booking.span.first == request.dates.first.day_number()
    and booking.span.last == request.dates.last.day_number()
    and booking.work == request.work
}

const removed_station = "That station has been removed."

// Confirms the downtime and returns its id, or else says why not.
export mutation book(_: User, edit db: State, edit tx: Tx, request: Request) -> Text {
  claim if succeeds {
    db.bookings.row(result) is some(booking)
      and is_as_asked(booking, request)
      and (old db.bookings).row(result) is none
      and db.bookings.differs_only_at(old db.bookings, result)
  }

  Request { station_id, dates, work } = request
  station = db.stations.get(station_id) else fail calls.invalid(removed_station)
  (id, span) = (tx.new_id(), span_of(dates))
  if db.bookings.has(id) { panic("a new id is never in use") }
  confirm(edit db, tx, id, Booking { station_id, technician_id: tx.user_id, work, span })
  deed = "booked downtime at {station.name} for {span.text(day_at(tx.now))}"
  logbook.record(edit db, edit tx, deed, id)
  id
}

// If the change is refused, the booking keeps the station and the days that it had.
export mutation change(
  user: User,
  edit db: State,
  edit tx: Tx,
  id: Text,
  edited: Edit<Request>,
) -> Request {
  claim if succeeds {
    (old db.bookings).row(id) is some(held)
      and db.bookings.row(id) is some(booking)
      and is_as_asked(booking, edited.over(Request.of(held)))
      and booking.technician_id == held.technician_id
      and db.bookings.differs_only_at(old db.bookings, id)
  }

  // A station that's off today, or was on a day that has passed, never comes to count as on then.
  claim if succeeds and (old db.bookings).row(id) is some(held) {
    db.bookings.row(id) is some(booking) and every day: Day {
      if day <= day_at(old tx.now) and held.keeps_off(day, day_at(old tx.now)) {
        booking.station_id == held.station_id and booking.keeps_off(day, day_at(old tx.now))
      }
    }
  }

  // Nothing else on the way refuses someone who only gives up days.
  claim if (old db.bookings).row(id) is some(held)
      and (held.technician_id == user.id or user.role >= Role.scientist.rank())
      and edited.over(Request.of(held)) returns asked
      and asked.dates.span() is some(days)
      and requests.is_shortened(
        held,
        Booking { ..held, station_id: asked.station_id, span: days },
        day_at(old tx.now),
      ) {
    succeeds
  }

  today = day_at(tx.now)
  saved = access.booking(db, user, id, :change, today)
  request = edited.over(Request.of(saved))
  is_elsewhere = request.station_id != saved.station_id
  if is_elsewhere and not db.stations.has(request.station_id) {
    fail calls.invalid(removed_station)
  }

  span = span_of(request.dates)
  wanted = Booking { ..saved, station_id: request.station_id, span, work: request.work }
  confirm(edit db, tx, id, wanted)
  deed = if is_elsewhere {
    "moved the downtime at {station_name(db, saved)} to {station_name(db, wanted)}, for {span.text(today)}"
  } else {
    "changed the downtime at {station_name(db, saved)}, which is now {span.text(today)}"
  }

  logbook.record(edit db, edit tx, deed, id)
  request
}

// allow(mass-assignment): `seen` is only compared.
export mutation cancel(user: User, edit db: State, edit tx: Tx, id: Text, seen: Seen<Booking>) {
  claim if succeeds { only_ends(old db, db, id, :canceled) }

  today = day_at(tx.now)
  saved = access.booking(db, user, id, :cancel, today)
  seen.check_unchanged(saved)
  db.bookings.put(id, Booking { ..saved, status: :canceled })
  deed = "canceled the downtime at {station_name(db, saved)} on {saved.span.text(today)}"
  logbook.record(edit db, edit tx, deed, id)
}

// allow(mass-assignment): `seen` is only compared.
export mutation report_restored(
  user: User,
  edit db: State,
  edit tx: Tx,
  id: Text,
  seen: Seen<Booking>,
) {
  claim if succeeds { only_ends(old db, db, id, :restored(day_at(old tx.now))) }

  today = day_at(tx.now)
  saved = access.booking(db, user, id, :restore, today)
  seen.check_unchanged(saved)
  db.bookings.put(id, Booking { ..saved, status: :restored(today) })
  logbook.record(edit db, edit tx, "reported {station_name(db, saved)} restored", id)
}

// The rules would let a duty scientist's report switch any number of stations back on.
spec fn only_ends(before: State, after: State, id: Text, status: Status) -> Bool {
  before.bookings.row(id) is some(held)
    and after.bookings.row(id) == Booking { ..held, status }
    and after.bookings.differs_only_at(before.bookings, id)
}

fn station_name(db: State, booking: Booking) -> Text {
  db.network().station_name(booking.station_id)
}

fn span_of(dates: Dates) -> Span { dates.span() else fail calls.invalid(requests.wrong_order) }

// This judges the very rows that will be saved. A refusal undoes the edit.
fn confirm(edit db: State, tx: Tx, id: Str, wanted: Booking) {
  saved = db.bookings.get(id)
  db.bookings.put(id, wanted)
  proposal = Proposal { plan: db.plan(day_at(tx.now)), id, saved, wanted }
  if proposal.objection() is some(reason) { fail calls.invalid("Not confirmed. {reason}") }
}
