// Booking downtime. Changes take effect one at a time, so each request is judged with every booking
// that was confirmed before it.
import calls
import server/backend { Tx, User }
import ../share/days { Span, day_at }
import ../share/downtime { Booking, Work }
import ../share/requests { Dates }
import ./state { State }

pub data Request { station_id: Text, dates: Dates, work: Work }

// Confirms the downtime and returns its id, or else says why not.
export mutation book(_: User, edit db: State, edit tx: Tx, request: Request) -> Text {
  Request { station_id, dates, work } = request
  if not db.stations.has(station_id) { fail calls.invalid("That station has been removed.") }
  (id, span) = (tx.new_id(), span_of(dates))
  confirm(edit db, tx, id, Booking { station_id, technician_id: tx.user_id, work, span })
  id
}

fn span_of(dates: Dates) -> Span { dates.span() else fail calls.invalid(requests.wrong_order) }

fn confirm(edit db: State, tx: Tx, id: Str, wanted: Booking) {
  if requests.objection(db.plan(day_at(tx.now)), id, wanted) is some(reason) {
    fail calls.invalid("Not confirmed. {reason}")
  }

  db.bookings.put(id, wanted)
}
