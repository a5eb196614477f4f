// What the page draws its maps and calendars from.
import time
import server/backend { Now, User }
import ../share/allowance { Allowance }
import ../share/days { day_at }
import ../share/downtime { Booking }
import ../share/failure { Failure }
import ../share/planning { Plan }
import ./access { BookingAction }
import ./account
import ./state { State }

// A screen may show this many days before the one that it asks about.
const days_back = 14

// The plan has every open booking, and the finished ones that matter from around a date onward.
export query plan(user: User, db: State, now: Now, around: time.Date? = none) -> Plan {
  // The map's strip of two weeks may end on the date that's asked about.
  spec first_shown = (around?.day_number() else day_at(now)) - 13
  claim succeeds and access.is_whole_plan(result, db, day_at(now), first_shown)

  today = day_at(now)
  access.plan(db, user, today, since: (around?.day_number() else today) - days_back)
}

pub data ListedBooking { key id: Text, booking: Booking, technician: Text }

export query all_bookings(user: User, db: State) -> List<ListedBooking> {
  access.bookings_to_read(db, user).map(((id, booking)) => ListedBooking {
    id,
    booking,
    technician: account.name_of(db, booking.technician_id),
  })
}

// `actions` is what the user may do to it now. If they may not change it, `change_refusal` says
// why.
pub data BookingDetail {
  booking: Booking,
  technician: Text,
  actions: List<BookingAction>,
  change_refusal: Text?,
}

export query one_booking(user: User, db: State, now: Now, id: Text) -> BookingDetail {
  booking = access.booking_to_read(db, user, id)
  BookingDetail {
    booking,
    technician: account.name_of(db, booking.technician_id),
    actions: BookingAction.all.filter(
      it => access.booking_refusal(user, booking, it, day_at(now)) is none
    ),
    change_refusal: access.booking_refusal(user, booking, :change, day_at(now)),
  }
}

pub data ListedFailure { key id: Text, failure: Failure, reporter: Text }

export query open_failures(user: User, db: State) -> List<ListedFailure> {
  access.open_failures(db, user).map((id, failure) => ListedFailure {
    id,
    failure,
    reporter: account.name_of(db, failure.reporter_id),
  })
}

pub data ListedAllowance { key id: Text, allowance: Allowance, granter: Text }

// Those that are current or coming.
export query standing_allowances(user: User, db: State, now: Now) -> List<ListedAllowance> {
  access.standing_allowances(db, user, day_at(now)).map((id, allowance) => ListedAllowance {
    id,
    allowance,
    granter: account.name_of(db, allowance.granter_id),
  })
}
