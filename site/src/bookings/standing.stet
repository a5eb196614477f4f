// How a booking stands, in a word, and which bookings need attention.
import /share/coverage { Flag }
import /share/downtime { Booking }
import /share/planning { Plan }

// The most urgent come first. `tone` is one of the look's classes.
pub table Standing | label: Str            | tone: Literal {
  overdue          | "Overdue"             | "danger"
  unsafe           | "Unsafe"              | "danger"
  overlaps         | "Overlaps a shortage" | "warning"
  under_way        | "Switched off"        | "primary"
  confirmed        | "Confirmed"           | "success"
  restored         | "Restored"            | "finished"
  canceled         | "Canceled"            | "finished"
}

pub fn Standing.of(plan: Plan, booking: Booking) -> Standing {
  claim match coverage.flag(plan, booking) {
    some(:overdue) => result is :overdue
    some(:unsafe) => result is :unsafe
    some(:overlaps) => result is :overlaps
    none => result is :under_way | :confirmed | :restored | :canceled
  }

  match (coverage.flag(plan, booking), booking.stage(plan.today)) {
    (some(:unsafe), _) => :unsafe
    (some(:overlaps), _) => :overlaps
    (_, :overdue) => :overdue
    (_, :under_way) => :under_way
    (_, :upcoming) => :confirmed
    (_, :restored) => :restored
    (_, :canceled) => :canceled
  }
}

pub view StandingBadge(standing: Standing) {
  <span class="badge {standing.tone}">{standing.label}</span>
}

pub view Attention(plan: Plan) {
  live flagged = plan.bookings.keys()
    .filter(id => coverage.flag(plan, plan.bookings[id]) is not none)
    .sorted_by(id => plan.bookings[id].span.first)

  if not @flagged.is_empty() {
    <div class="notice danger attention" role="status">
      <strong>"{@flagged.size.with_noun("booking needs", "bookings need")} attention"</strong>
      for id in @flagged { <BookingLink plan={plan} id={id}/> }
    </div>
  }
}

pub view BookingLink(plan: Plan, id: Str) {
  booking = plan.bookings.get(id) else return

  <a class="booking-link" href="/bookings/{id}">
    <u>"{plan.network.station_name(booking.station_id)}, {booking.span.text(plan.today)}"</u>
    " "
    <StandingBadge standing={Standing.of(plan, booking)}/>
  </a>
}
