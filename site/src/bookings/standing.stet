// How a booking stands, in a word, and which bookings need attention.
import /share/coverage { Flag, Flags }
import /share/downtime { Stage }
import /share/planning { Plan }

// The most urgent come first. `tone` is one of the look's classes.
pub table Standing | label: Str            | tone: Literal {
  overdue          | "Overdue"             | "danger"
  unsafe           | "Unsafe"              | "danger"
  overlaps         | "Overlaps a shortage" | "warning"
  under_way        | "Switched off"        | "primary"
  confirmed        | "Confirmed"           | "success"
  restored         | "Restored"            | "finished"
  canceled         | "Canceled"            | "finished"
}

pub fn Standing.of(flag: Flag?, stage: Stage) -> Standing {
  claim match flag {
    some(:overdue) => result is :overdue
    some(:unsafe) => result is :unsafe
    some(:overlaps) => result is :overlaps
    none => stage is :overdue or result is :under_way | :confirmed | :restored | :canceled
  }

  match (flag, stage) {
    (some(:unsafe), _) => :unsafe
    (some(:overlaps), _) => :overlaps
    (some(:overdue), _) | (_, :overdue) => :overdue
    (_, :under_way) => :under_way
    (_, :upcoming) => :confirmed
    (_, :restored) => :restored
    (_, :canceled) => :canceled
  }
}

pub view StandingBadge(standing: Standing) {
  <span class="badge {standing.tone}">{standing.label}</span>
}

pub view Attention(plan: Plan, flags: Flags) {
  live flagged = flags.keys().sorted_by(id => plan.bookings[id].span.first)

  if not @flagged.is_empty() {
    <div class="notice danger attention" role="status">
      <strong>"{@flagged.size.with_noun("booking needs", "bookings need")} attention"</strong>
      for id in @flagged { <BookingLink plan={plan} flags={flags} id={id}/> }
    </div>
  }
}

pub view BookingLink(plan: Plan, flags: Flags, id: Str) {
  booking = plan.bookings.get(id) else return

  <a class="booking-link" href="/bookings/{id}">
    <u>"{plan.network.station_name(booking.station_id)}, {booking.span.text(plan.today)}"</u>
    " "
    <StandingBadge standing={Standing.of(flags.get(id), booking.stage(plan.today))}/>
  </a>
}
