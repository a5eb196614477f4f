// How a booking stands, in a word, and which bookings need attention.
import /share/downtime { Booking }
import /share/flagging { Flag, Flags }

// The most urgent come first. `tone` is one of the look's classes.
pub table Standing | label: Str            | tone: Literal {
  overdue          | "Overdue"             | "danger"
  unsafe           | "Unsafe"              | "danger"
  overlaps         | "Overlaps a shortage" | "warning"
  under_way        | "Switched off"        | "primary"
  confirmed        | "Confirmed"           | "success"
  restored         | "Restored"            | "finished"
  canceled         | "Canceled"            | "finished"
}

// The flag that a badge stands for.
spec fn Standing.flag(self) -> Flag? {
  match self {
    :overdue => :overdue
    :unsafe => :unsafe
    :overlaps => :overlaps
    :under_way | :confirmed | :restored | :canceled => none
  }
}

pub fn Standing.of(flags: Flags, booking: Booking) -> Standing {
  claim flagging.is_flag_of(flags.plan, booking, result.flag())

  match (flags.get(booking), booking.stage(flags.plan.today)) {
    (some(:unsafe), _) => :unsafe
    (some(:overlaps), _) => :overlaps
    (_, :overdue) => :overdue
    (_, :under_way) => :under_way
    (_, :upcoming) => :confirmed
    (_, :restored) => :restored
    (_, :canceled) => :canceled
  }
}

pub view StandingBadge(standing: Standing) {
  <span class="badge {standing.tone}">{standing.label}</span>
}

pub view Attention(flags: Flags) {
  live flagged = flags.ids().sorted_by(id => flags.plan.bookings[id].span.first)

  if not @flagged.is_empty() {
    <div class="notice danger attention" role="status">
      <strong>"{@flagged.size.with_noun("booking needs", "bookings need")} attention"</strong>
      for id in @flagged { <BookingLink flags={flags} id={id}/> }
    </div>
  }
}

pub view BookingLink(flags: Flags, id: Str) {
  plan = flags.plan
  booking = plan.bookings.get(id) else return

  <a class="booking-link" href="/bookings/{id}">
    <u>"{plan.network.station_name(booking.station_id)}, {booking.span.text(plan.today)}"</u>
    " "
    <StandingBadge standing={Standing.of(flags, booking)}/>
  </a>
}
