// Whether a request for downtime can be confirmed. The page asks this while the form is being
// filled in, and the server asks again when it's sent.
import time
import ./coverage
import ./days { Day, Span }
import ./downtime { Booking, max_days }
import ./planning { Plan }

// The days that someone has typed, which may be in the wrong order.
pub data Dates { first: time.Date, last: time.Date }

pub fn Dates.of(span: Span) -> Dates {
  Dates { first: days.date_of(span.first), last: days.date_of(span.last) }
}

pub fn Dates.span(self) -> Span? {
  (first, last) = (@first.day_number(), @last.day_number())
  if first <= last { Span { first, last } } else { none }
}

pub const wrong_order = "The last day can't be before the first."

// Returns why `wanted` can't be saved under `id`, which is a new one or that of an open booking.
pub fn objection(plan: Plan, id: Str, wanted: Booking) -> Text? {
  // Nothing unsafe gets through, and nothing safe is refused without another reason.
  claim if not only_gives_up_days(plan.bookings.get(id), wanted) {
    (result is none)
      == (calendar_objection(plan, id, wanted) is none
        and plan.with_booking(id, wanted).is_safe_throughout(wanted.span))
  }

  if calendar_objection(plan, id, wanted) is some(reason) { return reason }
  if only_gives_up_days(plan.bookings.get(id), wanted) { return none }
  proposed = plan.with_booking(id, wanted)
  if proposed.is_safe_throughout(wanted.span) { return none }
  "With this downtime, {coverage.shortages(proposed, wanted.span)[0].text()}"
}

pub fn only_gives_up_days(saved: Booking?, wanted: Booking) -> Bool {
  saved is some(held)
    and held.status is :open
    and held.station_id == wanted.station_id
    and held.span.first <= wanted.span.first
    and wanted.span.last <= held.span.last
}

// The reasons that have nothing to do with sensors.
pub fn calendar_objection(plan: Plan, id: Str, wanted: Booking) -> Text? {
  if timing_objection(plan.bookings.get(id), wanted.span, plan.today) is some(reason) {
    return reason
  }

  other = try plan.clash(id, wanted)
  name = plan.network.station_name(wanted.station_id)
  if other.stage(plan.today) is :overdue {
    "{name} is overdue, and has to be reported restored first."
  } else {
    "{name} is already booked for {other.span.text()}."
  }
}

pub fn timing_objection(saved: Booking?, span: Span, today: Day) -> Text? {
  if saved is some(held) and held.span.first <= today {
    if held.span.last < today {
      return "This booking is overdue, so it can only be reported restored."
    }

    if span.first != held.span.first {
      return "This downtime has begun, so its first day can't change."
    }

    if span.last < today { return "That last day has already passed." }
  } else if span.first < today {
    return "That first day has already passed."
  }

  if span.length() > max_days { "A booking can last at most {max_days} days." } else { none }
}

const days_to_search = 365

// Returns the first run of as many days that could be confirmed instead, from those that were
// wanted on.
pub fn next_opening(plan: Plan, id: Str, wanted: Booking) -> Span? {
  var free_days = 0
  for day in days.run_from(max(wanted.span.first, plan.today), days_to_search) {
    one_day = Booking { ..wanted, span: Span { first: day, last: day } }
    is_free = plan.clash(id, one_day) is none and plan.with_booking(id, one_day).is_safe_on(day)
    free_days = if is_free { free_days + 1 } else { 0 }
    if free_days == wanted.span.length() {
      span = Span { first: day + 1 - free_days, last: day }
      return if timing_objection(plan.bookings.get(id), span, plan.today) is none {
        span
      } else {
        none
      }
    }
  }

  none
}
