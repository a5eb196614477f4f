// Whether a request for downtime can be confirmed. The page asks this while the form is being
// filled in, and the server asks again when it's sent.
import time
import ./days { Day, Span }
import ./downtime { Booking, max_days }
import ./planning { Plan }
import ./shortages

// The days that someone has typed, which may be in the wrong order.
pub data Dates { first: time.Date, last: time.Date }

pub fn Dates.of(span: Span) -> Dates {
  Dates { first: days.date_of(span.first), last: days.date_of(span.last) }
}

pub fn Dates.span(self) -> Span? {
  claim match result {
    some(span) => span.first == @first.day_number() and span.last == @last.day_number()
    none => @last.day_number() < @first.day_number()
  }

  (first, last) = (@first.day_number(), @last.day_number())
  if first <= last { Span { first, last } } else { none }
}

pub const wrong_order = "The last day can't be before the first."

// A booking that someone wants to save under `id`. `plan` already has it, and `saved` is the
// booking that it replaces, if there is one.
pub data Proposal { plan: Plan, id: Text, saved: Booking?, wanted: Booking }

pub fn propose(plan: Plan, id: Str, wanted: Booking) -> Proposal {
  Proposal { plan: plan.with_booking(id, wanted), id, saved: plan.bookings.get(id), wanted }
}

// Returns why this can't be confirmed, or none if it can.
pub fn Proposal.objection(self) -> Text? {
  // Nothing unsafe gets through, and nothing safe is refused without another reason.
  claim (result is none)
    == (@calendar_objection() is none
      and (only_gives_up_days(@saved, @wanted) or @plan.is_safe_throughout(@wanted.span)))

  // Days can be given up whatever the network and the other bookings are, until they've begun.
  claim if @saved is some(held) and is_shortened(held, @wanted, @plan.today) { result is none }

  // Another station is judged as a new request is, however few days are asked for.
  claim if @saved is some(held) and held.station_id != @wanted.station_id {
    (result is none)
      == (@plan.today < held.span.first
        and timing_objection(none, @wanted, @plan.today) is none
        and @plan.clash(@id, @wanted) is none
        and @plan.is_safe_throughout(@wanted.span))
  }

  if @calendar_objection() is some(reason) { return reason }
  if only_gives_up_days(@saved, @wanted) or @plan.is_safe_throughout(@wanted.span) { return none }
  shortage = copy shortages.during(@plan, @wanted.span)[0]
  is_failed = @plan.failed(:station, shortage.span.first).has(@wanted.station_id)
  is_cause = shortage.blockers.has(@wanted.station_id) and not is_failed
  "{if is_cause { "With" } else { "With or without" }} this downtime, {shortage.text(@plan.today)}"
}

// Whether `wanted` has no day that `held` didn't, and keeps each of those that has begun.
pub spec fn is_shortened(held: Booking, wanted: Booking, today: Day) -> Bool {
  held.status is :open
    and held.span.length() <= max_days
    and held.station_id == wanted.station_id
    and held.span.first <= wanted.span.first
    and today <= wanted.span.last <= held.span.last
    and (today < held.span.first or wanted.span.first == held.span.first)
}

pub fn only_gives_up_days(saved: Booking?, wanted: Booking) -> Bool {
  // This is the one way past the check on sensors, so it must never switch anything more off.
  claim if result {
    saved is some(held) and held.station_id == wanted.station_id and every today: Day {
      every day in wanted.span.first..wanted.span.last + 1 { held.keeps_off(day, today) }
    }
  }

  saved is some(held)
    and held.status is :open
    and held.station_id == wanted.station_id
    and held.span.first <= wanted.span.first
    and wanted.span.last <= held.span.last
}

// The reasons that have nothing to do with sensors.
pub fn Proposal.calendar_objection(self) -> Text? {
  claim (result is none)
    == (timing_objection(@saved, @wanted, @plan.today) is none
      and (only_gives_up_days(@saved, @wanted) or @plan.clash(@id, @wanted) is none))

  if timing_objection(@saved, @wanted, @plan.today) is some(reason) { return reason }

  // An overdue booking runs over the later ones at its station, and they may still be shortened.
  if only_gives_up_days(@saved, @wanted) { return none }
  other = try @plan.clash(@id, @wanted)
  name = @plan.network.station_name(@wanted.station_id)
  if other.stage(@plan.today) is :overdue {
    "{name} is overdue, and has to be reported restored first."
  } else {
    "{name} is already booked for {other.span.text(@plan.today)}."
  }
}

pub fn timing_objection(saved: Booking?, wanted: Booking, today: Day) -> Text? {
  spec may_begin = if saved is some(held) and held.span.first <= today {
    wanted.station_id == held.station_id
      and wanted.span.first == held.span.first
      and today <= held.span.last
  } else {
    today <= wanted.span.first
  }

  claim (result is none) == (may_begin and today <= wanted.span.last < wanted.span.first + 90)

  // The past is never rewritten, by taking a day or by giving one up.
  claim if result is none {
    every day: Day {
      was_held = saved is some(held) and held.span.first <= day <= held.span.last
      if day < today { (wanted.span.first <= day <= wanted.span.last) == was_held }
    }
  }

  span = wanted.span
  if saved is some(held) and held.span.first <= today {
    if held.span.last < today {
      return "This booking is overdue, so it can only be reported restored."
    }

    // The old station would count as on, though nobody had reported it restored.
    if wanted.station_id != held.station_id {
      return "This downtime has begun, so its station can't change. Report it restored once it's back on, and book the other."
    }

    if span.first != held.span.first {
      return "This downtime has begun, so its first day can't change."
    }

    if span.last < today { return "That last day has already passed." }
  } else if span.first < today {
    return "That first day has already passed."
  }

  if span.length() > max_days { "A booking can last at most {max_days} days." } else { none }
}

const days_to_search = 365

// Returns the first run of as many days that could be confirmed instead, from those that were
// wanted on.
pub fn next_opening(plan: Plan, id: Str, wanted: Booking) -> Span? {
  var free_days = 0
  for day in days.run_from(max(wanted.span.first, plan.today), days_to_search) {
    one_day = Booking { ..wanted, span: Span { first: day, last: day } }
    is_free = plan.clash(id, one_day) is none and plan.with_booking(id, one_day).is_safe_on(day)
    free_days = if is_free { free_days + 1 } else { 0 }
    if free_days == wanted.span.length() {
      span = Span { first: day + 1 - free_days, last: day }
      objection = timing_objection(plan.bookings.get(id), Booking { ..wanted, span }, plan.today)
      return if objection is none { span } else { none }
    }
  }

  none
}
