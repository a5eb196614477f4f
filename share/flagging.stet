// Which bookings need attention, and why.
import ./days { Day }
import ./downtime { Booking }
import ./planning { Plan }
import ./shortages { blocks_a_short_volcano }

// Why a booking needs attention. One that `overlaps` a shortage wouldn't be confirmed now either,
// but giving it up wouldn't help.
pub type Flag = overdue | unsafe | overlaps

// For more than one booking, use `Flags`, which is far quicker.
pub fn flag(plan: Plan, booking: Booking) -> Flag? {
  claim is_flag_of(plan, booking, result)

  var known: Findings = Map()
  find_flag(plan, booking, edit known)
}

// A plan, with its bookings' flags worked out together. They're kept under the bookings themselves,
// and beside the plan that they're true of, so that none can be given another's.
pub type Flags { pub readonly plan: Plan, found: Map<Booking, Flag?> }
  claim every booking, given in @found { is_flag_of(@plan, booking, given) }

pub fn flags(plan: Plan) -> Flags {
  claim identical(result.plan, plan)

  var found = Map<Booking, Flag?>(), known: Findings = Map()
  for _, booking in plan.bookings {
    invariant are_true_of(known, plan)
    invariant every done, given in found { is_flag_of(plan, done, given) }

    found[booking] = find_flag(plan, booking, edit known)
  }

  Flags { plan, found }
}

// Works out each flag only when it's asked for, which suits a screen that shows just one.
pub fn flags_on_demand(plan: Plan) -> Flags {
  claim identical(result.plan, plan)

  Flags { plan, found: Map() }
}

pub fn Flags.get(self, booking: Booking) -> Flag? {
  claim is_flag_of(@plan, booking, result)

  if @found.get(booking) is some(given) { given } else { flag(@plan, booking) }
}

// The ids of the bookings that have a flag.
pub fn Flags.ids(self) -> List<Text> {
  claim every id, booking in @plan.bookings {
    result.has(id) == not is_flag_of(@plan, booking, none)
  }

  claim every id in result { @plan.bookings.has(id) }

  var flagged = List<Text>()
  for id, booking in @plan.bookings {
    invariant every done in flagged { @plan.bookings.has(done) and not _rest.has(done) }
    invariant every done, other in @plan.bookings {
      _rest.has(done) or flagged.has(done) == not is_flag_of(@plan, other, none)
    }

    if @get(booking) is not none { flagged.push(id) }
  }

  flagged
}

pub spec fn is_flag_of(plan: Plan, booking: Booking, given: Flag?) -> Bool {
  is_open = booking.status is :open
  is_overdue = booking.span.last < plan.today
  (first, end) = (max(booking.span.first, plan.today), booking.span.last + 1)
  is_safe = every day in first..end { plan.is_safe_on(day) }
  is_blocker = any day in first..end {
    blocks_a_short_volcano(plan.network, plan.conditions(day), booking.station_id)
  }

  (given is none) == (not is_open or (not is_overdue and is_safe))
    and (given == :overdue) == (is_open and is_overdue)
    and (given == :unsafe) == (is_open and is_blocker)
}

fn find_flag(plan: Plan, booking: Booking, edit known: Findings) -> Flag? {
  proved require are_true_of(known, plan)
  claim are_true_of(known, plan) and is_flag_of(plan, booking, result)

  if booking.status is not :open { return none }
  if booking.stage(plan.today) is :overdue { return :overdue }
  first = max(booking.span.first, plan.today)

  // One day is enough to make it unsafe, so those that have been examined are tried first.
  for day in first..booking.span.last + 1 {
    if known.get(day) is some(:short(blocking)) and blocking.has(booking.station_id) {
      return :unsafe
    }
  }

  var is_safe = true
  for day in first..booking.span.last + 1 {
    invariant are_true_of(known, plan)
    invariant is_safe == every earlier in first..day { plan.is_safe_on(earlier) }
    invariant every earlier in first..day {
      not blocks_a_short_volcano(plan.network, plan.conditions(earlier), booking.station_id)
    }

    if not known.has(day) { known[day] = examine(plan, day, known) }
    if known[day] is :short(blocking) {
      if blocking.has(booking.station_id) { return :unsafe }
      is_safe = false
    }
  }

  if is_safe { none } else { :overlaps }
}

// Whether a volcano is short on one day, and if so which stations block its sensors.
type Finding = safe | short(Set<Text>)

// By day. Finding one is slow, and every booking on that day needs it.
type Findings = Map<Int, Finding>

fn examine(plan: Plan, day: Day, known: Findings) -> Finding {
  proved require are_true_of(known, plan)
  claim result.is_true_of(plan, day)

  if known.get(day - 1) is some(before) and plan.is_like_day_before(day) { return before }
  found = shortages.on_day(plan, day)
  if found.is_empty() { :safe } else { :short(Set.of(found.flat_map(it => it.blockers))) }
}

spec fn Finding.is_true_of(self, plan: Plan, day: Int) -> Bool {
  (self is :safe) == plan.is_safe_on(day) and every id: Text {
    (self is :short(blocking) and blocking.has(id))
      == blocks_a_short_volcano(plan.network, plan.conditions(day), id)
  }
}

spec fn are_true_of(known: Findings, plan: Plan) -> Bool {
  every day, finding in known { finding.is_true_of(plan, day) }
}
