// Explains a plan to people: which sensors are silent, which volcanoes are short, and why.
import ./allowance
import ./days { Day, Span }
import ./downtime { Booking }
import ./failure { Equipment }
import ./network { Network, Sensor }
import ./obstacles { in_the_way }
import ./planning { Conditions, Plan }
import ./relays

// By id.
pub type Sensors = Map<Text, Sensor>

// One volcano on one day. `required` is what it needs on that day, and `silent` has those of its
// sensors that aren't connected.
pub data Coverage {
  key id: Text,
  name: Text,
  required: Int,
  has_allowance: Bool,
  connected: Int,
  silent: Sensors,
}

pub type Margin = short | tight | spare

pub fn Coverage.margin(self) -> Margin {
  claim (result is :short) == (@connected < @required)

  if @connected < @required { :short } else if @connected == @required { :tight } else { :spare }
}

pub fn silent_sensors(plan: Plan, day: Int) -> Sensors {
  spec listed = plan.network.sensors
  claim every id, sensor in listed {
    result.has(id)
      == (not plan.hops_on(day).has(sensor.station_id) or plan.failed(:sensor, day).has(id))
  }

  claim every id, sensor in result { listed.get(id) == sensor }
  claim result.keys() == listed.keys().filter(id => result.has(id))

  // Each of a volcano's sensors is either named here or in the count that decides a booking.
  claim every id: Text {
    relays.connected_sensors(plan.network, plan.hops_on(day), plan.failed(:sensor, day), id)
        + result.count((_, sensor) => sensor.volcano_ids.has(id))
      == listed.count((_, sensor) => sensor.volcano_ids.has(id))
  }

  (hops, failed) = (plan.hops_on(day), plan.failed(:sensor, day))
  plan.network.sensors.filter((id, sensor) => not hops.has(sensor.station_id) or failed.has(id))
}

// While a failure is open, no sensor is counted on the strength of what has failed. One that isn't
// silent hasn't failed itself, and has a chain on which no station has.
pub proof fn counts_nothing_that_failed(plan: Plan, day: Int, id: Text) {
  require plan.network.sensors.has(id)

  spec start = plan.network.sensors[id].station_id
  claim if silent_sensors(plan, day) returns silent and not silent.has(id) {
    chain = relays.chain_from(plan.network, plan.stations_off(day), plan.hops_on(day), start)
    relays.is_chain(plan.network, plan.stations_off(day), chain)
      and chain[0] == start
      and every _, failure in plan.failures {
        if failure.closed_on is none and failure.reported_on <= day {
          match failure.equipment.kind {
            :sensor => failure.equipment.id != id
            :station => plan.stations_off(day).has(failure.equipment.id)
          }
        }
      }
  }
}

// The sensors that haven't failed themselves. No station is blamed for the others.
fn unbroken(sensors: Sensors, failed: [Text]) -> List<Sensor> {
  claim every id, sensor in sensors { failed.has(id) or result.has(sensor) }
  claim every sensor in result {
    any id, other in sensors { other == sensor and not failed.has(id) }
  }

  sensors.filter((id, _) => not failed.has(id)).values()
}

// Names the sensors that are silent on any of a booking's days, and wouldn't be without it.
pub fn silenced_by(plan: Plan, id: Str) -> List<Text> {
  claim every name: Text {
    result.has(name)
      == (plan.bookings.get(id) is some(booking)
        and any day in max(booking.span.first, plan.today)..booking.span.last + 1 {
          is_silenced(plan, id, day, name)
        })
  }

  var names = List<Text>()
  booking = plan.bookings.get(id) else return names
  without = plan.without_booking(id)
  first = max(booking.span.first, plan.today)
  for day in first..booking.span.last + 1 {
    invariant every name: Text {
      names.has(name) == any earlier in first..day { is_silenced(plan, id, earlier, name) }
    }

    hops = without.hops_on(day)
    silent = unbroken(silent_sensors(plan, day), plan.failed(:sensor, day))
    prove every sensor_id, sensor in plan.network.sensors {
      if not plan.failed(:sensor, day).has(sensor_id)
          and not plan.hops_on(day).has(sensor.station_id) {
        silent.has(sensor)
      }
    }

    spec before = names
    for at, sensor in silent {
      invariant every name: Text {
        names.has(name)
          == (before.has(name)
            or silent[..at].any(it => it.name == name and hops.has(it.station_id)))
      }

      if hops.has(sensor.station_id) and not names.has(sensor.name) { names.push(sensor.name) }
    }

    prove every name: Text {
      silent.any(it => it.name == name and hops.has(it.station_id))
        == is_silenced(plan, id, day, name)
    }
  }

  names.sorted()
}

spec fn is_silenced(plan: Plan, id: Str, day: Int, name: Text) -> Bool {
  any sensor_id, sensor in plan.network.sensors {
    sensor.name == name
      and not plan.failed(:sensor, day).has(sensor_id)
      and not plan.hops_on(day).has(sensor.station_id)
      and plan.without_booking(id).hops_on(day).has(sensor.station_id)
  }
}

pub fn on_day(plan: Plan, day: Int) -> List<Coverage> {
  claim result.map(it => it.id) == plan.network.volcanoes.keys()
  claim every volcano in result { volcano.is_true_of(plan, day) }

  // The page shows a volcano as short on just the days when downtime would be refused.
  claim result.any(it => it.margin() is :short) == not plan.is_safe_on(day)

  (hops, failed, silent) = (plan.hops_on(day), plan.failed(:sensor, day), silent_sensors(plan, day))
  allowed = plan.allowances_on(day)
  var covered = List<Coverage>()
  for id, volcano in plan.network.volcanoes {
    invariant every done in covered { done.is_true_of(plan, day) }

    covered.push(Coverage {
      id,
      name: volcano.name,
      required: allowance.needs(allowed, id, volcano.required),
      has_allowance: allowed.any(it => it.volcano_id == id),
      connected: relays.connected_sensors(plan.network, hops, failed, id),
      silent: silent.filter((_, sensor) => sensor.volcano_ids.has(id)),
    })
  }

  covered
}

spec fn Coverage.is_true_of(self, plan: Plan, day: Int) -> Bool {
  plan.network.volcanoes.get(@id) is some(volcano)
    and @name == volcano.name
    and @required == allowance.needs(plan.allowances_on(day), @id, volcano.required)
    and @has_allowance == plan.allowances_on(day).any(it => it.volcano_id == @id)
    and @connected
      == relays.connected_sensors(plan.network, plan.hops_on(day), plan.failed(:sensor, day), @id)
    and @silent == silent_sensors(plan, day).filter((_, sensor) => sensor.volcano_ids.has(@id))
}

// Returns the stations that are off and in the way of one of these sensors, unless that has failed.
pub fn blockers(plan: Plan, day: Int, sensors: Sensors) -> List<Text> {
  claim are_blockers(result, plan, day, sensors)

  blockers_of_each(plan, day, [sensors])[0]
}

// The same for each of several groups, which is far quicker than asking for one at a time.
pub fn blockers_of_each(plan: Plan, day: Int, groups: [Sensors]) -> List<List<Text>> {
  claim result.size == groups.size
  claim every at, sensors in groups { are_blockers(result[at], plan, day, sensors) }

  (off, failed) = (plan.stations_off(day), plan.failed(:sensor, day))
  starts = groups.flat_map(sensors => starts_of(sensors, failed))
  found = obstacles.in_the_way_of_each(plan.network, off, starts)
  var all = List<List<Text>>()
  for at, sensors in groups {
    invariant all.size == at
      and every done in 0..at { are_blockers(all[done], plan, day, groups[done]) }

    own = starts_of(sensors, failed)
    prove every start in own { starts.has(start) }
    ids = off.filter(id => own.any(start => found[start].has(id)))
    prove every id: Text {
      ids.has(id) == own.any(start => in_the_way(plan.network, off, start).has(id))
    }

    prove are_blockers(ids, plan, day, sensors)
    all.push(ids)
  }

  all
}

fn starts_of(sensors: Sensors, failed: [Text]) -> List<Text> {
  claim every id, sensor in sensors { failed.has(id) or result.has(sensor.station_id) }
  claim every start in result {
    any id, sensor in sensors { sensor.station_id == start and not failed.has(id) }
  }

  unbroken(sensors, failed).map(sensor => sensor.station_id)
}

spec fn are_blockers(ids: [Text], plan: Plan, day: Int, sensors: Sensors) -> Bool {
  every id: Text {
    ids.has(id) == any sensor_id, sensor in sensors {
      not plan.failed(:sensor, day).has(sensor_id)
        and in_the_way(plan.network, plan.stations_off(day), sensor.station_id).has(id)
    }
  }
}

// A run of days on which a volcano is short in the same way. `failed` has those of its blockers and
// its sensors that have failed.
pub data Shortage { span: Span, volcano: Coverage, blockers: List<Text>, failed: List<Equipment> }

fn failures_behind(plan: Plan, day: Int, volcano: Coverage, blocking: [Text]) -> List<Equipment> {
  stations = plan.failed(:station, day).filter(id => blocking.has(id))
  sensors = plan.failed(:sensor, day).filter(id => volcano.silent.has(id))
  stations.map(id => Equipment { kind: :station, id })
    + sensors.map(id => Equipment { kind: :sensor, id })
}

pub fn Shortage.text(self, today: Day) -> Text {
  sensors = @volcano.connected.with_noun("sensor", "sensors")
  "{@volcano.name} has {sensors} connected on {@span.text(today)}, and needs {@volcano.required}."
}

// Returns the shortages on those of these days that haven't passed, earliest first.
pub fn shortages(plan: Plan, span: Span) -> List<Shortage> {
  var found = List<Shortage>()
  first = max(span.first, plan.today)
  for day in first..=span.last {
    if day > first and plan.conditions(day) == plan.conditions(day - 1) {
      for edit shortage in found {
        if shortage.span.last == day - 1 { shortage.span.last = day }
      }

      continue
    }

    short = on_day(plan, day).filter(it => it.margin() is :short)
    if short.is_empty() { continue }
    for i, blocking in blockers_of_each(plan, day, short.map(it => it.silent)) {
      volcano = short[i]
      failed = failures_behind(plan, day, volcano, blocking)
      continued = found.find_where(it => {
        it.span.last == day - 1
          and it.volcano == volcano
          and it.blockers == blocking
          and it.failed == failed
      })

      match continued {
        some(at) => found[at].span.last = day
        none => found.push(Shortage {
          span: Span { first: day, last: day },
          volcano,
          blockers: blocking,
          failed,
        })
      }
    }
  }

  found
}

// Why a booking needs attention. One that `overlaps` a shortage wouldn't be confirmed now either,
// but giving it up wouldn't help.
pub type Flag = overdue | unsafe | overlaps

// For more than one booking, use `Flags`, which is far quicker.
pub fn flag(plan: Plan, booking: Booking) -> Flag? {
  claim is_flag_of(plan, booking, result)

  var known: Findings = Map()
  find_flag(plan, booking, edit known)
}

// A plan, with its bookings' flags worked out together. They're kept under the bookings themselves,
// and beside the plan that they're true of, so that none can be given another's.
pub type Flags { pub readonly plan: Plan, found: Map<Booking, Flag?> }
  claim every booking, given in @found { is_flag_of(@plan, booking, given) }

pub fn flags(plan: Plan) -> Flags {
  claim identical(result.plan, plan)

  var found = Map<Booking, Flag?>(), known: Findings = Map()
  for _, booking in plan.bookings {
    invariant are_true_of(known, plan)
    invariant every done, given in found { is_flag_of(plan, done, given) }

    found[booking] = find_flag(plan, booking, edit known)
  }

  Flags { plan, found }
}

// Works out each flag only when it's asked for, which suits a screen that shows just one.
pub fn flags_on_demand(plan: Plan) -> Flags {
  claim identical(result.plan, plan)

  Flags { plan, found: Map() }
}

pub fn Flags.get(self, booking: Booking) -> Flag? {
  claim is_flag_of(@plan, booking, result)

  if @found.get(booking) is some(given) { given } else { flag(@plan, booking) }
}

// The ids of the bookings that have a flag.
pub fn Flags.ids(self) -> List<Text> {
  claim every id, booking in @plan.bookings {
    result.has(id) == not is_flag_of(@plan, booking, none)
  }

  claim every id in result { @plan.bookings.has(id) }

  var flagged = List<Text>()
  for id, booking in @plan.bookings {
    invariant every done in flagged { @plan.bookings.has(done) and not _rest.has(done) }
    invariant every done, other in @plan.bookings {
      _rest.has(done) or flagged.has(done) == not is_flag_of(@plan, other, none)
    }

    if @get(booking) is not none { flagged.push(id) }
  }

  flagged
}

pub spec fn is_flag_of(plan: Plan, booking: Booking, given: Flag?) -> Bool {
  is_open = booking.status is :open
  is_overdue = booking.span.last < plan.today
  (first, end) = (max(booking.span.first, plan.today), booking.span.last + 1)
  is_safe = every day in first..end { plan.is_safe_on(day) }
  is_blamed = any day in first..end {
    is_to_blame(plan.network, plan.conditions(day), booking.station_id)
  }

  (given is none) == (not is_open or (not is_overdue and is_safe))
    and (given == :overdue) == (is_open and is_overdue)
    and (given == :unsafe) == (is_open and is_blamed)
}

fn find_flag(plan: Plan, booking: Booking, edit known: Findings) -> Flag? {
  proved require are_true_of(known, plan)
  claim are_true_of(known, plan) and is_flag_of(plan, booking, result)

  if booking.status is not :open { return none }
  if booking.stage(plan.today) is :overdue { return :overdue }
  first = max(booking.span.first, plan.today)

  // One day is enough to make it unsafe, so those that have been examined are tried first.
  for day in first..booking.span.last + 1 {
    if known.get(day) is some(:short(blamed)) and blamed.has(booking.station_id) { return :unsafe }
  }

  var is_safe = true
  for day in first..booking.span.last + 1 {
    invariant are_true_of(known, plan)
    invariant is_safe == every earlier in first..day { plan.is_safe_on(earlier) }
    invariant every earlier in first..day {
      not is_to_blame(plan.network, plan.conditions(earlier), booking.station_id)
    }

    if not known.has(day) { known[day] = reuse_or_examine(plan, day, known) }
    if known[day] is :short(blamed) {
      if blamed.has(booking.station_id) { return :unsafe }
      is_safe = false
    }
  }

  if is_safe { none } else { :overlaps }
}

// Whether a volcano is short on one day, and if so which stations are to blame.
type Finding = safe | short(List<Text>)

// By day. Finding one is slow, and every booking on that day needs it.
type Findings = Map<Int, Finding>

fn reuse_or_examine(plan: Plan, day: Day, known: Findings) -> Finding {
  proved require are_true_of(known, plan)
  claim result.is_true_of(plan, day)

  if known.get(day - 1) is some(before) and plan.conditions(day) == plan.conditions(day - 1) {
    return before
  }

  examine(plan, day)
}

fn examine(plan: Plan, day: Int) -> Finding {
  claim result.is_true_of(plan, day)

  if plan.is_safe_on(day) { return :safe }
  :short(to_blame(plan, day))
}

fn to_blame(plan: Plan, day: Int) -> List<Text> {
  claim every id: Text {
    result.has(id) == is_to_blame(plan.network, plan.conditions(day), id)
  }

  conditions = plan.conditions(day)
  missed = missed_sensors(plan.network, conditions)
  prove conditions.off == plan.stations_off(day)
    and conditions.failed_sensors == plan.failed(:sensor, day)
  prove every id, sensor in missed {
    every station_id in in_the_way(plan.network, conditions.off, sensor.station_id) {
      conditions.failed_sensors.has(id) or is_to_blame(plan.network, conditions, station_id)
    }
  }

  blockers(plan, day, missed)
}

spec fn Finding.is_true_of(self, plan: Plan, day: Int) -> Bool {
  (self is :safe) == plan.is_safe_on(day) and every id: Text {
    (self is :short(blamed) and blamed.has(id))
      == is_to_blame(plan.network, plan.conditions(day), id)
  }
}

spec fn are_true_of(known: Findings, plan: Plan) -> Bool {
  every day, finding in known { finding.is_true_of(plan, day) }
}

// Returns the sensors that have no chain, and that watch a short volcano.
fn missed_sensors(listed: Network, conditions: Conditions) -> Sensors {
  claim every id, sensor in result {
    listed.sensors.get(id) == sensor and is_missed(listed, conditions, sensor)
  }

  claim every id, sensor in listed.sensors {
    if is_missed(listed, conditions, sensor) { result.get(id) == sensor }
  }

  hops = relays.trace_hops(listed, conditions.off)
  short = listed.volcanoes.filter((id, it) => {
    relays.connected_sensors(listed, hops, conditions.failed_sensors, id)
      < allowance.needs(conditions.allowances, id, it.required)
  })

  listed.sensors.filter((_, sensor) => {
    not hops.has(sensor.station_id) and sensor.volcano_ids.any(id => short.has(id))
  })
}

spec fn is_missed(listed: Network, conditions: Conditions, sensor: Sensor) -> Bool {
  hops = relays.trace_hops(listed, conditions.off)
  not hops.has(sensor.station_id) and any id in sensor.volcano_ids {
    listed.volcanoes.get(id) is some(volcano)
      and relays.connected_sensors(listed, hops, conditions.failed_sensors, id)
        < allowance.needs(conditions.allowances, id, volcano.required)
  }
}

// Whether this station is in the way of a sensor that a short volcano has lost, and that hasn't
// failed itself.
spec fn is_to_blame(listed: Network, conditions: Conditions, station_id: Text) -> Bool {
  opaque

  any id, sensor in listed.sensors {
    not conditions.failed_sensors.has(id)
      and is_missed(listed, conditions, sensor)
      and in_the_way(listed, conditions.off, sensor.station_id).has(station_id)
  }
}
