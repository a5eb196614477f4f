// The days on which a volcano has too few sensors, and what's behind that.
import ./allowance
import ./blockers
import ./coverage { Coverage, Sensors }
import ./days { Day, Span }
import ./failure { Equipment }
import ./network { Network, Sensor }
import ./planning { Conditions, Plan }
import ./relays

part proofs/shortages

// A run of days on which a volcano is short in the same way. `blockers` has the stations that
// block its silent sensors, and `failed` has those of its blockers and its sensors that have
// failed.
pub data Shortage { span: Span, volcano: Coverage, blockers: List<Text>, failed: List<Equipment> }

pub fn Shortage.text(self, today: Day) -> Text {
  sensors = @volcano.connected.with_noun("sensor", "sensors")
  "{@volcano.name} has {sensors} connected on {@span.text(today)}, and needs {@volcano.required}."
}

// Returns the shortages on those of these days that haven't passed, earliest first.
pub fn during(plan: Plan, span: Span) -> List<Shortage> {
  var found = List<Shortage>()
  first = max(span.first, plan.today)
  for day in first..=span.last {
    if day > first and plan.is_like_day_before(day) {
      for edit shortage in found {
        if shortage.span.last == day - 1 { shortage.span.last = day }
      }

      continue
    }

    for new in take on_day(plan, day) {
      match found.find_where(it => it.goes_on_as(new)) {
        some(at) => found[at].span.last = day
        none => found.push(new)
      }
    }
  }

  found
}

fn Shortage.goes_on_as(self, next: Shortage) -> Bool {
  @span.last == next.span.first - 1
    and @volcano == next.volcano
    and @blockers == next.blockers
    and @failed == next.failed
}

// Returns a shortage of one day for each volcano that's short. The flags go by these too.
pub fn on_day(plan: Plan, day: Day) -> List<Shortage> {
  claim result.is_empty() == plan.is_safe_on(day)
  claim every shortage in result { shortage.has_its_blockers(plan, day) }
  claim every id: Text {
    result.any(it => it.blockers.has(id))
      == blocks_a_short_volcano(plan.network, plan.conditions(day), id)
  }

  if plan.is_safe_on(day) { return [] }  // Most days are, and this is quicker than their counts.
  short = coverage.short_volcanoes(plan, day)

  // Their silent sensors are just those that the last claim is about.
  spec conditions = plan.conditions(day)
  prove conditions.off == plan.stations_off(day)
    and conditions.failed_sensors == plan.failed(:sensor, day)
  prove every _, sensor in plan.network.sensors {
    is_missed(plan.network, conditions, sensor) == is_cut_off_from(short, plan.hops_on(day), sensor)
  }

  proof loses_what_is_cut_off(plan.network, plan.hops_on(day), plan.failed(:sensor, day), short)
  prove every id, sensor in plan.network.sensors {
    conditions.failed_sensors.has(id)
      or is_lost(short, id) == is_missed(plan.network, conditions, sensor)
  }

  prove every id, sensor in plan.network.sensors {
    if is_lost(short, id) and not conditions.failed_sensors.has(id) {
      every station_id in blockers.of_station(plan.network, conditions.off, sensor.station_id) {
        blocks_a_short_volcano(plan.network, conditions, station_id)
      }
    }
  }

  explain(plan, day, short)
}

// Finds what's behind each volcano's shortage, with one search for them all.
fn explain(plan: Plan, day: Day, take short: List<Coverage>) -> List<Shortage> {
  proved require every volcano in short {
    every id, sensor in volcano.silent {
      plan.network.sensors.get(id)?.station_id == sensor.station_id
    }
  }

  claim result.size == short.size
  claim every shortage in result { shortage.has_its_blockers(plan, day) }
  claim every id: Text {
    result.any(it => it.blockers.has(id)) == any sensor_id, _ in plan.network.sensors {
      is_lost(short, sensor_id) and blockers.blocks(plan, day, id, sensor_id)
    }
  }

  conditions = plan.conditions(day)
  prove conditions.off == plan.stations_off(day)
    and conditions.failed_sensors == plan.failed(:sensor, day)
  starts = short.map(it => starts_of(it.silent, conditions.failed_sensors))
  all_starts = starts.flat_map(it => it)
  by_station = blockers.by_station(plan.network, conditions.off, all_starts)
  var found = List<Shortage>()
  spec all = short
  for at, volcano in take short {
    invariant found.size == at

    prove every start in starts[at] { all_starts.has(start) }
    blocking = blockers_of_any(starts[at], by_station, conditions.off)
    prove every id: Text {
      blocking.has(id)
        == starts[at].any(start => blockers.of_station(plan.network, conditions.off, start).has(id))
    }

    failed = failures_behind(conditions, volcano, blocking)
    span = Span { first: day, last: day }
    shortage = Shortage { span, volcano, blockers: blocking, failed }
    prove shortage.has_its_blockers(plan, day)
    found.push(shortage)
  }

  prove every shortage in found {
    every id, _ in shortage.volcano.silent { is_lost(all, id) }
  }

  prove every id: Text {
    if is_lost(all, id) { found.any(it => it.volcano.silent.has(id)) }
  }

  found
}

// The stations of those of these sensors that haven't failed.
fn starts_of(sensors: Sensors, failed: [Text]) -> List<Text> {
  claim every id, sensor in sensors { failed.has(id) or result.has(sensor.station_id) }
  claim every start in result {
    any id, sensor in sensors { sensor.station_id == start and not failed.has(id) }
  }

  var starts = List<Text>()
  for id, sensor in sensors {
    if not failed.has(id) { starts.push(sensor.station_id) }
  }

  starts
}

// They come in the order of `off`, so that two days' lists can be compared.
fn blockers_of_any(starts: [Text], by_station: Map<Text, List<Text>>, off: [Text]) -> List<Text> {
  claim every id: Text {
    result.has(id)
      == (off.has(id)
        and any start in starts { by_station.get(start) is some(ids) and ids.has(id) })
  }

  of_each = starts.map(start => by_station[start][..])
  off.filter(id => of_each.any(it => it.has(id)))
}

fn failures_behind(conditions: Conditions, volcano: Coverage, blocking: [Text]) -> List<Equipment> {
  stations = conditions.failed_stations.filter(id => blocking.has(id))
  sensors = conditions.failed_sensors.filter(id => volcano.silent.has(id))
  stations.map(id => Equipment { kind: :station, id })
    + sensors.map(id => Equipment { kind: :sensor, id })
}
