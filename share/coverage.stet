// A day's counts: which sensors are silent, and how many each volcano has left.
import ./allowance
import ./blockers
import ./network { Sensor }
import ./planning { Plan }
import ./relays

// By id.
pub type Sensors = Map<Text, Sensor>

// One volcano on one day. `required` is what it needs on that day, and `silent` has those of its
// sensors that aren't connected.
pub data Coverage {
  key id: Text,
  name: Text,
  required: Int,
  has_allowance: Bool,
  connected: Int,
  silent: Sensors,
}

pub type Margin = short | tight | spare

pub fn Coverage.margin(self) -> Margin {
  claim (result is :short) == (@connected < @required)

  if @connected < @required { :short } else if @connected == @required { :tight } else { :spare }
}

pub fn silent_sensors(plan: Plan, day: Int) -> Sensors {
  spec listed = plan.network.sensors
  claim every id, sensor in listed {
    result.has(id)
      == (not plan.hops_on(day).has(sensor.station_id) or plan.failed(:sensor, day).has(id))
  }

  claim every id, sensor in result { listed.get(id) == sensor }
  claim result.keys() == listed.keys().filter(id => result.has(id))

  // Each of a volcano's sensors is either named here or in the count that decides a booking.
  claim every id: Text {
    relays.connected_sensors(plan.network, plan.hops_on(day), plan.failed(:sensor, day), id)
        + result.count((_, sensor) => sensor.volcano_ids.has(id))
      == listed.count((_, sensor) => sensor.volcano_ids.has(id))
  }

  (hops, failed) = (plan.hops_on(day), plan.failed(:sensor, day))
  plan.network.sensors.filter((id, sensor) => not hops.has(sensor.station_id) or failed.has(id))
}

// While a failure is open, no sensor is counted on the strength of what has failed. One that isn't
// silent hasn't failed itself, and has a chain on which no station has.
pub proof fn counts_nothing_that_failed(plan: Plan, day: Int, id: Text) {
  require plan.network.sensors.has(id)

  spec start = plan.network.sensors[id].station_id
  claim if silent_sensors(plan, day) returns silent and not silent.has(id) {
    chain = relays.chain_from(plan.network, plan.stations_off(day), plan.hops_on(day), start)
    relays.is_chain(plan.network, plan.stations_off(day), chain)
      and chain[0] == start
      and every _, failure in plan.failures {
        if failure.closed_on is none and failure.reported_on <= day {
          match failure.equipment.kind {
            :sensor => failure.equipment.id != id
            :station => plan.stations_off(day).has(failure.equipment.id)
          }
        }
      }
  }
}

// The sensors that haven't failed themselves. No station blocks or silences the others.
fn unbroken(sensors: Sensors, failed: [Text]) -> List<Sensor> {
  claim every id, sensor in sensors { failed.has(id) or result.has(sensor) }
  claim every sensor in result {
    any id, other in sensors { other == sensor and not failed.has(id) }
  }

  sensors.filter((id, _) => not failed.has(id)).values()
}

// Names the sensors that are silent on any of a booking's days, and wouldn't be without it.
pub fn silenced_by(plan: Plan, id: Str) -> List<Text> {
  claim every name: Text {
    result.has(name)
      == (plan.bookings.get(id) is some(booking)
        and any day in max(booking.span.first, plan.today)..booking.span.last + 1 {
          is_silenced(plan, id, day, name)
        })
  }

  var names = List<Text>()
  booking = plan.bookings.get(id) else return names
  without = plan.without_booking(id)
  first = max(booking.span.first, plan.today)
  for day in first..booking.span.last + 1 {
    invariant every name: Text {
      names.has(name) == any earlier in first..day { is_silenced(plan, id, earlier, name) }
    }

    hops = without.hops_on(day)
    silent = unbroken(silent_sensors(plan, day), plan.failed(:sensor, day))
    prove every sensor_id, sensor in plan.network.sensors {
      if not plan.failed(:sensor, day).has(sensor_id)
          and not plan.hops_on(day).has(sensor.station_id) {
        silent.has(sensor)
      }
    }

    spec before = names
    for at, sensor in silent {
      invariant every name: Text {
        names.has(name)
          == (before.has(name)
            or silent[..at].any(it => it.name == name and hops.has(it.station_id)))
      }

      if hops.has(sensor.station_id) and not names.has(sensor.name) { names.push(sensor.name) }
    }

    prove every name: Text {
      silent.any(it => it.name == name and hops.has(it.station_id))
        == is_silenced(plan, id, day, name)
    }
  }

  names.sorted()
}

spec fn is_silenced(plan: Plan, id: Str, day: Int, name: Text) -> Bool {
  any sensor_id, sensor in plan.network.sensors {
    sensor.name == name
      and not plan.failed(:sensor, day).has(sensor_id)
      and not plan.hops_on(day).has(sensor.station_id)
      and plan.without_booking(id).hops_on(day).has(sensor.station_id)
  }
}

pub fn on_day(plan: Plan, day: Int) -> List<Coverage> {
  claim result.map(it => it.id) == plan.network.volcanoes.keys()
  claim every volcano in result { volcano.is_true_of(plan, day) }

  // The page shows a volcano as short on just the days when downtime would be refused.
  claim result.any(it => it.margin() is :short) == not plan.is_safe_on(day)

  (hops, failed, silent) = (plan.hops_on(day), plan.failed(:sensor, day), silent_sensors(plan, day))
  allowed = plan.allowances_on(day)
  var covered = List<Coverage>()
  for id, volcano in plan.network.volcanoes {
    invariant every done in covered { done.is_true_of(plan, day) }

    covered.push(Coverage {
      id,
      name: volcano.name,
      required: allowance.needs(allowed, id, volcano.required),
      has_allowance: allowed.any(it => it.volcano_id == id),
      connected: relays.connected_sensors(plan.network, hops, failed, id),
      silent: silent.filter((_, sensor) => sensor.volcano_ids.has(id)),
    })
  }

  covered
}

spec fn Coverage.is_true_of(self, plan: Plan, day: Int) -> Bool {
  plan.network.volcanoes.get(@id) is some(volcano)
    and @name == volcano.name
    and @required == allowance.needs(plan.allowances_on(day), @id, volcano.required)
    and @has_allowance == plan.allowances_on(day).any(it => it.volcano_id == @id)
    and @connected
      == relays.connected_sensors(plan.network, plan.hops_on(day), plan.failed(:sensor, day), @id)
    and @silent == silent_sensors(plan, day).filter((_, sensor) => sensor.volcano_ids.has(@id))
}

// Returns the stations that block one of these sensors, unless that has failed.
pub fn blockers(plan: Plan, day: Int, sensors: Sensors) -> List<Text> {
  claim are_blockers(result, plan, day, sensors)

  blockers_of_each(plan, day, [sensors])[0]
}

// The same for each of several groups, which is far quicker than asking for one at a time.
pub fn blockers_of_each(plan: Plan, day: Int, groups: [Sensors]) -> List<List<Text>> {
  claim result.size == groups.size
  claim every at, sensors in groups { are_blockers(result[at], plan, day, sensors) }

  (off, failed) = (plan.stations_off(day), plan.failed(:sensor, day))
  starts = groups.flat_map(sensors => starts_of(sensors, failed))
  found = blockers.by_station(plan.network, off, starts)
  var all = List<List<Text>>()
  for at, sensors in groups {
    invariant all.size == at
      and every done in 0..at { are_blockers(all[done], plan, day, groups[done]) }

    own = starts_of(sensors, failed)
    prove every start in own { starts.has(start) }
    ids = off.filter(id => own.any(start => found[start].has(id)))
    prove every id: Text {
      ids.has(id) == own.any(start => blockers.of_station(plan.network, off, start).has(id))
    }

    prove are_blockers(ids, plan, day, sensors)
    all.push(ids)
  }

  all
}

fn starts_of(sensors: Sensors, failed: [Text]) -> List<Text> {
  claim every id, sensor in sensors { failed.has(id) or result.has(sensor.station_id) }
  claim every start in result {
    any id, sensor in sensors { sensor.station_id == start and not failed.has(id) }
  }

  unbroken(sensors, failed).map(sensor => sensor.station_id)
}

spec fn are_blockers(ids: [Text], plan: Plan, day: Int, sensors: Sensors) -> Bool {
  every id: Text {
    ids.has(id) == any sensor_id, sensor in sensors {
      not plan.failed(:sensor, day).has(sensor_id)
        and blockers.of_station(plan.network, plan.stations_off(day), sensor.station_id).has(id)
    }
  }
}
