// A day's counts: which sensors are silent, and how many each volcano has left.
import ./allowance
import ./network { Network, Sensor }
import ./planning { Plan }
import ./relays

part proofs/coverage

// By id.
pub type Sensors = Map<Text, Sensor>

// One volcano on one day. `required` is what it needs on that day, and `silent` has those of its
// sensors that aren't connected.
pub data Coverage {
  key id: Text,
  name: Text,
  required: Int,
  has_allowance: Bool,
  connected: Int,
  silent: Sensors,
}

pub type Margin = short | tight | spare

pub fn Coverage.margin(self) -> Margin {
  claim (result is :short) == (@connected < @required)

  if @connected < @required { :short } else if @connected == @required { :tight } else { :spare }
}

pub fn silent_sensors(plan: Plan, day: Int) -> Sensors {
  spec listed = plan.network.sensors
  claim every id, sensor in listed {
    result.has(id)
      == (not plan.hops_on(day).has(sensor.station_id) or plan.failed(:sensor, day).has(id))
  }

  claim every id, sensor in result { listed.get(id) == sensor }
  claim result.keys() == listed.keys().filter(id => result.has(id))

  // Each of a volcano's sensors is either named here or in the count that decides a booking.
  claim every id: Text {
    relays.connected_sensors(plan.network, plan.hops_on(day), plan.failed(:sensor, day), id)
        + result.count((_, sensor) => sensor.volcano_ids.has(id))
      == listed.count((_, sensor) => sensor.volcano_ids.has(id))
  }

  (hops, failed) = (plan.hops_on(day), plan.failed(:sensor, day))
  plan.network.sensors.filter((id, sensor) => not hops.has(sensor.station_id) or failed.has(id))
}

// While a failure is open, no sensor is counted on the strength of what has failed. One that isn't
// silent hasn't failed itself, and has a chain on which no station has.
pub proof fn counts_nothing_that_failed(plan: Plan, day: Int, id: Text) {
  require plan.network.sensors.has(id)

  spec start = plan.network.sensors[id].station_id
  claim if silent_sensors(plan, day) returns silent and not silent.has(id) {
    chain = relays.chain_from(plan.network, plan.stations_off(day), plan.hops_on(day), start)
    relays.is_chain(plan.network, plan.stations_off(day), chain)
      and chain[0] == start
      and every _, failure in plan.failures {
        if failure.closed_on is none and failure.reported_on <= day {
          match failure.equipment.kind {
            :sensor => failure.equipment.id != id
            :station => plan.stations_off(day).has(failure.equipment.id)
          }
        }
      }
  }
}

// The sensors that haven't failed themselves. No booking is said to silence the others.
fn unbroken(sensors: Sensors, failed: [Text]) -> List<Sensor> {
  claim every id, sensor in sensors { failed.has(id) or result.has(sensor) }
  claim every sensor in result {
    any id, other in sensors { other == sensor and not failed.has(id) }
  }

  sensors.filter((id, _) => not failed.has(id)).values()
}

// Names the sensors that are silent on any of a booking's days, and wouldn't be without it.
pub fn silenced_by(plan: Plan, id: Str) -> List<Text> {
  claim every name: Text {
    result.has(name)
      == (plan.bookings.get(id) is some(booking)
        and any day in max(booking.span.first, plan.today)..booking.span.last + 1 {
          is_silenced(plan, id, day, name)
        })
  }

  var names = List<Text>()
  booking = plan.bookings.get(id) else return names
  without = plan.without_booking(id)
  first = max(booking.span.first, plan.today)
  for day in first..booking.span.last + 1 {
    invariant every name: Text {
      names.has(name) == any earlier in first..day { is_silenced(plan, id, earlier, name) }
    }

    hops = without.hops_on(day)
    silent = unbroken(silent_sensors(plan, day), plan.failed(:sensor, day))
    prove every sensor_id, sensor in plan.network.sensors {
      if not plan.failed(:sensor, day).has(sensor_id)
          and not plan.hops_on(day).has(sensor.station_id) {
        silent.has(sensor)
      }
    }

    spec before = names
    for at, sensor in silent {
      invariant every name: Text {
        names.has(name)
          == (before.has(name)
            or silent[..at].any(it => it.name == name and hops.has(it.station_id)))
      }

      if hops.has(sensor.station_id) and not names.has(sensor.name) { names.push(sensor.name) }
    }

    prove every name: Text {
      silent.any(it => it.name == name and hops.has(it.station_id))
        == is_silenced(plan, id, day, name)
    }
  }

  names.sorted()
}

spec fn is_silenced(plan: Plan, id: Str, day: Int, name: Text) -> Bool {
  any sensor_id, sensor in plan.network.sensors {
    sensor.name == name
      and not plan.failed(:sensor, day).has(sensor_id)
      and not plan.hops_on(day).has(sensor.station_id)
      and plan.without_booking(id).hops_on(day).has(sensor.station_id)
  }
}

pub fn on_day(plan: Plan, day: Int) -> List<Coverage> {
  claim result.map(it => it.id) == plan.network.volcanoes.keys()
  claim every volcano in result { volcano.is_true_of(plan, day) }
  claim every volcano in result {
    are_losses(
      volcano.silent,
      volcano.id,
      plan.network,
      plan.hops_on(day),
      plan.failed(:sensor, day),
    )
  }

  // The page shows a volcano as short on just the days when downtime would be refused.
  claim result.any(it => it.margin() is :short) == not plan.is_safe_on(day)

  (hops, failed, allowed) = (plan.hops_on(day), plan.failed(:sensor, day), plan.allowances_on(day))
  silent = silent_by_volcano(plan.network, hops, failed)
  var covered = List<Coverage>()
  for id, volcano in plan.network.volcanoes {
    invariant every done in covered { done.is_true_of(plan, day) }
    invariant every done in covered { are_losses(done.silent, done.id, plan.network, hops, failed) }

    own = silent.get(id) else Map()
    prove every sensor_id: Text {
      own.get(sensor_id) == if_lost(plan.network, hops, failed, id, sensor_id)
    }

    proof is_its_share(plan, day, id, own)
    prove are_losses(own, id, plan.network, hops, failed)
    covered.push(Coverage {
      id,
      name: volcano.name,
      required: allowance.needs(allowed, id, volcano.required),
      has_allowance: allowed.any(it => it.volcano_id == id),
      connected: relays.connected_sensors(plan.network, hops, failed, id),
      silent: own,
    })
  }

  covered
}

// One pass over the sensors is quicker than one for each volcano.
fn silent_by_volcano(listed: Network, hops: Map<Text, Int>, failed: [Text]) -> Map<Text, Sensors> {
  claim every volcano_id: Text {
    every id: Text {
      listed_under(result, volcano_id, id) == if_lost(listed, hops, failed, volcano_id, id)
    }
  }

  var found = Map<Text, Sensors>()
  for id, sensor in listed.sensors {
    invariant every volcano_id: Text {
      every done: Text {
        listed_under(found, volcano_id, done)
          == if _rest.has(done) { none } else { if_lost(listed, hops, failed, volcano_id, done) }
      }
    }

    if hops.has(sensor.station_id) and not failed.has(id) { continue }
    spec before = found
    for at, watched in sensor.volcano_ids {
      invariant every volcano_id: Text {
        every other: Text {
          listed_under(found, volcano_id, other)
            == if other == id and sensor.volcano_ids[..at].has(volcano_id) {
              some(sensor)
            } else {
              listed_under(before, volcano_id, other)
            }
        }
      }

      found.get_or_insert(watched, Map())[id] = sensor
    }
  }

  found
}

// The headline, the shortages and the flags all go by this.
pub fn short_volcanoes(plan: Plan, day: Int) -> List<Coverage> {
  claim result.is_empty() == plan.is_safe_on(day)
  claim every volcano in result {
    are_losses(
      volcano.silent,
      volcano.id,
      plan.network,
      plan.hops_on(day),
      plan.failed(:sensor, day),
    )
  }

  claim every id: Text { result.any(it => it.id == id) == is_short(plan, day, id) }

  var short = on_day(plan, day)
  spec all = short
  prove every volcano in all {
    (volcano.connected < volcano.required) == is_short(plan, day, volcano.id)
  }

  prove every id, _ in plan.network.volcanoes { all.any(it => it.id == id) }
  short.retain(it => it.margin() is :short)
  prove every volcano in short {
    any other in all { identical(other, volcano) }
  }

  prove every volcano in short { is_short(plan, day, volcano.id) }
  prove every volcano in all {
    if is_short(plan, day, volcano.id) { short.any(it => it.id == volcano.id) }
  }

  short
}
