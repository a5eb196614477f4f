// What the claims on shortages and flags mean, said without the code that finds either.
part of shortages

spec fn Shortage.has_its_blockers(self, plan: Plan, day: Int) -> Bool {
  every id: Text {
    @blockers.has(id)
      == any sensor_id, _ in @volcano.silent { blockers.blocks(plan, day, id, sensor_id) }
  }
}

// Whether this station blocks a sensor that a short volcano has lost, and that hasn't failed
// itself.
pub spec fn blocks_a_short_volcano(
  listed: Network,
  conditions: Conditions,
  station_id: Text,
) -> Bool {
  opaque

  any id, sensor in listed.sensors {
    not conditions.failed_sensors.has(id)
      and is_missed(listed, conditions, sensor)
      and blockers.of_station(listed, conditions.off, sensor.station_id).has(station_id)
  }
}

// Whether this sensor has no chain, and watches a short volcano.
spec fn is_missed(listed: Network, conditions: Conditions, sensor: Sensor) -> Bool {
  hops = relays.trace_hops(listed, conditions.off)
  not hops.has(sensor.station_id) and any id in sensor.volcano_ids {
    listed.volcanoes.get(id) is some(volcano)
      and relays.connected_sensors(listed, hops, conditions.failed_sensors, id)
        < allowance.needs(conditions.allowances, id, volcano.required)
  }
}

// ## Why the short volcanoes' silent sensors are the missed ones

spec fn is_lost(short: [Coverage], sensor_id: Text) -> Bool {
  short.any(it => it.silent.has(sensor_id))
}

spec fn is_cut_off_from(short: [Coverage], hops: Map<Text, Int>, sensor: Sensor) -> Bool {
  not hops.has(sensor.station_id) and any id in sensor.volcano_ids { short.any(it => it.id == id) }
}

proof fn loses_what_is_cut_off(
  listed: Network,
  hops: Map<Text, Int>,
  failed: [Text],
  short: [Coverage],
) {
  require every volcano in short {
    coverage.are_losses(volcano.silent, volcano.id, listed, hops, failed)
  }

  claim every id, sensor in listed.sensors {
    failed.has(id) or is_lost(short, id) == is_cut_off_from(short, hops, sensor)
  }
}
