// What the claims on a day's counts mean, said without the code that finds them.
part of coverage

spec fn Coverage.is_true_of(self, plan: Plan, day: Int) -> Bool {
  plan.network.volcanoes.get(@id) is some(volcano)
    and @name == volcano.name
    and @required == allowance.needs(plan.allowances_on(day), @id, volcano.required)
    and @has_allowance == plan.allowances_on(day).any(it => it.volcano_id == @id)
    and @connected
      == relays.connected_sensors(plan.network, plan.hops_on(day), plan.failed(:sensor, day), @id)
    and @silent == silent_sensors(plan, day).filter((_, sensor) => sensor.volcano_ids.has(@id))
}

pub spec fn is_short(plan: Plan, day: Int, id: Text) -> Bool {
  plan.network.volcanoes.get(id) is some(volcano)
    and relays.connected_sensors(plan.network, plan.hops_on(day), plan.failed(:sensor, day), id)
      < allowance.needs(plan.allowances_on(day), id, volcano.required)
}

// Whether `silent` has just those of a volcano's sensors that have no chain or have failed.
pub spec fn are_losses(
  silent: Sensors,
  volcano_id: Text,
  listed: Network,
  hops: Map<Text, Int>,
  failed: [Text],
) -> Bool {
  opaque

  (every id, sensor in silent { listed.sensors.get(id)?.station_id == sensor.station_id })
    and every id: Text {
      silent.has(id)
        == (listed.sensors.get(id) is some(sensor)
          and sensor.volcano_ids.has(volcano_id)
          and (not hops.has(sensor.station_id) or failed.has(id)))
    }
}

// The sensor, if it's silent and watches this volcano.
spec fn if_lost(
  listed: Network,
  hops: Map<Text, Int>,
  failed: [Text],
  volcano_id: Text,
  id: Text,
) -> Sensor? {
  sensor = try listed.sensors.get(id)
  if sensor.volcano_ids.has(volcano_id) and (not hops.has(sensor.station_id) or failed.has(id)) {
    sensor
  } else {
    none
  }
}

spec fn listed_under(found: Map<Text, Sensors>, volcano_id: Text, id: Text) -> Sensor? {
  (try found.get(volcano_id)).get(id)
}

proof fn is_its_share(plan: Plan, day: Int, volcano_id: Text, own: Sensors) {
  require every id: Text {
    own.get(id)
      == if_lost(plan.network, plan.hops_on(day), plan.failed(:sensor, day), volcano_id, id)
  }

  claim if silent_sensors(plan, day) returns silent {
    own == silent.filter((_, sensor) => sensor.volcano_ids.has(volcano_id))
  }

  if silent_sensors(plan, day) returns silent {
    share = silent.filter((_, sensor) => sensor.volcano_ids.has(volcano_id))
    prove every id: Text { share.get(id) == own.get(id) }
  }
}
