// The duty scientist's list of sensors.
import calls { Edit, Seen }
import server/backend { Staff, Tx }
import ../share/days { day_at }
import ../share/failure { Equipment }
import ../share/network { Sensor }
import ./failures
import ./logbook
import ./names
import ./state { State }

// allow(mass-assignment): a duty scientist may set every field.
export mutation add(_: Staff, edit db: State, edit tx: Tx, sensor: Sensor) -> Text {
  id = tx.new_id()
  save(edit db, id, sensor)
  logbook.record(edit db, edit tx, "added the sensor {sensor.name}")
  id
}

// allow(mass-assignment): a duty scientist may set every field.
export mutation update(
  _: Staff,
  edit db: State,
  edit tx: Tx,
  id: Text,
  change: Edit<Sensor>,
) -> Sensor {
  sensor = change.over(find(db, id))
  save(edit db, id, sensor)
  logbook.record(edit db, edit tx, "edited the sensor {sensor.name}")
  sensor
}

// allow(mass-assignment): `seen` is only compared.
export mutation remove(_: Staff, edit db: State, edit tx: Tx, id: Text, seen: Seen<Sensor>) {
  sensor = find(db, id)
  seen.check_unchanged(sensor)
  db.sensors.remove(id)
  closing = failures.close_on_removal(edit db, Equipment { kind: :sensor, id }, day_at(tx.now))
  logbook.record(edit db, edit tx, "removed the sensor {sensor.name}{closing}")
}

fn find(db: State, id: Str) -> Sensor {
  db.sensors.get(id) else fail calls.not_found("That sensor has been removed.")
}

fn save(edit db: State, id: Str, sensor: Sensor) {
  names.check_free(db.sensors, id, sensor.name, other => other.name)
  if not db.stations.has(sensor.station_id) { fail calls.invalid("That station has been removed.") }
  if not sensor.volcano_ids.all(watched => db.volcanoes.has(watched)) {
    fail calls.invalid("One of the volcanoes that it watches has been removed.")
  }

  db.sensors.put(id, sensor)
}
