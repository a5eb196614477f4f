// The duty scientist's list of radio stations, and which others each can reach.
import calls { Edit, Seen }
import server/backend { Staff, Tx }
import ../share/days { day_at }
import ../share/failure { Equipment }
import ../share/network { Station, observatory, observatory_name }
import ./failures
import ./logbook
import ./names
import ./state { State }

// allow(mass-assignment): a duty scientist may set every field.
export mutation add(_: Staff, edit db: State, edit tx: Tx, station: Station) -> Text {
  id = tx.new_id()
  save(edit db, id, station)
  logbook.record(edit db, edit tx, "added the station {station.name}")
  id
}

// allow(mass-assignment): a duty scientist may set every field.
export mutation update(
  _: Staff,
  edit db: State,
  edit tx: Tx,
  id: Text,
  change: Edit<Station>,
) -> Station {
  station = change.over(find(db, id))
  save(edit db, id, station)
  logbook.record(edit db, edit tx, "edited the station {station.name}")
  station
}

// allow(mass-assignment): `seen` is only compared.
export mutation remove(_: Staff, edit db: State, edit tx: Tx, id: Text, seen: Seen<Station>) {
  station = find(db, id)
  seen.check_unchanged(station)
  if db.sensors.all().values().first_where(it => it.station_id == id) is some(sensor) {
    fail calls.invalid("{sensor.name} is still wired to {station.name}. Change that first.")
  }

  if db.stations.all().values().first_where(it => it.reaches.has(id)) is some(sender) {
    fail calls.invalid("{sender.name} still reaches {station.name}. Change that first.")
  }

  if db.open_bookings().any((_, booking) => booking.station_id == id) {
    fail calls.invalid("{station.name} has downtime that isn't finished or canceled yet.")
  }

  db.stations.remove(id)
  closing = failures.close_on_removal(edit db, Equipment { kind: :station, id }, day_at(tx.now))
  logbook.record(edit db, edit tx, "removed the station {station.name}{closing}")
}

fn find(db: State, id: Str) -> Station {
  db.stations.get(id) else fail calls.not_found("That station has been removed.")
}

fn save(edit db: State, id: Str, station: Station) {
  names.check_free(db.stations, id, station.name, other => other.name)
  names.check_differs(station.name, observatory_name)
  if station.reaches.has(id) { fail calls.invalid("A station can't relay to itself.") }
  if not station.reaches.all(next => next == observatory or db.stations.has(next)) {
    fail calls.invalid("One of the stations that it reaches has been removed.")
  }

  db.stations.put(id, station)
}
