// The duty scientist's list of volcanoes.
import calls { Edit, Seen }
import server/backend { Staff, Tx }
import ../share/network { Volcano }
import ./names
import ./state { State }

// allow(mass-assignment): a duty scientist may set every field.
export mutation add(_: Staff, edit db: State, edit tx: Tx, volcano: Volcano) -> Text {
  id = tx.new_id()
  save(edit db, id, volcano)
  id
}

// allow(mass-assignment): a duty scientist may set every field.
export mutation update(_: Staff, edit db: State, id: Text, change: Edit<Volcano>) -> Volcano {
  volcano = change.over(find(db, id))
  save(edit db, id, volcano)
  volcano
}

// allow(mass-assignment): `seen` is only compared.
export mutation remove(_: Staff, edit db: State, id: Text, seen: Seen<Volcano>) {
  volcano = find(db, id)
  seen.check_unchanged(volcano)
  if db.sensors.all().values().first_where(it => it.volcano_ids.has(id)) is some(sensor) {
    fail calls.invalid("{sensor.name} still watches {volcano.name}. Change that first.")
  }

  db.volcanoes.remove(id)
}

fn find(db: State, id: Str) -> Volcano {
  db.volcanoes.get(id) else fail calls.not_found("That volcano has been removed.")
}

fn save(edit db: State, id: Str, volcano: Volcano) {
  names.check_free(db.volcanoes, id, volcano.name, other => other.name)
  db.volcanoes.put(id, volcano)
}
