// The duty scientist's list of volcanoes.
import calls { Edit, Seen }
import server/backend { Staff, Tx }
import ../share/days { day_at }
import ../share/network { Volcano }
import ./allowances
import ./logbook
import ./names
import ./state { State }

// allow(mass-assignment): a duty scientist may set every field.
export mutation add(_: Staff, edit db: State, edit tx: Tx, volcano: Volcano) -> Text {
  id = tx.new_id()
  if db.volcanoes.has(id) { panic("a new id is never in use") }
  save(edit db, id, volcano)
  needs = volcano.required.with_noun("sensor", "sensors")
  logbook.record(edit db, edit tx, "added the volcano {volcano.name}, which needs {needs}")
  id
}

// allow(mass-assignment): a duty scientist may set every field.
export mutation update(
  _: Staff,
  edit db: State,
  edit tx: Tx,
  id: Text,
  change: Edit<Volcano>,
) -> Volcano {
  // A rise withdraws this volcano's current and coming allowances, and no other edit touches one.
  claim if succeeds and (old db.volcanoes).row(id) is some(held) {
    db.volcanoes.row(id) == result
      and if result.required > held.required {
        allowances.are_withdrawn(old db, db, id, day_at(old tx.now))
      } else {
        identical(db.allowances, old db.allowances)
      }
  }

  saved = find(db, id)
  volcano = change.over(saved)
  save(edit db, id, volcano)
  logbook.record(edit db, edit tx, describe_edit(saved, volcano))
  if volcano.required > saved.required { allowances.withdraw_all(edit db, edit tx, id) }
  volcano
}

fn describe_edit(saved: Volcano, edited: Volcano) -> Text {
  if edited.required == saved.required { return "edited the volcano {edited.name}" }
  needs = edited.required.with_noun("sensor", "sensors")
  "changed what {edited.name} needs from {saved.required} to {needs}"
}

// allow(mass-assignment): `seen` is only compared.
export mutation remove(_: Staff, edit db: State, edit tx: Tx, id: Text, seen: Seen<Volcano>) {
  volcano = find(db, id)
  seen.check_unchanged(volcano)
  if db.sensors.all().values().first_where(it => it.volcano_ids.has(id)) is some(sensor) {
    fail calls.invalid("{sensor.name} still watches {volcano.name}. Change that first.")
  }

  db.volcanoes.remove(id)
  allowances.remove_all(edit db, id)
  logbook.record(edit db, edit tx, "removed the volcano {volcano.name}")
}

fn find(db: State, id: Str) -> Volcano {
  db.volcanoes.get(id) else fail calls.not_found("That volcano has been removed.")
}

fn save(edit db: State, id: Str, volcano: Volcano) {
  names.check_free(db.volcanoes, id, volcano.name, other => other.name)
  db.volcanoes.put(id, volcano)
}
