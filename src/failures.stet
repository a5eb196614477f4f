// Reporting a station or a sensor failed, and repaired. Anyone who is signed in may do both.
import calls
import server/backend { Tx, User }
import ../share/days { Day, day_at }
import ../share/failure { Equipment, Failure, NewNote }
import ./logbook
import ./state { State }

pub data Report { equipment: Equipment, note: NewNote }

// Returns the failure's id. Changes take effect one at a time, so the slower of two reports finds
// the other's.
export mutation report(_: User, edit db: State, edit tx: Tx, reported: Report) -> Text {
  // No shortage or booking prevents a report.
  claim succeeds
    == ((old db).lists(reported.equipment) and not is_failed(old db, reported.equipment))
  claim if succeeds {
    db.failures.row(result) == Failure {
      equipment: reported.equipment,
      reporter_id: old tx.user_id,
      note: reported.note,
      reported_on: day_at(old tx.now),
    }
      and (old db.failures).row(result) is none
      and db.failures.differs_only_at(old db.failures, result)
  }

  Report { equipment, note } = reported
  if not db.lists(equipment) {
    fail calls.invalid("That {equipment.kind.name} has been removed.")
  }

  name = db.network().name_of(equipment)
  if open_failure_of(db, equipment) is not none {
    fail calls.invalid("{name} has already been reported failed.")
  }

  id = tx.new_id()
  if db.failures.has(id) { panic("a new id is never in use") }
  db.failures.put(id, Failure {
    equipment,
    reporter_id: tx.user_id,
    note,
    reported_on: day_at(tx.now),
  })

  logbook.record(edit db, edit tx, "reported {name} failed: {note}")
  id
}

// This takes the failure's own id, so a screen that's out of date can't end a later one.
export mutation report_repaired(_: User, edit db: State, edit tx: Tx, id: Text) {
  claim succeeds == ((old db.failures).row(id) is some(held) and held.is_open())
  claim if succeeds {
    (old db.failures).row(id) is some(held)
      and db.failures.row(id) == Failure { ..held, closed_on: day_at(old tx.now) }
      and db.failures.differs_only_at(old db.failures, id)
  }

  saved = db.failures.get(id) else fail calls.not_found("There's no such failure.")
  if not saved.is_open() {
    fail calls.invalid("That has already been repaired or removed.")
  }

  db.failures.put(id, Failure { ..saved, closed_on: day_at(tx.now) })
  logbook.record(edit db, edit tx, "reported {db.network().name_of(saved.equipment)} repaired")
}

// Closes the failure of what's being removed, and returns what the log should add about that.
pub fn close_on_removal(edit db: State, equipment: Equipment, today: Day) -> Str {
  (id, saved) = open_failure_of(db, equipment) else return ""
  db.failures.put(id, Failure { ..saved, closed_on: today })
  ", which closed its failure"
}

fn open_failure_of(db: State, equipment: Equipment) -> (Text, Failure)? {
  claim (result is not none) == is_failed(db, equipment)
  claim if result is some((id, found)) {
    db.failures.row(id) == found and found.is_open() and found.equipment == equipment
  }

  for id, failure in db.open_failures() {
    if failure.equipment == equipment { return (id, failure) }
  }

  none
}

spec fn is_failed(db: State, equipment: Equipment) -> Bool {
  any id: Text {
    db.failures.row(id) is some(failure) and failure.is_open() and failure.equipment == equipment
  }
}
