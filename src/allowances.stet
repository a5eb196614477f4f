// Allowing a volcano fewer sensors for a while, and withdrawing that.
import calls
import server/backend { Staff, Tx }
import ../share/allowance { Allowance, NewReason }
import ../share/days { Day, day_at }
import ../share/network { Requirement }
import ../share/requests { Dates }
import ./logbook
import ./state { State }

pub data Grant { volcano_id: Text, required: Requirement, dates: Dates, reason: NewReason }

// Returns the allowance's id, or else says why not.
export mutation grant(_: Staff, edit db: State, edit tx: Tx, asked: Grant) -> Text {
  claim if succeeds {
    db.allowances.row(result) is some(saved)
      and is_as_asked(saved, asked)
      and (old db.allowances).row(result) is none
      and db.allowances.differs_only_at(old db.allowances, result)
  }

  Grant { volcano_id, required, dates, reason } = asked
  (id, today) = (tx.new_id(), day_at(tx.now))
  if db.allowances.has(id) { panic("a new id is never in use") }
  span = dates.span() else fail calls.invalid(requests.wrong_order)
  wanted = Allowance {
    volcano_id,
    required,
    span,
    reason,
    granter_id: tx.user_id,
    granted_on: today,
  }

  // This judges the very rows that will be saved. A refusal undoes the edit.
  db.allowances.put(id, wanted)
  plan = db.plan(today)
  if plan.allowance_objection(id, wanted) is some(objection) { fail calls.invalid(objection) }
  name = plan.network.volcano_name(volcano_id)
  logbook.record(edit db, edit tx, "allowed {name} {wanted.text(today)}: {reason}")
  id
}

spec fn is_as_asked(allowance: Allowance, asked: Grant) -> Bool {
  allowance.withdrawn_on is none
    and allowance.volcano_id == asked.volcano_id
    and allowance.required == asked.required
    and allowance.span.first == asked.dates.first.day_number()
    and allowance.span.last == asked.dates.last.day_number()
    and allowance.reason == asked.reason
}

// An allowance is never edited, so its id says all that the decision depends on.
export mutation withdraw(_: Staff, edit db: State, edit tx: Tx, id: Text) {
  // No booking prevents it.
  claim succeeds == ((old db.allowances).row(id) is some(held) and held.stands(day_at(old tx.now)))
  claim if succeeds {
    (old db.allowances).row(id) is some(held)
      and db.allowances.row(id) == Allowance { ..held, withdrawn_on: day_at(old tx.now) }
      and db.allowances.differs_only_at(old db.allowances, id)
  }

  saved = db.allowances.get(id) else fail calls.not_found("That allowance has been removed.")
  if not saved.stands(day_at(tx.now)) {
    fail calls.invalid("That allowance has already ended or been withdrawn.")
  }

  save_withdrawal(edit db, edit tx, id, saved)
}

// For when a volcano's requirement rises. Those that have ended are left as they are.
pub fn withdraw_all(edit db: State, edit tx: Tx, volcano_id: Str) {
  today = day_at(tx.now)
  standing = db.plan(today).standing_allowances(volcano_id)
  for id, saved in standing {
    invariant every other: Text {
      db.allowances.row(other)
        == if standing.get(other) is some(held) and not _rest.has(other) {
          some(Allowance { ..held, withdrawn_on: today })
        } else {
          (old db.allowances).row(other)
        }
    }

    save_withdrawal(edit db, edit tx, id, saved)
  }
}

pub spec fn are_withdrawn(before: State, after: State, volcano_id: Str, today: Day) -> Bool {
  every id: Text {
    if before.allowances.row(id) is some(held)
        and held.volcano_id == volcano_id
        and held.stands(today) {
      after.allowances.row(id) == Allowance { ..held, withdrawn_on: today }
    } else {
      after.allowances.row(id) == before.allowances.row(id)
    }
  }
}

pub fn remove_all(edit db: State, volcano_id: Str) {
  for id, saved in db.allowances.all().to_map() {
    if saved.volcano_id == volcano_id { db.allowances.remove(id) }
  }
}

fn save_withdrawal(edit db: State, edit tx: Tx, id: Str, saved: Allowance) {
  today = day_at(tx.now)
  db.allowances.put(id, Allowance { ..saved, withdrawn_on: today })
  name = db.network().volcano_name(saved.volcano_id)
  logbook.record(edit db, edit tx, "withdrew {name}'s allowance of {saved.text(today)}")
}
