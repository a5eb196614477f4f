// Who did what, for whoever comes on duty next.
import server/backend { Tx, User }
import ./access
import ./account
import ./state { LogEntry, State }

// `deed` follows the person's name, as in "added the station Háfell".
pub fn record(edit db: State, edit tx: Tx, deed: Str, booking_id: Text? = none) {
  db.log.insert(tx.new_id(), LogEntry { at: tx.now, user_id: tx.user_id, deed, booking_id })
}

pub data Line { key id: Text, at: Moment, person: Text, deed: Text, booking_id: Text? }

// `next` is what to pass as `before` for the following page, if there is one.
pub data LogPage { lines: List<Line>, next: Text? }

const page_size = 50

export query newest(user: User, db: State, before: Text?) -> LogPage {
  page = access.log(db, user).reversed().page(before else "", page_size, (id, entry) => Line {
    id,
    at: entry.at,
    person: account.name_of(db, entry.user_id),
    deed: entry.deed,
    booking_id: entry.booking_id,
  })

  LogPage { lines: page.items, next: page.next }
}
