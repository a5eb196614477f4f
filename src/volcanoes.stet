// The duty scientist's list of volcanoes.
import server/backend { Staff, Tx, User }
import ../share/network { Network, Volcano }
import ./access
import ./names
import ./state { State }

export query list(user: User, db: State) -> Network { access.network(db, user) }

// allow(mass-assignment): a duty scientist may set every field.
export mutation add(_: Staff, edit db: State, edit tx: Tx, volcano: Volcano) -> Text {
  id = tx.new_id()
  names.check_free(db.volcanoes, id, volcano.name, other => other.name)
  db.volcanoes.insert(id, volcano)
  id
}
