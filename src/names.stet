// People tell things apart by their names, so no two in a list may share one.
import calls
import unicode
import server/store

// Refuses `name` if any row but the one at `id` has it, in whatever case.
pub fn check_free<Row: Copy + Owned>(
  rows: store.Table<Text, Row>,
  id: Str,
  name: Str,
  name_of: fn(Row) -> Text,
) {
  wanted = unicode.name_key(name)
  for row in rows.all() {
    taken = name_of(row.value())
    if row.key() != id and unicode.name_key(taken) == wanted {
      fail calls.invalid("{taken} is already listed. Choose another name.")
    }
  }
}
