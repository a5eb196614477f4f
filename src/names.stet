// People tell things apart by their names, so no two in a list may share one.
import calls
import unicode
import server/store

// Refuses `name` if any row but the one at `id` has one that reads the same.
pub fn check_free<Row: Copy + Owned>(
  rows: store.Table<Text, Row>,
  id: Str,
  name: Str,
  name_of: fn(Row) -> Text,
) {
  for row in rows.all() {
    if row.key() != id { check_differs(name, name_of(row.value())) }
  }
}

pub fn check_differs(name: Str, taken: Str) {
  if as_read(name) == as_read(taken) {
    fail calls.invalid("{taken} is already listed. Choose another name.")
  }
}

// Case doesn't tell two names apart, and a page shows any run of spaces as one.
fn as_read(name: Str) -> Text { unicode.name_key(unicode.words(name).join(" ")) }
