// The frame that the network's three lists share, for New, Edit and Remove. Each list brings its
// own two forms. A draft can't be generic, and one form that made both calls would give the
// browser's messages in place of our own.
import calls { Seen }
import fields
import icons { Icon }
import extra/data_table { Column }
import widgets/dialog
import ../forms/dialogs { AddButton, FormDialog }

pub table Listing | label: Str  | noun: Str {
  volcanoes       | "Volcanoes" | "volcano"
  stations        | "Stations"  | "station"
  sensors         | "Sensors"   | "sensor"
}

// Which form is open over a list.
pub type Editor = closed | adding | editing(Text)

// One column has to be "name". `other_cell` draws each of the rest, given its row, field and text.
pub view EditableList<Row: fields.Fields + Owned + Copy>(
  listing: Listing,
  rows: List<Row>,
  id_of: fn(Row) -> Text,
  columns: [Column],
  may_edit: Bool,
  edit editor: Editor,
  new_form: view(),
  edit_form: view(Text),
  other_cell: view(Row, Str, Str) = view(_, _, text) { {text} },
) {
  live table = data_table.table(rows, id_of, columns, default_sort: "name")

  <div class="row">
    <data_table.Search table={@table}/>
    if may_edit {
      <AddButton label="Add a {listing.noun}" on.click={@editor = :adding}/>
    }
  </div>
  <data_table.Table table={@table} label={listing.label} empty="No {listing.name} are listed yet.">
    view cell(row, field) {
      text = @table.cell_text(row, field)
      if field == "name" {
        <NameCell name={text} may_edit={may_edit} on.open={@editor = :editing(id_of(row))}/>
      } else {
        other_cell(row, field, text)
      }
    }
  </data_table.Table>
  <data_table.Footer table={@table}/>
  if @editor is :adding {
    <FormDialog title="New {listing.noun}" on.close={@editor = :closed}>new_form()</FormDialog>
  }
  if @editor is :editing(id) and rows.first_where(it => id_of(it) == id) is some(row) {
    <FormDialog title={@table.cell_text(row, "name")} on.close={@editor = :closed}>
      edit_form(id)
    </FormDialog>
  }
}

// A row's name, which opens its form for someone who may edit it.
view NameCell(name: Str, may_edit: Bool, on.open) {
  if may_edit {
    <button class="link" aria-label="Edit {name}" on.click={on.open()}>
      {name}<Icon name={icons.pencil} class="pencil"/>
    </button>
  } else {
    {name}
  }
}

pub view RemoveButton<T: Equal + Copy + Owned>(name: Str, saved: T, on.remove: Seen<T>) {
  live decision = calls.deciding_on(saved)

  <button
    type="button"
    class="ghost danger end"
    on.click={
      if await dialog.confirm("Remove {name}?", accept: "Remove it", is_destructive: true) {
        await on.remove(@decision.seen)
      }
    }
  >
    "Remove"
  </button>
}
