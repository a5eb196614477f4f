// The frame that the network's three lists share, for New, Edit and Remove. Each list brings its
// own two forms. A draft can't be generic, and one form that made both calls would give the
// browser's messages in place of our own.
import calls { Seen }
import fields
import icons { Icon }
import extra/data_table { Column }
import widgets/dialog
import ../forms/dialogs { AddButton, FormDialog }

pub table Listing | label: Str  | noun: Str {
  volcanoes       | "Volcanoes" | "volcano"
  stations        | "Stations"  | "station"
  sensors         | "Sensors"   | "sensor"
}

// Which form is open over a list.
pub type Editor = closed | adding | editing(Text)

// `tone` is one of the look's classes.
pub data Badge { label: Text, tone: Literal }

// One column has to be "name". `badge_of` may add a badge to another's cell, given its row and
// field.
pub view EditableList<Row: fields.Fields + Owned + Copy>(
  listing: Listing,
  rows: List<Row>,
  id_of: fn(Row) -> Text,
  columns: [Column],
  badge_of: fn(Row, Str) -> Badge?,
  may_edit: Bool,
  edit editor: Editor,
  new_form: view(),
  edit_form: view(Text),
) {
  live table = data_table.table(rows, id_of, columns, default_sort: "name")

  <div class="row">
    <data_table.Search table={@table}/>
    if may_edit {
      <AddButton label="Add a {listing.noun}" on.click={@editor = :adding}/>
    }
  </div>
  <data_table.Table table={@table} label={listing.label} empty="No {listing.name} are listed yet.">
    view cell(row, field) {
      text = @table.cell_text(row, field)
      if field == "name" {
        <NameCell name={text} may_edit={may_edit} on.open={@editor = :editing(id_of(row))}/>
      } else if badge_of(row, field) is some(badge) {
        <BadgeCell text={text} badge={badge}/>
      } else {
        {text}
      }
    }
  </data_table.Table>
  <data_table.Footer table={@table}/>
  if @editor is :adding {
    <FormDialog title="New {listing.noun}" on.close={@editor = :closed}>new_form()</FormDialog>
  }
  if @editor is :editing(id) and rows.first_where(it => id_of(it) == id) is some(row) {
    <FormDialog title={@table.cell_text(row, "name")} on.close={@editor = :closed}>
      edit_form(id)
    </FormDialog>
  }
}

// A row's name, which opens its form for someone who may edit it.
view NameCell(name: Str, may_edit: Bool, on.open) {
  if may_edit {
    <button class="link" aria-label="Edit {name}" on.click={on.open()}>
      {name}<Icon name={icons.pencil} class="pencil"/>
    </button>
  } else {
    {name}
  }
}

view BadgeCell(text: Str, badge: Badge) {
  if text.is_empty() {
    <span class="badge {badge.tone}">{badge.label}</span>
  } else {
    <span>"{text} "<span class="badge {badge.tone}">{badge.label}</span></span>
  }
}

pub view RemoveButton<T: Equal + Copy + Owned>(name: Str, saved: T, on.remove: Seen<T>) {
  live decision = calls.deciding_on(saved)

  <button
    type="button"
    class="ghost danger end"
    on.click={
      if await dialog.confirm("Remove {name}?", accept: "Remove it", is_destructive: true) {
        await on.remove(@decision.seen)
      }
    }
  >
    "Remove"
  </button>
}
