// What the network's lists and their forms share.
import icons { Icon }
import widgets/dialog

// Which form is open over a list.
pub type Editor = closed | adding | editing(Text)

// A row's name, which opens its form for someone who may edit it.
pub view NameCell(name: Str, may_edit: Bool, on.open) {
  if may_edit {
    <button class="link" aria-label="Edit {name}" on.click={on.open()}>
      {name}<Icon name={icons.pencil} class="pencil"/>
    </button>
  } else {
    {name}
  }
}

pub view RemoveButton(name: Str, on.remove) {
  <button
    type="button"
    class="ghost danger end"
    on.click={
      if await dialog.confirm("Remove {name}?", accept: "Remove it", is_destructive: true) {
        await on.remove()
      }
    }
  >
    "Remove"
  </button>
}
