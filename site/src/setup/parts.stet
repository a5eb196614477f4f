// What the network's lists and their forms share.
import editing { Draft }
import icons { Icon }
import text_search
import widgets/combobox { Option }
import widgets/dialog

// Which form is open over a list.
pub type Editor = closed | adding | editing(Text)

pub view AddButton(label: Str, ...button) {
  <button class="primary end" ...><Icon name={icons.plus}/>{label}</button>
}

// A row's name, which opens its form for someone who may edit it.
pub view NameCell(name: Str, may_edit: Bool, on.open) {
  if may_edit {
    <button class="link" aria-label="Edit {name}" on.click={on.open()}>
      {name}<Icon name={icons.pencil} class="pencil"/>
    </button>
  } else {
    {name}
  }
}

pub view FormDialog(title: Str, children: view(), on.close) {
  <dialog.Dialog aria-label={title} class="form-dialog" on.close={on.close()}>
    <h2>{title}</h2>
    children()
  </dialog.Dialog>
}

pub view FormButtons(children: view(), on.cancel) {
  <footer>
    <button class="primary">"Save"</button>
    <button type="button" on.click={on.cancel()}>"Cancel"</button>
    children()
  </footer>
}

pub view RemoveButton(name: Str, on.remove) {
  <button
    type="button"
    class="ghost danger end"
    on.click={
      if await dialog.confirm("Remove {name}?", accept: "Remove it", is_destructive: true) {
        await on.remove()
      }
    }
  >
    "Remove"
  </button>
}

// Picks several ids by their names, and lets go of any that's removed meanwhile.
pub view Picker(label: Str, hint: Str, options: List<Option>, edit ids: Draft<List<Text>>) {
  var search = ""
  live chosen = (@ids.value() else []).filter_map(id => options.first_where(it => it.value == id))

  task drop_removed {
    run while @chosen.size < @ids.size

    await next_draw()  // If someone else has saved other choices, the draft takes those first.
    @ids.set(@chosen.map(it => it.value))
  }

  <div class="picker">
    <label for="picker">{label}</label>
    <combobox.MultiSelect
      id="picker"
      chosen={@chosen}
      options={options.filter(it => text_search.contains(it.label, @search))}
      on.search={@search = value}
      on.change={@ids.set(value.map(it => it.value))}
    />
    <small class="muted">{hint}</small>
  </div>
}
