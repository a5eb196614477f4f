// Fields that choose from the network. Each lets go of a choice that's removed while it's open.
import editing { Draft }
import text_search
import widgets/combobox { Option }

// Chooses one id by its name. Without one, it shows `prompt`.
pub view Select(label: Str, prompt: Str, options: List<Option>, edit id: Draft<Text>) {
  live is_stale = not @id.text().is_empty() and not options.any(it => it.value == @id.text())

  <DropRemoved is_stale={@is_stale} on.drop={@id.set("")}/>
  <div>
    <label>
      {label}
      <select value={edit @id} required>
        <option value="">{prompt}</option>
        for option in options key option.value {
          <option value={option.value}>{option.label}</option>
        }
      </select>
    </label>
  </div>
}

// Picks several ids by their names.
pub view Picker(label: Str, hint: Str, options: List<Option>, edit ids: Draft<List<Text>>) {
  var search = ""
  live chosen = (@ids.value() else []).filter_map(id => options.first_where(it => it.value == id))

  <DropRemoved is_stale={@chosen.size < @ids.size} on.drop={@ids.set(@chosen.map(it => it.value))}/>
  <div class="picker">
    <label for="picker">{label}</label>
    <combobox.MultiSelect
      id="picker"
      chosen={@chosen}
      options={options.filter(it => text_search.contains(it.label, @search))}
      on.search={@search = value}
      on.change={@ids.set(value.map(it => it.value))}
    />
    <small class="muted">{hint}</small>
  </div>
}

// Draws nothing. A field is stale while its draft has a choice that's no longer among its options.
view DropRemoved(is_stale: Bool, on.drop) {
  task drop_removed {
    run while is_stale

    await next_draw()  // If someone else has saved another choice, the draft takes that first.
    on.drop()
  }
}
