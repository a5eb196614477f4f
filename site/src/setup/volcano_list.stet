// The volcanoes, and how many sensors each needs.
import editing { Draft }
import fields
import extra/data_table { column }
import /share/coverage
import /share/network { Volcano }
import /share/planning { Plan }
import /src/volcanoes
import ../forms/dialogs { FormButtons }
import ../layout { Field }
import ./editable_list { Badge, EditableList, Editor, RemoveButton }
import ./rise_warning { RiseWarning }

// `required` is the usual number, and `allowed` is today's if there's an allowance.
data Row { id: Text, name: Text, required: Int, allowed: Int?, connected: Int, sensors: Int }

Row is fields.Fields

fn badge_of(row: Row, field: Str) -> Badge? {
  if field != "required" { return none }
  Badge { label: "{try row.allowed} today, by an allowance", tone: "primary" }
}

pub view VolcanoList(plan: Plan, may_edit: Bool) {
  var editor = Editor.closed
  live rows = coverage.on_day(plan, plan.today).map(it => Row {
    id: it.id,
    name: it.name,
    required: plan.network.volcanoes[it.id].required,
    allowed: if it.has_allowance { it.required } else { none },
    connected: it.connected,
    sensors: it.connected + it.silent.size,
  })

  live columns = [
    column("name", "Volcano", cell_class: "wrap"),
    column("required", "Sensors needed"),
    column("connected", "Connected today"),
    column("sensors", "Sensors listed"),
  ]

  <EditableList
    listing={:volcanoes}
    rows={@rows}
    id_of={row => row.id}
    columns={@columns}
    badge_of={badge_of}
    may_edit={may_edit}
    editor={edit @editor}
  >
    view new_form() { <NewVolcano on.close={@editor = :closed}/> }
    view edit_form(id) {
      saved = plan.network.volcanoes.get(id) else return
      <EditVolcano plan={plan} id={id} saved={saved} on.close={@editor = :closed}/>
    }
  </EditableList>
}

view NewVolcano(on.close) {
  var draft = Draft<Volcano>.blank()

  <form
    edits={edit @draft}
    key={1}
    on.submit={
      _ = await Server.volcanoes.add(form)
      on.close()
    }
  >
    <VolcanoFields volcano={edit @draft}/>
    <FormButtons on.cancel={on.close()}/>
  </form>
}

view EditVolcano(plan: Plan, id: Text, saved: Volcano, on.close) {
  var draft = Draft.of(saved)
  live required = @draft.required.value() else saved.required

  <form
    edits={edit @draft}
    key={id}
    on.submit={
      await Server.volcanoes.update(id, form)
      on.close()
    }
  >
    <VolcanoFields volcano={edit @draft}/>
    <RiseWarning plan={plan} id={id} usual={saved.required} required={@required}/>
    <FormButtons on.cancel={on.close()}>
      <RemoveButton
        name={saved.name}
        saved={saved}
        on.remove={await Server.volcanoes.remove(id, value)}
      />
    </FormButtons>
  </form>
}

view VolcanoFields(edit volcano: Draft<Volcano>) {
  <Field label="Name" value={edit @volcano.name} required/>
  <Field label="Working sensors needed" type="number" value={edit @volcano.required} required/>
  <div class="pair">
    <Field
      label="Latitude (°N)"
      inputmode="decimal"
      placeholder="Optional"
      value={edit @volcano.north}
    />
    <Field
      label="Longitude (°W)"
      inputmode="decimal"
      placeholder="Optional"
      value={edit @volcano.west}
    />
  </div>
}
