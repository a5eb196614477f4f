// The volcanoes, and how many sensors each needs.
import calls
import editing { Draft }
import fields
import extra/data_table { column }
import /share/allowance { Allowance }
import /share/coverage
import /share/downtime { Booking }
import /share/flagging { Flags }
import /share/network { Requirement, Volcano }
import /share/planning { Plan }
import /src/volcanoes
import ../forms/dialogs { AddButton, FormButtons, FormDialog }
import ../layout { Field }
import ./parts { Editor, NameCell, RemoveButton }

// `required` is the usual number, and `allowed` is today's if there's an allowance.
data Row { id: Text, name: Text, required: Int, allowed: Int?, connected: Int, sensors: Int }

Row is fields.Fields

pub view VolcanoList(plan: Plan, may_edit: Bool) {
  var editor = Editor.closed
  live rows = coverage.on_day(plan, plan.today).map(it => Row {
    id: it.id,
    name: it.name,
    required: plan.network.volcanoes[it.id].required,
    allowed: if it.has_allowance { it.required } else { none },
    connected: it.connected,
    sensors: it.connected + it.silent.size,
  })

  live columns = [
    column("name", "Volcano", cell_class: "wrap"),
    column("required", "Sensors needed"),
    column("connected", "Connected today"),
    column("sensors", "Sensors listed"),
  ]
  live table = data_table.table(@rows, row => row.id, @columns, default_sort: "name")

  <div class="row">
    <data_table.Search table={@table}/>
    if may_edit {
      <AddButton label="Add a volcano" on.click={@editor = :adding}/>
    }
  </div>
  <data_table.Table table={@table} label="Volcanoes" empty="No volcanoes are listed yet.">
    view cell(row, field) {
      match field {
        "name" => <NameCell
          name={row.name}
          may_edit={may_edit}
          on.open={@editor = :editing(row.id)}
        />
        "required" if row.allowed is some(allowed) => <span>
          "{row.required} "<span class="badge primary">"{allowed} today, by an allowance"</span>
        </span>
        else => "{@table.cell_text(row, field)}"
      }
    }
  </data_table.Table>
  <data_table.Footer table={@table}/>
  if @editor is :adding { <NewVolcano on.close={@editor = :closed}/> }
  if @editor is :editing(id) and plan.network.volcanoes.get(id) is some(saved) {
    <EditVolcano plan={plan} id={id} saved={saved} on.close={@editor = :closed}/>
  }
}

view NewVolcano(on.close) {
  var draft = Draft<Volcano>.blank()

  <FormDialog title="New volcano" on.close={on.close()}>
    <form
      edits={edit @draft}
      key={1}
      on.submit={
        _ = await Server.volcanoes.add(form)
        on.close()
      }
    >
      <VolcanoFields volcano={edit @draft}/>
      <FormButtons on.cancel={on.close()}/>
    </form>
  </FormDialog>
}

view EditVolcano(plan: Plan, id: Text, saved: Volcano, on.close) {
  var draft = Draft.of(saved)
  live decision = calls.deciding_on(saved)
  live required = @draft.required.value() else saved.required
  live withdrawn: Map<Text, Allowance> = if @required > saved.required {
    plan.standing_allowances(id)
  } else {
    Map()
  }

  // Flags are slow to work out on a large network, and only a rise can add one.
  live flags = flagging.flags(plan)
  live affected: List<Booking> = if @required > saved.required {
    newly_flagged(@flags, id, @required, @withdrawn.keys())
  } else {
    []
  }

  <FormDialog title={saved.name} on.close={on.close()}>
    <form
      edits={edit @draft}
      key={id}
      on.submit={
        await Server.volcanoes.update(id, form)
        on.close()
      }
    >
      <VolcanoFields volcano={edit @draft}/>
      if not @withdrawn.is_empty() {
        <div class="notice warning" role="status">
          <strong>
            "This will withdraw {@withdrawn.size.with_noun("allowance", "allowances")}"
          </strong>
          <ul>
            for allowance_id, allowance in @withdrawn key allowance_id {
              <li>"{allowance.text(plan.today)}: {allowance.reason}"</li>
            }
          </ul>
        </div>
      }
      if not @affected.is_empty() {
        <div class="notice warning" role="status">
          <strong>"This will flag {@affected.size.with_noun("booking", "bookings")}"</strong>
          <ul>
            for i, booking in @affected key i {
              <li>
                "{plan.network.station_name(booking.station_id)}, {booking.span.text(plan.today)}"
              </li>
            }
          </ul>
        </div>
      }
      <FormButtons on.cancel={on.close()}>
        <RemoveButton
          name={saved.name}
          on.remove={await Server.volcanoes.remove(id, @decision.seen)}
        />
      </FormButtons>
    </form>
  </FormDialog>
}

view VolcanoFields(edit volcano: Draft<Volcano>) {
  <Field label="Name" value={edit @volcano.name} required/>
  <Field label="Working sensors needed" type="number" value={edit @volcano.required} required/>
  <div class="pair">
    <Field
      label="Latitude (°N)"
      inputmode="decimal"
      placeholder="Optional"
      value={edit @volcano.north}
    />
    <Field
      label="Longitude (°W)"
      inputmode="decimal"
      placeholder="Optional"
      value={edit @volcano.west}
    />
  </div>
}

fn newly_flagged(
  before: Flags,
  id: Str,
  required: Requirement,
  withdrawn: [Text],
) -> List<Booking> {
  plan = before.plan
  var raised = copy plan
  if edit raised.network.volcanoes.get(id) is some(volcano) { volcano.required = required }
  for allowance_id in withdrawn { raised.allowances[allowance_id].withdrawn_on = plan.today }
  after = flagging.flags(raised)
  plan.bookings.values().filter(it => before.get(it) is none and after.get(it) is not none)
}
