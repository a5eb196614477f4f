// What has failed and hasn't been repaired, and the form that reports more.
import editing { Draft }
import fields
import locale
import time
import extra/data_table { column }
import widgets/combobox { Option }
import widgets/dialog
import /share/days { date_of }
import /share/failure { Equipment, Kind }
import /share/planning { Plan }
import /src/failures { Report }
import /src/schedule { ListedFailure }
import ../forms/choices { Select }
import ../forms/dialogs { AddButton, FormButtons, FormDialog }
import ../layout { Field }

data Row { id: Text, name: Text, kind: Text, since: time.Date, reporter: Text, note: Text }

Row is fields.Fields

pub view FailureList(plan: Plan, listed: List<ListedFailure>) {
  var is_reporting = false
  live rows = listed.map(it => Row {
    id: it.id,
    name: plan.network.name_of(it.failure.equipment),
    kind: it.failure.equipment.kind.label,
    since: date_of(it.failure.reported_on),
    reporter: it.reporter,
    note: it.failure.note,
  })

  live columns = [
    column("name", "Name", cell_class: "wrap"),
    column("kind", "Kind"),
    column("since", "Since"),
    column("reporter", "Reported by", cell_class: "wrap"),
    column("note", "Note", cell_class: "wrap"),
    data_table.actions_column("Actions", width: 160),
  ]
  live table = data_table.table(@rows, row => row.id, @columns, default_sort: "since,name")

  <section class="stack failures">
    <div class="row">
      <h2>"Open failures"</h2>
      <AddButton label="Report a failure" on.click={@is_reporting = true}/>
    </div>
    <data_table.Table table={@table} label="Open failures" empty="Nothing has failed.">
      view cell(row, field) {
        match field {
          "since" => "{days.day_text_with_year(row.since.day_number())}"
          "actions" => <RepairButton id={row.id} name={row.name}/>
          else => "{@table.cell_text(row, field)}"
        }
      }
    </data_table.Table>
    <data_table.Footer table={@table}/>
  </section>
  if @is_reporting {
    <NewFailure plan={plan} on.close={@is_reporting = false}/>
  }
}

view RepairButton(id: Text, name: Text) {
  fn report() {
    why =
      "It will count as working at once, and downtime will be confirmed on the strength of this."
    if await dialog.confirm("Is {name} repaired?", detail: why, accept: "Yes, it works") {
      await Server.failures.report_repaired(id)
    }
  }

  <button class="small" aria-label="Report {name} repaired" on.click={await report()}>
    "Report repaired"
  </button>
}

view NewFailure(plan: Plan, on.close) {
  var draft = Draft<Report>.blank().preset((edit new) => new.equipment.kind.set(:station))
  live kind = @draft.equipment.kind.value() else :station

  <FormDialog title="Report a failure" on.close={on.close()}>
    <form
      edits={edit @draft}
      key={1}
      on.submit={
        _ = await Server.failures.report(form)
        on.close()
      }
    >
      <div class="pair">
        <label>
          "What has failed"
          <select value={edit @draft.equipment.kind} on.change={@draft.equipment.id.set("")}>
            for choice in Kind.all { <option value={choice.name}>{choice.label}</option> }
          </select>
        </label>
        <Select
          label="Which one"
          prompt="Choose a {@kind.name}"
          options={choices(plan, @kind)}
          id={edit @draft.equipment.id}
        />
      </div>
      <Field label="What's wrong" value={edit @draft.note} required/>
      <FormButtons on.cancel={on.close()}/>
    </form>
  </FormDialog>
}

fn choices(plan: Plan, kind: Kind) -> List<Option> {
  ids = if kind is :station { plan.network.stations.keys() } else { plan.network.sensors.keys() }
  var all = ids.map(id => Option { value: id, label: plan.network.name_of(Equipment { kind, id }) })
  locale.sort_by(edit all, it => it.label)
  all
}
