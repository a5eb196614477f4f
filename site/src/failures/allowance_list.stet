// The current and coming allowances, and the form that grants one.
import editing { Draft }
import fields
import time
import extra/data_table { column }
import widgets/combobox { Option }
import widgets/dialog
import /share/days { date_of }
import /share/planning { Plan }
import /share/requests { Dates }
import /src/allowances { Grant }
import /src/schedule { ListedAllowance }
import ../forms/choices { Select }
import ../forms/dialogs { AddButton, FormButtons, FormDialog }
import ../layout { Field }

data Row {
  id: Text,
  volcano: Text,
  needs: Text,
  first: time.Date,
  days: Text,
  granted: Text,
  reason: Text,
}

Row is fields.Fields

fn Row.new(plan: Plan, listed: ListedAllowance) -> Row {
  allowance = listed.allowance
  Row {
    id: listed.id,
    volcano: plan.network.volcano_name(allowance.volcano_id),
    needs: allowance.required.with_noun("sensor", "sensors"),
    first: date_of(allowance.span.first),
    days: allowance.span.text_with_year(),
    granted: "{listed.granter}, {days.day_text_with_year(allowance.granted_on)}",
    reason: allowance.reason,
  }
}

pub view AllowanceList(plan: Plan, listed: List<ListedAllowance>, may_edit: Bool) {
  var is_granting = false
  live columns = [
    column("volcano", "Volcano", cell_class: "wrap"),
    column("needs", "Allowed", sortable: false),
    column("first", "Days", also_shows: ["days"]),
    column("granted", "Granted by", cell_class: "wrap"),
    column("reason", "Reason", cell_class: "wrap"),
    data_table.actions_column("Actions", width: 120),
  ].filter(it => may_edit or not it.is_actions)

  live table = data_table.table(
    listed.map(it => Row(plan, it)),
    row => row.id,
    @columns,
    default_sort: "first,volcano",
  )

  <section class="stack allowances">
    <div class="row">
      <h2>"Current and coming allowances"</h2>
      if may_edit {
        <AddButton label="Allow fewer sensors" on.click={@is_granting = true}/>
      }
    </div>
    <data_table.Table
      table={@table}
      label="Allowances"
      empty="Every volcano needs its usual number."
    >
      view cell(row, field) {
        match field {
          "first" => "{row.days}"
          "actions" => <WithdrawButton
            id={row.id}
            title="{row.volcano}'s allowance for {row.days}"
          />
          else => "{@table.cell_text(row, field)}"
        }
      }
    </data_table.Table>
    <data_table.Footer table={@table}/>
  </section>
  if @is_granting {
    <NewAllowance plan={plan} on.close={@is_granting = false}/>
  }
}

view WithdrawButton(id: Text, title: Text) {
  fn withdraw() {
    why =
      "It stops applying from today. Any booking that depends on it is flagged, and stays booked."
    if await dialog.confirm(
      "Withdraw {title}?",
      detail: why,
      accept: "Withdraw it",
      is_destructive: true,
    ) {
      await Server.allowances.withdraw(id)
    }
  }

  <button class="small" aria-label="Withdraw {title}" on.click={await withdraw()}>
    "Withdraw"
  </button>
}

view NewAllowance(plan: Plan, on.close) {
  var draft = Draft<Grant>.blank().preset((edit new) => {
    new.dates.set(Dates { first: date_of(plan.today), last: date_of(plan.today) })
  })

  <FormDialog title="Allow fewer sensors" on.close={on.close()}>
    <form
      edits={edit @draft}
      key={1}
      on.submit={
        _ = await Server.allowances.grant(form)
        on.close()
      }
    >
      <div class="pair">
        <Select
          label="Which volcano"
          prompt="Choose a volcano"
          options={plan.network.volcanoes.map((id, it) => Option {
            value: id,
            label: "{it.name}, usually {it.required}",
          })}
          id={edit @draft.volcano_id}
        />
        <Field label="Sensors needed" type="number" value={edit @draft.required} required/>
      </div>
      <div class="pair">
        <Field label="First day" type="date" value={edit @draft.dates.first} required/>
        <Field label="Last day" type="date" value={edit @draft.dates.last} required/>
      </div>
      <Field label="Reason for it" value={edit @draft.reason} required/>
      <FormButtons on.cancel={on.close()}/>
    </form>
  </FormDialog>
}
