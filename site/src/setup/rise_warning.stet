// What raising a volcano's requirement would do, which its form says before that's saved.
import /share/allowance { Allowance }
import /share/downtime { Booking }
import /share/flagging { Flags }
import /share/network { Requirement }
import /share/planning { Plan }

// Draws nothing unless the number that's typed is above the usual one.
pub view RiseWarning(plan: Plan, id: Text, usual: Requirement, required: Requirement) {
  // A live value is only worked out once it's read, so nothing here is until the number rises. The
  // flags are slow, and this one keeps them while the number is retyped.
  live flags_before = flagging.flags(plan)
  live withdrawn = plan.standing_allowances(id)
  live flagged = newly_flagged(@flags_before, id, required, @withdrawn.keys())

  if required > usual {
    <Withdrawals plan={plan} withdrawn={@withdrawn}/>
    <NewFlags plan={plan} flagged={@flagged}/>
  }
}

view Withdrawals(plan: Plan, withdrawn: Map<Text, Allowance>) {
  if not withdrawn.is_empty() {
    <div class="notice warning" role="status">
      <strong>"This will withdraw {withdrawn.size.with_noun("allowance", "allowances")}"</strong>
      <ul>
        for id, allowance in withdrawn key id {
          <li>"{allowance.text(plan.today)}: {allowance.reason}"</li>
        }
      </ul>
    </div>
  }
}

view NewFlags(plan: Plan, flagged: List<Booking>) {
  if not flagged.is_empty() {
    <div class="notice warning" role="status">
      <strong>"This will flag {flagged.size.with_noun("booking", "bookings")}"</strong>
      <ul>
        for i, booking in flagged key i {
          <li>
            "{plan.network.station_name(booking.station_id)}, {booking.span.text(plan.today)}"
          </li>
        }
      </ul>
    </div>
  }
}

fn newly_flagged(
  before: Flags,
  id: Str,
  required: Requirement,
  withdrawn: [Text],
) -> List<Booking> {
  plan = before.plan
  var raised = copy plan
  if edit raised.network.volcanoes.get(id) is some(volcano) { volcano.required = required }
  for allowance_id in withdrawn { raised.allowances[allowance_id].withdrawn_on = plan.today }
  after = flagging.flags(raised)
  plan.bookings.values().filter(it => before.get(it) is none and after.get(it) is not none)
}
