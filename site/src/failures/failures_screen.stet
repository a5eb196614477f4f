// The open failures, and the allowances that let work go on around them.
import /src/account
import /src/schedule
import ../shell { Shell }
import ./allowance_list { AllowanceList }
import ./failure_list { FailureList }

view FailuresScreen() at "/failures" in Shell {
  live plan = await Server.schedule.plan()
  live failures = await Server.schedule.open_failures()
  live allowances = await Server.schedule.standing_allowances()
  live me = await Server.account.me()

  <title>"Failures and allowances"</title>
  <main class="flow">
    <h1>"Failures and allowances"</h1>
    <FailureList plan={@plan} listed={@failures}/>
    <AllowanceList plan={@plan} listed={@allowances} may_edit={@me.is_scientist}/>
  </main>
}
