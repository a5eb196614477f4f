// The open failures, which everyone can report and close.
import /src/schedule
import ../shell { Shell }
import ./failure_list { FailureList }

view FailuresScreen() at "/failures" in Shell {
  live plan = await Server.schedule.plan()
  live failures = await Server.schedule.open_failures()

  <title>"Failures"</title>
  <main class="flow">
    <h1>"Failures"</h1>
    <FailureList plan={@plan} listed={@failures}/>
  </main>
}
