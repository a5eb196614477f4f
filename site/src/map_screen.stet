// The first screen, which shows the network.
import /src/schedule
import ./map/network_map { NetworkMap }
import ./shell { Shell }

view MapScreen(edit station: Text = "") at "/" in Shell {
  live plan = await Server.schedule.plan()

  <title>"Map"</title>
  <main class="flow">
    <NetworkMap plan={@plan} day={@plan.today} selected={@station} on.select={@station = value}/>
  </main>
}
