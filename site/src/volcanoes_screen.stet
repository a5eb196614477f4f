// The volcanoes, and how many sensors each needs.
import ../../src/schedule
import ./shell { Shell }

view VolcanoesScreen() at "/" in Shell {
  live plan = await Server.schedule.plan()

  <main class="flow">
    <h1>"Volcanoes"</h1>
    <ul class="list">
      for id, volcano in @plan.network.volcanoes key id {
        <li>"{volcano.name} needs {volcano.required}"</li>
      }
    </ul>
  </main>
}
