// The volcanoes, and how many sensors each needs.
import ../../src/volcanoes
import ./shell { Shell }

view VolcanoesScreen() at "/" in Shell {
  live network = await Server.volcanoes.list()

  <main class="flow">
    <h1>"Volcanoes"</h1>
    <ul class="list">
      for id, volcano in @network.volcanoes key id {
        <li>"{volcano.name} needs {volcano.required}"</li>
      }
    </ul>
  </main>
}
