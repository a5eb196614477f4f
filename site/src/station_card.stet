// The station that's selected on the map.
import icons { Icon }
import /share/days { Day }
import /share/planning { Plan }
import /share/relays

pub view StationCard(plan: Plan, day: Day, id: Str, edit is_trying: Bool, on.close) {
  live route = relays.route(plan.network, plan.hops_on(day), id)
  live sensors = plan.network.sensors.values().filter(it => it.station_id == id)
  live is_off = plan.stations_off(day).has(id)

  <div class="card stack station-card">
    <div class="row">
      <h2>{plan.network.station_name(id)}</h2>
      <button class="ghost icon small end" aria-label="Close" on.click={on.close()}>
        <Icon name={icons.x}/>
      </button>
    </div>
    <p class="route">
      if @is_off {
        "Switched off on this day."
      } else if @route.is_empty() {
        "It has no route to the observatory."
      } else {
        "{@route.map(stop => plan.network.station_name(stop)).join(" → ")}"
      }
    </p>
    <small class="muted">
      if @sensors.is_empty() {
        "A relay, with no sensors of its own."
      } else {
        "Sensors: {@sensors.map(it => Text(it.name)).join(", ")}"
      }
    </small>
    if not @is_off {
      <label>
        <input type="checkbox" role="switch" checked={edit @is_trying}/>"Show it switched off"
      </label>
    }
  </div>
}
