// The station that's selected on the map.
import icons { Icon }
import /share/days { Day }
import /share/planning { Plan }
import /share/relays

pub view StationCard(plan: Plan, day: Day, id: Str, edit is_trying: Bool, on.close) {
  live route = relays.route(plan.network, plan.hops_on(day), id)
  live sensors = plan.network.sensors
    .filter((_, it) => it.station_id == id)
    .map((sensor_id, it) => {
      if plan.failed(:sensor, day).has(sensor_id) { "{it.name} (failed)" } else { Text(it.name) }
    })

  live is_switched_off = plan.switched_off(day).has(id)
  live is_failed = plan.failed(:station, day).has(id)

  <div class="card stack station-card">
    <div class="row">
      <h2>{plan.network.station_name(id)}</h2>
      <button class="ghost icon small end" aria-label="Close" on.click={on.close()}>
        <Icon name={icons.x}/>
      </button>
    </div>
    <p class="route">
      if @is_failed {
        "Failed{if @is_switched_off { " and switched off" } else { "" }} on this day."
      } else if @is_switched_off {
        "Switched off on this day."
      } else if @route.is_empty() {
        "It has no route to the observatory."
      } else {
        "{@route.map(stop => plan.network.station_name(stop)).join(" → ")}"
      }
    </p>
    <small class="muted">
      if @sensors.is_empty() {
        "A relay, with no sensors of its own."
      } else {
        "Sensors: {@sensors.join(", ")}"
      }
    </small>
    if not @is_switched_off and not @is_failed {
      <label>
        <input type="checkbox" role="switch" checked={edit @is_trying}/>"Show it switched off"
      </label>
    }
  </div>
}
