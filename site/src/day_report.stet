// What goes beside a map: each volcano's count, and the sensors that are silent.
import locale
import /share/blockers
import /share/coverage { Coverage }
import /share/flagging { Flags }
import /share/planning { Plan }
import ./bookings/standing { BookingLink }

pub view Headline(plan: Plan, day: Int) {
  live short = coverage.short_volcanoes(plan, day).map(it => it.name)

  <div class="notice headline {if @short.is_empty() { "success" } else { "danger" }}" role="status">
    <strong>
      if @short.is_empty() {
        "Every volcano has enough sensors"
      } else {
        "Too few sensors at {locale.list(@short)}"
      }
    </strong>
  </div>
}

pub view DayReport(plan: Plan, day: Int) {
  live silent = coverage.silent_sensors(plan, day)
  live blocking = blockers.by_sensor(plan, day, @silent.keys())

  <h2>"Sensors connected"</h2>
  <ul class="volcanoes">
    for volcano in coverage.on_day(plan, day) {
      <VolcanoRow volcano={volcano} usual={plan.network.volcanoes[volcano.id].required}/>
    }
  </ul>
  <h2>"Silent sensors"</h2>
  if @silent.is_empty() {
    <p class="muted">"Every sensor reaches the observatory."</p>
  } else {
    <ul class="silent">
      for id, sensor in @silent key id {
        causes = causes_of(plan, day, id, @blocking[id])
        <li>
          <span>
            <strong>{sensor.name}</strong>
            " {sensor.instrument.label} at {plan.network.station_name(sensor.station_id)}"
          </span>
          <small class="muted">{(plan.network.watched_by(sensor) + causes).join(" · ")}</small>
        </li>
      }
    </ul>
  }
}

// The bookings that have stations off on this day. It's where a technician goes to report one.
pub view SwitchedOff(flags: Flags, day: Int) {
  live ids = flags.plan.bookings.filter((_, it) => it.keeps_off(day, flags.plan.today)).keys()

  if not @ids.is_empty() {
    <h2>"Switched off"</h2>
    <ul class="switched-off">
      for id in @ids {
        <li><BookingLink flags={flags} id={id}/></li>
      }
    </ul>
  }
}

pub view Failed(plan: Plan, day: Int) {
  live holding = plan.failures.filter((_, failure) => failure.holds_on(day, plan.today))

  if not @holding.is_empty() {
    <h2>"Failed"</h2>
    <ul class="failed">
      for id, failure in @holding key id {
        <li>
          <span>
            <strong>{plan.network.name_of(failure.equipment)}</strong>
            " {failure.days_text(plan.today)}"
          </span>
          <small class="muted">{failure.note}</small>
        </li>
      }
    </ul>
  }
}

// Why this sensor is silent.
fn causes_of(plan: Plan, day: Int, id: Text, blocking: [Text]) -> List<Text> {
  if plan.failed(:sensor, day).has(id) { return ["It has failed"] }
  if blocking.is_empty() { return ["No route is listed"] }
  failed = plan.failed(:station, day)
  said_of(plan, blocking.filter(it => not failed.has(it)), "is off", "are off")
    + said_of(plan, blocking.filter(it => failed.has(it)), "has failed", "have failed")
}

fn said_of(plan: Plan, station_ids: [Text], one: Str, several: Str) -> List<Text> {
  names = station_ids.map(id => plan.network.station_name(id))
  if names.is_empty() { return [] }
  ["{locale.list(names)} {if names.size == 1 { one } else { several }}"]
}

// There's a bar for each sensor, and a mark after the last that's needed.
view VolcanoRow(volcano: Coverage, usual: Int) {
  <li class={volcano.margin().name}>
    <strong>{volcano.name}</strong>
    <span class="figure">
      "{volcano.connected} of {volcano.connected + volcano.silent.size}, needs {volcano.required}"
    </span>
    <div class="bars" aria-hidden="true">
      for i in 0..max(volcano.connected + volcano.silent.size, volcano.required) {
        <i class.on={i < volcano.connected} class.needed={i + 1 == volcano.required}></i>
      }
    </div>
    if volcano.has_allowance {
      <small class="allowance muted">"Under an allowance. It usually needs {usual}."</small>
    }
  </li>
}
