// What goes beside a map: each volcano's count, and the sensors that are silent.
import locale
import /share/coverage { Coverage, Flags }
import /share/planning { Plan }
import ./bookings/standing { BookingLink }

pub view Headline(plan: Plan, day: Int) {
  live short = coverage.on_day(plan, day).filter(it => it.margin() is :short).map(it => it.name)

  <div class="notice headline {if @short.is_empty() { "success" } else { "danger" }}" role="status">
    <strong>
      if @short.is_empty() {
        "Every volcano has enough sensors"
      } else {
        "Too few sensors at {locale.list(@short)}"
      }
    </strong>
  </div>
}

pub view DayReport(plan: Plan, day: Int) {
  live silent = coverage.silent_sensors(plan, day)

  <h2>"Sensors connected"</h2>
  <ul class="volcanoes">
    for volcano in coverage.on_day(plan, day) { <VolcanoRow volcano={volcano}/> }
  </ul>
  <h2>"Silent sensors"</h2>
  if @silent.is_empty() {
    <p class="muted">"Every sensor reaches the observatory."</p>
  } else {
    <ul class="silent">
      for id, sensor in @silent key id {
        blocking = coverage.blockers(plan, day, Map.of([id], it => (it, sensor)))
          .map(it => plan.network.station_name(it))
        <li>
          <span>
            <strong>{sensor.name}</strong>
            " {sensor.instrument.label} at {plan.network.station_name(sensor.station_id)}"
          </span>
          <small class="muted">
            {(plan.network.watched_by(sensor) + [cause(blocking)]).join(" · ")}
          </small>
        </li>
      }
    </ul>
  }
}

// The bookings that have stations off on this day. It's where a technician goes to report one.
pub view SwitchedOff(flags: Flags, day: Int) {
  live ids = flags.plan.bookings.filter((_, it) => it.keeps_off(day, flags.plan.today)).keys()

  if not @ids.is_empty() {
    <h2>"Switched off"</h2>
    <ul class="switched-off">
      for id in @ids {
        <li><BookingLink flags={flags} id={id}/></li>
      }
    </ul>
  }
}

fn cause(blocking: [Text]) -> Text {
  match blocking {
    [] => "No route is listed"
    [one] => "{one} is off"
    else => "{locale.list(blocking)} are off"
  }
}

// There's a bar for each sensor, and a mark after the last that's needed.
view VolcanoRow(volcano: Coverage) {
  <li class={volcano.margin().name}>
    <strong>{volcano.name}</strong>
    <span class="figure">
      "{volcano.connected} of {volcano.connected + volcano.silent.size}, needs {volcano.required}"
    </span>
    <div class="bars" aria-hidden="true">
      for i in 0..max(volcano.connected + volcano.silent.size, volcano.required) {
        <i class.on={i < volcano.connected} class.needed={i + 1 == volcano.required}></i>
      }
    </div>
  </li>
}
