// Four weeks of downtime, under each volcano's count of connected sensors.
import time
import /share/coverage
import /share/days { Day, date_of, day_text }
import /share/failure { Equipment, Failure }
import /share/flagging { Flags }
import /share/planning { Plan }
import /src/schedule
import ./bookings/standing { Attention, Standing }
import ./day_picker { DayPicker }
import ./forms/station_choice
import ./shell { Shell }

const days_shown = 28

view CalendarScreen(
  edit date: time.Date? = none,
  edit only_booked: Bool = false,
) at "/calendar" in Shell {
  live plan = await Server.schedule.plan(@date)
  live flags = flagging.flags(@plan)
  live monday: Day = (@date else date_of(@plan.today)).monday().day_number()
  live shown = days.run_from(@monday, days_shown)
  live failures = @plan.failures.filter((_, it) => @shown.any(day => it.holds_on(day, @plan.today)))

  <title>"Calendar"</title>
  <main class="flow">
    <header>
      <h1>{days.Span { first: @monday, last: @shown.last() else @monday }.text_with_year()}</h1>
      <DayPicker
        day={@date?.day_number() else @plan.today}
        step={7}
        unit="week"
        on.pick={@date = value}
      />
      <a class="button primary" href="/book">"Book downtime"</a>
    </header>
    <Attention flags={@flags}/>
    <div class="calendar">
      <DayHeadings shown={@shown} today={@plan.today}/>
      <div class="row heading">
        <h2>"Sensors connected"</h2>
        <small class="key end"><i class="count"></i>"Full cover"</small>
        <small class="key"><i class="count reduced"></i>"Some silent"</small>
        <small class="key"><i class="count tight"></i>"None to spare"</small>
        <small class="key"><i class="count short"></i>"Too few"</small>
        <small class="key"><i class="count allowed"></i>"Under an allowance"</small>
      </div>
      <VolcanoLanes plan={@plan} shown={@shown}/>
      if not @failures.is_empty() {
        <div class="row heading">
          <h2>"Failures"</h2>
          <small class="key end"><i class="bar failed"></i>"Failed"</small>
        </div>
        for id, failure in @failures key id {
          <FailureLane plan={@plan} failure={failure} shown={@shown}/>
        }
      }
      <div class="row heading">
        <h2>"Downtime"</h2>
        <label>
          <input type="checkbox" role="switch" checked={edit @only_booked}/>"Only booked stations"
        </label>
        for standing in [
          Standing.confirmed,
          Standing.under_way,
          Standing.overlaps,
          Standing.unsafe,
          Standing.overdue,
          Standing.restored,
        ] {
          <small class="key"><i class="bar {standing.name}"></i>{standing.label}</small>
        }
      </div>
      for id in station_choice.ids_by_name(@plan.network) {
        bars = bars_of(@flags, id, @shown)
        if not (@only_booked and bars.is_empty()) {
          <StationLane plan={@plan} id={id} shown={@shown} bars={bars}/>
        }
      }
    </div>
  </main>
}

view DayHeadings(shown: List<Day>, today: Day) {
  <div class="lane">
    <div class="title"></div>
    for day in shown {
      <div class="date" class.today={day == today}>
        <small>{days.weekday_text(day).first_bytes(2)}</small>
        "{date_of(day).day}"
      </div>
    }
  </div>
}

view VolcanoLanes(plan: Plan, shown: List<Day>) {
  live by_day = shown.map(day => (day, coverage.on_day(plan, day)))

  for id, volcano in plan.network.volcanoes key id {
    <div class="lane">
      <div class="title">
        <span>{volcano.name}</span><small class="muted">"needs {volcano.required}"</small>
      </div>
      for (day, all) in @by_day key day {
        covered = all.first_where(it => it.id == id) else continue
        why = if covered.has_allowance { ", under an allowance" } else { "" }
        <a
          class="count {covered.margin().name}"
          class.reduced={not covered.silent.is_empty()}
          class.allowed={covered.has_allowance}
          href="/?date={date_of(day)}"
          aria-label="{volcano.name} has {covered.connected} on {day_text(day)}, and needs {covered.required}{why}"
          data-tip={if covered.has_allowance { "Needs {covered.required}{why}" }}
        >
          "{covered.connected}"
        </a>
      }
    </div>
  }
}

// Each failure has a lane of its own, so that it never covers a booking at its station.
view FailureLane(plan: Plan, failure: Failure, shown: List<Day>) {
  start = shown.find_where(day => failure.holds_on(day, plan.today)) else return
  length = shown.count(day => failure.holds_on(day, plan.today))
  (name, when) = (plan.network.name_of(failure.equipment), failure.days_text(plan.today))

  <div class="lane failure">
    <div class="title">
      <span>{name}</span><small class="muted">{failure.equipment.kind.name}</small>
    </div>
    <a
      class="bar failed"
      href={if failure.is_open() { "/failures" } else { "/?date={date_of(shown[start])}" }}
      style.grid-column="{start + 2} / span {length}"
      aria-label="{name}: Failed {when}"
      data-tip="Failed {when} · {failure.note}"
    >
      if length > 1 { "{failure.note}" }
    </a>
  </div>
}

// The columns that a booking covers, counted from the first day that's shown.
data Bar { key id: Text, start: Int, length: Int, standing: Standing, work: Text, days: Text }

fn bars_of(flags: Flags, station_id: Str, shown: [Day]) -> List<Bar> {
  claim every bar in result {
    flags.plan.bookings.get(bar.id) is some(booking) and bar.standing == Standing.of(flags, booking)
  }

  plan = flags.plan
  var bars = List<Bar>()
  for id, booking in plan.bookings {
    if booking.station_id != station_id { continue }
    start = shown.find_where(day => booking.keeps_off(day, plan.today)) else continue
    length = shown.count(day => booking.keeps_off(day, plan.today))
    bars.push(Bar {
      id,
      start,
      length,
      standing: Standing.of(flags, booking),
      work: booking.work,
      days: booking.span.text(plan.today),
    })
  }

  // An overdue booking runs to the edge, so any later or shorter one has to be drawn over it.
  bars.sorted_by(bar => (bar.start, -bar.length))
}

// The first grid column has the station's name, and CSS counts from 1.
view StationLane(plan: Plan, id: Str, shown: List<Day>, bars: List<Bar>) {
  live name = plan.network.station_name(id)
  live failures = plan.failures.filter((_, it) => it.equipment == Equipment { kind: :station, id })

  <div class="lane station">
    <div class="title"><span>{@name}</span></div>
    for i, day in shown key day {
      <div
        class="slot"
        class.weekend={date_of(day).weekday() > 5}
        class.failed={@failures.any((_, it) => it.holds_on(day, plan.today))}
        style.grid-column="{i + 2}"
      >
        if day >= plan.today {
          <a
            href="/book?station={id}&first={date_of(day)}"
            tabindex="-1"
            aria-label="Book {@name} on {day_text(day)}"
          ></a>
        }
      </div>
    }
    for bar in bars {
      <a
        class="bar {bar.standing.name}"
        href="/bookings/{bar.id}"
        style.grid-column="{bar.start + 2} / span {bar.length}"
        aria-label="{@name}, {bar.days}: {bar.standing.label}"
        data-tip="{bar.days} · {bar.standing.label} · {bar.work}"
      >
        if bar.length > 1 { "{bar.work}" }
      </a>
    }
  </div>
}
