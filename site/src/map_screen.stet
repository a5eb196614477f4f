// The first screen, which shows the network on any day.
import time
import /share/days { Day, Span, date_of }
import /share/downtime
import /share/flagging { Flags }
import /share/planning { Plan }
import /src/account
import /src/sample
import /src/schedule
import ./bookings/standing { Attention }
import ./day_picker { DayPicker, DayStrip }
import ./day_report { DayReport, Failed, Headline, SwitchedOff }
import ./map/network_map { NetworkMap }
import ./shell { Shell }
import ./station_card { StationCard }

view MapScreen(edit date: time.Date? = none, edit station: Text = "") at "/" in Shell {
  live plan = await Server.schedule.plan(@date)
  live me = await Server.account.me()
  live flags = flagging.flags(@plan)
  live day: Day = @date?.day_number() else @plan.today

  <title>"Map"</title>
  <main class="flow">
    if @plan.network.stations.is_empty() {
      <NothingListed plan={@plan} may_edit={@me.is_scientist}/>
    } else {
      <header>
        <h1>{days.long_text(@day)}</h1>
        <DayPicker day={@day} step={1} unit="day" on.pick={@date = value}/>
        <a
          class="button primary"
          href="/book?station={@station}&first={date_of(max(@day, @plan.today))}"
        >
          "Book downtime"
        </a>
      </header>
      <Attention flags={@flags}/>
      <DayStrip plan={@plan} day={@day} on.pick={@date = date_of(value)}/>
      <DayView plan={@plan} flags={@flags} day={@day} selected={edit @station}/>
    }
  </main>
}

view DayView(plan: Plan, flags: Flags, day: Day, edit selected: Text) {
  var is_trying = false
  live is_listed = plan.network.stations.has(@selected)
  live shown = if @is_trying and @is_listed {
    plan.with_booking("", downtime.trial(@selected, Span { first: day, last: day }))
  } else {
    plan
  }

  <div class="with-panel">
    <NetworkMap plan={@shown} day={day} selected={@selected} on.select={@selected = value}/>
    <aside class="stack">
      if @is_listed {
        <StationCard
          plan={plan}
          day={day}
          id={@selected}
          is_trying={edit @is_trying}
          on.close={
            @selected = ""
            @is_trying = false
          }
        />
      }
      <Headline plan={@shown} day={day}/>
      <SwitchedOff flags={flags} day={day}/>
      <Failed plan={plan} day={day}/>
      <DayReport plan={@shown} day={day}/>
      if not @is_listed {
        <small class="muted">
          "Choose a station on the map to trace its route, or to try switching it off."
        </small>
      }
    </aside>
  </div>
}

view NothingListed(plan: Plan, may_edit: Bool) {
  <div class="empty">
    <h1>"No stations are listed yet"</h1>
    if may_edit {
      <p>"List the volcanoes, stations and sensors, and they'll be drawn here."</p>
      <div class="row">
        <a class="button primary" href="/network">"List the network"</a>
        if plan.network.volcanoes.is_empty() {
          <button on.click={await Server.sample.load()}>"Load a made-up sample"</button>
        }
      </div>
    } else {
      <p>"You can book downtime once the duty scientist has listed the network."</p>
    }
  </div>
}
