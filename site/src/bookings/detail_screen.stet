// One booking, what it silences, and what can be done with it.
import calls
import router
import widgets/dialog
import /share/days { day_text }
import /share/downtime { Booking }
import /share/flagging
import /share/planning { Plan }
import /share/shortages
import /src/bookings
import /src/schedule { BookingDetail }
import ../day_report { DayReport }
import ../map/network_map { NetworkMap }
import ../shell { Shell }
import ./impact { ShortageList }
import ./standing { Standing, StandingBadge }

view BookingScreen(id: Text) at "/bookings/{id}" in Shell {
  live plan = await Server.schedule.plan()
  live detail = await Server.schedule.one_booking(id)
  live booking = @detail.booking
  live standing = Standing.of(flagging.flags_on_demand(@plan), @booking)
  live station = @plan.network.station_name(@booking.station_id)

  <title>"Downtime at {@station}"</title>
  <main class="flow">
    <header>
      <hgroup>
        <h1>"{@station} " <StandingBadge standing={@standing}/></h1>
        <p>"{@booking.span.text_with_year()} · {@detail.technician} · {@booking.work}"</p>
      </hgroup>
      <Actions id={id} station={@station} detail={@detail}/>
    </header>
    <Explanation plan={@plan} booking={@booking} standing={@standing}/>
    if @plan.failed(:station, @plan.today).has(@booking.station_id) {
      <p>
        "{@station} has failed, and stays off until it's "
        <a href="/failures">"reported repaired"</a>". Restoring it doesn't end that."
      </p>
    }
    if @booking.status is :open {
      day = impact.day_to_show(@plan, @booking.span)
      <h2>"The network on {days.long_text(day)}"</h2>
      <div class="with-panel">
        <NetworkMap
          plan={@plan}
          day={day}
          selected={@booking.station_id}
          on.select={router.push("/?date={days.date_of(day)}&station={value}")}
        />
        <aside class="stack"><DayReport plan={@plan} day={day}/></aside>
      </div>
    }
  </main>
}

view Actions(id: Text, station: Text, detail: BookingDetail) {
  live decision = calls.deciding_on(detail.booking)

  fn cancel() {
    if await dialog.confirm(
      "Cancel the downtime at {station}?",
      accept: "Cancel it",
      decline: "Keep it",
      is_destructive: true,
    ) {
      await Server.bookings.cancel(id, @decision.seen)
    }
  }

  fn report() {
    why =
      "Other people's downtime will be confirmed on the strength of this, and it can't be undone."
    if await dialog.confirm("Is {station} back on?", detail: why, accept: "Yes, it's on") {
      await Server.bookings.report_restored(id, @decision.seen)
    }
  }

  <div class="row actions">
    if detail.actions.has(:change) { <a class="button" href="/bookings/{id}/change">"Change"</a> }
    if detail.actions.has(:cancel) {
      <button on.click={await cancel()}>"Cancel booking"</button>
    }
    if detail.actions.has(:restore) {
      <button class="primary" on.click={await report()}>"Report restored"</button>
    }
  </div>
}

view Explanation(plan: Plan, booking: Booking, standing: Standing) {
  live shortages = shortages.during(plan, booking.span)

  match (standing, booking.status) {
    (:overdue, _) => <div class="notice danger">
      <strong>"Overdue by {(plan.today - booking.span.last).with_noun("day", "days")}"</strong>
      "This station counts as off on every day to come, until it's reported restored."
    </div>
    (:unsafe, _) => <div class="notice danger">
      <strong>"This downtime is no longer safe"</strong>
      <ShortageList plan={plan} shortages={@shortages}/>
    </div>
    (:overlaps, _) => <div class="notice warning">
      <strong>"A volcano is short during this downtime, though not because of it"</strong>
      <ShortageList plan={plan} shortages={@shortages}/>
    </div>
    (_, :open) => <div class="notice success">
      <strong>"Every volcano keeps enough sensors throughout"</strong>
    </div>
    (_, :restored(day)) => <div class="notice">"Reported restored on {day_text(day)}."</div>
    (_, :canceled) => <div class="notice">"This was canceled before it began."</div>
  }
}
