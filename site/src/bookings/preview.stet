// What a request would do. This is only advice, since the server decides when the form is sent.
// `id` is that of the booking that's being changed, or "" for a new one.
import editing { Draft }
import locale
import /share/coverage
import /share/days
import /share/downtime { Booking, max_days }
import /share/planning { Plan }
import /share/requests { Dates, Proposal }
import /share/shortages
import /src/bookings { Request }
import ../map/network_map { NetworkMap }
import ./impact { ShortageList }

// Returns what the form describes, once it has a station and days. This leaves out the description,
// so that typing one doesn't trace the network again.
fn typed(request: Draft<Request>) -> Booking? {
  station_id = try request.station_id.value()
  if station_id.is_empty() { return none }
  downtime.trial(station_id, try (try request.dates.value()).span())
}

pub view Verdict(plan: Plan, id: Str, edit request: Draft<Request>) {
  live wanted = typed(@request)

  <div role="status">
    if @wanted is some(wanted) {
      <Outcome plan={plan} id={id} wanted={wanted} on.move={@request.dates.set(Dates.of(value))}/>
    } else if @request.dates.value() is some(dates) and dates.span() is none {
      <div class="notice danger"><strong>{requests.wrong_order}</strong></div>
    } else {
      <div class="notice">"Choose a station and days, to see what would go silent."</div>
    }
  </div>
}

view Outcome(plan: Plan, id: Str, wanted: Booking, on.move: days.Span) {
  live proposal = requests.propose(plan, id, wanted)
  live is_acceptable = @proposal.objection() is none
  live is_safe = @is_acceptable and @proposal.plan.is_safe_throughout(wanted.span)

  <div class="notice {if @is_safe { "success" } else if @is_acceptable { "warning" } else { "danger" }}">
    <Reasons proposal={@proposal}/>
    if not @is_acceptable and requests.next_opening(plan, id, wanted) is some(span) {
      <button type="button" class="small" on.click={on.move(span)}>
        "Use the next safe days, {span.text_with_year()}"
      </button>
    }
  </div>
}

view Reasons(proposal: Proposal) {
  if proposal.calendar_objection() is some(reason) {
    <strong>{reason}</strong>
  } else {
    found = shortages.during(proposal.plan, proposal.wanted.span)
    silenced = coverage.silenced_by(proposal.plan, proposal.id)
    if found.is_empty() {
      <strong>"Every volcano keeps enough sensors"</strong>
    } else {
      <strong>
        if requests.only_gives_up_days(proposal.saved, proposal.wanted) {
          "This can be saved, but it stays flagged"
        } else {
          "This can't be confirmed"
        }
      </strong>
      <ShortageList plan={proposal.plan} shortages={found}/>
    }
    <p>
      if silenced.is_empty() {
        "No sensor goes silent because of it."
      } else {
        "It silences {locale.list(silenced)}."
      }
    </p>
  }
}

// That's refused, and drawing it would show the station as on while it's still switched off.
fn leaves_a_station_that_is_off(plan: Plan, id: Str, wanted: Booking) -> Bool {
  held = plan.bookings.get(id) else return false
  held.station_id != wanted.station_id and held.keeps_off(plan.today, plan.today)
}

// Picking a station on it chooses that in the form.
pub view PreviewMap(plan: Plan, id: Str, edit request: Draft<Request>) {
  live wanted = typed(@request)
  live shown = if @wanted is some(booking)
      and booking.span.length() <= max_days
      and booking.span.last >= plan.today
      and not leaves_a_station_that_is_off(plan, id, booking) {
    proposed = plan.with_booking(id, booking)
    (impact.day_to_show(proposed, booking.span), proposed)
  } else {
    (plan.today, plan)
  }

  <div class="stack">
    <h2>"The network on {days.long_text(@shown.0)}"</h2>
    <NetworkMap
      plan={@shown.1}
      day={@shown.0}
      selected={@wanted?.station_id else ""}
      on.select={@request.station_id.set(value)}
    />
  </div>
}
