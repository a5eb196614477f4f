// The forms that book downtime and change it. Both show what would happen as they're filled in.
import editing { Draft }
import router
import time
import widgets/toasts
import /share/days { date_of }
import /share/network { Network }
import /share/requests { Dates }
import /src/bookings { Request }
import /src/schedule
import ../forms/station_choice { StationSelect }
import ../layout { Field }
import ../shell { Shell }
import ./preview { PreviewMap, Verdict }

view BookScreen(station: Text = "", first: time.Date? = none) at "/book" in Shell {
  live plan = await Server.schedule.plan()
  var draft = Draft<Request>.blank().preset((edit new) => {
    start = first else date_of(@plan.today)
    new.dates.set(Dates { first: start, last: start })
    if @plan.network.stations.has(station) { new.station_id.set(station) }
  })

  <title>"Book downtime"</title>
  <main class="flow">
    <h1>"Book downtime"</h1>
    <div class="with-form">
      <form
        edits={edit @draft}
        key={(station, first)}
        on.submit={
          id = await Server.bookings.book(form)
          toasts.show("Your downtime is confirmed.", kind: :success)
          router.push("/bookings/{id}")
        }
      >
        <RequestFields listed={@plan.network} request={edit @draft}/>
        <Verdict plan={@plan} id="" request={edit @draft}/>
        <button class="primary">"Book it"</button>
      </form>
      <PreviewMap plan={@plan} id="" request={edit @draft}/>
    </div>
  </main>
}

view ChangeScreen(id: Text) at "/bookings/{id}/change" in Shell {
  live plan = await Server.schedule.plan()
  live detail = await Server.schedule.one_booking(id)

  // The two queries answer separately, and a booking's station has to be among those on offer.
  live saved = @plan.bookings.get(id) else @detail.booking
  var draft = Draft.of(Request {
    station_id: @saved.station_id,
    dates: Dates.of(@saved.span),
    work: @saved.work,
  })

  <title>"Change a booking"</title>
  <main class="flow">
    <h1>"Change the downtime at {@plan.network.station_name(@saved.station_id)}"</h1>
    <div class="with-form">
      <form
        edits={edit @draft}
        key={id}
        on.submit={
          await Server.bookings.change(id, form)
          router.push("/bookings/{id}")
        }
      >
        <RequestFields listed={@plan.network} request={edit @draft}/>
        if @detail.change_refusal is some(reason) {
          <div class="notice danger" role="status"><strong>{reason}</strong></div>
        } else {
          <Verdict plan={@plan} id={id} request={edit @draft}/>
        }
        <footer>
          <button class="primary">"Save"</button>
          <button type="button" on.click={router.push("/bookings/{id}")}>
            "Leave it as it is"
          </button>
        </footer>
      </form>
      if @detail.change_refusal is none {
        <PreviewMap plan={@plan} id={id} request={edit @draft}/>
      }
    </div>
  </main>
}

view RequestFields(listed: Network, edit request: Draft<Request>) {
  // A date is typed a part at a time, so the first day may pass the last and come back. This is the
  // last day that it has pushed aside since it got the focus.
  var displaced: time.Date? = none

  fn keep_in_order() {
    dates = @request.dates.value() else return
    chosen = @displaced else dates.last
    @displaced = if chosen < dates.first { chosen } else { none }
    @request.dates.last.set(max(chosen, dates.first))
  }

  <StationSelect label="Station" listed={listed} id={edit @request.station_id}/>
  <div class="pair">
    <Field
      label="First day"
      type="date"
      value={edit @request.dates.first}
      required
      on.change={keep_in_order()}
      on.blur={@displaced = none}
    />
    <Field label="Last day" type="date" value={edit @request.dates.last} required/>
  </div>
  <Field label="Work to be done" value={edit @request.work} required/>
}
