// Every booking, with the most urgent first.
import fields
import time
import extra/data_table { DataTable, FilterOption, column }
import /share/days { date_of }
import /share/flagging { Flags }
import /src/schedule { ListedBooking }
import ../shell { Shell }
import ./standing { Standing, StandingBadge }

data Row {
  id: Text,
  station: Text,
  first: time.Date,
  days: Text,
  standing: Standing,
  technician: Text,
  work: Text,
}

Row is fields.Fields

fn Row.new(flags: Flags, listed: ListedBooking) -> Row {
  claim result.id == listed.id and result.standing == Standing.of(flags, listed.booking)

  booking = listed.booking
  Row {
    id: listed.id,
    station: flags.plan.network.station_name(booking.station_id),
    first: date_of(booking.span.first),
    days: booking.span.text_with_year(),
    standing: Standing.of(flags, booking),
    technician: listed.technician,
    work: booking.work,
  }
}

view BookingsScreen() at "/bookings" in Shell {
  live plan = await Server.schedule.plan()
  live all = await Server.schedule.all_bookings()
  live flags = flagging.flags(@plan)
  live columns = [
    column("station", "Station", cell_class: "wrap"),
    column("first", "Days", also_shows: ["days"]),
    column("standing", "Status", options: Standing.all.map(it => FilterOption {
      value: it.name,
      label: it.label,
    })),
    column("technician", "Technician", filter: true, cell_class: "wrap"),
    column("work", "Work", cell_class: "wrap"),
  ]
  live table = data_table.table(
    @all.map(it => Row(@flags, it)),
    row => row.id,
    @columns,
    default_sort: "standing,first",
  )

  <title>"Bookings"</title>
  <main class="flow">
    <header><h1>"Bookings"</h1><a class="button primary" href="/book">"Book downtime"</a></header>
    <DataTable table={@table} label="Bookings" empty="Nobody has booked any downtime yet.">
      view cell(row, field) {
        match field {
          "station" => <a class="row-link" href="/bookings/{row.id}">{row.station}</a>
          "first" => "{row.days}"
          "standing" => <StandingBadge standing={row.standing}/>
          else => "{@table.cell_text(row, field)}"
        }
      }
    </DataTable>
  </main>
}
