// What the server saves. Rows are held in memory, and each change is synced to a log on disk before
// the reply is sent. rules.stet says how they may change.
import server/members
import server/saved_state { Tx }
import server/store
import ../share/allowance { Allowance }
import ../share/days { Day, day_at }
import ../share/downtime { Booking }
import ../share/failure { Equipment, Failure }
import ../share/network { Network, Sensor, Station, Volcano, observatory }
import ../share/planning { Plan }
import ../share/requests
import ./roles { Role }

part rules

// A form shows the message that follows each `where`.
pub type UserName = Text
  where not it.is_blank() and it.char_count() <= 100, "Enter a name of up to 100 characters."

pub data LogEntry { at: Moment, user_id: Text, deed: Text, booking_id: Text? = none }

// Finished bookings pile up over the years, and no decision needs them.
pub data BookingIndexes { open: store.Index<Text>, restored_on: store.Index<Int> }

pub BookingIndexes is store.Indexes<Text, Booking> {
  fn add_keys(edit self, id: Text, booking: Booking) {
    if booking.status is :open { @open.add(id) }
    if booking.status is :restored(day) { @restored_on.add(day) }
  }
}

// `until` is the last day on which a failure may hold.
pub data FailureIndexes { open: store.Index<Text>, until: store.Index<Int> }

pub FailureIndexes is store.Indexes<Text, Failure> {
  fn add_keys(edit self, id: Text, failure: Failure) {
    if failure.is_open() { @open.add(id) }
    @until.add(if failure.closed_on is some(day) { day } else { Int.max_value() })
  }
}

pub data AllowanceIndexes { last: store.Index<Int> }

pub AllowanceIndexes is store.Indexes<Text, Allowance> {
  fn add_keys(edit self, _id: Text, allowance: Allowance) { @last.add(allowance.span.last) }
}

// Everyone who is signed in may see all of these rows, so none is private.
pub type State {
  // By user id. Show these to others, and not email addresses.
  pub names: store.Table<Text, UserName> = store.Table(),

  // The id of whoever last invited each user, by that user's id. It's kept once they've accepted.
  // An invitation from before this was recorded has no row.
  pub inviters: store.Table<Text, Text> = store.Table(),

  // The rest are by id.
  pub volcanoes: store.Table<Text, Volcano> = store.Table(),
  pub stations: store.Table<Text, Station> = store.Table(),
  pub sensors: store.Table<Text, Sensor> = store.Table(),
  pub bookings: store.Table<Text, Booking, store.InMemory, BookingIndexes> = store.Table(),
  pub failures: store.Table<Text, Failure, store.InMemory, FailureIndexes> = store.Table(),
  pub allowances: store.Table<Text, Allowance, store.InMemory, AllowanceIndexes> = store.Table(),
  pub log: store.Table<Text, LogEntry> = store.Table(),
}

pub State is store.Tables

pub fn State.network(self) -> Network {
  Network {
    volcanoes: @volcanoes.all().to_map(),
    stations: @stations.all().to_map(),
    sensors: @sensors.all().to_map(),
  }
}

// Whether `listed` has exactly the volcanoes, stations and sensors that are saved.
pub spec fn State.has_network(self, listed: Network) -> Bool {
  every id: Text {
    listed.volcanoes.get(id) == @volcanoes.row(id)
      and identical(listed.stations.get(id), @stations.row(id))
      and listed.sensors.get(id) == @sensors.row(id)
  }
}

pub fn State.lists(self, equipment: Equipment) -> Bool {
  match equipment.kind {
    :station => @stations.has(equipment.id)
    :sensor => @sensors.has(equipment.id)
  }
}

pub fn State.open_failures(self) -> Map<Text, Failure> { @failures.all_by(it => it.open).to_map() }

pub fn State.failures_since(self, day: Int) -> Map<Text, Failure> {
  claim @has_failures(result, day)

  @failures.all_by(it => it.until).from(day).to_map()
}

// Whether `found` has each failure that wasn't closed before `day`, and none that isn't saved.
pub spec fn State.has_failures(self, found: Map<Text, Failure>, day: Int) -> Bool {
  (every id, failure in found { @failures.row(id) == failure }) and every id: Text {
    if @failures.row(id) is some(failure) and not (failure.closed_on is some(last) and last < day) {
      found.get(id) == failure
    }
  }
}

pub fn State.allowances_since(self, day: Int) -> Map<Text, Allowance> {
  claim @has_allowances(result, day)

  @allowances.all_by(it => it.last).from(day).to_map()
}

// Whether `found` has each allowance that lasts until `day` or later, and none that isn't saved.
pub spec fn State.has_allowances(self, found: Map<Text, Allowance>, day: Int) -> Bool {
  (every id, allowance in found { @allowances.row(id) == allowance }) and every id: Text {
    if @allowances.row(id) is some(allowance) and day <= allowance.span.last {
      found.get(id) == allowance
    }
  }
}

pub fn State.open_bookings(self) -> Map<Text, Booking> { @bookings.all_by(it => it.open).to_map() }

pub fn State.plan(self, today: Day) -> Plan {
  // The rules and the mutations both call this, so only these claims would notice a missing row.
  claim result.today == today
  claim @has_network(result.network)
  claim @has_failures(result.failures, today) and @has_allowances(result.allowances, today)
  claim every id: Text {
    if @bookings.row(id) is some(booking) and booking.status is :open {
      result.bookings.get(id) == booking
    }
  }

  claim every id, booking in result.bookings { @bookings.row(id) == booking }

  Plan {
    network: @network(),
    bookings: @open_bookings(),
    failures: @failures_since(today),
    allowances: @allowances_since(today),
    today,
  }
}

pub const database = saved_state.Database<State>.new()

// Users sign in with an email address that they've shown is theirs. Their session is in a cookie.
pub const store_options: saved_state.Options = saved_state.Options {
  members: members.Options {
    token_transport: :cookie,
    names: :confirmed_emails,
    // Any admin can demote or disable the rest, so that one who leaves can be shut out.
    top_role: Role.admin.rank(),
  },
}
