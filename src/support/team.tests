// The people and the network that most scenes begin with. A scene starts on Monday 1 March 2027.
import calls { Edit, ExportCall, Seen }
import time
import server/scenarios { TestClient, kill, start, wait }
import ../../share/downtime { Booking }
import ../../share/failure { Equipment, Kind }
import ../../share/network {
  Name, Network, Requirement, Sensor, Station, Volcano, observatory, small_network,
}
import ../../share/planning { Plan }
import ../../share/requests { Dates }
import ../allowances { Grant }
import ../bookings { Request }
import ../failures { Report }
import ../logbook
import ../sample
import ../schedule
import ../sensors
import ../stations
import ../volcanoes
import ./accounts { invited }

// Sif is the duty scientist, and Tor and Una are technicians. `ids` has the server's id for each of
// those in `small_network`.
pub data Team { sif: TestClient, tor: TestClient, una: TestClient, ids: Map<Text, Text> }

pub fn set_up() -> Team {
  (sif, listed) = (invited("sif", :scientist).0, small_network())
  var ids = Map<Text, Text>()
  ids[observatory] = observatory
  for id, volcano in listed.volcanoes { ids[id] = sif.send(Server.volcanoes.add(volcano)) }
  for id in ["east", "west", "farm", "summit"] {
    reaches = listed.stations[id].reaches.map(next => ids[next])
    ids[id] = sif.send(Server.stations.add(Station { ..listed.stations[id], reaches }))
  }

  for id, sensor in listed.sensors {
    (station_id, volcano_ids) = (ids[sensor.station_id], sensor.volcano_ids.map(it => ids[it]))
    ids[id] = sif.send(Server.sensors.add(Sensor { ..sensor, station_id, volcano_ids }))
  }

  Team { sif, tor: invited("tor").0, una: invited("una").0, ids }
}

// The same people on the sample network, whose ids are fixed.
pub fn set_up_sample() -> Team {
  sif = invited("sif", :scientist).0
  sif.send(Server.sample.load())
  Network { volcanoes: watched, stations: masts, sensors: instruments } =
    sif.send(Server.schedule.plan()).network
  ids = Map.of(watched.keys() + masts.keys() + instruments.keys(), id => (id, id))
  Team { sif, tor: invited("tor").0, una: invited("una").0, ids }
}

// Day 1 is 1 March, and the count runs on into the months on either side.
pub fn march(day: Int) -> time.Date {
  time.Date { year: 2027, month: 3, day: 1 }.plus_days(day - 1) else panic("that's too far away")
}

// Stops the server meanwhile, which is quicker than letting it run.
pub fn let_days_pass(count: Int) {
  kill()
  wait(24h * count)
  start([])
}

// Returns the new station's id.
pub fn add_station(staff: TestClient, title: Str, reaches: List<Text> = []) -> Text {
  name = Name.of(title) else panic("that's too long for a name")
  staff.send(Server.stations.add(Station { name, north: 64.0, west: 19.0, reaches }))
}

pub fn Team.request(self, station: Str, first: Int, last: Int) -> ExportCall<Text> {
  dates = Dates { first: march(first), last: march(last) }
  Server.bookings.book(Request { station_id: @ids[station], dates, work: "New batteries" })
}

// What Tor is told when he asks for this downtime.
pub fn Team.refusal(self, station: Str, first: Int, last: Int) -> Text {
  _ = @tor.send(@request(station, first, last)) catch e { return e.message }
  "It was confirmed."
}

pub fn Team.seen(self, id: Str) -> Seen<Booking> { Seen.of(@plan().bookings[id]) }

pub fn Team.moving(self, id: Str, first: Int, last: Int) -> ExportCall<Request> {
  saved = @saved_request(id)
  dates = Dates { first: march(first), last: march(last) }
  Server.bookings.change(id, Edit.of(saved, Request { ..saved, dates }))
}

pub fn Team.moving_to(self, id: Str, station: Str, first: Int, last: Int) -> ExportCall<Request> {
  saved = @saved_request(id)
  dates = Dates { first: march(first), last: march(last) }
  Server.bookings.change(id, Edit.of(saved, Request { ..saved, station_id: @ids[station], dates }))
}

fn Team.saved_request(self, id: Str) -> Request {
  Booking { station_id, work, span, .. } = copy @plan().bookings[id]
  Request { station_id, dates: Dates.of(span), work }
}

pub fn Team.failing(self, kind: Kind, id: Str) -> ExportCall<Text> {
  Server.failures.report(Report { equipment: Equipment { kind, id: @ids[id] }, note: "Iced up" })
}

pub fn Team.allowing(
  self,
  volcano: Str,
  required: Requirement,
  first: Int,
  last: Int,
) -> ExportCall<Text> {
  dates = Dates { first: march(first), last: march(last) }
  Server.allowances.grant(Grant { volcano_id: @ids[volcano], required, dates, reason: "All quiet" })
}

pub fn Team.open_failures(self) -> List<Text> {
  plan = @plan()
  plan.failures.values().filter(it => it.is_open()).map(it => plan.network.name_of(it.equipment))
}

// The newest entries come first.
pub fn Team.log(self) -> List<Text> {
  @una.send(Server.logbook.newest(none)).lines.map(line => "{line.person} {line.deed}")
}

pub fn Team.plan(self) -> Plan { @sif.send(Server.schedule.plan()) }

pub fn Team.network(self) -> Network { @plan().network }

pub fn Team.set_requirement(self, volcano: Str, required: Requirement) {
  saved = copy @network().volcanoes[@ids[volcano]]
  change = Edit.of(saved, Volcano { ..saved, required })
  _ = @sif.send(Server.volcanoes.update(@ids[volcano], change))
}

pub fn Team.set_links(self, station: Str, reaches: [Str]) {
  saved = copy @network().stations[@ids[station]]
  change = Edit.of(saved, Station { ..saved, reaches: reaches.map(next => @ids[next]) })
  _ = @sif.send(Server.stations.update(@ids[station], change))
}
