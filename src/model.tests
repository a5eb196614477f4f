// The server against a plain model of NOTES.md, which calls nothing in share/. The rules on saved
// data would pass a server that refused too much, and this wouldn't.
import random
import server/scenarios { kill, start, wait }
import ../share/coverage
import ../share/failure { Kind }
import ../share/flagging { Flag }
import ./allowances
import ./bookings
import ./failures
import ./main { play }
import ./support/team { Team, march, set_up }

with scenarios

// An open booking. Days are counted as `march` counts them.
data Held { id: Text, station: Text, first: Int, last: Int }

// One of Katla's allowances, which hasn't been withdrawn.
data Allowed { id: Text, required: Int, first: Int, last: Int }

// `failed` has the id of each open failure, under that of its station or sensor.
data Model {
  held: List<Held> = [],
  failed: Map<Text, Text> = Map(),
  allowed: List<Allowed> = [],
  today: Int = 1,
  katla_needs: Int = 2,
}

fn Model.is_booked(self, station: Str, day: Int) -> Bool {
  @held.any(
    it => it.station == station and it.first <= day and (day <= it.last or it.last < @today)
  )
}

fn Model.is_off(self, station: Str, day: Int) -> Bool {
  @failed.has(station) or @is_booked(station, day)
}

fn Model.needs(self, day: Int) -> Int {
  allowance = @allowed.first_where(it => it.first <= day <= it.last) else return @katla_needs
  min(allowance.required, @katla_needs)
}

// Katla's silent sensors, as worked out by hand for `small_network`.
fn Model.silent(self, day: Int) -> List<Text> {
  is_summit_lost = @is_off("summit", day) or (@is_off("east", day) and @is_off("west", day))
  var names = List<Text>()
  if is_summit_lost or @failed.has("k1") { names.push("K1") }
  if is_summit_lost or @failed.has("k2") { names.push("K2") }
  if @is_off("east", day) or @failed.has("k3") { names.push("K3") }
  names
}

fn Model.short_days(self, booking: Held) -> List<Int> {
  var short = List<Int>()
  for day in max(booking.first, @today)..=booking.last {
    if 3 - @silent(day).size < @needs(day) { short.push(day) }
  }

  short
}

fn Model.flag(self, booking: Held) -> Flag? {
  if booking.last < @today { return :overdue }
  if @short_days(booking).is_empty() { return none }

  // Farm carries nothing for Katla, and Summit only needs East or West while the other is off.
  // No station blocks a sensor that has failed.
  has_summit_sensor = not (@failed.has("k1") and @failed.has("k2"))
  is_in_the_way = @short_days(booking).any(day => match booking.station {
    "summit" => has_summit_sensor
    "west" => has_summit_sensor and @is_off("east", day)
    "east" => not @failed.has("k3") or (has_summit_sensor and @is_off("west", day))
    else => false
  })

  if is_in_the_way { :unsafe } else { :overlaps }
}

fn Model.accepts(self, wanted: Held) -> Bool {
  if wanted.last < max(wanted.first, @today) { return false }
  saved = @held.first_where(it => it.id == wanted.id)
  if saved is some(begun) and begun.first <= @today {
    if wanted.first != begun.first or begun.last < @today { return false }
    if wanted.station != begun.station { return false }
  } else if wanted.first < @today {
    return false
  }

  if saved is some(held) and held.station == wanted.station {
    if held.first <= wanted.first and wanted.last <= held.last { return true }
  }

  var after = copy self
  after.held.retain(it => it.id != wanted.id)
  for day in max(wanted.first, @today)..=wanted.last {
    if after.is_booked(wanted.station, day) { return false }
  }

  after.held.push(wanted)
  after.short_days(wanted).is_empty()
}

fn book(crew: Team, edit model: Model, station: Str, first: Int, last: Int) {
  (wanted, call) = (Held { id: "", station, first, last }, crew.request(station, first, last))
  if model.accepts(wanted) {
    model.held.push(Held { ..wanted, id: crew.tor.send(call) })
  } else {
    expect crew.tor.send(call) fails e and e.kind is :invalid
  }
}

fn move(crew: Team, edit model: Model, at: Int, station: Str, first_by: Int, last_by: Int) {
  held = copy model.held[at]
  wanted = Held { ..held, station, first: held.first + first_by, last: held.last + last_by }
  call = crew.moving_to(wanted.id, station, wanted.first, wanted.last)
  if model.accepts(wanted) {
    _ = crew.tor.send(call)
    model.held[at] = wanted
  } else {
    is_overdue = model.held[at].last < model.today
    expect crew.tor.send(call) fails e and e.kind == if is_overdue { :forbidden } else { :invalid }
  }
}

fn finish(crew: Team, edit model: Model, at: Int) {
  Held { id, first, .. } = model.held.remove(at)
  cancel = Server.bookings.cancel(id, crew.seen(id))
  report = Server.bookings.report_restored(id, crew.seen(id))
  (right, wrong) = if model.today < first { (cancel, report) } else { (report, cancel) }
  expect crew.tor.send(wrong) fails e and e.kind is :forbidden
  crew.tor.send(right)
}

// Reports this failed, and if it already is, repaired.
fn fail_or_repair(crew: Team, edit model: Model, kind: Kind, id: Str) {
  if model.failed.swap_remove(id) is some(open) {
    expect crew.una.send(crew.failing(kind, id)) fails e and e.kind is :invalid
    crew.tor.send(Server.failures.report_repaired(open))
  } else {
    model.failed[id] = crew.una.send(crew.failing(kind, id))
  }
}

fn allow(crew: Team, edit model: Model, required: Int, first: Int, last: Int) {
  call = crew.allowing("katla", required, first, last)
  is_shared = model.allowed.any(it => max(it.first, first) <= min(it.last, last))
  if required < model.katla_needs and model.today <= first and not is_shared {
    model.allowed.push(Allowed { id: crew.sif.send(call), required, first, last })
  } else {
    expect crew.sif.send(call) fails e and e.kind is :invalid
  }
}

fn withdraw(crew: Team, edit model: Model, at: Int) {
  Allowed { id, last, .. } = model.allowed.remove(at)
  if model.today <= last {
    crew.sif.send(Server.allowances.withdraw(id))
  } else {
    expect crew.sif.send(Server.allowances.withdraw(id)) fails e and e.kind is :invalid
  }
}

// Checks what a page would work out from the plan that it's sent.
fn compare(crew: Team, model: Model) {
  plan = crew.plan()
  expect plan.bookings.count((_, it) => it.status is :open) == model.held.size
  flags = flagging.flags(plan)
  for held in model.held {
    expect plan.bookings[held.id].station_id == crew.ids[held.station]
    expect flagging.flag(plan, plan.bookings[held.id]) == model.flag(held)
    expect flags.get(plan.bookings[held.id]) == model.flag(held)
  }

  for day in model.today..model.today + 12 {
    silent = coverage.silent_sensors(plan, march(day).day_number())
    var expected = model.silent(day)
    if model.is_off("farm", day) { expected.push("H1") }
    expect silent.map((_, it) => Text(it.name)) == expected
    expect coverage.on_day(plan, march(day).day_number()).map(it => (it.connected, it.required))[0]
      == (3 - model.silent(day).size, model.needs(day))
  }
}

const stations: [Str] = ["east", "east", "west", "west", "summit", "farm"]

test "the server confirms, refuses and flags just what a plain model does" (seed: Int) {
  set_time_limit(3m)
  play(() => {
    crew = set_up()
    crew.set_requirement("hekla", 0)
    var model = Model {}, rng = random.new(seed)
    for _ in 0..66 {
      count = model.held.size
      match rng.below(33) {
        0..=5 if count > 0 => {
          at = rng.below(count)
          station = copy model.held[at].station
          move(crew, edit model, at, station, rng.below(3) - 1, rng.below(3) - 1)
        }
        6 if count > 0 => finish(crew, edit model, rng.below(count))
        7..=10 => {
          kill()
          wait(24h)
          start([])
          model.today += 1
        }
        11 | 12 => {
          required = rng.below(4)
          if required > model.katla_needs { model.allowed.clear() }
          model.katla_needs = required
          crew.set_requirement("katla", model.katla_needs)
        }
        13 => fail_or_repair(crew, edit model, :station, stations[rng.below(stations.size)])
        14 | 15 => fail_or_repair(crew, edit model, :sensor, "k{1 + rng.below(3)}")
        16 if not model.allowed.is_empty() =>
          withdraw(crew, edit model, rng.below(model.allowed.size))
        17..=20 => {
          first = model.today - 1 + rng.below(8)
          allow(crew, edit model, rng.below(3), first, first + rng.below(5))
        }
        21..=25 if count > 0 => {
          station = stations[rng.below(stations.size)]
          move(crew, edit model, rng.below(count), station, rng.below(3) - 1, rng.below(3) - 1)
        }
        else => {
          first = model.today - 1 + rng.below(8)
          book(crew, edit model, stations[rng.below(stations.size)], first, first + rng.below(3))
        }
      }

      compare(crew, model)
    }
  })
}
