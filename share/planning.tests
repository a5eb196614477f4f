import ./network { small_network }

pub fn booking(station_id: Str, first: Day, last: Day) -> Booking {
  Booking { station_id, technician_id: "tor", work: "Batteries", span: Span { first, last } }
}

pub fn failure(kind: Kind, id: Str, reported_on: Day) -> Failure {
  Failure { equipment: Equipment { kind, id }, reporter_id: "una", note: "Iced up", reported_on }
}

pub fn allowance(
  volcano_id: Str,
  required: network.Requirement,
  first: Day,
  last: Day,
) -> Allowance {
  span = Span { first, last }
  Allowance { volcano_id, required, span, reason: "Quiet", granter_id: "sif", granted_on: 0 }
}

// Each booking's id is its station's. Day 0 is 1 January.
pub fn plan_on(today: Day, bookings: List<Booking>) -> Plan {
  Plan { network: small_network(), bookings: Map.of(bookings, it => (it.station_id, it)), today }
}

fn days_off(plan: Plan) -> List<Int> {
  List.filled_by(10, day => day).filter(day => plan.stations_off(day).has("east"))
}

test "a station is off from its first day to its last, and for good once it's overdue" {
  east = booking("east", 3, 5)
  expect days_off(plan_on(each(0, 3, 5), [east])) == [3, 4, 5]
  expect days_off(plan_on(6, [east])) == [3, 4, 5, 6, 7, 8, 9]
  expect plan_on(6, [east]).stations_off(2_000_000) == ["east"]
}

test "a restored station is on at once, and past days still show when it was off" {
  late = Booking { ..booking("east", 3, 5), status: :restored(7) }
  expect days_off(plan_on(7, [late])) == [3, 4, 5, 6]
  expect days_off(plan_on(8, [late])) == [3, 4, 5, 6, 7]
  expect days_off(plan_on(4, [Booking { ..late, status: :restored(3) }])) == [3]
  expect days_off(plan_on(each(0, 9), [Booking { ..late, status: :canceled }])).is_empty()
}

test "a failed station is off until it's repaired, and past days still show that" {
  var plan = plan_on(5, [])
  plan.failures["1"] = failure(:station, "east", 3)
  expect days_off(plan) == [3, 4, 5, 6, 7, 8, 9] and plan.stations_off(2_000_000) == ["east"]
  plan.failures["1"].closed_on = 5
  expect days_off(plan) == [3, 4]
  plan.today = 6
  expect days_off(plan) == [3, 4, 5]
}

test "a station that's failed and switched off is off once, and its failure is no clash" {
  var plan = plan_on(0, [booking("east", 3, 5)])
  plan.failures["1"] = failure(:station, "east", 0)
  expect plan.stations_off(3) == ["east"] and plan.switched_off(6).is_empty()
  expect plan.clash("new", booking("east", 6, 7)) is none
}

test "two bookings that are safe separately are unsafe if they share even one day" {
  (east, week) = (booking("east", 3, 5), Span { first: 0, last: 9 })
  expect plan_on(0, [east, booking("west", 6, 8)]).is_safe_throughout(week)
  expect not plan_on(0, [east, booking("west", 5, 8)]).is_safe_throughout(east.span)
  expect not plan_on(0, [east, booking("west", 1, 3)]).is_safe_throughout(east.span)
  expect not plan_on(0, [east, booking("west", 4, 4)]).is_safe_throughout(east.span)
}

test "the first short day is one that hasn't passed" {
  (bookings, week) = ([booking("east", 3, 6), booking("west", 4, 5)], Span { first: 0, last: 6 })
  expect plan_on(each(0, 4), bookings).first_short_day(week) == 4
  expect plan_on(5, bookings).first_short_day(week) == 5
  expect plan_on(0, bookings).first_short_day(Span { first: 0, last: 3 }) is none
}

test "a booking clashes with one that has its station off, but not with itself" {
  east = booking("east", 3, 5)
  expect plan_on(0, [east]).clash("new", booking("east", 5, 6)) == east
  expect plan_on(0, [east]).clash("new", booking("east", 6, 7)) is none
  expect plan_on(0, [east]).clash("east", booking("east", 5, 6)) is none
  expect plan_on(6, [east]).clash("new", booking("east", 50, 51)) == east
}

fn safe_days(plan: Plan) -> List<Int> {
  List.filled_by(10, day => day).filter(day => plan.is_safe_on(day))
}

test "an allowance lowers only its own volcano's number, on its own days, until it's withdrawn" {
  summit = booking("summit", 0, 9)
  var plan = plan_on(0, [summit])
  plan.allowances["1"] = allowance("hekla", 0, 0, 9)
  plan.allowances["2"] = allowance("katla", 1, 3, 6)
  expect safe_days(plan) == [3, 4, 5, 6]
  expect plan.is_safe_throughout(Span { first: 3, last: 6 })
  expect not plan.is_safe_throughout(Span { first: 3, last: 7 })
  plan.allowances["2"].withdrawn_on = 5
  expect safe_days(plan) == [3, 4]
}

test "an allowance never raises a requirement that has since been lowered" {
  var plan = plan_on(0, [booking("summit", 0, 9)])
  plan.allowances["1"] = allowance("katla", 2, 3, 6)
  plan.network.volcanoes["katla"].required = 1
  expect safe_days(plan).size == 10
}
