import random
import ./network { station }
import ./planning { allowance, booking, failure, plan_on }

const january = Span { first: 0, last: 30 }

test "a day's coverage names the silent sensors, and says what's to spare" {
  plan = plan_on(0, [booking("east", 3, 5)])
  expect on_day(plan, 2).map(it => (it.connected, it.margin())) == [(3, :spare), (1, :tight)]
  katla = copy on_day(plan, 3)[0]
  expect katla.margin() is :tight and katla.silent.map((_, it) => it.name) == ["K3"]
}

test "days that are short in the same way make one shortage" {
  plan = plan_on(2, [booking("summit", 0, 5), booking("east", 5, 6), booking("farm", 9, 9)])
  expect shortages(plan, january).map(it => it.text(plan.today)) == [
    "Katla has 1 sensor connected on 3–5 Jan, and needs 2.",
    "Katla has 0 sensors connected on 6 Jan, and needs 2.",
    "Hekla has 0 sensors connected on 10 Jan, and needs 1.",
  ]
  expect shortages(plan, january).map(it => it.blockers.join(" "))
    == ["summit", "summit east", "farm"]
}

test "a raised requirement flags the bookings that it makes unsafe, and tells which is the cause" {
  (east, farm, west) = (booking("east", 3, 5), booking("farm", 5, 6), booking("west", 8, 9))
  var plan = plan_on(0, [east, farm, west])
  plan.network.volcanoes["hekla"].required = 0
  expect [east, farm, west].all(it => flag(plan, it) is none)
  plan.network.volcanoes["katla"].required = 3
  expect [east, farm, west].map(it => flag(plan, it)) == [some(:unsafe), some(:overlaps), none]
}

test "a booking gets its own flag, even if the plan has another version of it" {
  (east, farm) = (booking("east", 3, 5), booking("farm", 5, 6))
  var plan = plan_on(0, [east, farm])
  plan.network.volcanoes["hekla"].required = 0
  plan.network.volcanoes["katla"].required = 3
  found = if each(false, true) { flags(plan) } else { flags_on_demand(plan) }
  expect found.ids() == ["east", "farm"]
  expect [east, farm].map(it => found.get(it)) == [some(:unsafe), some(:overlaps)]
  expect found.get(Booking { ..east, status: :canceled }) is none
  expect found.get(booking("farm", 6, 6)) is none
}

test "an overdue station flags a later booking that counted on it" {
  (east, west) = (booking("east", 3, 5), booking("west", 20, 21))
  expect flag(plan_on(5, [east, west]), each(east, west)) is none
  expect flag(plan_on(6, [east, west]), east) == :overdue
  expect flag(plan_on(6, [east, west]), west) == :unsafe
}

test "a station that's off isn't blamed for a sensor that has no need of it" {
  var plan = plan_on(0, [booking("east", 0, 0), booking("farm", 0, 0)])
  plan.network.stations["east"].reaches.push("farm")
  expect blockers(plan, 0, plan.network.sensors.filter((id, _) => id == "k3")) == ["east"]
}

test "a station at a dead end only overlaps a shortage, even if it's linked both ways" {
  (east, west, spur) = (booking("east", 3, 3), booking("west", 3, 3), booking("spur", 3, 3))
  var plan = plan_on(0, [east, west, spur])
  plan.network.stations["spur"] = station("Spur", [])
  plan.network.stations["summit"].reaches.push("spur")
  if each(false, true) { plan.network.stations["spur"].reaches.push("summit") }
  expect shortages(plan, january).map(it => it.blockers.join(" ")) == ["east west"]
  expect [east, west, spur].map(it => flag(plan, it))
    == [some(:unsafe), some(:unsafe), some(:overlaps)]
}

test "a booking isn't said to silence what would be silent anyway" {
  plan = plan_on(0, [booking("east", 0, 5), booking("west", 5, 6)])
  expect silenced_by(plan, "west") == ["K1", "K2"]
}

test "a failed sensor is silent while its station still relays" {
  var plan = plan_on(2, [])
  plan.failures["1"] = failure(:sensor, "k3", 2)
  expect silent_sensors(plan, 1).is_empty() and silent_sensors(plan, 2).keys() == ["k3"]
  expect plan.with_booking("", booking("west", 2, 2)).is_safe_on(2)
}

test "no station is blamed for a sensor that has itself failed, or said to silence it" {
  east = booking("east", 3, 5)
  var plan = plan_on(0, [east])
  plan.failures["1"] = failure(:sensor, "k1", 0)
  expect flag(plan, east) == :unsafe and silenced_by(plan, "east") == ["K3"]
  plan.failures["2"] = failure(:sensor, "k3", 0)
  expect flag(plan, east) == :overlaps and silenced_by(plan, "east").is_empty()
}

test "a booking at a failed station is unsafe if that station is in a short volcano's way" {
  summit = booking("summit", 3, 5)
  var plan = plan_on(0, [summit])
  plan.failures["1"] = failure(:station, "summit", 0)
  expect flag(plan, summit) == :unsafe
}

test "a shortage names the failures behind it, and no others" {
  var plan = plan_on(0, [booking("east", 3, 3)])
  plan.network.volcanoes["hekla"].required = 0
  plan.failures["1"] = failure(:station, "west", 0)
  plan.failures["2"] = failure(:sensor, "k1", 0)
  plan.failures["3"] = failure(:station, "farm", 0)
  plan.failures["4"] = failure(:sensor, "h1", 0)
  [shortage] = shortages(plan, january) else panic("only the booking's day is short")
  expect shortage.blockers == ["east", "west"]
  expect shortage.failed.map(it => plan.network.name_of(it)) == ["West", "K1"]
}

test "a booking that outlasts an allowance is flagged, for just the days that are left over" {
  summit = booking("summit", 2, 7)
  var plan = plan_on(0, [summit])
  plan.allowances["1"] = allowance("katla", 1, 0, 5)
  expect flag(plan, booking("summit", 2, 5)) is none and flag(plan, summit) == :unsafe
  expect shortages(plan, january).map(it => it.text(0))
    == ["Katla has 1 sensor connected on 7–8 Jan, and needs 2."]
}

test "no station is blamed for a volcano that an allowance covers" {
  (summit, farm) = (booking("summit", 2, 2), booking("farm", 2, 2))
  var plan = plan_on(0, [summit, farm])
  plan.allowances["1"] = allowance("katla", 1, 2, 2)
  expect flag(plan, summit) == :overlaps and flag(plan, farm) == :unsafe
}

type Small = Int where 0 <= it <= 3

test "a shortage is explained just when a plan is unsafe" (
  today: Small,
  asked: List<(Small, Small, Small)>,
) {
  ids: [Str] = ["east", "west", "summit", "farm"]
  plan = plan_on(today, asked.map(((at, first, more)) => booking(ids[at], first, first + more)))
  expect shortages(plan, january).is_empty() == plan.is_safe_throughout(january)
}

test "the shortages say of each day just what that day shows by itself" (seed: Int) {
  ids: [Str] = ["east", "west", "summit", "farm"]
  var rng = random.new(seed)
  var plan = plan_on(rng.below(4), [])
  for i in 0..rng.below(6) {
    first = rng.below(10)
    plan.bookings["{i}"] = booking(ids[rng.below(4)], first, first + rng.below(4))
  }

  for i in 0..rng.below(3) {
    plan.failures["{i}"] = if rng.below(2) == 0 {
      failure(:station, ids[rng.below(4)], rng.below(10))
    } else {
      failure(:sensor, "k{1 + rng.below(3)}", rng.below(10))
    }
  }

  for id in ["katla", "hekla"] {
    first = rng.below(14)
    plan.allowances[id] = allowance(id, rng.below(2), first, first + rng.below(4))
  }

  found = shortages(plan, january)
  for day in -1..=31 {
    short = on_day(plan, day).filter(it => it.margin() is :short and plan.today <= day <= 30)
    listed = found.filter(it => it.span.first <= day <= it.span.last)
    expect listed.map(it => it.volcano).sorted_by(it => it.id[..])
      == short.sorted_by(it => it.id[..])
    expect listed.all(it => it.blockers == blockers(plan, day, it.volcano.silent))
    expect listed.all(it => it.failed == failures_behind(plan, day, it.volcano, it.blockers))
  }
}
