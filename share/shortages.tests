import random
import ./flagging { flag }
import ./network { station }
import ./planning { allowance, booking, failure, plan_on }

const january = Span { first: 0, last: 30 }

test "days that are short in the same way make one shortage" {
  plan = plan_on(2, [booking("summit", 0, 5), booking("east", 5, 6), booking("farm", 9, 9)])
  expect during(plan, january).map(it => it.text(plan.today)) == [
    "Katla has 1 sensor connected on 3–5 Jan, and needs 2.",
    "Katla has 0 sensors connected on 6 Jan, and needs 2.",
    "Hekla has 0 sensors connected on 10 Jan, and needs 1.",
  ]
  expect during(plan, january).map(it => it.blockers.join(" ")) == ["summit", "summit east", "farm"]
}

test "a station at a dead end only overlaps a shortage, even if it's linked both ways" {
  (east, west, spur) = (booking("east", 3, 3), booking("west", 3, 3), booking("spur", 3, 3))
  var plan = plan_on(0, [east, west, spur])
  plan.network.stations["spur"] = station("Spur", [])
  plan.network.stations["summit"].reaches.push("spur")
  if each(false, true) { plan.network.stations["spur"].reaches.push("summit") }
  expect during(plan, january).map(it => it.blockers.join(" ")) == ["east west"]
  expect [east, west, spur].map(it => flag(plan, it))
    == [some(:unsafe), some(:unsafe), some(:overlaps)]
}

test "a shortage names the failures behind it, and no others" {
  var plan = plan_on(0, [booking("east", 3, 3)])
  plan.network.volcanoes["hekla"].required = 0
  plan.failures["1"] = failure(:station, "west", 0)
  plan.failures["2"] = failure(:sensor, "k1", 0)
  plan.failures["3"] = failure(:station, "farm", 0)
  plan.failures["4"] = failure(:sensor, "h1", 0)
  [shortage] = during(plan, january) else panic("only the booking's day is short")
  expect shortage.blockers == ["east", "west"]
  expect shortage.failed.map(it => plan.network.name_of(it)) == ["West", "K1"]
}

test "a booking that outlasts an allowance is flagged, for just the days that are left over" {
  summit = booking("summit", 2, 7)
  var plan = plan_on(0, [summit])
  plan.allowances["1"] = allowance("katla", 1, 0, 5)
  expect flag(plan, booking("summit", 2, 5)) is none and flag(plan, summit) == :unsafe
  expect during(plan, january).map(it => it.text(0))
    == ["Katla has 1 sensor connected on 7–8 Jan, and needs 2."]
}

type Small = Int where 0 <= it <= 3

test "a shortage is explained just when a plan is unsafe" (
  today: Small,
  asked: List<(Small, Small, Small)>,
) {
  ids: [Str] = ["east", "west", "summit", "farm"]
  plan = plan_on(today, asked.map(((at, first, more)) => booking(ids[at], first, first + more)))
  expect during(plan, january).is_empty() == plan.is_safe_throughout(january)
}

// The blockers of any of these sensors, with a search for each.
fn one_at_a_time(plan: Plan, day: Int, sensors: coverage.Sensors) -> List<Text> {
  (off, failed) = (plan.stations_off(day), plan.failed(:sensor, day))
  off.filter(id => sensors.any((sensor_id, sensor) => {
    not failed.has(sensor_id) and blockers.of_station(plan.network, off, sensor.station_id).has(id)
  }))
}

test "the shortages say of each day just what that day shows by itself" (seed: Int) {
  ids: [Str] = ["east", "west", "summit", "farm"]
  var rng = random.new(seed)
  var plan = plan_on(rng.below(4), [])
  for i in 0..rng.below(6) {
    first = rng.below(10)
    plan.bookings["{i}"] = booking(ids[rng.below(4)], first, first + rng.below(4))
  }

  for i in 0..rng.below(3) {
    plan.failures["{i}"] = if rng.below(2) == 0 {
      failure(:station, ids[rng.below(4)], rng.below(10))
    } else {
      failure(:sensor, "k{1 + rng.below(3)}", rng.below(10))
    }
  }

  for id in ["katla", "hekla"] {
    first = rng.below(14)
    plan.allowances[id] = allowance(id, rng.below(2), first, first + rng.below(4))
  }

  found = during(plan, january)
  for day in -1..=31 {
    short =
      coverage.on_day(plan, day).filter(it => it.margin() is :short and plan.today <= day <= 30)
    listed = found.filter(it => it.span.first <= day <= it.span.last)
    expect listed.map(it => it.volcano).sorted_by(it => it.id[..])
      == short.sorted_by(it => it.id[..])
    expect listed.all(it => it.blockers == one_at_a_time(plan, day, it.volcano.silent))
    expect listed.all(
      it => it.failed == failures_behind(plan.conditions(day), it.volcano, it.blockers)
    )
  }
}
