import ./planning { allowance, booking, failure, plan_on }
import ./coverage

test "a raised requirement flags the bookings that it makes unsafe, and tells which is the cause" {
  (east, farm, west) = (booking("east", 3, 5), booking("farm", 5, 6), booking("west", 8, 9))
  var plan = plan_on(0, [east, farm, west])
  plan.network.volcanoes["hekla"].required = 0
  expect [east, farm, west].all(it => flag(plan, it) is none)
  plan.network.volcanoes["katla"].required = 3
  expect [east, farm, west].map(it => flag(plan, it)) == [some(:unsafe), some(:overlaps), none]
}

test "a booking gets its own flag, even if the plan has another version of it" {
  (east, farm) = (booking("east", 3, 5), booking("farm", 5, 6))
  var plan = plan_on(0, [east, farm])
  plan.network.volcanoes["hekla"].required = 0
  plan.network.volcanoes["katla"].required = 3
  found = if each(false, true) { flags(plan) } else { flags_on_demand(plan) }
  expect found.ids() == ["east", "farm"]
  expect [east, farm].map(it => found.get(it)) == [some(:unsafe), some(:overlaps)]
  expect found.get(Booking { ..east, status: :canceled }) is none
  expect found.get(booking("farm", 6, 6)) is none
}

test "an overdue station flags a later booking that counted on it" {
  (east, west) = (booking("east", 3, 5), booking("west", 20, 21))
  expect flag(plan_on(5, [east, west]), each(east, west)) is none
  expect flag(plan_on(6, [east, west]), east) == :overdue
  expect flag(plan_on(6, [east, west]), west) == :unsafe
}

test "a booking at a failed station is unsafe if that station blocks a short volcano's sensor" {
  summit = booking("summit", 3, 5)
  var plan = plan_on(0, [summit])
  plan.failures["1"] = failure(:station, "summit", 0)
  expect flag(plan, summit) == :unsafe
}

test "no booking is unsafe because of a volcano that an allowance covers" {
  (summit, farm) = (booking("summit", 2, 2), booking("farm", 2, 2))
  var plan = plan_on(0, [summit, farm])
  plan.allowances["1"] = allowance("katla", 1, 2, 2)
  expect flag(plan, summit) == :overlaps and flag(plan, farm) == :unsafe
}

test "no station blocks a sensor that has itself failed, or is said to silence it" {
  east = booking("east", 3, 5)
  var plan = plan_on(0, [east])
  plan.failures["1"] = failure(:sensor, "k1", 0)
  expect flag(plan, east) == :unsafe and coverage.silenced_by(plan, "east") == ["K3"]
  plan.failures["2"] = failure(:sensor, "k3", 0)
  expect flag(plan, east) == :overlaps and coverage.silenced_by(plan, "east").is_empty()
}
