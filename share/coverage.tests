import ./planning { booking, failure, plan_on }

test "a day's coverage names the silent sensors, and says what's to spare" {
  plan = plan_on(0, [booking("east", 3, 5)])
  expect on_day(plan, 2).map(it => (it.connected, it.margin())) == [(3, :spare), (1, :tight)]
  katla = copy on_day(plan, 3)[0]
  expect katla.margin() is :tight and katla.silent.map((_, it) => it.name) == ["K3"]
}

test "a booking isn't said to silence what would be silent anyway" {
  plan = plan_on(0, [booking("east", 0, 5), booking("west", 5, 6)])
  expect silenced_by(plan, "west") == ["K1", "K2"]
}

test "a failed sensor is silent while its station still relays" {
  var plan = plan_on(2, [])
  plan.failures["1"] = failure(:sensor, "k3", 2)
  expect silent_sensors(plan, 1).is_empty() and silent_sensors(plan, 2).keys() == ["k3"]
  expect plan.with_booking("", booking("west", 2, 2)).is_safe_on(2)
}
