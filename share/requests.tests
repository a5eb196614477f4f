import ./planning { allowance, booking, plan_on }

type Small = Int where 0 <= it <= 6

test "the next opening is the first that would be confirmed" (
  east: Small,
  west: Small,
  first: Small,
  more: Small,
) {
  plan = plan_on(0, [booking("east", east, east + 1), booking("west", west + 8, west + 9)])
  span = next_opening(plan, "", booking("west", first, first + more)) else panic("there is one")
  expect span.length() == more + 1
  for day in first..=span.first {
    expect (propose(plan, "", booking("west", day, day + more)).objection() is none)
      == (day == span.first)
  }
}

test "nothing is suggested for a station that can't be spared, or for downtime that has begun" {
  plan = plan_on(3, [booking("east", 3, 4), booking("west", 5, 6)])
  expect next_opening(plan, "", booking("summit", 10, 10)) is none
  expect next_opening(plan, "east", booking("east", 3, 5)) is none
}

test "another station's next opening leaves out the booking's old days, unless they've begun" {
  (east, west) = (booking("east", 3, 5), booking("west", 3, 5))
  expect next_opening(plan_on(2, [east]), "east", west) == west.span
  expect next_opening(plan_on(3, [east]), "east", west) is none
}

test "the next opening may be under an allowance, if that's long enough" {
  var plan = plan_on(0, [])
  plan.allowances["1"] = allowance("katla", 1, 5, 6)
  plan.allowances["2"] = allowance("katla", 0, 20, 22)
  expect next_opening(plan, "", booking("summit", 0, 1)) == Span { first: 5, last: 6 }
  expect next_opening(plan, "", booking("summit", 0, 2)) == Span { first: 20, last: 22 }
  expect next_opening(plan, "", booking("summit", 0, 3)) is none
}
