// An allowance, which lets one volcano do with fewer sensors for a run of days.
import json { Json }
import ./days { Day, Span }
import ./network { Requirement }

pub const max_days = 90

pub type Reason = Text where not it.is_blank(), "Give a reason."

// Only a new reason has a longest length, since some that are already saved may be longer.
pub type NewReason = Reason where it.char_count() <= 200, "Give a reason in up to 200 characters."

pub data Allowance {
  volcano_id: Text,
  required: Requirement,
  span: Span,
  reason: Reason,
  granter_id: Text,
  granted_on: Day,
  withdrawn_on: Day? = none,
}

// Everyone who is signed in may see all of an allowance.
pub Allowance is Json

pub fn Allowance.applies_on(self, day: Int) -> Bool {
  claim if day < @span.first or @span.last < day { not result }

  // It stops on the day that it's withdrawn, and the days before keep it.
  claim if @span.first <= day <= @span.last {
    result == not (@withdrawn_on is some(withdrawn) and withdrawn <= day)
  }

  if @withdrawn_on is some(withdrawn) and withdrawn <= day { return false }
  @span.first <= day <= @span.last
}

// Whether it's current or coming, and so can still be withdrawn.
pub fn Allowance.stands(self, today: Day) -> Bool {
  // A rise withdraws just these, so any other mustn't have a day left on which it applies.
  claim if not result and @withdrawn_on is none {
    every day: Day { day < today or not @applies_on(day) }
  }

  claim if result {
    @withdrawn_on is none and today <= @span.last and @applies_on(@span.last)
  }

  @withdrawn_on is none and today <= @span.last
}

// As in "1 sensor for 3–5 Mar".
pub fn Allowance.text(self, today: Day) -> Text {
  "{@required.with_noun("sensor", "sensors")} for {@span.text(today)}"
}

// How many sensors a volcano needs on a day that has these allowances.
pub fn needs(applying: [Allowance], volcano_id: Str, usual: Int) -> Int {
  claim result <= usual
  claim every it in applying { it.volcano_id != volcano_id or result <= it.required }

  // Only its own allowance lowers a volcano's number, and no further than that says.
  claim result == usual
    or any it in applying { it.volcano_id == volcano_id and result == it.required }

  var lowest = usual
  for allowance in applying {
    if allowance.volcano_id == volcano_id { lowest = min(lowest, allowance.required) }
  }

  lowest
}
