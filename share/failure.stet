// A station or a sensor that has failed by itself, and the days on which that holds.
import json { Json }
import ./days { Day, Span }

pub table Kind | label: Str {
  station      | "Station"
  sensor       | "Sensor"
}

pub data Equipment { kind: Kind, id: Text }

pub type Note = Text where not it.is_blank(), "Say what's wrong."

// Only a new note has a longest length, since some that are already saved may be longer.
pub type NewNote = Note where it.char_count() <= 200, "Say what's wrong in up to 200 characters."

// It's closed by a repair, or by the removal of what had failed.
pub data Failure {
  equipment: Equipment,
  reporter_id: Text,
  note: Note,
  reported_on: Day,
  closed_on: Day? = none,
}

// Everyone who is signed in may see all of a failure.
pub Failure is Json

pub fn Failure.is_open(self) -> Bool { @closed_on is none }

// Whether its equipment is failed on `day`, going by what's known today.
pub fn Failure.holds_on(self, day: Int, today: Day) -> Bool {
  // Nobody can plan on a repair, however far ahead they look.
  claim if @closed_on is none { result == (@reported_on <= day) }

  // A repair counts at once, and a past day shows what was failed for any part of it.
  claim if @closed_on is not none and day >= today { not result }
  claim if @closed_on is some(last) and day < today { result == (@reported_on <= day <= last) }

  if day < @reported_on { return false }
  last = @closed_on else return true
  day <= last and day < today
}

// As in "since 1 Mar", or "on 1–4 Mar" once it's closed.
pub fn Failure.days_text(self, today: Day) -> Text {
  if @closed_on is some(last) and @reported_on <= last {
    "on {Span { first: @reported_on, last }.text_with_each_year(today)}"
  } else {
    "since {Span { first: @reported_on, last: @reported_on }.text(today)}"
  }
}
