// A confirmed booking, and the days on which it keeps its station off.
import json { Json }
import ./days { Day, Span }

pub const max_days = 90

pub type Work = Text
  where not it.is_blank() and it.char_count() <= 200, "Describe the work in up to 200 characters."

pub type Status = open | restored(Day) | canceled

pub data Booking {
  station_id: Text,
  technician_id: Text,
  work: Work,
  span: Span,
  status: Status = :open,
}

// Everyone who is signed in may see all of a booking.
pub Booking is Json

// A booking that's only for seeing what would happen.
pub fn trial(station_id: Str, span: Span) -> Booking {
  Booking { station_id, technician_id: "", work: "Trial", span }
}

pub type Stage = upcoming | under_way | overdue | restored | canceled

pub fn Booking.stage(self, today: Day) -> Stage {
  match @status {
    :open if today < @span.first => :upcoming
    :open if today <= @span.last => :under_way
    :open => :overdue
    :restored(_) => :restored
    :canceled => :canceled
  }
}

// Whether this has its station off on `day`, going by what's known today.
pub fn Booking.keeps_off(self, day: Int, today: Day) -> Bool {
  claim if @status is :open and @span.first <= day <= @span.last { result }

  // An overdue station stays off, however far ahead anyone looks, until it's reported restored.
  claim if @status is :open and @span.last < today and @span.last < day { result }

  // Nothing else has a station off on a day that's still to come.
  claim if day < @span.first or today <= @span.last < day { not result }
  claim if @status is not :open and day >= today { not result }

  // A past day shows a station that was off for any part of it.
  claim if @status is :restored(last) and day < today { result == (@span.first <= day <= last) }
  claim if @status is :canceled { not result }

  if day < @span.first { return false }
  match @status {
    :open => day <= @span.last or @stage(today) is :overdue
    :restored(restored_on) => day <= restored_on and day < today
    :canceled => false
  }
}
