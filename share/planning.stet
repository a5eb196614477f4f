// What the bookings, the failures and the allowances come to, day by day. The server decides by
// these functions, and the page draws by them.
import ./allowance { Allowance }
import ./days { Day, Span }
import ./downtime { Booking }
import ./failure { Equipment, Failure, Kind }
import ./network { Network, observatory }
import ./relays

// Each map is by id.
pub data Plan {
  network: Network,
  bookings: Map<Text, Booking> = Map(),
  failures: Map<Text, Failure> = Map(),
  allowances: Map<Text, Allowance> = Map(),
  today: Day,
}

// The plan as it would be if this booking were saved.
pub fn Plan.with_booking(self, id: Str, booking: Booking) -> Plan {
  claim identical(result, Plan { ..self, bookings: result.bookings })
  claim result.bookings.get(id) == booking
  claim every other: Text {
    other == id or result.bookings.get(other) == @bookings.get(other)
  }

  var proposed = copy self
  proposed.bookings[id] = booking
  proposed
}

// The plan as it would be if this booking had never been made.
pub fn Plan.without_booking(self, id: Str) -> Plan {
  claim identical(result, Plan { ..self, bookings: result.bookings })
  claim not result.bookings.has(id)
  claim every other: Text {
    other == id or result.bookings.get(other) == @bookings.get(other)
  }

  var without = copy self
  _ = without.bookings.swap_remove(id)
  without
}

// The stations that bookings have off.
pub fn Plan.switched_off(self, day: Int) -> List<Text> {
  claim every _, booking in @bookings {
    if booking.keeps_off(day, @today) { result.has(booking.station_id) }
  }

  claim every id in result {
    any _, booking in @bookings { booking.station_id == id and booking.keeps_off(day, @today) }
  }

  var off = List<Text>()
  for _, booking in @bookings {
    if booking.keeps_off(day, @today) and not off.has(booking.station_id) {
      off.push(booking.station_id)
    }
  }

  off
}

// The ids of the stations, or of the sensors, that are failed on this day.
pub fn Plan.failed(self, kind: Kind, day: Int) -> List<Text> {
  claim every _, failure in @failures {
    if failure.equipment.kind == kind and failure.holds_on(day, @today) {
      result.has(failure.equipment.id)
    }
  }

  claim every id in result {
    any _, failure in @failures {
      failure.equipment == Equipment { kind, id } and failure.holds_on(day, @today)
    }
  }

  var ids = Set<Text>()
  for _, failure in @failures {
    invariant every done, other in @failures {
      if not _rest.has(done) and other.equipment.kind == kind and other.holds_on(day, @today) {
        ids.has(other.equipment.id)
      }
    }

    invariant every id in ids {
      any _, other in @failures {
        other.equipment == Equipment { kind, id } and other.holds_on(day, @today)
      }
    }

    if failure.equipment.kind == kind and failure.holds_on(day, @today) {
      ids.add(failure.equipment.id)
    }
  }

  ids.keys()
}

// A station is off if it's switched off, failed or both.
pub fn Plan.stations_off(self, day: Int) -> List<Text> {
  claim every id: Text {
    result.has(id) == (@switched_off(day).has(id) or @failed(:station, day).has(id))
  }

  switched = @switched_off(day)
  switched + @failed(:station, day).filter(id => not switched.has(id))
}

pub fn Plan.allowances_on(self, day: Int) -> List<Allowance> {
  claim every _, allowance in @allowances {
    if allowance.applies_on(day) { result.has(allowance) }
  }

  claim every found in result {
    found.applies_on(day) and any _, allowance in @allowances { allowance == found }
  }

  @allowances.filter((_, allowance) => allowance.applies_on(day)).values()
}

// All that a day's counts and their explanations depend on.
pub data Conditions {
  off: List<Text>,
  failed_stations: List<Text>,
  failed_sensors: List<Text>,
  allowances: List<Allowance>,
}

pub fn Plan.conditions(self, day: Int) -> Conditions {
  Conditions {
    off: @stations_off(day),
    failed_stations: @failed(:station, day),
    failed_sensors: @failed(:sensor, day),
    allowances: @allowances_on(day),
  }
}

// Most days are, and then they needn't be traced again.
pub fn Plan.is_like_day_before(self, day: Int) -> Bool { @conditions(day) == @conditions(day - 1) }

pub fn Plan.hops_on(self, day: Int) -> Map<Text, Int> {
  // Every claim about a day goes by this, so only this one would notice if it traced another day.
  claim every id, station in @network.stations {
    is_booked = any _, booking in @bookings {
      booking.station_id == id and booking.keeps_off(day, @today)
    }

    is_failed = any _, failure in @failures {
      failure.equipment == Equipment { kind: :station, id } and failure.holds_on(day, @today)
    }

    id == observatory
      or result.has(id)
        == (not is_booked and not is_failed and station.reaches.any(it => result.has(it)))
  }

  relays.trace_hops(@network, @stations_off(day))
}

pub fn Plan.is_safe_on(self, day: Int) -> Bool {
  (hops, failed, allowed) = (@hops_on(day), @failed(:sensor, day), @allowances_on(day))
  @network.volcanoes.all((id, volcano) => {
    relays.connected_sensors(@network, hops, failed, id)
      >= allowance.needs(allowed, id, volcano.required)
  })
}

// Whether every volcano keeps enough sensors on each of these days that hasn't passed.
pub fn Plan.is_safe_throughout(self, span: Span) -> Bool {
  claim result == every day in max(span.first, @today)..span.last + 1 {
    every id, volcano in @network.volcanoes {
      count = relays.connected_sensors(@network, @hops_on(day), @failed(:sensor, day), id)
      count >= volcano.required or any _, allowance in @allowances {
        allowance.volcano_id == id and allowance.applies_on(day) and count >= allowance.required
      }
    }
  }

  @first_short_day(span) is none
}

// Returns the first of these days that hasn't passed, and on which a volcano is short.
pub fn Plan.first_short_day(self, span: Span) -> Day? {
  spec start = max(span.first, @today)
  claim every day in start..(result else span.last + 1) { @is_safe_on(day) }
  claim if result is some(day) { start <= day <= span.last and not @is_safe_on(day) }

  first = max(span.first, @today)
  for day in first..span.last + 1 {
    // So a day that's like the one before is safe too.
    invariant every earlier in first..day { @is_safe_on(earlier) }

    if day > first and @is_like_day_before(day) { continue }
    if not @is_safe_on(day) { return day }
  }

  none
}

// Returns another booking that has the same station off on one of this one's remaining days.
pub fn Plan.clash(self, id: Str, booking: Booking) -> Booking? {
  claim (result is none) == every other_id, other in @bookings {
    other_id == id or not takes_a_day_of(other, booking, @today)
  }

  claim if result is some(found) {
    takes_a_day_of(found, booking, @today)
      and any other_id, other in @bookings { other_id != id and other == found }
  }

  for other_id, other in @bookings {
    if other_id == id or other.station_id != booking.station_id { continue }
    for day in max(booking.span.first, @today)..=booking.span.last {
      if other.keeps_off(day, @today) { return other }
    }
  }

  none
}

// Says by the dates alone what `clash` looks for. An overdue booking has no end.
spec fn takes_a_day_of(other: Booking, booking: Booking, today: Day) -> Bool {
  first_shared = max(today, max(booking.span.first, other.span.first))
  other.status is :open
    and other.station_id == booking.station_id
    and first_shared <= booking.span.last
    and (first_shared <= other.span.last or other.span.last < today)
}

// A volcano's current and coming allowances, by id.
pub fn Plan.standing_allowances(self, volcano_id: Str) -> Map<Text, Allowance> {
  @allowances.filter((_, it) => it.volcano_id == volcano_id and it.stands(@today))
}

// Returns why an allowance can't be granted under `id`, or none if it can.
pub fn Plan.allowance_objection(self, id: Str, wanted: Allowance) -> Text? {
  spec is_lower = @network.volcanoes.get(wanted.volcano_id) is some(volcano)
    and wanted.required < volcano.required
  spec has_its_days = every other_id, other in @allowances {
    other_id == id
      or other.volcano_id != wanted.volcano_id
      or other.withdrawn_on is not none
      or other.span.last < wanted.span.first
      or wanted.span.last < other.span.first
  }

  claim (result is none)
    == (is_lower
      and has_its_days
      and @today <= wanted.span.first
      and wanted.span.last < wanted.span.first + 90)

  volcano = @network.volcanoes.get(wanted.volcano_id) else return "That volcano has been removed."
  if volcano.required == 0 { return "{volcano.name} needs no sensors as it is." }
  if wanted.required >= volcano.required {
    return "{volcano.name} usually needs {volcano.required}, so the number has to be lower."
  }

  if wanted.span.first < @today { return "That first day has already passed." }
  if wanted.span.length() > allowance.max_days {
    return "An allowance can last at most {allowance.max_days} days."
  }

  for other_id, other in @standing_allowances(wanted.volcano_id) {
    if other_id != id
        and other.span.first <= wanted.span.last
        and wanted.span.first <= other.span.last {
      return "{volcano.name} already has an allowance for {other.span.text(@today)}."
    }
  }

  none
}
