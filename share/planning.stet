// What the bookings do to the network, day by day. The server decides by these functions, and the
// page draws by them.
import ./days { Day, Span }
import ./downtime { Booking }
import ./network { Network, observatory }
import ./relays

// The bookings are by id.
pub data Plan { network: Network, bookings: Map<Text, Booking> = Map(), today: Day }

// The plan as it would be if this booking were saved.
pub fn Plan.with_booking(self, id: Str, booking: Booking) -> Plan {
  claim result.network == @network and result.today == @today and result.bookings.get(id) == booking
  claim every other: Text {
    other == id or result.bookings.get(other) == @bookings.get(other)
  }

  var proposed = copy self
  proposed.bookings[id] = booking
  proposed
}

// The plan as it would be if this booking had never been made.
pub fn Plan.without_booking(self, id: Str) -> Plan {
  claim result.network == @network and result.today == @today and not result.bookings.has(id)
  claim every other: Text {
    other == id or result.bookings.get(other) == @bookings.get(other)
  }

  var without = copy self
  _ = without.bookings.swap_remove(id)
  without
}

pub fn Plan.stations_off(self, day: Int) -> List<Text> {
  claim every _, booking in @bookings {
    if booking.keeps_off(day, @today) { result.has(booking.station_id) }
  }

  claim every id in result {
    any _, booking in @bookings { booking.station_id == id and booking.keeps_off(day, @today) }
  }

  var off = List<Text>()
  for _, booking in @bookings {
    if booking.keeps_off(day, @today) and not off.has(booking.station_id) {
      off.push(booking.station_id)
    }
  }

  off
}

pub fn Plan.hops_on(self, day: Int) -> Map<Text, Int> {
  // Every claim about a day goes by this, so only this one would notice if it traced another day.
  claim every id, station in @network.stations {
    is_off = any _, booking in @bookings {
      booking.station_id == id and booking.keeps_off(day, @today)
    }

    id == observatory
      or result.has(id) == (not is_off and station.reaches.any(it => result.has(it)))
  }

  relays.trace_hops(@network, @stations_off(day))
}

pub fn Plan.is_safe_on(self, day: Int) -> Bool {
  hops = @hops_on(day)
  @network.volcanoes.all((id, volcano) => {
    relays.connected_sensors(@network, hops, id) >= volcano.required
  })
}

// Whether every volcano keeps enough sensors on each of these days that hasn't passed.
pub fn Plan.is_safe_throughout(self, span: Span) -> Bool {
  claim result == every day in max(span.first, @today)..span.last + 1 {
    every id, volcano in @network.volcanoes {
      relays.connected_sensors(@network, @hops_on(day), id) >= volcano.required
    }
  }

  first = max(span.first, @today)
  for day in first..span.last + 1 {
    invariant every earlier in first..day { @is_safe_on(earlier) }

    // Most days are like the one before, and needn't be traced again.
    if day > first and @stations_off(day) == @stations_off(day - 1) { continue }
    if not @is_safe_on(day) { return false }
  }

  true
}

// Returns another booking that has the same station off on one of this one's remaining days.
pub fn Plan.clash(self, id: Str, booking: Booking) -> Booking? {
  claim (result is none) == every other_id, other in @bookings {
    other_id == id or not takes_a_day_of(other, booking, @today)
  }

  claim if result is some(found) {
    takes_a_day_of(found, booking, @today)
      and any other_id, other in @bookings { other_id != id and other == found }
  }

  for other_id, other in @bookings {
    if other_id == id or other.station_id != booking.station_id { continue }
    for day in max(booking.span.first, @today)..=booking.span.last {
      if other.keeps_off(day, @today) { return other }
    }
  }

  none
}

// Says by the dates alone what `clash` looks for. An overdue booking has no end.
spec fn takes_a_day_of(other: Booking, booking: Booking, today: Day) -> Bool {
  first_shared = max(today, max(booking.span.first, other.span.first))
  other.status is :open
    and other.station_id == booking.station_id
    and first_shared <= booking.span.last
    and (first_shared <= other.span.last or other.span.last < today)
}
