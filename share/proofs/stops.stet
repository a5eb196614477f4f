// Why reducing the network to its stops loses no chain, and joins no silent stop to a connected
// one.
part of blockers

spec fn sends_to(listed: Network, off: [Text], id: Text, next: Text) -> Bool {
  not off.has(id) and listed.stations.get(id) is some(station) and station.reaches.has(next)
}

spec fn are_catchments(listed: Network, off: [Text], catchments: Catchments) -> Bool {
  catchments.has(observatory)
    and (every id in off { catchments.has(id) })
    and every stop, catchment in catchments {
      is_catchment(listed, off, stop, catchments[observatory], catchment)
    }
}

spec fn is_catchment(
  listed: Network,
  off: [Text],
  stop: Text,
  skipped: Set<Text>,
  found: Set<Text>,
) -> Bool {
  misses_none = every next in found {
    every id: Text {
      if sends_to(listed, off, id, next) { found.has(id) or skipped.has(id) }
    }
  }

  found.has(stop) and misses_none and every cut: Cut {
    if cut.is_in(listed) and cut.hops.has(stop) and every id in cut.off { off.has(id) } {
      every id in found { cut.hops.has(id) }
    }
  }
}

spec fn is_sender(senders: Senders, id: Text, next: Text) -> Bool {
  senders.get(next) is some(ids) and ids.has(id)
}

spec fn is_in_order(senders: Senders, stop: Text, order: [Text]) -> Bool {
  every at, id in order {
    id == stop or any earlier in 0..at { is_sender(senders, id, order[earlier]) }
  }
}

spec fn gathers_all(senders: Senders, stop: Text, skipped: Set<Text>, found: Set<Text>) -> Bool {
  found.has(stop) and is_in_order(senders, stop, found.keys()) and every next in found {
    every id: Text {
      if is_sender(senders, id, next) { found.has(id) or skipped.has(id) }
    }
  }
}

proof fn makes_a_catchment(
  listed: Network,
  off: [Text],
  senders: Senders,
  stop: Text,
  skipped: Set<Text>,
  found: Set<Text>,
) {
  require gathers_all(senders, stop, skipped, found) and every id: Text {
    every next: Text {
      is_sender(senders, id, next) == sends_to(listed, off, id, next)
    }
  }

  claim is_catchment(listed, off, stop, skipped, found)

  prove every cut: Cut {
    if cut.is_in(listed) and cut.hops.has(stop) and every id in cut.off { off.has(id) } {
      every id in found { cut.hops.has(id) }
    }
  } by {
    stays_connected(senders, cut.hops, stop, found.keys(), found.size)
  }
}

// Whatever sends to a connected place is connected too.
proof fn stays_connected(
  senders: Senders,
  hops: Map<Text, Int>,
  stop: Text,
  order: [Text],
  count: Int,
) {
  require is_in_order(senders, stop, order) and 0 <= count <= order.size and hops.has(stop)
  require every id: Text {
    every next: Text {
      if is_sender(senders, id, next) and hops.has(next) { hops.has(id) }
    }
  }

  claim every at in 0..count { hops.has(order[at]) }

  if count > 0 { stays_connected(senders, hops, stop, order, count - 1) }
}

// Each place in a chain is in the catchment of one that's no earlier.
proof fn comes_to_a_stop(
  listed: Network,
  off: [Text],
  catchments: Catchments,
  chain: [Text],
  at: Int,
) {
  require are_catchments(listed, off, catchments)
    and is_linked(listed, chain)
    and 0 <= at < chain.size
  claim any later in at..chain.size {
    catchments.get(chain[later]) is some(catchment) and catchment.has(chain[at])
  }

  decreases chain.size - at

  if not catchments.has(chain[at]) {
    comes_to_a_stop(listed, off, catchments, chain, at + 1)
    prove sends_to(listed, off, chain[at], chain[at + 1])
  }
}

spec fn catches(catchments: Catchments, stop: Text, places: [Text]) -> Bool {
  catchments.get(stop) is some(catchment) and any id in places { catchment.has(id) }
}

spec fn are_next_stops(listed: Network, catchments: Catchments, id: Text, stops: [Text]) -> Bool {
  every stop: Text {
    stops.has(stop)
      == (listed.stations.get(id) is some(station) and catches(catchments, stop, station.reaches))
  }
}

spec fn links_stops(listed: Network, catchments: Catchments, onward: Onward) -> Bool {
  (every id: Text { onward.has(id) == catchments.has(id) })
    and every id, stops in onward { are_next_stops(listed, catchments, id, stops) }
}

proof fn fits_the_stops(
  listed: Network,
  off: [Text],
  catchments: Catchments,
  onward: Onward,
  cut: Cut,
) {
  require are_catchments(listed, off, catchments) and links_stops(listed, catchments, onward)
  require cut.is_in(listed) and every id in cut.off { off.has(id) }
  claim cut.fits(onward)

  prove every at in 0..cut.chain.size - 1 {
    if onward.get(cut.chain[at]) is some(stops) {
      any later in at + 1..cut.chain.size { stops.has(cut.chain[later]) }
    }
  } by {
    comes_to_a_stop(listed, off, catchments, cut.chain, at + 1)
  }

  prove every stop, catchment in catchments {
    if cut.hops.has(stop) {
      every id in catchment { cut.hops.has(id) }
    }
  }

  prove every id, stops in onward {
    if not cut.off.has(id) and not cut.hops.has(id) {
      every stop in stops { not cut.hops.has(stop) }
    }
  }
}

proof fn starts_silent(
  listed: Network,
  off: [Text],
  catchments: Catchments,
  onward: Onward,
  first: [Text],
  cut: Cut,
) {
  require are_catchments(listed, off, catchments) and every id, _ in catchments { onward.has(id) }
  require cut.is_in(listed) and every id in cut.off { off.has(id) }
  require every stop: Text {
    first.has(stop) == (catchments.get(stop) is some(catchment) and catchment.has(cut.chain[0]))
  }

  claim cut.begins_with(onward, first)

  comes_to_a_stop(listed, off, catchments, cut.chain, 0)
  prove every stop, catchment in catchments {
    if catchment.has(cut.chain[0]) { not cut.hops.has(stop) }
  }
}
