// Why the search misses no station that matters. Take a chain that only that station breaks. Each
// place in it that the search gets to leads to a later one, until it has got to that station.
part of obstacles

// A chain that only `culprit` breaks, from a station that has no other. `hops` has the stations
// that are connected while `off` are off.
pub spec data Cut { off: [Text], hops: Map<Text, Int>, chain: [Text], culprit: Text }

spec fn Cut.is_in(self, listed: Network) -> Bool {
  is_linked(listed, @chain)
    and @off.has(@culprit)
    and @hops.has(observatory)
    and not @hops.has(@chain[0])
    and (every at in 0..@chain.size - 1 { @chain[at] == @culprit or not @off.has(@chain[at]) })
    and every id, station in listed.stations {
      if not @off.has(id) and station.reaches.any(next => @hops.has(next)) { @hops.has(id) }
    }
}

spec fn Cut.fits(self, listed: Network, off: Set<Text>) -> Bool {
  @is_in(listed) and every id in @off { off.has(id) }
}

spec fn Cut.avoids(self, at: Int, ids: Set<Text>) -> Bool {
  every later in max(0, at + 1)..@chain.size { not ids.has(@chain[later]) }
}

// Whether the search has got to this place in the chain, and could still take the rest of it.
spec fn Cut.is_found(self, found: Found, at: Int) -> Bool {
  0 <= at < @chain.size
    and not @hops.has(@chain[at])
    and found.get(@chain[at]) is some(met)
    and @avoids(at, met)
}

// The search never stops at a place in the chain, unless that's the culprit.
spec fn Cut.is_followed(self, found: Found, at: Int) -> Bool {
  not @is_found(found, at)
    or @chain[at] == @culprit
    or any later in at + 1..@chain.size { @is_found(found, later) }
}

spec fn is_linked(listed: Network, chain: [Text]) -> Bool {
  chain.size > 0 and chain[chain.size - 1] == observatory and every at in 0..chain.size - 1 {
    listed.stations.get(chain[at]) is some(station) and station.reaches.has(chain[at + 1])
  }
}

spec fn has_way_round(listed: Network, id: Text, avoided: Set<Text>) -> Bool {
  opaque

  any cut: Cut {
    is_linked(listed, cut.chain)
      and any at in 0..cut.chain.size { cut.chain[at] == id and cut.avoids(at, avoided) }
  }
}

spec fn has_met_only(found: Found, id: Text, allowed: Set<Text>) -> Bool {
  found.get(id) is some(met) and every other in met { allowed.has(other) }
}

spec fn only_narrows(before: Found, after: Found, changed: [Text]) -> Bool {
  (every id, met in before { has_met_only(after, id, met) })
    and every id, met in after { changed.has(id) or identical(before.get(id), some(met)) }
}

proof fn stays_followed(cut: Cut, before: Found, after: Found, changed: [Text], at: Int) {
  require only_narrows(before, after, changed)
  require 0 <= at < cut.chain.size
    and cut.is_followed(before, at)
    and not changed.has(cut.chain[at])
  claim cut.is_followed(after, at)
}

proof fn reaches_culprit(cut: Cut, found: Found, at: Int) {
  require cut.is_found(found, at)
    and every place in 0..cut.chain.size { cut.is_followed(found, place) }
  claim found.has(cut.culprit)
  decreases cut.chain.size - at

  prove every later in at + 1..cut.chain.size {
    if cut.is_found(found, later) { found.has(cut.culprit) }
  } by {
    reaches_culprit(cut, found, later)
  }
}

proof fn has_each_link(listed: Network, off: [Text], chain: [Text]) {
  claim if relays.is_chain(listed, off, chain) {
    is_linked(listed, chain) and every at in 0..chain.size - 1 { not off.has(chain[at]) }
  }

  if chain.size > 1 { has_each_link(listed, off, chain[1..]) }
}

spec fn is_spread_in_order(listed: Network, start: Text, stops: Set<Text>, order: [Text]) -> Bool {
  every at, id in order {
    id == start or any earlier in 0..at {
      (order[earlier] == start or not stops.has(order[earlier]))
        and listed.stations.get(order[earlier]) is some(sender)
        and sender.reaches.has(id)
    }
  }
}

spec fn is_spread(listed: Network, start: Text, stops: Set<Text>, heard: Set<Text>) -> Bool {
  misses_none = every id in heard {
    if (id == start or not stops.has(id)) and listed.stations.get(id) is some(station) {
      every next in station.reaches { heard.has(next) }
    }
  }

  heard.has(start) and misses_none and every cut: Cut {
    if cut.silences(listed, stops, start) {
      every id in heard { not cut.hops.has(id) }
    }
  }
}

spec fn Cut.silences(self, listed: Network, off: Set<Text>, id: Text) -> Bool {
  @fits(listed, off) and not @off.has(id) and not @hops.has(id)
}

// Nothing that hears a silent station is connected.
proof fn stays_silent(listed: Network, start: Text, stops: Set<Text>, order: [Text], count: Int) {
  require is_spread_in_order(listed, start, stops, order) and 0 <= count <= order.size
  claim every cut: Cut {
    if cut.silences(listed, stops, start) {
      every at in 0..count { not cut.hops.has(order[at]) }
    }
  }

  if count > 0 { stays_silent(listed, start, stops, order, count - 1) }
}

proof fn takes_every_way(listed: Network, id: Text, avoided: Set<Text>, heard: Set<Text>) {
  require is_spread(listed, id, avoided, heard)
  claim if has_way_round(listed, id, avoided) { heard.has(observatory) }

  prove every cut: Cut {
    every at in 0..cut.chain.size {
      if is_linked(listed, cut.chain) and cut.chain[at] == id and cut.avoids(at, avoided) {
        every later in at..cut.chain.size { heard.has(cut.chain[later]) }
      }
    }
  }
}

// The search's next place in the chain is the last one that hears this one. That has to be off, or
// the one after it would hear too.
proof fn moves_on(
  listed: Network,
  off: Set<Text>,
  found: Found,
  heard: Set<Text>,
  avoided: Set<Text>,
  cut: Cut,
  at: Int,
) {
  require cut.fits(listed, off)
    and 0 <= at < cut.chain.size
    and is_spread(listed, cut.chain[at], off, heard)
  require found.get(cut.chain[at]) is some(behind)
    and every id: Text { avoided.has(id) == (heard.has(id) or behind.has(id)) }
  require found.get(cut.chain[at]) is some(behind) and every id in heard {
    if off.has(id) and not behind.has(id) and has_way_round(listed, id, avoided) {
      has_met_only(found, id, avoided)
    }
  }

  claim cut.is_followed(found, at)

  if cut.is_found(found, at) and cut.chain[at] != cut.culprit {
    prove cut.silences(listed, off, cut.chain[at])
    next = cut.chain.find_last_where(id => heard.has(id)) else 0
    prove at < next < cut.chain.size - 1 and not heard.has(cut.chain[next + 1])
    prove off.has(cut.chain[next])
    prove cut.avoids(next, avoided)
    prove has_way_round(listed, cut.chain[next], avoided)
    prove cut.is_found(found, next)
  }
}
