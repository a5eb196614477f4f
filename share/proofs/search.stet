// Why the search misses no station that matters. Take a chain that only that station breaks. Each
// place in it that the search gets to leads to a later one, until it has got to that station.
part of blockers

// A chain that only `blocker` breaks, from a station that has no other. `hops` has the stations
// that are connected while `off` are off.
pub spec data Cut { off: [Text], hops: Map<Text, Int>, chain: [Text], blocker: Text }

spec fn Cut.is_in(self, listed: Network) -> Bool {
  is_linked(listed, @chain)
    and @off.has(@blocker)
    and @hops.has(observatory)
    and not @hops.has(@chain[0])
    and (every at in 0..@chain.size - 1 { @chain[at] == @blocker or not @off.has(@chain[at]) })
    and every id, station in listed.stations {
      if not @off.has(id) and station.reaches.any(next => @hops.has(next)) { @hops.has(id) }
    }
}

// Whether the chain can be taken from stop to stop.
spec fn Cut.runs_through(self, onward: Onward) -> Bool {
  @chain.size > 0
    and @chain[@chain.size - 1] == observatory
    and (every _, stops in onward {
      every stop in stops { onward.has(stop) }
    })
    and every at in 0..@chain.size - 1 {
      if onward.get(@chain[at]) is some(stops) {
        any later in at + 1..@chain.size { stops.has(@chain[later]) }
      }
    }
}

// All that the search needs to know of a cut: only the blocker leads from silence to a connection.
spec fn Cut.fits(self, onward: Onward) -> Bool {
  @runs_through(onward) and @hops.has(observatory) and every at in 0..@chain.size - 1 {
    if @chain[at] != @blocker
        and not @hops.has(@chain[at])
        and onward.get(@chain[at]) is some(stops) {
      every stop in stops { not @hops.has(stop) }
    }
  }
}

spec fn Cut.begins_with(self, onward: Onward, first: [Text]) -> Bool {
  (any at in 0..@chain.size { first.has(@chain[at]) })
    and every stop in first { onward.has(stop) and not @hops.has(stop) }
}

spec fn Cut.avoids(self, at: Int, ids: Set<Text>) -> Bool {
  every later in max(0, at + 1)..@chain.size { not ids.has(@chain[later]) }
}

// Whether the search has got to this place in the chain, and could still take the rest of it.
spec fn Cut.is_found(self, found: Found, at: Int) -> Bool {
  0 <= at < @chain.size
    and not @hops.has(@chain[at])
    and found.get(@chain[at]) is some(met)
    and @avoids(at, met)
}

// The search never stops at a place in the chain, unless that's the cut's blocker.
spec fn Cut.is_followed(self, found: Found, at: Int) -> Bool {
  not @is_found(found, at)
    or @chain[at] == @blocker
    or any later in at + 1..@chain.size { @is_found(found, later) }
}

spec fn is_linked(listed: Network, chain: [Text]) -> Bool {
  chain.size > 0 and chain[chain.size - 1] == observatory and every at in 0..chain.size - 1 {
    listed.stations.get(chain[at]) is some(station) and station.reaches.has(chain[at + 1])
  }
}

spec fn has_way_round(onward: Onward, id: Text, avoided: Set<Text>) -> Bool {
  opaque

  onward.has(id) and any cut: Cut {
    cut.runs_through(onward)
      and any at in 0..cut.chain.size { cut.chain[at] == id and cut.avoids(at, avoided) }
  }
}

spec fn has_met_only(found: Found, id: Text, allowed: Set<Text>) -> Bool {
  found.get(id) is some(met) and every other in met { allowed.has(other) }
}

spec fn only_narrows(before: Found, after: Found, changed: [Text]) -> Bool {
  (every id, met in before { has_met_only(after, id, met) })
    and every id, met in after { changed.has(id) or identical(before.get(id), some(met)) }
}

proof fn stays_followed(cut: Cut, before: Found, after: Found, changed: [Text], at: Int) {
  require only_narrows(before, after, changed)
  require 0 <= at < cut.chain.size
    and cut.is_followed(before, at)
    and not changed.has(cut.chain[at])
  claim cut.is_followed(after, at)
}

proof fn reaches_blocker(cut: Cut, found: Found, at: Int) {
  require cut.is_found(found, at)
    and every place in 0..cut.chain.size { cut.is_followed(found, place) }
  claim found.has(cut.blocker)
  decreases cut.chain.size - at

  prove every later in at + 1..cut.chain.size {
    if cut.is_found(found, later) { found.has(cut.blocker) }
  } by {
    reaches_blocker(cut, found, later)
  }
}

proof fn has_each_link(listed: Network, off: [Text], chain: [Text]) {
  claim if relays.is_chain(listed, off, chain) {
    is_linked(listed, chain) and every at in 0..chain.size - 1 { not off.has(chain[at]) }
  }

  if chain.size > 1 { has_each_link(listed, off, chain[1..]) }
}

proof fn takes_every_way(onward: Onward, start: Text, avoided: Set<Text>, heard: Set<Text>) {
  require heard.has(start) and every id in heard {
    if onward.get(id) is some(stops) {
      every stop in stops { heard.has(stop) or avoided.has(stop) }
    }
  }

  claim if has_way_round(onward, start, avoided) { heard.has(observatory) }

  prove every cut: Cut {
    every at in 0..cut.chain.size {
      if cut.runs_through(onward)
          and onward.has(start)
          and cut.chain[at] == start
          and cut.avoids(at, avoided) {
        heard.has(observatory)
      }
    }
  } by {
    last = cut.chain.find_last_where(id => heard.has(id) and onward.has(id)) else 0
    prove last == cut.chain.size - 1
  }
}

// The search's next place in the chain is the last one that's among this one's next stops.
proof fn moves_on(onward: Onward, found: Found, met: Set<Text>, cut: Cut, at: Int) {
  require cut.fits(onward) and 0 <= at < cut.chain.size and onward.has(cut.chain[at])
  require found.get(cut.chain[at]) is some(behind) and every id: Text {
    met.has(id) == (onward[cut.chain[at]].has(id) or behind.has(id))
  }

  require found.get(cut.chain[at]) is some(behind) and every id in onward[cut.chain[at]] {
    if not behind.has(id) and has_way_round(onward, id, met) { has_met_only(found, id, met) }
  }

  claim cut.is_followed(found, at)

  if cut.is_found(found, at) and cut.chain[at] != cut.blocker {
    ahead = onward[cut.chain[at]]
    next = cut.chain.find_last_where(id => ahead.has(id)) else 0
    prove at < next and cut.avoids(next, met)
    prove cut.is_found(found, next)
  }
}
