// Finds which of the stations that are off stand between a station and the observatory.
import graph
import ./network { Network, observatory }
import ./relays { trace_hops }

part proofs/obstacles

// Returns the stations that are off and in the way of `start`'s readings. One is in their way if
// it would lead them on to the observatory, without going back to anywhere that they'd have
// reached anyway. So a dead end isn't, and nor is a detour.
pub fn in_the_way(listed: Network, off: [Text], start: Text) -> List<Text> {
  claim every id in result { off.has(id) }
  claim every cut: Cut {
    if cut.is_in(listed) and cut.chain[0] == start and every id in cut.off { off.has(id) } {
      result.has(cut.culprit)
    }
  }

  stops = Set.of(off)
  found = search(listed, stops, start)
  prove every cut: Cut {
    if cut.fits(listed, stops) and cut.chain[0] == start { found.has(cut.culprit) }
  } by {
    reaches_culprit(cut, found, cut.chain.find_last_where(id => id == start) else 0)
  }

  is_own_obstacle = stops.has(start) and leads_on(listed, start, Set())
  off.filter(id => if id == start { is_own_obstacle } else { found.has(id) })
}

// No station is let off if switching it on would reconnect `start`, whichever others stay off.
pub proof fn blames_all_that_matter(listed: Network, off: [Text], start: Text, still_off: [Text]) {
  require still_off.size > 0 and every id in still_off { off.has(id) }
  claim if trace_hops(listed, still_off) returns before
      and trace_hops(listed, still_off[1..]) returns after
      and in_the_way(listed, off, start) returns blamed {
    if after.has(start) and not before.has(start) { blamed.has(still_off[0]) }
  }

  if trace_hops(listed, still_off) returns hops
      and trace_hops(listed, still_off[1..]) returns restored
      and restored.has(start)
      and not hops.has(start) {
    chain = relays.chain_from(listed, still_off[1..], restored, start)
    has_each_link(listed, still_off[1..], chain)
    prove Cut { off: still_off, hops, chain, culprit: still_off[0] }.is_in(listed)
  }
}

// For each station that's been found, those that are off and that the readings must have met by
// then. Trying each way to a station separately could take exponential time.
type Found = Map<Text, Set<Text>>

// Finds `start`, and the stations in its way.
fn search(listed: Network, off: Set<Text>, start: Text) -> Found {
  claim result.get(start) is some(met) and every id in met { id == start }
  claim every cut: Cut {
    if cut.fits(listed, off) {
      every at in 0..cut.chain.size { cut.is_followed(result, at) }
    }
  }

  var found: Found = Map(), pending: List<Text> = [start]
  found[start] = Set.of([start])
  while not pending.is_empty() {
    invariant every cut: Cut {
      if cut.fits(listed, off) {
        every at in 0..cut.chain.size { pending.has(cut.chain[at]) or cut.is_followed(found, at) }
      }
    }

    here = pending.remove(0)
    spec before = found
    changed = follow(listed, off, edit found, here)
    prove every cut: Cut {
      every at in 0..cut.chain.size {
        if cut.is_followed(before, at) and not changed.has(cut.chain[at]) {
          cut.is_followed(found, at)
        }
      }
    } by {
      stays_followed(cut, before, found, changed, at)
    }

    pending.extend(changed)
  }

  found
}

// Adds the next stations in the way after `here`, and returns those that have to be followed.
fn follow(listed: Network, off: Set<Text>, edit found: Found, here: Text) -> List<Text> {
  claim only_narrows(old found, found, result)
  claim every cut: Cut {
    every at in 0..cut.chain.size {
      if cut.fits(listed, off) and cut.chain[at] == here { cut.is_followed(found, at) }
    }
  }

  (behind, ahead) = (copy found[here], spread(listed, here, off))
  if ahead.has(observatory) { return [] }
  new = off.filter(id => ahead.has(id) and not behind.has(id))
  prove every id: Text {
    new.has(id) == (off.has(id) and ahead.has(id) and not behind.has(id))
  }

  spec heard = ahead
  (met, avoided) = ((copy behind).union(new), ahead.union(behind))
  prove every id in met { avoided.has(id) }
  prove every id: Text { avoided.has(id) == (heard.has(id) or behind.has(id)) }
  var changed = List<Text>()
  for id in new {
    invariant only_narrows(old found, found, changed) and not changed.has(here)
    invariant every done in new {
      _rest.has(done)
        or not has_way_round(listed, done, avoided)
        or has_met_only(found, done, avoided)
    }

    if found.get(id) is some(known) and met.has_all(known) { continue }
    if not leads_on(listed, id, avoided) { continue }
    found[id] = found.get(id)?.intersection(met) else copy met
    changed.push(id)
  }

  prove every cut: Cut {
    every at in 0..cut.chain.size {
      if cut.fits(listed, off) and cut.chain[at] == here { cut.is_followed(found, at) }
    }
  } by {
    moves_on(listed, off, found, heard, avoided, cut, at)
  }

  changed
}

fn leads_on(listed: Network, id: Text, avoided: Set<Text>) -> Bool {
  claim if has_way_round(listed, id, avoided) { result }

  heard = spread(listed, id, avoided)
  proof takes_every_way(listed, id, avoided, heard)
  heard.has(observatory)
}

// Returns all that hear what `start` sends, if every other station but `stops` passes it on.
fn spread(listed: Network, start: Text, stops: Set<Text>) -> Set<Text> {
  claim is_spread(listed, start, stops, result)

  heard = graph.reachable([start], id => {
    if id != start and stops.has(id) { [] } else { listed.stations.get(id)?.reaches else [] }
  })

  proof stays_silent(listed, start, stops, heard.keys(), heard.size)
  heard
}
