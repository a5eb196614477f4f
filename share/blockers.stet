// Finds the stations that block a sensor's readings. A station that's off *blocks* them if it would
// lead them on to the observatory, without going back to anywhere that they'd have reached anyway.
// So a dead end isn't a blocker, and nor is a detour.
//
// Here A, B and X are off, and the readings start at S:
//
//   S ──> A ──> M ──> B ──> G ──> Observatory
//   │     ^
//   └─> X ┘
//
// 1. Readings only ever stop at a station that's off or at the observatory, so the network is
//    reduced to those *stops*. A stop's *catchment* is itself and the stations whose readings get
//    as far as it. S is in those of A and X, M is in B's, and G is in the observatory's.
// 2. `onward` has the stops that would come next if a stop were on. That's A for X, B for A, and
//    the observatory for B.
// 3. The search begins with the stops that the readings come to `first`, which are A and X. It
//    keeps the set of stops that they've `met`, and takes only those that lead on without going
//    back to one of these. So it takes A, but not X, whose only way on is through A.
// 4. It then follows each stop that it has taken. At A, the readings have A and X `behind` them and
//    B `ahead`, so they've now met all three. B leads on, so the blockers are A and B.
import graph
import ./network { Network, observatory }
import ./planning { Plan }
import ./relays { trace_hops }

part proofs/search
part proofs/stops

// Returns the blockers of each of these sensors on one day, by its id. One that has failed has
// none. Asking for many at once is far quicker than asking for one at a time.
pub fn by_sensor(plan: Plan, day: Int, ids: [Text]) -> Map<Text, List<Text>> {
  claim every id in ids {
    result.get(id) is some(found) and are_blockers(found, plan, day, id)
  }

  (sensors, failed) = (plan.network.sensors, plan.failed(:sensor, day))
  starts = ids.filter(id => not failed.has(id)).map(id => sensors[id].station_id)
  found = by_station(plan.network, plan.stations_off(day), starts)
  Map.of(ids, id => (id, if failed.has(id) { [] } else { found[sensors[id].station_id] }))
}

// Returns the blockers of each of `starts`, by its id. Those that have the same first stops share
// one search, and in a wide outage that's nearly all of them.
pub fn by_station(listed: Network, off: [Text], starts: [Text]) -> Map<Text, List<Text>> {
  claim every start in starts { result.get(start) == of_station(listed, off, start) }

  catchments = find_catchments(listed, off)
  onward = link_stops(listed, catchments)
  var searched = Map<List<Text>, List<Text>>(), found = Map<Text, List<Text>>()
  for at, start in starts {
    invariant every stops, ids in searched { ids == from_first(onward, off, stops) }
    invariant every done, ids in found { ids == of_station(listed, off, done) }
    invariant every done in starts[..at] { found.has(done) }

    if found.has(start) { continue }
    first = stops_of(catchments, [start])
    if searched.get(first) is some(ids) {
      found[start] = ids
    } else {
      found[start] = from_first(onward, off, first)
      searched[first] = found[start]
    }
  }

  found
}

// ## The stops

// For each stop, itself and the stations whose readings get as far as it. A connected station is
// only under the observatory.
type Catchments = Map<Text, Set<Text>>

fn find_catchments(listed: Network, off: [Text]) -> Catchments {
  claim are_catchments(listed, off, result)

  senders = senders_of(listed, off)
  connected = gather(senders, observatory, Set())
  proof makes_a_catchment(listed, off, senders, observatory, Set(), connected)
  var catchments: Catchments = Map()
  catchments[observatory] = connected
  for at, id in off {
    invariant catchments.get(observatory) is some(kept) and identical(kept, connected)
    invariant every done in off[..at] { catchments.has(done) }
    invariant every stop, found in catchments { is_catchment(listed, off, stop, connected, found) }

    if catchments.has(id) { continue }
    catchment = gather(senders, id, connected)
    proof makes_a_catchment(listed, off, senders, id, connected, catchment)
    catchments[id] = catchment
  }

  catchments
}

// For each place, the stations that are on and reach it.
type Senders = Map<Text, List<Text>>

fn senders_of(listed: Network, off: [Text]) -> Senders {
  claim every id: Text {
    every next: Text {
      is_sender(result, id, next) == sends_to(listed, off, id, next)
    }
  }

  var senders: Senders = Map()
  for id, station in listed.stations {
    invariant every done: Text {
      every next: Text {
        is_sender(senders, done, next)
          == (not _rest.has(done) and sends_to(listed, off, done, next))
      }
    }

    if off.has(id) { continue }
    spec before = senders
    for at, next in station.reaches {
      invariant every other: Text {
        every to: Text {
          is_sender(senders, other, to)
            == (is_sender(before, other, to) or (other == id and station.reaches[..at].has(to)))
        }
      }

      senders.get_or_insert(next, []).push(id)
    }
  }

  senders
}

// Returns `stop`, and all that it hears from by way of stations that aren't `skipped`.
fn gather(senders: Senders, stop: Text, skipped: Set<Text>) -> Set<Text> {
  claim gathers_all(senders, stop, skipped, result)

  graph.reachable([stop], id => senders.get(id)?.filter(it => not skipped.has(it)) else [])
}

// Where readings stop once they're at one of these places.
fn stops_of(catchments: Catchments, places: [Text]) -> List<Text> {
  claim every stop: Text { result.has(stop) == catches(catchments, stop, places) }

  var stops = List<Text>()
  for stop, catchment in catchments {
    if places.any(id => catchment.has(id)) { stops.push(stop) }
  }

  stops
}

// For each stop, those that would come next if it were on.
type Onward = Map<Text, List<Text>>

fn link_stops(listed: Network, catchments: Catchments) -> Onward {
  claim links_stops(listed, catchments, result)

  var onward: Onward = Map()
  for id, _ in catchments {
    invariant every done: Text {
      onward.has(done) == (catchments.has(done) and not _rest.has(done))
    }

    invariant every done, stops in onward { are_next_stops(listed, catchments, done, stops) }

    onward[id] = stops_of(catchments, listed.stations.get(id)?.reaches else [])
  }

  onward
}

// ## The search

// Returns the blockers of any readings whose first stops are these.
fn from_first(onward: Onward, off: [Text], first: [Text]) -> List<Text> {
  claim every id in result { off.has(id) }
  claim every cut: Cut {
    if cut.fits(onward) and cut.begins_with(onward, first) and off.has(cut.blocker) {
      result.has(cut.blocker)
    }
  }

  met = Set.of(first)
  found = search(onward, met)
  prove every cut: Cut {
    if cut.fits(onward) and cut.begins_with(onward, first) { found.has(cut.blocker) }
  } by {
    at = cut.chain.find_last_where(id => met.has(id)) else 0
    prove has_way_round(onward, cut.chain[at], met)
    reaches_blocker(cut, found, at)
  }

  off.filter(id => found.has(id))
}

// For each stop that's been found, those that the readings must have met by then. Trying each way
// to a stop separately could take exponential time.
type Found = Map<Text, Set<Text>>

// Finds those of `first` that lead on, and the blockers that come after them.
fn search(onward: Onward, first: Set<Text>) -> Found {
  claim every id in first {
    not has_way_round(onward, id, first) or has_met_only(result, id, first)
  }

  claim every cut: Cut {
    if cut.fits(onward) {
      every at in 0..cut.chain.size { cut.is_followed(result, at) }
    }
  }

  var pending = first.keys().filter(id => leads_on(onward, id, first))
  var found: Found = Map.of(pending, id => (id, first))
  while not pending.is_empty() {
    invariant every cut: Cut {
      if cut.fits(onward) {
        every at in 0..cut.chain.size { pending.has(cut.chain[at]) or cut.is_followed(found, at) }
      }
    }

    here = pending.remove(0)
    spec before = found
    changed = follow(onward, edit found, here)
    prove every cut: Cut {
      every at in 0..cut.chain.size {
        if cut.is_followed(before, at) and not changed.has(cut.chain[at]) {
          cut.is_followed(found, at)
        }
      }
    } by {
      stays_followed(cut, before, found, changed, at)
    }

    pending.extend(changed)
  }

  found
}

// Adds the blockers that come next after `here`, and returns those that have to be followed.
fn follow(onward: Onward, edit found: Found, here: Text) -> List<Text> {
  claim only_narrows(old found, found, result)
  claim every cut: Cut {
    every at in 0..cut.chain.size {
      if cut.fits(onward) and cut.chain[at] == here { cut.is_followed(found, at) }
    }
  }

  (behind, ahead) = (copy found[here], onward[here])
  if ahead.has(observatory) { return [] }
  new = Set.of(ahead).filter(id => not behind.has(id))
  prove every id: Text { new.has(id) == (ahead.has(id) and not behind.has(id)) }
  met = (copy behind).union(new)
  prove every id: Text { met.has(id) == (ahead.has(id) or behind.has(id)) }
  var changed = List<Text>()
  for id in new {
    invariant only_narrows(old found, found, changed) and not changed.has(here)
    invariant every done in new {
      _rest.has(done) or not has_way_round(onward, done, met) or has_met_only(found, done, met)
    }

    if found.get(id) is some(known) and met.has_all(known) { continue }
    if not leads_on(onward, id, met) { continue }
    found[id] = found.get(id)?.intersection(met) else copy met
    changed.push(id)
  }

  prove every cut: Cut {
    every at in 0..cut.chain.size {
      if cut.fits(onward) and cut.chain[at] == here { cut.is_followed(found, at) }
    }
  } by {
    moves_on(onward, found, met, cut, at)
  }

  changed
}

// Whether the observatory would hear from `start`, by way of stops that aren't `avoided`.
fn leads_on(onward: Onward, start: Text, avoided: Set<Text>) -> Bool {
  claim if has_way_round(onward, start, avoided) { result }

  heard = graph.reachable([start], id => onward.get(id)?.filter(it => not avoided.has(it)) else [])
  proof takes_every_way(onward, start, avoided, heard)
  heard.has(observatory)
}

// ## What the claims go by

// One station's blockers, with nothing shared. The program never calls this. It's what the claims
// mean by a blocker, and what the tests' examples try.
pub fn of_station(listed: Network, off: [Text], start: Text) -> List<Text> {
  claim every id in result { off.has(id) }
  claim every cut: Cut {
    if cut.is_in(listed) and cut.chain[0] == start and every id in cut.off { off.has(id) } {
      result.has(cut.blocker)
    }
  }

  catchments = find_catchments(listed, off)
  (onward, first) = (link_stops(listed, catchments), stops_of(catchments, [start]))
  prove every cut: Cut {
    if cut.is_in(listed) and cut.chain[0] == start and every id in cut.off { off.has(id) } {
      cut.fits(onward) and cut.begins_with(onward, first)
    }
  } by {
    fits_the_stops(listed, off, catchments, onward, cut)
    starts_silent(listed, off, catchments, onward, first, cut)
  }

  from_first(onward, off, first)
}

spec fn are_blockers(found: [Text], plan: Plan, day: Int, sensor_id: Text) -> Bool {
  every id: Text { found.has(id) == blocks(plan, day, id, sensor_id) }
}

// Whether this station blocks this sensor, which hasn't failed itself.
pub spec fn blocks(plan: Plan, day: Int, station_id: Text, sensor_id: Text) -> Bool {
  not plan.failed(:sensor, day).has(sensor_id)
    and plan.network.sensors.get(sensor_id) is some(sensor)
    and of_station(plan.network, plan.stations_off(day), sensor.station_id).has(station_id)
}

// No station is missed if switching it on would reconnect `start`, whichever others stay off.
pub proof fn finds_all_that_matter(listed: Network, off: [Text], start: Text, still_off: [Text]) {
  require still_off.size > 0 and every id in still_off { off.has(id) }
  claim if trace_hops(listed, still_off) returns before
      and trace_hops(listed, still_off[1..]) returns after
      and of_station(listed, off, start) returns found {
    if after.has(start) and not before.has(start) { found.has(still_off[0]) }
  }

  if trace_hops(listed, still_off) returns hops
      and trace_hops(listed, still_off[1..]) returns restored
      and restored.has(start)
      and not hops.has(start) {
    chain = relays.chain_from(listed, still_off[1..], restored, start)
    has_each_link(listed, still_off[1..], chain)
    prove Cut { off: still_off, hops, chain, blocker: still_off[0] }.is_in(listed)
  }
}
