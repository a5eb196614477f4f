// Finds which of the stations that are off stand between a station and the observatory.
import graph
import ./network { Network, observatory }

// Returns the stations that are off and in the way of `start`'s readings. One is in their way if
// it would lead them on to the observatory, without going back to anywhere that they'd have
// reached anyway. So a dead end isn't, and nor is a detour.
pub fn in_the_way(listed: Network, off: [Text], start: Text) -> List<Text> {
  claim every id in result { off.has(id) }

  found = search(listed, Set.of(off), start)
  off.filter(id => if id == start { leads_on(listed, id, Set()) } else { found.has(id) })
}

// Returns `start` and the stations in its way, each with those that are off and that the readings
// must have met by then.
fn search(listed: Network, off: Set<Text>, start: Text) -> Map<Text, Set<Text>> {
  var met_by = Map<Text, Set<Text>>(), pending = Deque<Text>()
  met_by[start] = Set.of([start])
  pending.push_back(start)
  while pending.pop_front() is some(here) {
    ahead = spread(listed, here, off)
    if ahead.has(observatory) { continue }
    new = off.filter(id => ahead.has(id) and not met_by[here].has(id))
    met = (copy met_by[here]).union(new)
    avoided = ahead.union(met)
    for id in new {
      if met_by.get(id) is some(known) and met.has_all(known) { continue }
      if not leads_on(listed, id, avoided) { continue }

      // Trying each way to a station separately could take exponential time.
      met_by[id] = met_by.get(id)?.intersection(met) else copy met
      pending.push_back(id)
    }
  }

  met_by
}

fn leads_on(listed: Network, id: Text, avoided: Set<Text>) -> Bool {
  spread(listed, id, avoided).has(observatory)
}

// Returns all that hear what `start` sends, if every other station but `stops` passes it on.
fn spread(listed: Network, start: Text, stops: Set<Text>) -> Set<Text> {
  graph.reachable([start], id => {
    if id != start and stops.has(id) { [] } else { listed.stations.get(id)?.reaches else [] }
  })
}
