// Traces which stations can get their readings to the observatory while others are off.
import ./network { Network, observatory }

// Returns the connected stations, with how many radio hops each is from the observatory, which is
// among them with 0.
pub fn trace_hops(listed: Network, off: [Text]) -> Map<Text, Int> {
  claim result.get(observatory) == 0
  claim every id, _ in result { has_way_on(listed, off, result, id) }
  claim every id, station in listed.stations {
    if not off.has(id) and station.reaches.any(next => result.has(next)) { result.has(id) }
  }

  var hops = Map<Text, Int>(), distance = 0
  hops[observatory] = 0
  loop {
    invariant every _, count in hops { 0 <= count <= distance }

    distance += 1
    var has_grown = false
    for id, station in listed.stations {
      invariant every _, count in hops {
        0 <= count <= distance and (has_grown or count < distance)
      }

      invariant has_grown or every done, other in listed.stations {
        _rest.has(done)
          or off.has(done)
          or hops.has(done)
          or every next in other.reaches { not hops.has(next) }
      }

      if hops.has(id) { continue }
      if station.reaches.any(next => is_nearer(hops, next, distance)) and not off.has(id) {
        hops[id] = distance
        has_grown = true
      }
    }

    if not has_grown { return hops }
  }
}

fn is_nearer(hops: Map<Text, Int>, id: Str, distance: Int) -> Bool {
  hops.get(id) is some(count) and 0 <= count < distance
}

// Whether `id` is the observatory, or a station that's on and reaches a nearer one.
spec fn has_way_on(listed: Network, off: [Text], hops: Map<Text, Int>, id: Text) -> Bool {
  id == observatory
    or (not off.has(id)
      and listed.stations.get(id) is some(station)
      and hops.get(id) is some(distance)
      and any next in station.reaches { is_nearer(hops, next, distance) })
}

// Returns a shortest chain from a station to the observatory, with both ends. It's empty if the
// station isn't connected.
pub fn route(listed: Network, hops: Map<Text, Int>, id: Str) -> List<Text> {
  var chain = List<Text>(), here = Text(id)
  while hops.get(here) is some(distance) {
    chain.push(here)
    station = listed.stations.get(here) else break
    here = station.reaches.first_where(next => is_nearer(hops, next, distance))
      else panic("a connected station reaches a nearer one")
  }

  chain
}

// Goes through the sensors and not the chains, so none can be counted twice. `failed` has the ids
// of those that have failed themselves.
pub fn connected_sensors(
  listed: Network,
  hops: Map<Text, Int>,
  failed: [Text],
  volcano_id: Str,
) -> Int {
  spec watching = listed.sensors.filter((_, sensor) => sensor.volcano_ids.has(volcano_id))
  claim result == watching.count((id, sensor) => hops.has(sensor.station_id) and not failed.has(id))

  // No number of chains makes a volcano seem to have more sensors than it has.
  claim result <= watching.size

  listed.sensors.count((id, sensor) => {
    sensor.volcano_ids.has(volcano_id) and hops.has(sensor.station_id) and not failed.has(id)
  })
}

// ## What tracing means

// Whether each of these stations is on and reaches the next, and the last is the observatory.
pub spec fn is_chain(listed: Network, off: [Text], chain: [Text]) -> Bool {
  if chain.size <= 1 { return chain.size == 1 and chain[0] == observatory }
  not off.has(chain[0])
    and listed.stations.get(chain[0]) is some(station)
    and station.reaches.has(chain[1])
    and is_chain(listed, off, chain[1..])
}

// No station that has a working chain is ever called silent, however long the chain is.
pub proof fn finds_every_chain(listed: Network, off: [Text], chain: [Text]) {
  claim if is_chain(listed, off, chain) { trace_hops(listed, off).has(chain[0]) }

  if chain.size > 1 { finds_every_chain(listed, off, chain[1..]) }
}

// No station is called connected unless it has a working chain.
pub proof fn invents_no_chain(listed: Network, off: [Text], id: Text) {
  claim if trace_hops(listed, off).has(id) {
    chain = chain_from(listed, off, trace_hops(listed, off), id)
    is_chain(listed, off, chain) and chain[0] == id
  }
}

// Goes from each station to a nearer one, which has to end at the observatory.
pub spec fn chain_from(listed: Network, off: [Text], hops: Map<Text, Int>, id: Text) -> [Text] {
  claim if hops.has(id) and every other, _ in hops { has_way_on(listed, off, hops, other) } {
    result.size > 0 and is_chain(listed, off, result) and result[0] == id
  }

  decreases max(0, hops.get(id) else 0)

  if id == observatory { return [id] }
  (some(station), some(distance)) = (listed.stations.get(id), hops.get(id)) else return []
  next = station.reaches.first_where(it => is_nearer(hops, it, distance)) else return []
  rest = chain_from(listed, off, hops, next)
  prove ([id] + rest)[1..] == rest
  [id] + rest
}
