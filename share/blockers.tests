import random
import ./network { station }
import ./planning { booking, failure, plan_on }
import ./relays { Node, has_chain, id_of, network_of }

// Each letter is a station, and "sa" means that S reaches A. The observatory is "!".
fn lettered(links: Str) -> Network {
  var listed = Network {}
  for link in links.split(' ') {
    to = if link[1] == '!' { Text(observatory) } else { "{Char(link[1])}" }
    listed.stations.get_or_insert("{Char(link[0])}", station("Relay", [])).reaches.push(to)
  }

  listed
}

fn blockers_in(links: Str, off: Str) -> Text {
  of_station(lettered(links), off.bytes.map(it => "{Char(it)}"), "s").sorted().join("")
}

test "the example at the top of blockers.stet goes as it says" {
  listed = lettered("sa am mb bg g! sx xa")
  catchments = find_catchments(listed, ["a", "b", "x"])
  expect catchments.map((_, it) => it.keys().join(" ")) == ["observatory g", "a s", "b m", "x s"]
  (onward, first) = (link_stops(listed, catchments), stops_of(catchments, ["s"]))
  expect ["x", "a", "b"].map(stop => onward[stop].join(" ")) == ["a", "b", observatory]
  expect first == ["a", "x"]
  expect search(onward, Set.of(first)).map((stop, met) => "{stop}: {met.keys().join(" ")}")
    == ["a: a x", "b: a x b"]
}

test blockers_in {
  "sa ab b!", "sab"                         => "abs"     // in a row
  "sa a! sb bc c!", "abc"                   => "abc"     // on a short way and a long one
  "sa a! sx", "ax"                          => "a"       // at a dead end
  "sx", "sx"                                => ""        // with no route at all
  "sa as a! sx xs", "ax"                    => "a"       // on a spur that's linked both ways
  "sm ma mb a! b! mx xm", "sabx"            => "abs"     // on a spur beyond another that's off
  "sa a! sx xa", "ax"                       => "a"       // on a detour
  "sa a! sx x!", "x"                        => ""        // beside a way that works
  "sa sb ap bp px xc ac c! pz z!", "abpxcz" => "abcpxz"  // X is a detour after A, but not after B
  "sa sb ap bp px xc ac c! pz z!", "bapxcz" => "abcpxz"
}

// A slow model. A station matters if switching it on would reconnect node 1, once some choice of
// the others has been switched on.
fn matters(links: [(Node, Node)], still_off: List<Node>, undecided: [Node], node: Node) -> Bool {
  other = undecided.first()
    else return has_chain(links, still_off, 1) and not has_chain(links, still_off + [node], 1)
  matters(links, still_off, undecided[1..], node)
    or matters(links, still_off + [other], undecided[1..], node)
}

test "a station is a blocker just when switching it on could reconnect the sensor" (seed: Int) {
  var rng = random.new(seed), links = List<(Node, Node)>(), off = List<Node>()
  for from in 1..=6 {
    if rng.below(3) > 0 { off.push(from) }
    for _ in 0..1 + rng.below(2) {
      to: Node = rng.below(7)
      links.push((from, to))
      if rng.below(3) == 0 { links.push((to, from)) }
    }
  }

  expected = off.filter(node => matters(links, [], off.filter(other => other != node), node))
  expect of_station(network_of(links), off.map(it => id_of(it)), "1").sorted()
    == expected.map(it => id_of(it))
}

// A slower search, which begins afresh at `start` and shares nothing between stations. Unlike
// `matters`, it also gives the exception in NOTES.md, so the two have to agree on every network.
fn plain_search(listed: Network, off: [Text], start: Text) -> List<Text> {
  var met = Map.of([start], id => (id, [id].map(it => it))), pending: List<Text> = [start]
  while pending.pop() is some(here) {
    (behind, ahead) = (copy met[here], hearers(listed, here, off))
    if ahead.has(observatory) { continue }
    new = off.filter(id => ahead.has(id) and not behind.has(id))
    for id in new.filter(it => hearers(listed, it, ahead + behind).has(observatory)) {
      shared = (behind + new).filter(it => met.get(id)?.has(it) != false)
      if met.get(id)?.size == shared.size { continue }
      met[id] = shared
      pending.push(id)
    }
  }

  off.filter(id => met.has(id) and hearers(listed, id, []).has(observatory))
}

fn hearers(listed: Network, start: Text, stops: [Text]) -> List<Text> {
  var heard: List<Text> = [start], at = 0
  while at < heard.size {
    if at == 0 or not stops.has(heard[at]) {
      for next in listed.stations.get(heard[at])?.reaches else [] {
        if not heard.has(next) { heard.push(next) }
      }
    }

    at += 1
  }

  heard
}

test "each station has just the blockers that a search of its own would find" (seed: Int) {
  var rng = random.new(seed), listed = Network {}, off = List<Text>()
  (size, off_in_ten, back_in_four) = (2 + rng.below(19), 1 + rng.below(9), rng.below(5))
  for from in 1..=size { listed.stations[id_of(from)] = station("Relay", []) }
  for from in 1..=size {
    if rng.below(10) < off_in_ten { off.push(id_of(from)) }
    for _ in 0..1 + rng.below(3) {
      to = (from + 2 - rng.below(7)).clamp(0, size)
      listed.stations[id_of(from)].reaches.push(id_of(to))
      if to > 0 and rng.below(4) < back_in_four {
        listed.stations[id_of(to)].reaches.push(id_of(from))
      }
    }
  }

  off.push("removed")  // A past day may have a station off that's no longer listed.
  rng.shuffle(edit off)
  for start, found in by_station(listed, off, listed.stations.keys()) {
    expect found == plain_search(listed, off, start)
  }
}

test "a station that's off doesn't block a sensor that has no need of it" {
  var plan = plan_on(0, [booking("east", 0, 0), booking("farm", 0, 0)])
  plan.network.stations["east"].reaches.push("farm")
  expect by_sensor(plan, 0, ["k3"])["k3"] == ["east"]
}

test "each sensor has its own blockers, and one that has failed has none" {
  var plan = plan_on(0, [booking("east", 0, 0), booking("west", 0, 0)])
  plan.failures["1"] = failure(:sensor, "k1", 0)
  expect by_sensor(plan, 0, ["k1", "k2", "k3", "h1"]).map((id, found) => "{id}:{found.join(" ")}")
    == ["k1:", "k2:east west", "k3:east", "h1:"]
}
