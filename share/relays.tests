import ./network { small_network, station }

fn katla_with(off: List<Text>) -> Int {
  connected_sensors(small_network(), trace_hops(small_network(), off), [], "katla")
}

test "a sensor counts once however many chains it has, and until the last is broken" {
  expect katla_with([]) == 3
  expect katla_with(["west"]) == 3
  expect katla_with(["east"]) == 2
  expect katla_with(["summit"]) == 1
  expect katla_with(["east", "west"]) == 0
}

test "a sensor counts once for each volcano that it watches, even one that's listed twice" {
  var listed = small_network()
  listed.sensors["h1"].volcano_ids = ["hekla", "katla", "katla"]
  hops = trace_hops(listed, [])
  expect connected_sensors(listed, hops, [], "katla") == 4
  expect connected_sensors(listed, hops, [], "hekla") == 1
  expect connected_sensors(listed, hops, ["h1"], "katla") == 3
  expect connected_sensors(listed, hops, ["h1"], "hekla") == 0
}

test "links work one way, and stations that only reach each other aren't connected" {
  var listed = small_network()
  listed.stations["east"].reaches = []
  expect not trace_hops(listed, []).has("east")
  listed.stations["east"].reaches = ["summit"]
  expect route(listed, trace_hops(listed, []), "east") == ["east", "summit", "west", observatory]
  expect route(listed, trace_hops(listed, ["west"]), "east").is_empty()
}

pub type Node = Int where 0 <= it <= 6

// A slow model, which tries every chain from `node`. Node 0 is the observatory.
pub fn has_chain(links: [(Node, Node)], barred: List<Node>, node: Node) -> Bool {
  if node == 0 { return true }
  if barred.has(node) { return false }
  for next in 0..=6 {
    if links.has((node, next)) and has_chain(links, barred + [node], next) { return true }
  }

  false
}

pub fn id_of(node: Int) -> Text {
  if node == 0 { observatory } else { "{node}" }
}

pub fn network_of(links: [(Node, Node)]) -> Network {
  var listed = Network {}
  for node in 1..=6 {
    reaches = links.filter(link => link.0 == node).map(link => id_of(link.1))
    listed.stations[id_of(node)] = station("Relay", reaches)
  }

  listed
}

test "tracing agrees with trying every chain" (links: List<(Node, Node)>, a: Node, b: Node) {
  hops = trace_hops(network_of(links), [id_of(a), id_of(b)])
  for node in 1..=6 {
    expect hops.has(id_of(node)) == has_chain(links, [a, b], node)
  }
}
