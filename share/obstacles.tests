import random
import ./network { station }
import ./relays { Node, has_chain, id_of, network_of }

// Each letter is a station, and "sa" means that S reaches A. The observatory is "!".
fn blamed(links: Str, off: Str) -> Text {
  var listed = Network {}
  for link in links.split(' ') {
    to = if link[1] == '!' { Text(observatory) } else { "{Char(link[1])}" }
    listed.stations.get_or_insert("{Char(link[0])}", station("Relay", [])).reaches.push(to)
  }

  in_the_way(listed, off.bytes.map(it => "{Char(it)}"), "s").sorted().join("")
}

test blamed {
  "sa ab b!", "sab"                         => "abs"     // in a row
  "sa a! sb bc c!", "abc"                   => "abc"     // on a short way and a long one
  "sa a! sx", "ax"                          => "a"       // at a dead end
  "sx", "sx"                                => ""        // with no route at all
  "sa as a! sx xs", "ax"                    => "a"       // on a spur that's linked both ways
  "sm ma mb a! b! mx xm", "sabx"            => "abs"     // on a spur beyond another that's off
  "sa a! sx xa", "ax"                       => "a"       // on a detour
  "sa a! sx x!", "x"                        => ""        // beside a way that works
  "sa sb ap bp px xc ac c! pz z!", "abpxcz" => "abcpxz"  // X is a detour after A, but not after B
  "sa sb ap bp px xc ac c! pz z!", "bapxcz" => "abcpxz"
}

// A slow model. A station matters if switching it on would reconnect node 1, once some choice of
// the others has been switched on.
fn matters(links: [(Node, Node)], still_off: List<Node>, undecided: [Node], node: Node) -> Bool {
  other = undecided.first()
    else return has_chain(links, still_off, 1) and not has_chain(links, still_off + [node], 1)
  matters(links, still_off, undecided[1..], node)
    or matters(links, still_off + [other], undecided[1..], node)
}

test "a station is blamed just when switching it on could reconnect the sensor" (seed: Int) {
  var rng = random.new(seed), links = List<(Node, Node)>(), off = List<Node>()
  for from in 1..=6 {
    if rng.below(3) > 0 { off.push(from) }
    for _ in 0..1 + rng.below(2) {
      to: Node = rng.below(7)
      links.push((from, to))
      if rng.below(3) == 0 { links.push((to, from)) }
    }
  }

  expected = off.filter(node => matters(links, [], off.filter(other => other != node), node))
  expect in_the_way(network_of(links), off.map(it => id_of(it)), "1").sorted()
    == expected.map(it => id_of(it))
}
