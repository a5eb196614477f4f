// A small network for tests, in which each id is the name in lower case.
//
//   Summit ─┬─> East ─┬─> Observatory <── Farm
//           └─> West ─┘
//
// Katla needs two of K1 and K2 at Summit, and K3 at East. Hekla needs H1 at Farm.
pub fn small_network() -> Network {
  var listed = Network {}
  listed.volcanoes["katla"] = Volcano { name: "Katla", required: 2 }
  listed.volcanoes["hekla"] = Volcano { name: "Hekla", required: 1 }
  listed.stations["summit"] = station("Summit", ["east", "west"])
  listed.stations["east"] = station("East", [observatory])
  listed.stations["west"] = station("West", [observatory])
  listed.stations["farm"] = station("Farm", [observatory])
  listed.sensors["k1"] = Sensor { name: "K1", station_id: "summit", volcano_ids: ["katla"] }
  listed.sensors["k2"] = Sensor { name: "K2", station_id: "summit", volcano_ids: ["katla"] }
  listed.sensors["k3"] = Sensor { name: "K3", station_id: "east", volcano_ids: ["katla"] }
  listed.sensors["h1"] = Sensor { name: "H1", station_id: "farm", volcano_ids: ["hekla"] }
  listed
}

pub fn station(name: Name, reaches: List<Text>) -> Station {
  Station { name, north: 64.0, west: 19.0, reaches }
}
