// The people and the network that most scenes begin with. A scene starts on Monday 1 March 2027.
import calls { Edit }
import server/scenarios { TestClient }
import ../share/network {
  Network, Requirement, Sensor, Station, Volcano, observatory, small_network,
}
import ./people { invited }
import ./schedule
import ./sensors
import ./stations
import ./volcanoes

// Sif is the duty scientist, and Tor and Una are technicians. `ids` has the server's id for each of
// those in `small_network`.
pub data Team { sif: TestClient, tor: TestClient, una: TestClient, ids: Map<Text, Text> }

pub fn set_up() -> Team {
  (sif, listed) = (invited("sif", :scientist).0, small_network())
  var ids = Map<Text, Text>()
  ids[observatory] = observatory
  for id, volcano in listed.volcanoes { ids[id] = sif.send(Server.volcanoes.add(volcano)) }
  for id in ["east", "west", "farm", "summit"] {
    reaches = listed.stations[id].reaches.map(next => ids[next])
    ids[id] = sif.send(Server.stations.add(Station { ..listed.stations[id], reaches }))
  }

  for id, sensor in listed.sensors {
    (station_id, volcano_ids) = (ids[sensor.station_id], sensor.volcano_ids.map(it => ids[it]))
    ids[id] = sif.send(Server.sensors.add(Sensor { ..sensor, station_id, volcano_ids }))
  }

  Team { sif, tor: invited("tor").0, una: invited("una").0, ids }
}

pub fn Team.network(self) -> Network { @sif.send(Server.schedule.plan()).network }

pub fn Team.set_requirement(self, volcano: Str, required: Requirement) {
  saved = copy @network().volcanoes[@ids[volcano]]
  change = Edit.of(saved, Volcano { ..saved, required })
  _ = @sif.send(Server.volcanoes.update(@ids[volcano], change))
}
