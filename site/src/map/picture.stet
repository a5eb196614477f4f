// What the map shows on one day.
import /share/coverage
import /share/network { Network, observatory, observatory_name }
import /share/planning { Conditions, Plan }
import /share/relays
import ./geometry { Point, Projection }
import ./iceland

// In the order in which their names get room. Where markers overlap, the highest layer shows, so a
// volcano never hides a station, and one that's off isn't hidden by a neighbor that's on.
pub table Symbol | label: Str                 | layer: Int {
  failed         | "Failed"                   | 6
  off            | "Switched off"             | 5
  cut_off        | "Cut off"                  | 4
  short_volcano  | "Volcano short of sensors" | 2
  volcano        | "Volcano"                  | 0
  observatory    | "Observatory"              | 1
  connected      | "Connected"                | 3
}

pub fn Symbol.is_station(self) -> Bool { self is :failed | :off | :cut_off | :connected }

pub data Marker {
  key id: Text,
  name: Text,
  symbol: Symbol,
  at: Point,
  sensors: Int = 0,
  failed_sensors: Int = 0,
  has_allowance: Bool = false,
}

pub fn Marker.label(self) -> Text {
  var label = "{@name}: {@symbol.label}"
  if @failed_sensors > 0 {
    label += ", {@failed_sensors.with_noun("sensor", "sensors")} failed"
  }

  if @has_allowance { label += ", under an allowance" }
  label
}

// A link is `traced` if it's on the selected station's way to the observatory.
pub type Traffic = dead | working | traced

pub data Link { name: Text, from: Point, to: Point, traffic: Traffic }

pub fn projection_for(listed: Network, size: Point) -> Projection {
  stations = listed.stations.map((_, it) => (F64(it.north), F64(it.west)))
  volcanoes =
    listed.volcanoes.values().filter_map(it => some((F64(try it.north), F64(try it.west))))
  geometry.fit(stations + volcanoes + [iceland.reykjavik], size)
}

fn place_of(listed: Network, id: Str) -> (F64, F64) {
  if listed.stations.get(id) is some(station) {
    (station.north, station.west)
  } else {
    iceland.reykjavik
  }
}

pub fn markers(plan: Plan, day: Int, projection: Projection) -> List<Marker> {
  (Conditions { off, failed_stations, failed_sensors, .. }, hops) =
    (plan.conditions(day), plan.hops_on(day))
  var found = plan.network.stations.map((id, station) => Marker {
    id,
    name: station.name,
    symbol: if failed_stations.has(id) {
      :failed
    } else if off.has(id) {
      :off
    } else if hops.has(id) {
      :connected
    } else {
      :cut_off
    },
    at: projection.at(place_of(plan.network, id)),
    sensors: plan.network.sensors.count((_, sensor) => sensor.station_id == id),
    failed_sensors: plan.network.sensors.count(
      (it, sensor) => sensor.station_id == id and failed_sensors.has(it)
    ),
  })

  found.push(Marker {
    id: observatory,
    name: observatory_name,
    symbol: :observatory,
    at: projection.at(iceland.reykjavik),
  })

  for covered in coverage.on_day(plan, day) {
    volcano = plan.network.volcanoes[covered.id]
    (some(north), some(west)) = (volcano.north, volcano.west) else continue
    symbol: Symbol = if covered.margin() is :short { :short_volcano } else { :volcano }
    found.push(Marker {
      id: covered.id,
      name: covered.name,
      symbol,
      at: projection.at((north, west)),
      has_allowance: covered.has_allowance,
    })
  }

  found.sorted_by(marker => Int(marker.symbol))
}

pub fn links(plan: Plan, day: Int, projection: Projection, selected: Str) -> List<Link> {
  (listed, hops) = (plan.network, plan.hops_on(day))
  route = relays.route(listed, hops, selected)
  var found = List<Link>()
  for id, station in listed.stations {
    for next in station.reaches {
      is_traced = route.find(id) is some(at) and route.get(at + 1) == next
      found.push(Link {
        name: "{station.name} to {listed.station_name(next)}",
        from: projection.at(place_of(listed, id)),
        to: projection.at(place_of(listed, next)),
        traffic: if is_traced {
          :traced
        } else if hops.has(id) and hops.has(next) {
          :working
        } else {
          :dead
        },
      })
    }
  }

  found
}
