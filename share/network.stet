// The network as the duty scientist lists it. A form shows the message that follows each `where`.
// These rows go to the page whole, and a duty scientist may set every field.
import json { Json }
import ./failure { Equipment }

pub type Name = Text
  where not it.is_blank() and it.char_count() <= 40, "Enter a name of up to 40 characters."

pub type Requirement = Int where 0 <= it <= 99, "Enter a number from 0 to 99."

// `required` is how many of its sensors have to be connected. The map shows it if it has a
// position.
pub data Volcano { name: Name, required: Requirement, north: North? = none, west: West? = none }

pub Volcano is Json

// Degrees north and west, within what the map of Iceland shows.
pub type North = F64 where 63.0 <= it <= 67.0, "Enter a latitude in Iceland, from 63 to 67."
pub type West = F64 where 13.0 <= it <= 25.0, "Enter a longitude in Iceland, from 13 to 25."

// This stands for the observatory among the ids that a station reaches.
pub const observatory = "observatory"
pub const observatory_name = "Observatory"

// `reaches` has the ids of those that it can send to.
pub data Station { name: Name, north: North, west: West, reaches: List<Text> = [] }

pub Station is Json

pub table Instrument | label: Str {
  seismometer        | "Seismometer"
  gps                | "GPS"
  tiltmeter          | "Tiltmeter"
  strainmeter        | "Strainmeter"
  gas                | "Gas sensor"
  river_gauge        | "River gauge"
  camera             | "Camera"
  other              | "Other"
}

// A sensor is wired to one station, and may watch several volcanoes.
pub data Sensor {
  name: Name,
  instrument: Instrument = :seismometer,
  station_id: Text,
  volcano_ids: List<Text> = [],
}

pub Sensor is Json

// Each map is by id.
pub data Network {
  volcanoes: Map<Text, Volcano> = Map(),
  stations: Map<Text, Station> = Map(),
  sensors: Map<Text, Sensor> = Map(),
}

pub fn Network.station_name(self, id: Str) -> Text {
  if id == observatory { return observatory_name }
  @stations.get(id)?.name else "A removed station"
}

pub fn Network.volcano_name(self, id: Str) -> Text {
  @volcanoes.get(id)?.name else "A removed volcano"
}

pub fn Network.name_of(self, equipment: Equipment) -> Text {
  match equipment.kind {
    :station => @station_name(equipment.id)
    :sensor => @sensors.get(equipment.id)?.name else "A removed sensor"
  }
}

pub fn Network.watched_by(self, sensor: Sensor) -> List<Text> {
  sensor.volcano_ids.filter_map(id => @volcanoes.get(id).map(volcano => Text(volcano.name)))
}

// Whether everything that a station or a sensor names is listed.
pub fn Network.is_complete(self) -> Bool {
  @stations.all((_, station) => station.reaches.all(id => id == observatory or @stations.has(id)))
    and @sensors.all((_, sensor) => @stations.has(sensor.station_id))
    and @sensors.all((_, sensor) => sensor.volcano_ids.all(id => @volcanoes.has(id)))
}
