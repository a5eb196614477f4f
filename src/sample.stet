// A network to try the app on. The places are real, but its links and sensors are made up.
import calls
import server/backend { Staff, Tx }
import ../share/network { Instrument, Name, North, Requirement, Sensor, Station, Volcano, West }
import ./logbook
import ./state { State }

table SampleVolcano | title: Name  | north: North | west: West | required: Requirement {
  askja             | "Askja"      | 65.05        | 16.78      | 2
  grimsvotn         | "Grímsvötn"  | 64.47        | 17.45      | 2
  hekla             | "Hekla"      | 63.99        | 19.62      | 2
  katla             | "Katla"      | 63.63        | 19.05      | 3
  svartsengi        | "Svartsengi" | 63.90        | 22.43      | 3
}

table SampleStation | title: Name     | north: North | west: West | reaches: Str {
  bla               | "Bláfjöll"      | 63.97        | 21.62      | "observatory"
  ska               | "Skálafell"     | 64.24        | 21.46      | "observatory"
  mid               | "Miðnes"        | 64.04        | 22.67      | "observatory"
  kri               | "Krýsuvík"      | 63.87        | 22.07      | "bla"
  rey               | "Reykjanestá"   | 63.82        | 22.68      | "mid kri"
  bur               | "Búrfell"       | 64.10        | 19.85      | "ska bla"
  hvo               | "Hvolsfjall"    | 63.76        | 20.22      | "bla"
  hei               | "Heimaey"       | 63.43        | 20.28      | "bla"
  mjo               | "Mjóaskarð"     | 63.88        | 19.70      | "bur hvo"
  god               | "Goðabunga"     | 63.66        | 19.35      | "hvo hei"
  haf               | "Háfell"        | 63.45        | 18.87      | "hei"
  rju               | "Rjúpnafell"    | 63.72        | 18.63      | "haf god"
  blf               | "Bláfell"       | 64.49        | 19.86      | "ska"
  vat               | "Vatnsfell"     | 64.20        | 18.97      | "bur"
  skr               | "Skrokkalda"    | 64.56        | 18.38      | "blf vat"
  jok               | "Jökulheimar"   | 64.31        | 18.24      | "vat"
  grf               | "Grímsfjall"    | 64.39        | 17.25      | "skr jok"
  fjo               | "Fjórðungsalda" | 64.87        | 18.00      | "skr blf"
  vad               | "Vaðalda"       | 64.96        | 16.50      | "fjo grf"
  sva               | "Svartárkot"    | 65.34        | 17.25      | "fjo"
}

table SampleSensor | instrument: Instrument | station: SampleStation | watches: Str {
  mid1             | :gps                   | :mid                   | "svartsengi"
  kri1             | :seismometer           | :kri                   | "svartsengi"
  rey1             | :seismometer           | :rey                   | "svartsengi"
  rey2             | :gas                   | :rey                   | "svartsengi"
  bur1             | :strainmeter           | :bur                   | "hekla"
  mjo1             | :seismometer           | :mjo                   | "hekla katla"
  mjo2             | :gps                   | :mjo                   | "hekla"
  vat1             | :seismometer           | :vat                   | "hekla"
  god1             | :seismometer           | :god                   | "katla"
  god2             | :gps                   | :god                   | "katla"
  haf1             | :river_gauge           | :haf                   | "katla"
  rju1             | :seismometer           | :rju                   | "katla"
  grf1             | :seismometer           | :grf                   | "grimsvotn"
  grf2             | :tiltmeter             | :grf                   | "grimsvotn"
  jok1             | :gps                   | :jok                   | "grimsvotn"
  skr1             | :seismometer           | :skr                   | "grimsvotn"
  vad1             | :seismometer           | :vad                   | "askja"
  vad2             | :gps                   | :vad                   | "askja"
  sva1             | :seismometer           | :sva                   | "askja"
}

export mutation load(_: Staff, edit db: State, edit tx: Tx) {
  if db.volcanoes.size() + db.stations.size() > 0 {
    fail calls.invalid("The sample can only be loaded while nothing is listed.")
  }

  logbook.record(edit db, edit tx, "loaded the sample network")
  for it in SampleVolcano.all {
    db.volcanoes.put(it.name, Volcano {
      name: it.title,
      required: it.required,
      north: it.north,
      west: it.west,
    })
  }

  for it in SampleStation.all {
    db.stations.put(it.name, Station {
      name: it.title,
      north: it.north,
      west: it.west,
      reaches: ids(it.reaches),
    })
  }

  for it in SampleSensor.all {
    name = Name.of(it.name.upper_ascii()) else panic("a sample's names are short")
    db.sensors.put(it.name, Sensor {
      name,
      instrument: it.instrument,
      station_id: it.station.name,
      volcano_ids: ids(it.watches),
    })
  }
}

fn ids(words: Str) -> List<Text> { words.split(' ').map(word => Text(word)) }
