// Listing the network, by calls to the server.
import server/scenarios
import ../share/network { Name, Sensor, Volcano }
import ./main { play }
import ./support/team { add_station, set_up }
import ./volcanoes
import ./sensors
import ./bookings
import ./schedule

with scenarios

test "a technician can't edit the network" {
  play(() => {
    crew = set_up()
    (id, katla) = (crew.ids["katla"], Volcano { name: "Katla", required: 2 })
    lowering = Server.volcanoes.update(id, Edit.of(katla, Volcano { ..katla, required: 0 }))
    expect crew.tor.send(lowering) fails e and e.kind is :forbidden
    expect crew.tor.send(Server.volcanoes.add(katla)) fails e and e.kind is :forbidden
  })
}

test "a name is listed once, in whatever case" {
  play(() => {
    crew = set_up()
    _ = crew.sif.send(Server.volcanoes.add(Volcano { name: "Öræfajökull", required: 2 }))
    expect crew.sif.send(Server.volcanoes.add(Volcano {
      name: "öræfajökull ",
      required: 1,
    })) fails e and e.message == "Öræfajökull is already listed. Choose another name."

    expect crew.sif.send(Server.stations.add(Station {
      name: "EAST",
      north: 64.0,
      west: 19.0,
    })) fails e and e.message.starts_with("East is already listed.")

    expect crew.sif.send(Server.sensors.add(Sensor {
      name: "k1",
      station_id: crew.ids["east"],
    })) fails e and e.message.starts_with("K1 is already listed.")
  })
}

test "nothing is removed while something depends on it" {
  play(() => {
    crew = set_up()
    (listed, farm, west, hekla) =
      (crew.network(), crew.ids["farm"], crew.ids["west"], crew.ids["hekla"])
    removing_farm = Server.stations.remove(farm, Seen.of(listed.stations[farm]))
    removing_hekla = Server.volcanoes.remove(hekla, Seen.of(listed.volcanoes[hekla]))
    expect crew.sif.send(removing_farm) fails e
      and e.message == "H1 is still wired to Farm. Change that first."
    expect crew.sif.send(removing_hekla) fails e
      and e.message == "H1 still watches Hekla. Change that first."
    expect crew.sif.send(Server.stations.remove(west, Seen.of(listed.stations[west]))) fails e
      and e.message == "Summit still reaches West. Change that first."

    crew.sif.send(Server.sensors.remove(crew.ids["h1"], Seen.of(listed.sensors[crew.ids["h1"]])))
    crew.sif.send(removing_farm)
    crew.sif.send(removing_hekla)
    expect crew.network().stations.size == 3 and crew.network().volcanoes.size == 1
  })
}

test "links and sensors name only what's listed" {
  play(() => {
    crew = set_up()
    (id, east) = (crew.ids["east"], copy crew.network().stations[crew.ids["east"]])
    relinking = Edit.of(east, Station { ..east, reaches: [each("gone", copy id)] })
    expect crew.sif.send(Server.stations.update(id, relinking)) fails e and e.kind is :invalid
    for sensor in [
      Sensor { name: "K4", station_id: "gone" },
      Sensor { name: "K4", station_id: id, volcano_ids: ["gone"] },
    ] {
      expect crew.sif.send(Server.sensors.add(sensor)) fails e and e.message.ends_with("removed.")
    }
  })
}

test "an edit from a screen that's out of date doesn't undo a raised requirement" {
  play(() => {
    crew = set_up()
    crew.set_requirement("katla", 3)
    stale =
      Edit.of(Volcano { name: "Katla", required: 2 }, Volcano { name: "Kötlugjá", required: 2 })
    expect crew.sif.send(Server.volcanoes.update(crew.ids["katla"], stale)) fails e
      and e.code == "changed_elsewhere"
  })
}

test "a station is removed only once its downtime is over, and its bookings are kept" {
  play(() => {
    var crew = set_up()
    spare = Station { name: "Spare", north: 64.0, west: 19.0 }
    crew.ids["spare"] = crew.sif.send(Server.stations.add(spare))
    id = crew.tor.send(crew.request("spare", 1, 2))
    removing = Server.stations.remove(crew.ids["spare"], Seen.of(spare))
    expect crew.sif.send(removing) fails e and e.message.starts_with("Spare has downtime")
    crew.tor.send(Server.bookings.report_restored(id, crew.seen(id)))
    crew.sif.send(removing)
    expect crew.tor.send(Server.schedule.all_bookings()).size == 1
  })
}

test "a station can't take the observatory's name" {
  play(() => {
    mast = Station { name: "Observatory", north: 64.1, west: 21.9 }
    expect set_up().sif.send(Server.stations.add(mast)) fails e
      and e.message == "Observatory is already listed. Choose another name."
  })
}

// A page shows any run of spaces as one, and none at either end.
table Gap  | text: Str {
  one      | " "
  two      | "  "
  tab      | "\t"
  no_break | "\u{a0}"
}

test "no two choices under Reaches read the same, whether a station is added or renamed" (
  gap: Gap,
  is_padded: Bool,
  is_shouted: Bool,
  is_renamed: Bool,
) {
  play(() => {
    crew = set_up()
    _ = add_station(crew.sif, "Far East")
    (id, farm) = (crew.ids["farm"], copy crew.network().stations[crew.ids["farm"]])
    for taken in ["Far East", "Observatory"] {
      var typed = taken.replace(" ", gap.text)
      if is_padded { typed += gap.text }
      if is_shouted { typed = typed.upper_ascii() }
      twin = Station { ..farm, name: Name.of(typed) else panic("it's short") }
      refusal = "{taken} is already listed. Choose another name."
      if is_renamed {
        expect crew.sif.send(Server.stations.update(id, Edit.of(farm, twin))) fails e
          and e.message == refusal
      } else {
        expect crew.sif.send(Server.stations.add(twin)) fails e and e.message == refusal
      }
    }
  })
}
