// Failures, by calls to the server.
import calls { Edit, Seen }
import tasks
import server/scenarios { anonymous, kill, start }
import ../share/coverage
import ../share/network { Sensor, Station }
import ./main { play }
import ./sensors
import ./stations
import ./support/team { Team, set_up }

with scenarios

fn silent_today(crew: Team) -> List<Text> {
  plan = crew.plan()
  coverage.silent_sensors(plan, plan.today).map((_, it) => Text(it.name))
}

test "a failure counts until anyone reports it repaired, even after a restart" {
  play(() => {
    crew = set_up()
    id = crew.una.send(crew.failing(:station, "summit"))
    kill()
    start([])
    expect silent_today(crew) == ["K1", "K2"]
    expect crew.tor.send(crew.request("west", 300, 301)) fails e
      and e.message.contains("Katla has 1")
    expect anonymous().send(Server.failures.report_repaired(id)) fails e and e.kind is :signed_out
    crew.tor.send(Server.failures.report_repaired(id))
    expect silent_today(crew).is_empty()
    _ = crew.tor.send(crew.request("west", 1, 1))
  })
}

test "of two reports at once, exactly one is kept" {
  play(() => {
    crew = set_up()
    (people, call) = ([crew.tor, crew.una], crew.failing(:sensor, "k1"))
    replies = simulate(only: [], () => tasks.map_index(2, i => people[i].post_call(call)))
    expect replies.map(reply => reply.status()).sorted() == [200, 400]
    expect crew.plan().failures.size == 1
  })
}

test "a repair from a screen that's out of date doesn't end a later failure" {
  play(() => {
    crew = set_up()
    repairing = Server.failures.report_repaired(crew.una.send(crew.failing(:sensor, "k1")))
    crew.una.send(repairing)
    _ = crew.una.send(crew.failing(:sensor, "k1"))
    expect crew.tor.send(repairing) fails e
      and e.message == "That has already been repaired or removed."
    expect silent_today(crew) == ["K1"]
  })
}

test "only a station or a sensor that's listed can fail" {
  play(() => {
    crew = set_up()
    for call in [
      crew.failing(:station, "observatory"),
      crew.failing(:station, "k1"),
      crew.failing(:sensor, "east"),
    ] {
      expect crew.una.send(call) fails e and e.message.ends_with("has been removed.")
    }
  })
}

test "a failed station is booked by the usual rules, and its repair doesn't end the booking" {
  play(() => {
    crew = set_up()
    id = crew.una.send(crew.failing(:station, "east"))
    _ = crew.tor.send(crew.request("east", 1, 2))
    expect crew.una.send(crew.request("east", 2, 3)) fails e
      and e.message.contains("already booked")
    crew.tor.send(Server.failures.report_repaired(id))
    expect silent_today(crew) == ["K3"]
  })
}

test "an edit keeps a failure, and a removal closes it" {
  play(() => {
    crew = set_up()
    (listed, farm, h1) = (crew.network(), crew.ids["farm"], crew.ids["h1"])
    _ = (crew.una.send(crew.failing(:station, "farm")), crew.una.send(crew.failing(:sensor, "h1")))
    barn = Station { ..listed.stations[farm], name: "Barn" }
    moved = Sensor { ..listed.sensors[h1], station_id: crew.ids["west"] }
    _ = crew.sif.send(Server.stations.update(farm, Edit.of(listed.stations[farm], barn)))
    _ = crew.sif.send(Server.sensors.update(h1, Edit.of(listed.sensors[h1], moved)))
    expect crew.open_failures() == ["Barn", "H1"] and silent_today(crew) == ["H1"]
    crew.sif.send(Server.stations.remove(farm, Seen.of(barn)))
    expect crew.open_failures() == ["H1"]
    crew.sif.send(Server.sensors.remove(h1, Seen.of(moved)))
    expect crew.open_failures().is_empty()
    expect crew.log()[..2] == [
      "sif removed the sensor H1, which closed its failure",
      "sif removed the station Barn, which closed its failure",
    ]
  })
}

test "the log has each failure and repair, but not a second report" {
  play(() => {
    crew = set_up()
    id = crew.una.send(crew.failing(:sensor, "k1"))
    expect crew.tor.send(crew.failing(:sensor, "k1")) fails e
      and e.message == "K1 has already been reported failed."
    crew.tor.send(Server.failures.report_repaired(id))
    expect crew.log()[..2] == ["tor reported K1 repaired", "una reported K1 failed: Iced up"]
  })
}

test "the server itself refuses a note of over 200 characters" {
  play(() => {
    crew = set_up()
    call = crew.failing(:sensor, "k1")
    for (length, status) in [(201, 400), (200, 200)] {
      body = call.body.replace("Iced up", "ð".repeat(length))
      expect crew.una.post(call.path, body).status() == status
    }

    expect crew.plan().failures.values().map(it => it.note.char_count()) == [200]
  })
}
