// Allowances, by calls to the server.
import calls { Seen }
import tasks
import server/scenarios { kill, start, wait }
import ../share/coverage
import ../share/flagging
import ../share/network { Volcano }
import ./main { play }
import ./schedule
import ./support/accounts { signed_in }
import ./support/team { Team, march, set_up }
import ./volcanoes

with scenarios

// What a volcano needs on each of 1 to 9 March.
fn needs(crew: Team, volcano: Str) -> Text {
  plan = crew.plan()
  List
    .filled_by(9, i => coverage.on_day(plan, march(i + 1).day_number()))
    .flat_map(all => all.filter(it => it.id == crew.ids[volcano]).map(it => "{it.required}"))
    .join("")
}

test "each mistake in an allowance is explained" {
  play(() => {
    crew = set_up()
    _ = crew.sif.send(crew.allowing("katla", 1, 3, 92))
    crew.set_requirement("hekla", 0)
    for (call, reason) in [
      (crew.allowing("katla", 1, 2, 1), "The last day can't be before the first."),
      (crew.allowing("katla", 1, 0, 1), "That first day has already passed."),
      (crew.allowing("katla", 1, 100, 190), "An allowance can last at most 90 days."),
      (crew.allowing("katla", 2, 1, 1), "Katla usually needs 2, so the number has to be lower."),
      (crew.allowing("hekla", 0, 1, 1), "Hekla needs no sensors as it is."),
      (crew.allowing("katla", 0, 1, 3), "Katla already has an allowance for 3 Mar – 31 May."),
      (crew.allowing("katla", 0, 92, 93), "Katla already has an allowance for 3 Mar – 31 May."),
      (crew.allowing("east", 0, 1, 1), "That volcano has been removed."),
    ] {
      expect crew.sif.send(call) fails e and e.message == reason
    }

    _ = signed_in("admin").send(crew.allowing("katla", 0, 1, 2))
    expect needs(crew, "katla") == "001111111"
  })
}

test "a technician can't grant an allowance or withdraw one" {
  play(() => {
    crew = set_up()
    id = crew.sif.send(crew.allowing("katla", 1, 1, 2))
    expect crew.tor.send(crew.allowing("katla", 1, 5, 6)) fails e and e.kind is :forbidden
    expect crew.tor.send(Server.allowances.withdraw(id)) fails e and e.kind is :forbidden
  })
}

test "a withdrawal frees the days from today, and the past keeps the allowance" {
  play(() => {
    crew = set_up()
    (ended, id) = (
      crew.sif.send(crew.allowing("hekla", 0, 1, 2)),
      crew.sif.send(crew.allowing("katla", 1, 2, 6)),
    )
    kill()
    wait(48h)
    start([])
    crew.sif.send(Server.allowances.withdraw(id))
    expect needs(crew, "katla") == "212222222" and needs(crew, "hekla") == "001111111"
    for over in [id, ended] {
      expect crew.sif.send(Server.allowances.withdraw(over)) fails e
        and e.message == "That allowance has already ended or been withdrawn."
    }

    _ = crew.sif.send(crew.allowing("katla", 0, 3, 4))
    expect needs(crew, "katla") == "210022222"
    expect crew.log()[..2] == [
      "sif allowed Katla 0 sensors for 3–4 Mar: All quiet",
      "sif withdrew Katla's allowance of 1 sensor for 2–6 Mar",
    ]
  })
}

test "only a rise withdraws allowances, and only its own volcano's from today on" {
  play(() => {
    crew = set_up()
    for (first, last) in [(1, 1), (2, 4), (7, 8)] {
      _ = crew.sif.send(crew.allowing("katla", 1, first, last))
    }

    _ = crew.sif.send(crew.allowing("hekla", 0, 3, 4))
    wait(48h)
    crew.set_requirement("katla", 2)
    expect needs(crew, "katla") == "111122112"
    crew.set_requirement("katla", 0)
    expect needs(crew, "katla") == "000000000"
    crew.set_requirement("katla", 2)
    expect needs(crew, "katla") == "112222222" and needs(crew, "hekla") == "110011111"
    expect crew.log()[..3] == [
      "sif withdrew Katla's allowance of 1 sensor for 7–8 Mar",
      "sif withdrew Katla's allowance of 1 sensor for 2–4 Mar",
      "sif changed what Katla needs from 0 to 2 sensors",
    ]
  })
}

test "removing a volcano removes its allowances, past and coming, and no others" {
  play(() => {
    var crew = set_up()
    askja = Volcano { name: "Askja", required: 1 }
    crew.ids["askja"] = crew.sif.send(Server.volcanoes.add(askja))
    _ = (
      crew.sif.send(crew.allowing("askja", 0, 1, 1)),
      crew.sif.send(crew.allowing("askja", 0, 5, 6)),
    )
    kept = crew.sif.send(crew.allowing("katla", 1, 5, 6))
    wait(24h)
    crew.sif.send(Server.volcanoes.remove(crew.ids["askja"], Seen.of(askja)))
    expect crew.plan().allowances.keys() == [kept]
  })
}

test "a page that looks far ahead is still sent the allowances that today's flags rest on" {
  play(() => {
    crew = set_up()
    _ = crew.sif.send(crew.allowing("katla", 1, 2, 3))
    _ = crew.tor.send(crew.request("summit", 2, 3))
    expect flagging.flags(crew.tor.send(Server.schedule.plan(march(200)))).ids().is_empty()
  })
}

test "of two allowances at once that share a day, exactly one is granted" {
  play(() => {
    crew = set_up()
    asked = [crew.allowing("katla", 1, 3, 5), crew.allowing("katla", 0, 5, 6)]
    replies = simulate(only: [], () => tasks.map_index(2, i => crew.sif.post_call(asked[i])))
    expect replies.map(reply => reply.status()).sorted() == [200, 400]
    expect crew.plan().allowances.size == 1
  })
}

test "a request that races a withdrawal is refused or flagged" {
  play(() => {
    crew = set_up()
    withdrawal = Server.allowances.withdraw(crew.sif.send(crew.allowing("katla", 1, 3, 5)))
    request = crew.request("summit", 3, 5)
    replies = simulate(only: [], () => tasks.map_index(2, i => {
      if i == 0 { crew.tor.post_call(request) } else { crew.sif.post_call(withdrawal) }
    }))

    plan = crew.plan()
    expect needs(crew, "katla") == "222222222"
    expect plan.bookings.map((_, it) => flagging.flag(plan, it))
      == if replies[0].status() == 200 { [some(:unsafe)] } else { [] }
  })
}

test "the server itself refuses a reason of over 200 characters" {
  play(() => {
    crew = set_up()
    call = crew.allowing("katla", 1, 3, 4)
    for (length, status) in [(201, 400), (200, 200)] {
      body = call.body.replace("All quiet", "ð".repeat(length))
      expect crew.sif.post(call.path, body).status() == status
    }

    expect crew.plan().allowances.values().map(it => it.reason.char_count()) == [200]
  })
}
