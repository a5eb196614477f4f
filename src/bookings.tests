// Booking downtime, by calls to the server.
import tasks
import server/scenarios { anonymous, kill, start, wait }
import ./main { play }
import ./support/accounts { signed_in }
import ./support/team { march, set_up, set_up_sample }

with scenarios

test "downtime is confirmed only if every volcano keeps enough sensors throughout" {
  play(() => {
    crew = set_up()
    expect crew.tor.send(crew.request("summit", 3, 5)) fails e
      and e.message
        == "Not confirmed. With this downtime, Katla has 1 sensor connected on 3–5 Mar, and needs 2."
    _ = crew.tor.send(crew.request("east", 3, 5))
    expect crew.una.send(crew.request("west", 5, 9)) fails e
      and e.message.contains("Katla has 0 sensors connected on 5 Mar")
    _ = crew.una.send(crew.request("west", 6, 9))
    expect crew.plan().bookings.size == 2
  })
}

test "nothing is confirmed while any volcano is short" {
  play(() => {
    crew = set_up()
    crew.set_requirement("hekla", 2)
    expect crew.tor.send(crew.request("west", 3, 5)) fails e
      and e.message.contains("With or without this downtime, Hekla has 1")
  })
}

test "of two requests at once that are unsafe together, exactly one is confirmed" {
  play(() => {
    crew = set_up()
    (people, asked) =
      ([crew.tor, crew.una], [crew.request("east", 3, 5), crew.request("west", 4, 6)])
    replies = simulate(only: [], () => tasks.map_index(2, i => people[i].post_call(asked[i])))
    expect replies.count(reply => reply.status() == 200) == 1
    expect crew.plan().bookings.size == 1
  })
}

test "of a move and a request at once that are unsafe together, exactly one is confirmed" {
  play(() => {
    crew = set_up()
    id = crew.tor.send(crew.request("east", 3, 4))
    (move, request) = (crew.moving(id, 3, 6), crew.request("west", 6, 7))
    replies = simulate(only: [], () => tasks.map_index(2, i => {
      if i == 0 { crew.tor.post_call(move) } else { crew.una.post_call(request) }
    }))

    expect replies.map(reply => reply.status()).sorted() == [200, 400]
    saved = crew.plan().bookings.values().map(it => it.span.text(march(1).day_number())).join(", ")
    expect saved == if replies[0].status() == 200 { "3–6 Mar" } else { "3–4 Mar, 6–7 Mar" }
  })
}

test "of a change of station and a request at once that are unsafe together, exactly one succeeds" {
  set_time_limit(2m)
  play(() => {
    crew = set_up_sample()
    id = crew.tor.send(crew.request("mid", 5, 6))
    (change, request) = (crew.moving_to(id, "hvo", 5, 6), crew.request("hei", 5, 6))
    tors_turn = each(0, 1)
    replies = simulate(only: [], () => tasks.map_index(2, i => {
      if i == tors_turn { crew.tor.post_call(change) } else { crew.una.post_call(request) }
    }))

    expect replies.map(reply => reply.status()).sorted() == [200, 400]
    saved = crew.plan().bookings.values().map(it => it.station_id).join(", ")
    expect saved == if replies[tors_turn].status() == 200 { "hvo" } else { "mid, hei" }
  })
}

test "each mistake in a request is explained" {
  play(() => {
    crew = set_up()
    _ = crew.tor.send(crew.request("east", 1, 90))
    for (call, reason) in [
      (crew.request("west", 5, 4), "The last day can't be before the first."),
      (crew.request("west", 0, 4), "That first day has already passed."),
      (crew.request("west", 100, 190), "A booking can last at most 90 days."),
      (crew.request("east", 90, 91), "East is already booked for 1 Mar – 29 May."),
      (crew.request("observatory", 3, 4), "That station has been removed."),
    ] {
      expect crew.una.send(call) fails e and e.message.ends_with(reason)
    }

    expect anonymous().send(crew.request("west", 100, 101)) fails e and e.kind is :signed_out
  })
}

test "an overdue station blocks later requests, even after a restart" {
  play(() => {
    crew = set_up()
    _ = crew.tor.send(crew.request("east", 1, 1))
    kill()
    wait(24h)
    start([])
    expect crew.una.send(crew.request("west", 200, 201)) fails e
      and e.message.contains("Katla has 0")
    expect crew.una.send(crew.request("east", 200, 201)) fails e
      and e.message.contains("East is overdue")
  })
}

test "a booking is saved once, even if the server crashes or its disk fails" {
  set_time_limit(2m)
  play(() => {
    crew = set_up()
    same_call = crew.tor.with_header("idempotency-key", "first-request")
    _ = simulate(() => same_call.post_call(crew.request("east", 3, 5)))
    _ = same_call.send(crew.request("east", 3, 5))
    expect crew.plan().bookings.size == 1
  })
}

test "an overdue booking can't be moved or canceled, and a report frees its days" {
  play(() => {
    crew = set_up()
    id = crew.tor.send(crew.request("east", 1, 1))
    seen = crew.seen(id)
    wait(24h)
    expect crew.sif.send(crew.moving(id, 1, 3)) fails e and e.message.contains("is overdue")
    expect crew.sif.send(Server.bookings.cancel(id, seen)) fails e
      and e.message.contains("is overdue")
    expect crew.una.send(crew.request("west", 2, 3)) fails _
    crew.tor.send(Server.bookings.report_restored(id, seen))
    _ = crew.una.send(crew.request("west", 2, 3))
    expect crew.tor.send(Server.bookings.report_restored(id, seen)) fails e
      and e.message == "This station has already been reported restored."
  })
}

test "a booking is canceled before it begins, and reported restored after" {
  play(() => {
    crew = set_up()
    (begun, later) =
      (crew.tor.send(crew.request("east", 1, 2)), crew.tor.send(crew.request("east", 5, 6)))
    expect crew.tor.send(Server.bookings.cancel(begun, crew.seen(begun))) fails e
      and e.message.contains("has begun")
    expect crew.tor.send(Server.bookings.report_restored(later, crew.seen(later))) fails e
      and e.message.contains("hasn't begun")
    crew.tor.send(Server.bookings.cancel(later, crew.seen(later)))
    _ = crew.una.send(crew.request("west", 5, 6))
  })
}

test "another technician can't touch a booking, but a duty scientist can" {
  play(() => {
    crew = set_up()
    (begun, later) =
      (crew.tor.send(crew.request("east", 1, 2)), crew.tor.send(crew.request("east", 5, 6)))
    expect crew.una.send(crew.moving(later, 7, 8)) fails e and e.kind is :forbidden
    _ = crew.sif.send(crew.moving(later, 7, 8))
    for call in [
      Server.bookings.report_restored(begun, crew.seen(begun)),
      Server.bookings.cancel(later, crew.seen(later)),
    ] {
      expect crew.una.send(call) fails e and e.message.starts_with("Only the technician who booked")
      crew.sif.send(call)
    }
  })
}

test "a move is judged like a request, and a refused one keeps the old days" {
  play(() => {
    crew = set_up()
    (id, _) = (crew.tor.send(crew.request("east", 1, 3)), crew.una.send(crew.request("west", 6, 7)))
    expect crew.tor.send(crew.moving(id, 1, 6)) fails e and e.message.contains("on 6 Mar")
    expect crew.tor.send(crew.moving(id, 2, 3)) fails e and e.message.contains("has begun")
    expect crew.plan().bookings[id].span.text(march(1).day_number()) == "1–3 Mar"
    wait(24h)
    expect crew.tor.send(crew.moving(id, 1, 1)) fails e and e.message.contains("already passed")
    _ = crew.tor.send(crew.moving(id, 1, 5))
  })
}

test "an unsafe booking can give up days, but can't take more" {
  play(() => {
    crew = set_up()
    id = crew.tor.send(crew.request("east", 3, 6))
    stale = crew.seen(id)
    crew.set_requirement("katla", 3)
    _ = crew.tor.send(crew.moving(id, 4, 5))
    expect crew.tor.send(crew.moving(id, 4, 6)) fails e and e.message.contains("needs 3")
    expect crew.sif.send(Server.bookings.cancel(id, stale)) fails e
      and e.code == "changed_elsewhere"
  })
}

test "a booking can give up days while an earlier one at its station is overdue" {
  play(() => {
    crew = set_up()
    (_, id) = (crew.una.send(crew.request("east", 1, 1)), crew.tor.send(crew.request("east", 3, 9)))
    wait(24h)
    _ = crew.tor.send(crew.moving(id, 4, 8))
    for (first, last) in [(3, 8), (4, 9)] {
      expect crew.tor.send(crew.moving(id, first, last)) fails e
        and e.message.contains("East is overdue")
    }

    wait(48h)
    _ = crew.tor.send(crew.moving(id, 4, 4))
    expect crew.plan().bookings[id].span.text(march(1).day_number()) == "4 Mar"
  })
}

test "a booking changes its station and days in place of the old ones, and keeps its technician" {
  play(() => {
    crew = set_up()
    (id, other) =
      (crew.tor.send(crew.request("east", 2, 3)), crew.una.send(crew.request("east", 8, 9)))
    before = crew.plan().bookings
    expect crew.una.send(crew.moving_to(id, "west", 1, 3)) fails e and e.kind is :forbidden
    person = [crew.tor, crew.sif, signed_in("admin")][each(0..3)]
    _ = person.send(crew.moving_to(id, "west", 1, 3))
    after = crew.plan().bookings
    span = Span { first: march(1).day_number(), last: march(3).day_number() }
    expect after[id] == Booking { ..before[id], station_id: crew.ids["west"], span }
    expect after[other] == before[other] and after.size == 2
    expect crew.log()[0].ends_with("moved the downtime at East to West, for 1–3 Mar")
  })
}

test "a refused change of station says why, and saves nothing" {
  play(() => {
    crew = set_up()
    (id, _) = (crew.tor.send(crew.request("east", 3, 5)), crew.una.send(crew.request("west", 8, 9)))
    before = (crew.plan().bookings, crew.log())
    for (station, first, last, reason) in [
      ("summit", 3, 5, "Katla has 1 sensor connected on 3–5 Mar, and needs 2."),
      ("summit", 4, 4, "Katla has 1 sensor connected on 4 Mar, and needs 2."),
      ("west", 3, 8, "West is already booked for 8–9 Mar."),
      ("west", 0, 5, "That first day has already passed."),
      ("west", 5, 4, "The last day can't be before the first."),
      ("west", 10, 100, "A booking can last at most 90 days."),
      ("observatory", 3, 5, "That station has been removed."),
    ] {
      expect crew.tor.send(crew.moving_to(id, station, first, last)) fails e
        and e.kind is :invalid
        and e.message.ends_with(reason)
    }

    expect (crew.plan().bookings, crew.log()) == before
  })
}

test "downtime that has begun keeps its station, which only a report switches back on" {
  play(() => {
    crew = set_up()
    id = crew.tor.send(crew.request("east", 2, 5))
    wait(each(24h, 48h))
    for (first, last) in [(2, 5), (8, 9)] {
      expect crew.sif.send(crew.moving_to(id, "west", first, last)) fails e
        and e.message.contains("This downtime has begun, so its station can't change.")
    }

    expect crew.una.send(crew.request("west", 4, 5)) fails e and e.message.contains("Katla has 0")
    crew.tor.send(Server.bookings.report_restored(id, crew.seen(id)))
    _ = crew.tor.send(crew.request("west", 4, 5))
  })
}

test "a screen that still shows the old station can't cancel the booking or move it back" {
  play(() => {
    crew = set_up()
    id = crew.tor.send(crew.request("east", 3, 5))
    (seen, shortening) = (crew.seen(id), crew.moving(id, 3, 4))
    _ = crew.sif.send(crew.moving_to(id, "west", 3, 5))
    expect crew.tor.send(Server.bookings.cancel(id, seen)) fails e and e.code == "changed_elsewhere"
    expect crew.tor.send(shortening) fails e and e.code == "changed_elsewhere"
  })
}

test "a change of station is saved whole or not at all, even if the server crashes or its disk fails" {
  set_time_limit(2m)
  play(() => {
    crew = set_up()
    id = crew.tor.send(crew.request("east", 3, 5))
    (before, entries, call) =
      (crew.plan().bookings[id], crew.log().size, crew.moving_to(id, "west", 6, 7))
    reply = simulate(() => crew.tor.post_call(call))
    span = Span { first: march(6).day_number(), last: march(7).day_number() }
    found = (crew.plan().bookings.values(), crew.log().size)
    is_saved = found == ([Booking { ..before, station_id: crew.ids["west"], span }], entries + 1)
    expect is_saved or (found == ([before], entries) and reply.end is not :status(200))
  })
}
