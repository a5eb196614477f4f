// Booking downtime, by calls to the server.
import tasks
import server/scenarios { anonymous, kill, start, wait }
import ./main { play }
import ./team { set_up }

with scenarios

test "downtime is confirmed only if every volcano keeps enough sensors throughout" {
  play(() => {
    crew = set_up()
    expect crew.tor.send(crew.request("summit", 3, 5)) fails e
      and e.message
        == "Not confirmed. With this downtime, Katla has 1 sensor connected on 3–5 Mar, and needs 2."
    _ = crew.tor.send(crew.request("east", 3, 5))
    expect crew.una.send(crew.request("west", 5, 9)) fails e
      and e.message.contains("Katla has 0 sensors connected on 5 Mar")
    _ = crew.una.send(crew.request("west", 6, 9))
    expect crew.plan().bookings.size == 2
  })
}

test "nothing is confirmed while any volcano is short" {
  play(() => {
    crew = set_up()
    crew.set_requirement("hekla", 2)
    expect crew.tor.send(crew.request("west", 3, 5)) fails e and e.message.contains("Hekla has 1")
  })
}

test "of two requests at once that are unsafe together, exactly one is confirmed" {
  play(() => {
    crew = set_up()
    (people, asked) =
      ([crew.tor, crew.una], [crew.request("east", 3, 5), crew.request("west", 4, 6)])
    replies = simulate(only: [], () => tasks.map_index(2, i => people[i].post_call(asked[i])))
    expect replies.count(reply => reply.status() == 200) == 1
    expect crew.plan().bookings.size == 1
  })
}

test "each mistake in a request is explained" {
  play(() => {
    crew = set_up()
    _ = crew.tor.send(crew.request("east", 1, 90))
    for (call, reason) in [
      (crew.request("west", 5, 4), "The last day can't be before the first."),
      (crew.request("west", 0, 4), "That first day has already passed."),
      (crew.request("west", 100, 190), "A booking can last at most 90 days."),
      (crew.request("east", 90, 91), "East is already booked for 1 Mar – 29 May."),
      (crew.request("observatory", 3, 4), "That station has been removed."),
    ] {
      expect crew.una.send(call) fails e and e.message.ends_with(reason)
    }

    expect anonymous().send(crew.request("west", 100, 101)) fails e and e.kind is :signed_out
  })
}

test "an overdue station blocks later requests, even after a restart" {
  play(() => {
    crew = set_up()
    _ = crew.tor.send(crew.request("east", 1, 1))
    kill()
    wait(24h)
    start([])
    expect crew.una.send(crew.request("west", 200, 201)) fails e
      and e.message.contains("Katla has 0")
    expect crew.una.send(crew.request("east", 200, 201)) fails e
      and e.message.contains("East is overdue")
  })
}

test "a booking is saved once, even if the server crashes or its disk fails" {
  set_time_limit(2m)
  play(() => {
    crew = set_up()
    same_call = crew.tor.with_header("idempotency-key", "first-request")
    _ = simulate(() => same_call.post_call(crew.request("east", 3, 5)))
    _ = same_call.send(crew.request("east", 3, 5))
    expect crew.plan().bookings.size == 1
  })
}
