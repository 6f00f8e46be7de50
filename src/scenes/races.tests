// Requests about one flight that are sent at once.
import json
import tasks
import server/scenarios
import ../base_model { clock }
import ../notice { Hazard }
import ../route { Route, Waypoint }
import ../samples { at, eastward, hazard, morning_kites }
import ../main { with_server }
import ./clinic {
  at_height, clinic_route, crane_kites_and_mast, over, past_the_mast, tower_crane, turning_south,
}
import ./crew { Crew, briefed_flight, set_clock, with_briefed_flight, with_few_or_many_notices }
import ./replies { open_titles, outcome, time_at, titles }
import ./requests {
  acknowledge_entry, amend_notice, briefing_of, delay, file_flight, flight_ids, launch, log_in,
  post_notice, record_of, send_route, sign_up, status_of,
}

with scenarios

test "an acknowledgement that races an amendment or a delay never covers the new revision" {
  with_server(() => {
    (chief, ann) = (log_in("chief"), sign_up("ann"))
    crane = post_notice(chief, hazard("Crane", 2, 4)).text_at("id")
    _ = post_notice(chief, morning_kites)
    _ = post_notice(chief, hazard("Mast", 9, 10))
    flight = file_flight(ann, "Blood", eastward()).text_at("id")
    seen = briefing_of(ann, flight)
    replies = simulate(only: [], () => tasks.map_index(5, i => match i {
      3 => amend_notice(chief, crane, 1, hazard("Crane", 2, 5))
      4 => delay(ann, flight, at("10:23:00"))
      _ => acknowledge_entry(ann, seen, i)
    }))

    expect replies[..2].all(
      reply => reply.status() == 204 or reply.text_at("error") == "stale_revision"
    )
    expect replies[2..].map(reply => reply.status()) == [204, 200, 200]
    expect open_titles(briefing_of(ann, flight)) == ["Crane", "Kites"]
  })
}

test "delays that race acknowledgements lose none of them, and each is done once" {
  with_server(() => {
    (chief, ann) = (log_in("chief"), sign_up("ann"))
    _ = post_notice(chief, hazard("Crane", 2, 4))
    _ = post_notice(chief, hazard("Kites", 6, 8))
    flight = file_flight(ann, "Blood", eastward()).text_at("id")
    seen = briefing_of(ann, flight)
    keyed = List.filled_by(2, i => ann.with_header("idempotency-key", "key-{i}"))
    replies = simulate(only: [], () => tasks.map_index(4, i => {
      if i < 2 {
        delay(keyed[i], flight, clock(5 + i))
      } else {
        acknowledge_entry(ann, seen, i - 2)
      }
    }))

    expect replies.map(reply => reply.status()) == [200, 200, 204, 204]
    expect open_titles(briefing_of(ann, flight)) == []

    expect delay(ann, flight, clock(9)).status() == 200
    for i in 0..2 {
      expect delay(keyed[i], flight, clock(5 + i)).body == replies[i].body
    }

    expect briefing_of(ann, flight).json_at("departure") == json.encode(clock(9))
  })
}

test "an acknowledgement or a delay that races a cancellation never brings the flight back" {
  with_server(() => {
    ann = sign_up("ann")
    _ = post_notice(log_in("chief"), hazard("Crane", 2, 4))
    flight = file_flight(ann, "Blood", eastward()).text_at("id")
    seen = briefing_of(ann, flight)
    statuses = simulate(only: [], () => tasks.map_index(3, i => match i {
      0 => acknowledge_entry(ann, seen, 0).status()
      1 => delay(ann, flight, at("10:05:00")).status()
      _ => ann.delete("/flights/{flight}").status()
    }))

    expect statuses[0] is 204 | 404 and statuses[1] is 200 | 404 and statuses[2] == 204
    expect ann.get("/flights").int_at("flights.size") == 0
  })
}

test "a new route that races acknowledgements keeps just those of the entries that it left alone" {
  set_time_limit(120s)
  with_briefed_flight(crane_kites_and_mast, (Crew { ann, .. }, _) => {
    flight = file_flight(ann, "Serum", past_the_mast).text_at("id")
    seen = briefing_of(ann, flight)
    descending =
      clinic_route("10:00:00") + [Waypoint { ..over("10:02:00", 30.08), height_m: 1_550 }]
    outcomes = simulate(only: [], () => tasks.map_index(4, i => {
      outcome(
        if i == 0 {
          send_route(ann, flight, descending)
        } else {
          acknowledge_entry(ann, seen, i - 1)
        }
      )
    }))

    expect outcomes[..3] == ["200", "204", "204"] and ["204", "stale_revision"].has(outcomes[3])
    expect open_titles(briefing_of(ann, flight)) == ["Mast"]
  })
}

test "two new routes, a delay and an amendment at once end as they would one after another" {
  set_time_limit(120s)
  with_briefed_flight(crane_kites_and_mast, (Crew { ann, cy, .. }, flight) => {
    crane = briefing_of(ann, flight).text_at("entries.0.notice.id")
    statuses = simulate(only: [], () => tasks.map_index(4, i => match i {
      0 => send_route(ann, flight, past_the_mast).status()
      1 => send_route(ann, flight, turning_south).status()
      2 => delay(ann, flight, at("10:20:00")).status()
      _ => amend_notice(cy, crane, 1, Hazard { ..tower_crane, details: "Taller" }).status()
    }))

    expect statuses == [200; 4]
    briefing = briefing_of(ann, flight)
    is_south = titles(briefing) == ["Crane"]
    last: Route = if is_south { turning_south } else { past_the_mast }
    expect ["10:00:00", "10:20:00"].any(departure => {
      ann.get("/flights/{flight}").json_at("waypoints")
        == json.encode(route.leaving_at(last, at(departure)))
    })

    // The kites went away with the turn to the south, so they're open even if they came back.
    expect open_titles(briefing) == if is_south { ["Crane"] } else { ["Crane", "Kites", "Mast"] }
  })
}

test "a new route that races a cancellation never brings the flight back" {
  with_briefed_flight(crane_kites_and_mast, (Crew { ann, .. }, flight) => {
    statuses = simulate(only: [], () => tasks.map_index(2, i => {
      if i == 0 { return send_route(ann, flight, past_the_mast).status() }
      ann.delete("/flights/{flight}").status()
    }))

    expect statuses[0] is 200 | 404 and statuses[1] == 204 and flight_ids(ann) == []
  })
}

test "of a launch and a new route that reopens an entry, at once, just one is done" {
  set_time_limit(120s)
  with_few_or_many_notices((Crew { ann, cy, .. }) => {
    _ = post_notice(cy, tower_crane)
    flight = briefed_flight(ann)
    earlier = briefing_of(ann, flight)
    set_clock(at("09:50:00"))
    outcomes = simulate(only: [], () => tasks.map_index(2, i => {
      outcome(if i == 0 { launch(ann, flight) } else { send_route(ann, flight, at_height(1_550)) })
    }))

    if status_of(ann, flight) == "airborne" {
      expect outcomes == ["201", "wrong_status"]
      for shown in [record_of(ann, flight), briefing_of(ann, flight)] {
        expect shown.json_at("entries") == earlier.json_at("entries")
      }
    } else {
      expect outcomes == ["not_briefed", "200"] and record_of(ann, flight).status() == 404
    }
  })
}

test "a launch that races a change to the notices is recorded as they were, or is refused" {
  set_time_limit(120s)
  is_amendment = each(true, false)
  with_few_or_many_notices((Crew { ann, cy, .. }) => {
    crane = post_notice(cy, tower_crane).text_at("id")
    flight = briefed_flight(ann)
    told = briefing_of(ann, flight)
    set_clock(at("09:50:00"))
    taller = Hazard { ..tower_crane, title: "Taller crane" }
    replies = simulate(only: [], () => tasks.map_index(2, i => {
      if i == 0 { return launch(ann, flight) }
      if is_amendment { amend_notice(cy, crane, 1, taller) } else { post_notice(cy, taller) }
    }))

    expect open_titles(briefing_of(ann, flight)) == ["Taller crane"]
    if replies[0].status() == 201 {
      expect record_of(ann, flight).json_at("entries") == told.json_at("entries")
      expect status_of(ann, flight) == "airborne"
      expect time_at(replies[0], "launched_at") <= time_at(replies[1], "revised_at")
    } else {
      expect outcome(replies[0]) == "not_briefed"
      expect status_of(ann, flight) == "planned" and record_of(ann, flight).status() == 404
    }
  })
}

test "of two launches and a delay at once, one launch is made, at the times in its record" {
  set_time_limit(120s)
  with_few_or_many_notices((Crew { ann, cy, .. }) => {
    _ = post_notice(cy, tower_crane)
    flight = briefed_flight(ann)
    set_clock(at("09:50:00"))
    outcomes = simulate(only: [], () => tasks.map_index(3, i => {
      outcome(if i < 2 { launch(ann, flight) } else { delay(ann, flight, at("10:02:00")) })
    }))

    expect outcomes[..2].sorted() == ["201", "wrong_status"]
    expect ["200", "wrong_status"].has(outcomes[2])
    flown = json.encode(clinic_route(if outcomes[2] == "200" { "10:02:00" } else { "10:00:00" }))
    record = record_of(ann, flight)
    expect record.json_at("waypoints") == flown
    expect ann.get("/flights/{flight}").json_at("waypoints") == flown
    expect record.json_at("entries") == briefing_of(ann, flight).json_at("entries")
  })
}

test "of a launch and a cancellation or its operator's leaving, at once, just one is done" {
  set_time_limit(120s)
  is_leaving = each(true, false)
  with_few_or_many_notices((Crew { ann, cy, .. }) => {
    flight = briefed_flight(ann)
    set_clock(at("09:45:00"))
    outcomes = simulate(only: [], () => tasks.map_index(2, i => {
      if i == 0 { return outcome(launch(ann, flight)) }
      outcome(if is_leaving { ann.delete("/me") } else { ann.delete("/flights/{flight}") })
    }))

    if record_of(cy, flight).status() == 200 {
      expect outcomes == ["201", if is_leaving { "flight_airborne" } else { "wrong_status" }]
    } else {
      // An operator who has left has no token, and soon has no flight.
      expect outcomes[1] == "204"
        and (outcomes[0] == "404" or (is_leaving and outcomes[0] == "401"))
    }
  })
}
