// The records of launches.
import json
import server/scenarios { becomes_true, day, power_loss, start, wait }
import ../notice { Hazard }
import ../samples { at }
import ./clinic { tower_crane }
import ./crew { Crew, airborne_flight, briefed_flight, set_clock, with_crew }
import ./replies { open_titles, outcome }
import ./requests {
  acknowledge_all, acknowledge_entry, amend_notice, briefing_of, delay, land, launch, launch_ids,
  post_notice, record_of, sign_up, status_of,
}

with scenarios

test "a record has all of the briefing's entries, however many there are" {
  count = each(0, 200, 201)
  with_crew((Crew { ann, cy, .. }) => {
    for _ in 0..count { _ = post_notice(cy, tower_crane) }
    flight = airborne_flight(ann)
    record = record_of(ann, flight)
    expect record.int_at("entries.size") == count
    expect record.json_at("entries") == briefing_of(ann, flight).json_at("entries")
  })
}

test "a record stays as it was while the flight is briefed again, lands and is deleted" {
  with_crew((Crew { ann, bo, cy, .. }) => {
    crane = post_notice(cy, tower_crane).text_at("id")
    flight = airborne_flight(ann)
    record = record_of(ann, flight)

    _ = amend_notice(cy, crane, 1, Hazard { ..tower_crane, title: "Taller crane" })
    expect open_titles(briefing_of(ann, flight)) == ["Taller crane"]
    acknowledge_all(ann, flight)
    expect open_titles(briefing_of(ann, flight)) == []
    expect record_of(ann, flight).body == record.body

    set_clock(at("11:00:00"))
    wait(1m)
    expect status_of(ann, flight) == "airborne"
    expect [bo, cy].map(member => land(member, flight).status()) == [404, 403]
    keyed = ann.with_header("idempotency-key", "down")
    for _ in 0..2 { expect land(keyed, flight).status() == 204 }

    _ = amend_notice(cy, crane, 2, tower_crane)
    briefing = briefing_of(ann, flight)
    expect open_titles(briefing) == ["Crane"]
    for refused in [
      land(ann, flight),
      launch(ann, flight),
      delay(ann, flight, at("12:00:00")),
      acknowledge_entry(ann, briefing, 0),
    ] {
      expect outcome(refused) == "wrong_status"
    }

    page = ann.get("/flights")
    expect page.text_at("flights.0.status") == "landed"
      and page.json_at("flights.0.briefed") == "null"

    expect cy.delete("/notices/{crane}").status() == 204
    expect ann.delete("/flights/{flight}").status() == 204
    scenarios.kill()
    start([])
    expect [ann, cy].all(member => record_of(member, flight).body == record.body)
    expect record_of(bo, flight).status() == 404 and launch_ids(bo) == []
  })
}

test "launches are listed latest first, a page at a time, even if the clock goes back" {
  with_crew((Crew { ann, bo, cy, .. }) => {
    operators = [ann, bo, ann, ann]
    flights = operators.map(operator => briefed_flight(operator))
    for (which, clock) in [(2, "09:50:00"), (0, "09:50:00"), (1, "09:55:00"), (3, "09:46:00")] {
      set_clock(at(clock))
      expect launch(operators[which], flights[which]).status() == 201
    }

    for query in ["", "limit=1", "limit=3"] {
      expect launch_ids(cy, query) == [flights[3], flights[1], flights[0], flights[2]]
      expect launch_ids(ann, query) == [flights[3], flights[0], flights[2]]
    }

    expect cy.get("/launches?limit=3").int_at("launches.size") == 3
    expect cy.get("/launches?limit=201").status() == 400
    summary = json.object()
      .put("flight_id", flights[1])
      .put("label", "Blood")
      .put("operator", "bo")
      .put("departure", at("10:00:00"))
      .put("launched_at", at("09:55:00"))
    expect bo.get("/launches").json_at("launches") == "[{summary.finish()}]"
  })
}

test "a record outlasts its operator's account, and isn't inherited with their name" {
  with_crew((Crew { chief, ann, cy, .. }) => {
    flight = airborne_flight(ann)
    record = record_of(ann, flight)
    expect chief.delete("/members/ann").status() == 204
    expect becomes_true(1m, () => cy.get("/flights/{flight}").status() == 404)
    expect record_of(cy, flight).body == record.body and record.text_at("operator") == "ann"

    new_ann = sign_up("ann")
    expect record_of(new_ann, flight).status() == 404 and launch_ids(new_ann) == []
    expect [cy, chief, chief].map(member => member.delete("/launches/{flight}").status())
      == [403, 204, 404]
  })
}

test "only a chief deletes a record, which leaves its flight and other records as they are" {
  with_crew((Crew { chief, ann, bo, cy }) => {
    _ = post_notice(cy, tower_crane)
    (flight, other) = (airborne_flight(ann), airborne_flight(ann))
    (briefing, kept) = (briefing_of(ann, flight), record_of(ann, other))
    for member in [ann, bo, cy] {
      for id in [flight, "unknown"] { expect member.delete("/launches/{id}").status() == 403 }
    }

    keyed = chief.with_header("idempotency-key", "gone")
    for _ in 0..2 { expect keyed.delete("/launches/{flight}").status() == 204 }
    expect record_of(ann, flight).status() == 404 and launch_ids(cy) == [other]
    expect briefing_of(ann, flight).body == briefing.body
      and record_of(ann, other).body == kept.body
    expect outcome(launch(ann, flight)) == "wrong_status"
  })
}

test "all of a large record's entries are deleted, even if the service restarts" {
  set_time_limit(120s)
  with_crew((Crew { chief, ann, cy, .. }) => {
    wordy = Hazard { ..tower_crane, details: "Lit at night. ".repeat(280) }
    notices = List.filled_by(600, _ => post_notice(cy, wordy).text_at("id"))
    flight = airborne_flight(ann)
    for id in notices { expect cy.delete("/notices/{id}").status() == 204 }

    // The store erases what's deleted within a day, so then only the record has those words.
    wait(2 * day)
    expect scenarios.count_files_containing("Lit at night") > 0
    expect chief.delete("/launches/{flight}").status() == 204
    power_loss()
    start([])
    expect record_of(ann, flight).status() == 404
    wait(2 * day)
    expect scenarios.count_files_containing("Lit at night") == 0
  })
}
