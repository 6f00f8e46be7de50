// Launching and landing.
import json
import server/scenarios { becomes_true }
import ../samples { at }
import ./clinic { clinic_route, late_kites, tower_crane }
import ./crew { Crew, airborne_flight, briefed_flight, set_clock, with_crew }
import ./replies { is_passed, outcome, titles }
import ./requests {
  acknowledge_all, briefing_of, delay, file_flight, land, launch, launch_ids, leave, post_notice,
  record_of, status_of,
}

with scenarios

test "its operator launches a flight once, when it's due and briefed" {
  with_crew((Crew { ann, bo, cy, .. }) => {
    _ = post_notice(cy, tower_crane)
    flight = file_flight(ann, "Blood", clinic_route("10:00:00")).text_at("id")
    set_clock(at("09:44:59"))
    expect outcome(launch(ann, flight)) == "not_due"
    set_clock(at("09:45:00"))
    expect outcome(launch(ann, flight)) == "not_briefed"
    expect outcome(land(ann, flight)) == "wrong_status"
    acknowledge_all(ann, flight)
    expect [bo, cy].map(member => launch(member, flight).status()) == [404, 403]
    expect status_of(ann, flight) == "planned" and launch_ids(cy) == []

    set_clock(at("09:50:00"))
    keyed = ann.with_header("idempotency-key", "go")
    launched = launch(keyed, flight)
    expect launched.status() == 201
    expect launched.json_at("launched_at") == json.encode(at("09:50:00"))
    expect status_of(ann, flight) == "airborne"

    set_clock(at("10:30:00"))
    repeated = launch(keyed, flight)
    expect repeated.status() == 201 and repeated.body == launched.body
    expect outcome(launch(ann, flight)) == "wrong_status"
    expect launch_ids(cy) == [flight]

    record = record_of(ann, flight)
    expect record.header("content-type") == "application/json"
    expect ["flight_id", "label", "operator"].map(field => record.text_at(field))
      == [flight, "Blood", "ann"]
    expect record.json_at("departure") == json.encode(at("10:00:00"))
    expect record.json_at("launched_at") == launched.json_at("launched_at")
    expect record.json_at("waypoints") == json.encode(clinic_route("10:00:00"))
    expect record.json_at("entries") == briefing_of(ann, flight).json_at("entries")
    expect titles(record) == ["Crane"] and record.int_at("entries.0.notice.revision") == 1
    expect is_passed(record, 0, "10:00:12", "10:00:24")
    expect record_of(cy, flight).body == record.body and record_of(bo, flight).status() == 404
  })
}

test "a flight launches up to its departure, and a late one has to move it and be briefed again" {
  with_crew((Crew { ann, cy, .. }) => {
    for posted in [late_kites, tower_crane] { _ = post_notice(cy, posted) }
    (first, second) = (briefed_flight(ann), briefed_flight(ann))
    first_acknowledged = briefing_of(ann, second).json_at("entries.0.acknowledged_at")
    set_clock(at("10:00:00"))
    expect launch(ann, first).status() == 201
    set_clock(at("10:00:01"))
    expect outcome(launch(ann, second)) == "not_due"

    expect delay(ann, second, at("10:20:00")).status() == 200
    set_clock(at("10:06:00"))
    expect outcome(launch(ann, second)) == "not_briefed"
    expect record_of(ann, second).status() == 404
    acknowledge_all(ann, second)
    expect launch(ann, second).status() == 201

    record = record_of(ann, second)
    expect titles(record) == ["Crane", "Kites"]
    expect is_passed(record, 0, "10:20:12", "10:20:24")
      and is_passed(record, 1, "10:20:36", "10:20:48")
    expect record.json_at("entries.0.acknowledged_at") == first_acknowledged
    expect launch_ids(ann) == [second, first]
  })
}

test "an airborne flight can't be delayed or canceled" {
  with_crew((Crew { ann, bo, cy, .. }) => {
    flight = airborne_flight(ann)
    for (member, refusal) in [(ann, "wrong_status"), (bo, "404"), (cy, "403")] {
      expect outcome(delay(member, flight, at("10:05:00"))) == refusal
      expect outcome(member.delete("/flights/{flight}")) == refusal
    }
  })
}

test "an operator can't leave until their flight has landed" {
  with_crew((Crew { ann, bo, .. }) => {
    flight = airborne_flight(ann)
    _ = briefed_flight(ann)
    expect outcome(leave(ann, "ann")) == "flight_airborne"
    expect leave(bo, "bo").status() == 204
    expect land(ann, flight).status() == 204 and leave(ann, "ann").status() == 204
  })
}

test "on a full disk a launch gets 507 and stays planned, and works once there's room" {
  with_crew((Crew { ann, cy, .. }) => {
    _ = post_notice(cy, tower_crane)
    flight = briefed_flight(ann)
    set_clock(at("09:50:00"))
    scenarios.set_disk_fault(:full)
    expect launch(ann, flight).status() == 507
    expect status_of(ann, flight) == "planned" and record_of(ann, flight).status() == 404

    scenarios.set_disk_fault(:ok)
    expect ann.post("/flights/{flight}/launch", " ".repeat(200_000)).status() == 413
    expect becomes_true(1m, () => launch(ann, flight).status() == 201)
    expect titles(record_of(ann, flight)) == ["Crane"]
  })
}
