// Writes that meet crashes, power losses and disk faults.
import json
import tasks
import server/scenarios { Reply, TestClient, power_loss, start }
import ../samples { at, eastward, hazard }
import ../main { with_server }
import ./clinic { clinic_route, crane_kites_and_mast, tower_crane, turning_south }
import ./crew {
  Crew, airborne_flight, briefed_flight, set_clock, with_briefed_flight, with_crew,
  with_few_or_many_notices,
}
import ./replies { open_titles, titles }
import ./requests {
  acknowledge_all, acknowledge_entry, amend_notice, as_read, briefing_of, delay, file_flight, land,
  launch, launch_ids, log_in, post_notice, record_of, send_route, sign_up, status_of,
}

with scenarios

// `simulate` runs this many times, each with a different crash, power loss or disk fault.
test "whatever fails, a confirmed write is kept and a retry doesn't make it twice" {
  with_server(() => {
    _ = post_notice(log_in("chief"), hazard("Crane", 2, 4))
    (chief, ann) = (log_in("chief"), sign_up("ann"))
    flight = file_flight(ann, "Blood", eastward()).text_at("id")
    seen = briefing_of(ann, flight)
    replies = simulate(() => tasks.map_index(3, i => keyed_write(chief, ann, seen, i)))

    // A call that was cut off has no status, so this matches on how it ended.
    saved = briefing_of(ann, flight)
    if replies[0].end is :status(201) { expect titles(saved).has("Kites") }
    if replies[1].end is :status(204) { expect not open_titles(saved).has("Crane") }
    if replies[2].end is :status(200) {
      expect saved.json_at("departure") == json.encode(at("10:05:00"))
    }

    expect tasks.map_index(3, i => keyed_write(chief, ann, seen, i).status()) == [201, 204, 200]
    retried = briefing_of(ann, flight)
    expect titles(retried) == ["Crane", "Kites"] and open_titles(retried) == ["Kites"]
  })
}

fn keyed_write(officer: TestClient, operator: TestClient, seen: Reply, which: Int) -> Reply {
  client =
    (if which == 0 { officer } else { operator }).with_header("idempotency-key", "key-{which}")
  match which {
    0 => post_notice(client, hazard("Kites", 6, 8))
    1 => acknowledge_entry(client, seen, 0)
    _ => delay(client, seen.text_at("flight_id"), at("10:05:00"))
  }
}

test "whatever fails, a confirmed amendment, withdrawal, filing, cancellation or dismissal is kept" {
  set_time_limit(120s)
  with_server(() => {
    (chief, ann, cy) = (log_in("chief"), sign_up("ann"), sign_up("cy"))
    expect chief.put("/officers/cy", "").status() == 204
    crane = post_notice(chief, hazard("Crane", 2, 4)).text_at("id")
    kites = post_notice(chief, hazard("Kites", 6, 8)).text_at("id")
    blood = file_flight(ann, "Blood", eastward()).text_at("id")
    spare = file_flight(ann, "Spare", eastward()).text_at("id")
    acknowledge_all(ann, blood)
    replies = simulate(() => tasks.map_index(5, i => match i {
      0 => amend_notice(chief, crane, 1, hazard("Taller crane", 2, 4))
      1 => chief.delete("/notices/{kites}")
      2 => file_flight(ann, "Serum", eastward())
      3 => ann.delete("/flights/{spare}")
      _ => chief.delete("/officers/cy")
    }))

    power_loss()
    start([])

    // Whether or not it was confirmed, the amendment is never saved without reopening its entry.
    saved = briefing_of(ann, blood)
    is_amended = titles(saved)[0] == "Taller crane"
    expect open_titles(saved) == if is_amended { ["Taller crane"] } else { [] }
    if replies[0].end is :status(200) { expect is_amended }
    if replies[1].end is :status(204) { expect titles(saved).size == 1 }
    if replies[2].end is :status(201) {
      expect ann.get("/flights/{replies[2].text_at("id")}").body == replies[2].body
    }

    if replies[3].end is :status(204) { expect ann.get("/flights/{spare}").status() == 404 }
    if replies[4].end is :status(204) {
      expect post_notice(cy, hazard("Mast", 1, 2)).status() == 403
    }
  })
}

test "whatever fails, a new route is saved with its acknowledgements, or nothing changes" {
  set_time_limit(120s)
  with_briefed_flight(crane_kites_and_mast, (Crew { ann, .. }, flight) => {
    (earlier, keyed) = (as_read(ann, flight), ann.with_header("idempotency-key", "south"))
    sent = simulate(() => send_route(keyed, flight, turning_south))
    power_loss()
    start([])

    saved = as_read(ann, flight)
    retried = send_route(keyed, flight, turning_south)
    expect retried.status() == 200 and retried.json_at("waypoints") == json.encode(turning_south)
    expect saved == as_read(ann, flight) or (saved == earlier and sent.end is not :status(200))
    expect send_route(ann, flight, clinic_route("10:00:00")).status() == 200
    expect open_titles(briefing_of(ann, flight)) == ["Kites"]
  })
}

test "whatever fails, a flight is planned with no record or airborne with a whole one" {
  set_time_limit(120s)
  with_few_or_many_notices((Crew { ann, cy, .. }) => {
    for _ in 0..2 { _ = post_notice(cy, tower_crane) }
    flight = briefed_flight(ann)
    set_clock(at("09:45:00"))
    keyed = ann.with_header("idempotency-key", "go")
    launched = simulate(() => launch(keyed, flight))
    power_loss()
    start([])

    has_record = record_of(ann, flight).status() == 200
    expect status_of(ann, flight) == if has_record { "airborne" } else { "planned" }
    if launched.end is :status(201) { expect has_record }

    set_clock(at("09:55:00"))
    retried = launch(keyed, flight)
    record = record_of(ann, flight)
    expect retried.json_at("launched_at") == record.json_at("launched_at")
    expect record.json_at("entries") == briefing_of(ann, flight).json_at("entries")
    expect launch_ids(ann) == [flight]
  })
}

test "whatever fails, a confirmed landing or deletion of a record is kept" {
  set_time_limit(120s)
  with_crew((Crew { chief, ann, cy, .. }) => {
    _ = post_notice(cy, tower_crane)
    flight = airborne_flight(ann)
    record = record_of(ann, flight)
    replies = simulate(() => tasks.map_index(2, i => {
      if i == 0 { land(ann, flight) } else { chief.delete("/launches/{flight}") }
    }))

    power_loss()
    start([])
    if replies[0].end is :status(204) { expect status_of(ann, flight) == "landed" }
    saved = record_of(ann, flight)
    if saved.status() != 404 {
      expect saved.body == record.body and replies[1].end is not :status(204)
    }
  })
}
