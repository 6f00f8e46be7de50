// Giving a flight a new route. allowance.tests has the routes that differ only a little.
import json
import server/scenarios { start }
import ../route { Waypoint }
import ../samples { at }
import ./clinic {
  at_height, clinic_route, crane_kites_and_mast, over, past_the_mast, turning_south,
}
import ./crew { Crew, briefed_flight, set_clock, with_briefed_flight }
import ./replies { is_passed, open_titles, outcome, titles }
import ./requests {
  acknowledge_all, acknowledge_entry, as_read, briefing_of, delay, file_flight, flight_ids, land,
  launch, record_of, send_route,
}

with scenarios

test "a longer route keeps the entries that it had and opens the new one, and is what's launched" {
  with_briefed_flight(crane_kites_and_mast, (Crew { ann, .. }, flight) => {
    earlier = briefing_of(ann, flight)
    reply = send_route(ann, flight, past_the_mast)
    expect reply.status() == 200 and reply.body == ann.get("/flights/{flight}").body
    expect reply.text_at("id") == flight and reply.text_at("label") == "Blood"
    expect reply.json_at("waypoints") == json.encode(past_the_mast)

    later = briefing_of(ann, flight)
    expect titles(later) == ["Crane", "Kites", "Mast"] and open_titles(later) == ["Mast"]
    for i in 0..2 {
      expect later.json_at("entries.{i}") == earlier.json_at("entries.{i}")
    }

    expect is_passed(later, 2, "10:01:12", "10:01:24")
    page = ann.get("/flights")
    expect page.json_at("flights.0.arrival") == json.encode(at("10:02:00"))
    expect page.json_at("flights.0.briefed") == "false"

    scenarios.kill()
    start([])
    expect as_read(ann, flight) == (reply.body, later.body)
    expect ann.get("/flights").body == page.body

    expect acknowledge_entry(ann, later, 2).status() == 204
    set_clock(at("09:50:00"))
    expect launch(ann, flight).status() == 201
    record = record_of(ann, flight)
    expect record.json_at("waypoints") == json.encode(past_the_mast)
    expect titles(record) == ["Crane", "Kites", "Mast"]
  })
}

test "an entry that one route avoids and another brings back is open" {
  with_briefed_flight(crane_kites_and_mast, (Crew { ann, .. }, flight) => {
    crane = briefing_of(ann, flight).json_at("entries.0")
    expect send_route(ann, flight, turning_south).status() == 200
    south = briefing_of(ann, flight)
    expect south.json_at("entries") == "[{crane}]" and open_titles(south) == []

    expect send_route(ann, flight, clinic_route("10:00:00")).status() == 200
    back = briefing_of(ann, flight)
    expect back.json_at("entries.0") == crane and open_titles(back) == ["Kites"]
  })
}

test "the same route changes nothing, and one that only moves the clock reopens nothing" {
  with_briefed_flight(crane_kites_and_mast, (Crew { ann, .. }, flight) => {
    earlier = as_read(ann, flight)
    same = send_route(ann, flight, clinic_route("10:00:00"))
    expect same.status() == 200 and same.body == earlier.0 and as_read(ann, flight) == earlier

    for (departure, enter, leave) in [
      ("10:20:00", "10:20:12", "10:20:24"),
      ("09:30:00", "09:30:12", "09:30:24"),
    ] {
      expect send_route(ann, flight, clinic_route(departure)).status() == 200
      moved = briefing_of(ann, flight)
      expect moved.json_at("departure") == json.encode(at(departure))
      expect is_passed(moved, 0, enter, leave) and open_titles(moved) == []
    }
  })
}

test "an entry that's met later after the departure is open" {
  with_briefed_flight(crane_kites_and_mast, (Crew { ann, .. }, flight) => {
    hovering = [over("10:00:00", 30.06), over("10:01:00", 30.06), over("10:02:00", 30.07)]
    expect send_route(ann, flight, hovering).status() == 200
    later = briefing_of(ann, flight)
    expect open_titles(later) == ["Crane", "Kites"]
    expect is_passed(later, 0, "10:01:12", "10:01:24")
      and is_passed(later, 1, "10:01:36", "10:01:48")
    acknowledge_all(ann, flight)
    expect open_titles(briefing_of(ann, flight)) == []
  })
}

test "an entry that's met at the same times in another place is open, and has to be read again" {
  with_briefed_flight(crane_kites_and_mast, (Crew { ann, .. }, flight) => {
    earlier = briefing_of(ann, flight)
    expect send_route(ann, flight, at_height(1_550)).status() == 200
    expect outcome(acknowledge_entry(ann, earlier, 0)) == "stale_revision"
    later = briefing_of(ann, flight)
    expect is_passed(later, 0, "10:00:12", "10:00:24") and open_titles(later) == ["Crane", "Kites"]

    acknowledge_all(ann, flight)
    expect delay(ann, flight, at("09:10:00")).status() == 200
    expect launch(ann, flight).status() == 201
  })
}

test "a bad route is refused as it is when filed, and no refusal changes anything" {
  with_briefed_flight(crane_kites_and_mast, (Crew { ann, bo, cy, .. }, flight) => {
    (earlier, first) = (as_read(ann, flight), over("10:00:00", 30.06))
    too_long = List.filled_by(201, i => Waypoint { ..first, at: first.at + i * 1s })
    var pairs = [[first], too_long, [first, over("10:00:00", 30.07)]].map(
      bad => (send_route(ann, flight, bad), file_flight(ann, "Serum", bad))
    )
    pairs.push(
      (ann.put("/flights/{flight}/waypoints", "\{}"), ann.post("/flights", `{"label":"Serum"}`))
    )

    for (sent, filed) in pairs {
      expect sent.status() == 400 and filed.status() == 400
      for field in ["error", "field", "message"] {
        expect sent.text_at(field) == filed.text_at(field)
      }
    }

    for good in [past_the_mast, clinic_route("10:00:00")] {
      expect [bo, cy].map(member => send_route(member, flight, good).status()) == [404, 403]
      expect send_route(ann, "unknown", good).status() == 404
    }

    scenarios.set_disk_fault(:full)
    expect send_route(ann, flight, turning_south).status() == 507
    expect as_read(ann, flight) == earlier
  })
}

test "a launched flight takes no route but its own" {
  with_briefed_flight(crane_kites_and_mast, (Crew { ann, .. }, flight) => {
    set_clock(at("09:50:00"))
    expect launch(ann, flight).status() == 201
    if each(true, false) { expect land(ann, flight).status() == 204 }
    earlier = as_read(ann, flight)
    for other in [turning_south, clinic_route("10:05:00")] {
      expect outcome(send_route(ann, flight, other)) == "wrong_status"
    }

    same = send_route(ann, flight, clinic_route("10:00:00"))
    expect same.status() == 200 and same.body == earlier.0 and as_read(ann, flight) == earlier
  })
}

test "a repeat of a new route gets the first reply, whatever has become of the flight" {
  with_briefed_flight(crane_kites_and_mast, (Crew { ann, .. }, flight) => {
    second = briefed_flight(ann)
    (other, keyed) = (as_read(ann, second), ann.with_header("idempotency-key", "longer"))
    first = send_route(keyed, flight, past_the_mast)
    expect first.status() == 200 and send_route(ann, flight, turning_south).status() == 200
    repeated = send_route(keyed, flight, past_the_mast)
    expect repeated.status() == 200 and repeated.body == first.body
    expect ann.get("/flights/{flight}").json_at("waypoints") == json.encode(turning_south)
    expect flight_ids(ann) == [second, flight] and as_read(ann, second) == other

    set_clock(at("09:50:00"))
    expect launch(ann, flight).status() == 201
    expect send_route(keyed, flight, past_the_mast).body == first.body
    expect land(ann, flight).status() == 204 and ann.delete("/flights/{flight}").status() == 204
    expect send_route(keyed, flight, past_the_mast).body == first.body
  })
}
