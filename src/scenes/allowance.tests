// New routes that move an entry a little, and leave it acknowledged.
import json
import server/scenarios { TestClient, start }
import ../notice { Hazard }
import ../route { Route, Waypoint }
import ../samples { at, period }
import ../space { Latitude }
import ./clinic { at_height, clinic_route, kites, over, tower_crane }
import ./crew { Crew, with_briefed_flight }
import ./replies { is_passed, open_titles, outcome, titles }
import ./requests {
  acknowledge_all, acknowledge_entry, amend_notice, briefing_of, delay, launch, post_notice,
  record_of, send_route,
}

with scenarios

fn is_briefed_on(operator: TestClient, flight: Str, waypoints: List<Waypoint>) -> Bool {
  expect send_route(operator, flight, waypoints).status() == 200
  briefing = briefing_of(operator, flight)
  expect titles(briefing) == ["Crane"]
  open_titles(briefing).is_empty()
}

test "a detour after the crane leaves it acknowledged, and its new passage is what's recorded" {
  filed = [over("10:00:00", 30.06), over("10:03:54", 30.1298426, lat: -1.9541729)]
  detour: Route = [
    over("10:00:00", 30.06),
    over("10:01:34", 30.0880564, lat: -1.9516763),
    over("10:03:20", 30.0880564, lat: -1.98),
  ]
  with_briefed_flight([tower_crane], (Crew { ann, .. }, flight) => {
    earlier = briefing_of(ann, flight)
    first_time = earlier.json_at("entries.0.acknowledged_at")
    expect is_passed(earlier, 0, "10:00:06.700781", "10:00:13.401563")
    expect is_briefed_on(ann, flight, detour)
    later = briefing_of(ann, flight)
    expect is_passed(later, 0, "10:00:06.700788", "10:00:13.401577")
    expect later.json_at("entries.0.acknowledged_at") == first_time

    scenarios.kill()
    start([])
    expect briefing_of(ann, flight).body == later.body
    expect delay(ann, flight, at("09:10:00")).status() == 200
    expect launch(ann, flight).status() == 201
    record = record_of(ann, flight)
    expect record.json_at("waypoints") == json.encode(route.leaving_at(detour, at("09:10:00")))
    expect is_passed(record, 0, "09:10:06.700788", "09:10:13.401577")
    expect record.json_at("entries.0.acknowledged_at") == first_time
  }, filed)
}

test "a waypoint that's exactly on the leg reopens nothing, however its heights are rounded" {
  first = Waypoint { ..over("10:00:00", 30.06), height_m: 1_590 }
  between = Waypoint { ..over("10:00:04", 30.0608), height_m: 1_590.25 }
  last = Waypoint { ..over("10:01:20", 30.076), height_m: 1_595 }
  with_briefed_flight(
    [tower_crane],
    (Crew { ann, .. }, flight) => { expect is_briefed_on(ann, flight, [first, between, last]) },
    filed: [first, last],
  )
}

test "small changes don't add up, and an entry that has reopened stays open" {
  with_briefed_flight([tower_crane], (Crew { ann, .. }, flight) => {
    expect is_briefed_on(ann, flight, at_height(1_600.06))
    expect is_briefed_on(ann, flight, at_height(1_600.1))
    if each(false, true) { acknowledge_all(ann, flight) }
    expect delay(ann, flight, at("11:00:00")).status() == 200
    start([])
    expect open_titles(briefing_of(ann, flight)) == []
    expect not is_briefed_on(ann, flight, at_height(1_600.11, "11:00:00"))
    expect not is_briefed_on(ann, flight, at_height(1_600, "11:00:00"))
  })
}

fn at_latitude(lat: Latitude) -> List<Waypoint> {
  [over("10:00:00", 30.06, lat), over("10:01:00", 30.07, lat)]
}

fn after_hover(length: Duration) -> List<Waypoint> {
  [over("10:00:00", 30.06)]
    + clinic_route("10:00:00").map(filed => Waypoint { ..filed, at: filed.at + length })
}

test "an entry stays acknowledged right up to the allowance, and with as many passages" {
  (waypoints, is_kept) = each(
    (at_latitude(-1.95001), true),
    (at_latitude(-1.9500101), false),
    (after_hover(100ms), true),
    (after_hover(100ms + 1us), false),
    (clinic_route("10:00:00") + [over("10:02:00", 30.06)], false),
  )
  with_briefed_flight([tower_crane], (Crew { ann, .. }, flight) => {
    expect is_briefed_on(ann, flight, waypoints) == is_kept
  })
}

test "the allowance doesn't close an entry that an amendment has reopened" {
  with_briefed_flight([tower_crane], (Crew { ann, cy, .. }, flight) => {
    if each(false, true) { expect is_briefed_on(ann, flight, at_height(1_600.02)) }
    crane = briefing_of(ann, flight).text_at("entries.0.notice.id")
    _ = amend_notice(cy, crane, 1, Hazard { ..tower_crane, details: "Lit at night" })
    expect not is_briefed_on(ann, flight, at_height(1_600.01))
  })
}

test "acknowledging an entry that's within the allowance changes nothing" {
  with_briefed_flight([tower_crane], (Crew { ann, .. }, flight) => {
    first = briefing_of(ann, flight)
    expect is_briefed_on(ann, flight, at_height(1_600.05))
    moved = briefing_of(ann, flight)
    expect outcome(acknowledge_entry(ann, first, 0)) == "stale_revision"
    expect acknowledge_entry(ann, moved, 0).status() == 204
    expect briefing_of(ann, flight).body == moved.body

    expect is_briefed_on(ann, flight, at_height(1_600))
    expect briefing_of(ann, flight).body == first.body
  })
}

test "each entry is measured from the route that it was acknowledged on, even after a restart" {
  with_briefed_flight([tower_crane], (Crew { ann, cy, .. }, flight) => {
    expect is_briefed_on(ann, flight, at_height(1_600.08))
    expect post_notice(cy, kites).status() == 201
    expect acknowledge_entry(ann, briefing_of(ann, flight), 1).status() == 204

    scenarios.kill()
    start([])
    expect send_route(ann, flight, at_height(1_600.15)).status() == 200
    expect open_titles(briefing_of(ann, flight)) == ["Crane"]
    expect send_route(ann, flight, at_height(1_600.19)).status() == 200
    expect open_titles(briefing_of(ann, flight)) == ["Crane", "Kites"]
  })
}

// They come down while the flight is over them, so the later it leaves, the sooner it's clear.
const falling_kites = Hazard { ..kites, active: [period("06:00:00", "10:00:42")] }

test "a delay gets no allowance" {
  with_briefed_flight([tower_crane, falling_kites], (Crew { ann, .. }, flight) => {
    expect delay(ann, flight, at("10:00:00.06")).status() == 200
    expect open_titles(briefing_of(ann, flight)) == ["Kites"]
  })
}

test "a new route gets the allowance even if it only moves the clock" {
  with_briefed_flight([tower_crane, falling_kites], (Crew { ann, .. }, flight) => {
    expect send_route(ann, flight, clinic_route("10:00:00.06")).status() == 200
    briefing = briefing_of(ann, flight)
    expect open_titles(briefing) == []
    expect briefing.json_at("entries.1.passages.0.leave") == json.encode(over("10:00:42", 30.06699))

    expect send_route(ann, flight, clinic_route("10:00:00.07")).status() == 200
    expect open_titles(briefing_of(ann, flight)) == ["Kites"]
  })
}
