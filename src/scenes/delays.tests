// Moving a flight's departure.
import json
import time
import server/scenarios
import ../notice { Hazard }
import ../samples { at, eastward, hazard, morning_kites, period, waypoint }
import ../main { with_server }
import ./clinic { tower_crane }
import ./crew { Crew, with_briefed_flight }
import ./replies { open_titles, outcome, titles }
import ./requests {
  acknowledge_all, acknowledge_entry, briefing_of, delay, file_flight, land, launch, log_in,
  post_notice, sign_up,
}

with scenarios

test "a delay reopens only the entries whose stretch of the route changed" {
  with_server(() => {
    (chief, ann) = (log_in("chief"), sign_up("ann"))
    _ = post_notice(chief, hazard("Crane", 2, 4))
    _ = post_notice(chief, morning_kites)
    _ = post_notice(chief, Hazard {
      ..hazard("Closed", 0, 1),
      active: [period("11:00:00", "12:00:00")],
    })

    flight = file_flight(ann, "Blood", eastward()).text_at("id")
    acknowledge_all(ann, flight)
    on_time = briefing_of(ann, flight)
    expect delay(chief, flight, at("10:22:00")).status() == 403

    // It leaves the kites just as they come down, so only the clock has moved.
    expect delay(ann, flight, at("10:22:00")).status() == 200
    delayed = briefing_of(ann, flight)
    expect titles(delayed) == ["Crane", "Kites"] and open_titles(delayed) == []
    expect delayed.json_at("entries.0.passages.0.enter")
      == json.encode(waypoint("10:24:00", 2, 0, 100))

    // Now they come down while it's half way across.
    _ = delay(ann, flight, at("10:23:00"))
    expect acknowledge_entry(ann, on_time, 1).text_at("error") == "stale_revision"
    expect acknowledge_entry(ann, on_time, 0).status() == 204
    expect open_titles(briefing_of(ann, flight)) == ["Kites"]

    _ = delay(ann, flight, at("11:00:00"))
    expect titles(briefing_of(ann, flight)) == ["Closed", "Crane"]
    expect open_titles(briefing_of(ann, flight)) == ["Closed"]
  })
}

test "an entry that one delay removes and another brings back is open" {
  with_server(() => {
    (chief, ann) = (log_in("chief"), sign_up("ann"))
    _ = post_notice(chief, hazard("Crane", 2, 4))
    _ = post_notice(chief, morning_kites)
    flight = file_flight(ann, "Blood", eastward()).text_at("id")
    acknowledge_all(ann, flight)
    _ = delay(ann, flight, at("12:00:00"))
    _ = delay(ann, flight, at("10:00:00"))
    expect open_titles(briefing_of(ann, flight)) == ["Kites"]
  })
}

test "a delay looks for its flight and checks its years before it's repeated or refused" {
  with_briefed_flight([tower_crane], (Crew { ann, bo, cy, .. }, flight) => {
    (keyed, due) = (ann.with_header("idempotency-key", "sooner"), at("09:10:00"))
    first = delay(keyed, flight, due)
    expect first.text_at("status") == "planned" and launch(ann, flight).status() == 201
    repeated = delay(keyed, flight, due)
    expect repeated.status() == 200 and repeated.body == first.body

    expect [ann, cy, bo].map(member => outcome(delay(member, flight, due)))
      == ["wrong_status", "403", "404"]
    too_late = time.parse("9999-12-31T23:59:30Z") else panic("that's a time")
    expect [ann, cy, bo].map(member => delay(member, flight, too_late).status()) == [400, 400, 404]

    expect land(ann, flight).status() == 204 and ann.delete("/flights/{flight}").status() == 204
    expect delay(keyed, flight, due).status() == 404
  })
}
