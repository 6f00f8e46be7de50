// Moving a flight's departure.
import json
import server/scenarios
import ../notice { Hazard }
import ../samples { at, eastward, hazard, morning_kites, period, waypoint }
import ../main { with_server }
import ./replies { open_titles, titles }
import ./requests {
  acknowledge_all, acknowledge_entry, briefing_of, delay, file_flight, log_in, post_notice, sign_up,
}

with scenarios

test "a delay reopens only the entries whose stretch of the route changed" {
  with_server(() => {
    (chief, ann) = (log_in("chief"), sign_up("ann"))
    _ = post_notice(chief, hazard("Crane", 2, 4))
    _ = post_notice(chief, morning_kites)
    _ = post_notice(chief, Hazard {
      ..hazard("Closed", 0, 1),
      active: [period("11:00:00", "12:00:00")],
    })

    flight = file_flight(ann, "Blood", eastward()).text_at("id")
    acknowledge_all(ann, flight)
    on_time = briefing_of(ann, flight)
    expect delay(chief, flight, at("10:22:00")).status() == 403

    // It leaves the kites just as they come down, so only the clock has moved.
    expect delay(ann, flight, at("10:22:00")).status() == 200
    delayed = briefing_of(ann, flight)
    expect titles(delayed) == ["Crane", "Kites"] and open_titles(delayed) == []
    expect delayed.json_at("entries.0.passages.0.enter")
      == json.encode(waypoint("10:24:00", 2, 0, 100))

    // Now they come down while it's half way across.
    _ = delay(ann, flight, at("10:23:00"))
    expect acknowledge_entry(ann, on_time, 1).text_at("error") == "stale_revision"
    expect acknowledge_entry(ann, on_time, 0).status() == 204
    expect open_titles(briefing_of(ann, flight)) == ["Kites"]

    _ = delay(ann, flight, at("11:00:00"))
    expect titles(briefing_of(ann, flight)) == ["Closed", "Crane"]
    expect open_titles(briefing_of(ann, flight)) == ["Closed"]
  })
}

test "an entry that one delay removes and another brings back is open" {
  with_server(() => {
    (chief, ann) = (log_in("chief"), sign_up("ann"))
    _ = post_notice(chief, hazard("Crane", 2, 4))
    _ = post_notice(chief, morning_kites)
    flight = file_flight(ann, "Blood", eastward()).text_at("id")
    acknowledge_all(ann, flight)
    _ = delay(ann, flight, at("12:00:00"))
    _ = delay(ann, flight, at("10:00:00"))
    expect open_titles(briefing_of(ann, flight)) == ["Kites"]
  })
}
