// Reading a briefing, and acknowledging its entries.
import json
import server/scenarios { wait }
import ../notice { Hazard }
import ../samples { at, eastward, hazard, waypoint }
import ../main { with_server }
import ./replies { open_titles, titles }
import ./requests {
  acknowledge_all, acknowledge_entry, amend_notice, briefing_of, delay, file_flight, log_in,
  post_notice, sign_up,
}

with scenarios

test "a briefing has each conflict once, in the order of encounter, with where it's entered and left" {
  with_server(() => {
    (chief, ann) = (log_in("chief"), sign_up("ann"))
    _ = post_notice(chief, hazard("Kites", 6, 8))
    _ = post_notice(chief, hazard("Far away", 11, 12))
    there_and_back = eastward() + [waypoint("10:20:00", 0, 0, 100)]
    flight = file_flight(ann, "Blood", there_and_back).text_at("id")
    _ = post_notice(chief, hazard("Crane", 2, 4))
    _ = post_notice(chief, hazard("Met with the crane", 2, 3))

    briefing = briefing_of(ann, flight)
    expect titles(briefing) == ["Crane", "Met with the crane", "Kites"]
    expect briefing.int_at("entries.0.passages.size") == 2
    for (path, expected) in [
      ("0.enter", waypoint("10:02:00", 2, 0, 100)),
      ("0.leave", waypoint("10:04:00", 4, 0, 100)),
      ("1.enter", waypoint("10:16:00", 4, 0, 100)),
      ("1.leave", waypoint("10:18:00", 2, 0, 100)),
    ] {
      expect briefing.json_at("entries.0.passages.{path}") == json.encode(expected)
    }

    expect briefing_of(chief, flight).body == briefing.body
    expect briefing_of(sign_up("bo"), flight).status() == 404
  })
}

test "a flight is briefed once its own operator has acknowledged every conflict" {
  with_server(() => {
    (chief, ann) = (log_in("chief"), sign_up("ann"))
    _ = post_notice(chief, hazard("Crane", 2, 4))
    _ = post_notice(chief, hazard("Kites", 6, 8))
    flight = file_flight(ann, "Blood", eastward()).text_at("id")
    briefing = briefing_of(ann, flight)
    expect acknowledge_entry(chief, briefing, 0).status() == 403
    expect acknowledge_entry(sign_up("bo"), briefing, 0).status() == 404
    expect open_titles(briefing_of(ann, flight)) == ["Crane", "Kites"]

    expect acknowledge_entry(ann, briefing, 1).status() == 204
    expect open_titles(briefing_of(ann, flight)) == ["Crane"]
    expect chief.get("/flights").json_at("flights.0.briefed") == "false"

    expect acknowledge_entry(ann, briefing, 0).status() == 204
    done = briefing_of(ann, flight)
    expect open_titles(done) == []
    expect chief.get("/flights").json_at("flights.0.briefed") == "true"

    // Doing it again changes nothing, and it says nothing for another flight on the same route.
    wait(1h)
    acknowledge_all(ann, flight)
    expect briefing_of(ann, flight).body == done.body
    second = file_flight(ann, "Serum", eastward()).text_at("id")
    expect open_titles(briefing_of(ann, second)) == ["Crane", "Kites"]
  })
}

test "a new or amended notice opens its own entry, and no other" {
  with_server(() => {
    (chief, ann) = (log_in("chief"), sign_up("ann"))
    _ = post_notice(chief, hazard("Crane", 2, 4))
    kites = post_notice(chief, hazard("Kites", 6, 8)).text_at("id")
    flight = file_flight(ann, "Blood", eastward()).text_at("id")
    acknowledge_all(ann, flight)
    earlier = briefing_of(ann, flight)

    _ = amend_notice(chief, kites, 1, hazard("Kites", 6, 8))
    _ = post_notice(chief, hazard("Far away", 11, 12))
    expect open_titles(briefing_of(ann, flight)) == []

    _ = amend_notice(chief, kites, 1, Hazard { ..hazard("Kites", 6, 8), details: "Steel lines" })
    expect acknowledge_entry(ann, earlier, 1).text_at("error") == "stale_revision"
    expect open_titles(briefing_of(ann, flight)) == ["Kites"]

    _ = amend_notice(chief, kites, 2, hazard("Kites", 16, 18))
    expect acknowledge_entry(ann, earlier, 1).text_at("error") == "no_conflict"
    expect open_titles(briefing_of(ann, flight)) == []

    // It's back as it first was, but the operator may have seen it go.
    _ = amend_notice(chief, kites, 3, hazard("Kites", 6, 8))
    _ = post_notice(chief, hazard("Mast", 1, 2))
    expect open_titles(briefing_of(ann, flight)) == ["Mast", "Kites"]

    _ = chief.delete("/notices/{kites}")
    expect acknowledge_entry(ann, earlier, 1).status() == 404
    expect open_titles(briefing_of(ann, flight)) == ["Mast"]
  })
}

test "more notices than fit on a page all count, and are listed oldest first if they tie" {
  with_server(() => {
    (chief, ann) = (log_in("chief"), sign_up("ann"))
    posted = List.filled_by(201, i => "Crane {i}")
    for title in posted { _ = post_notice(chief, hazard(title, 2, 4)) }
    flight = file_flight(ann, "Blood", eastward()).text_at("id")
    briefing = briefing_of(ann, flight)
    expect titles(briefing) == posted

    for i in 0..200 { expect acknowledge_entry(ann, briefing, i).status() == 204 }
    expect delay(ann, flight, at("10:05:00")).status() == 200
    expect open_titles(briefing_of(ann, flight)) == ["Crane 200"]
    for member in [ann, chief] {
      expect member.get("/flights").json_at("flights.0.briefed") == "false"
    }
  })
}
