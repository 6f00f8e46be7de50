// Filing, reading, listing and canceling flights.
import json
import server/scenarios
import ../notice { Hazard }
import ../samples { at, eastward, waypoint }
import ../main { with_server }
import ./clinic { clinic_route, tower_crane }
import ./crew { Crew, airborne_flight, with_crew }
import ./requests {
  amend_notice, briefing_of, delay, file_flight, flight_ids, land, log_in, post_notice, sign_up,
}

with scenarios

test "a flight is seen by its operator and by officers, and only its operator cancels it" {
  with_server(() => {
    (chief, ann, bo) = (log_in("chief"), sign_up("ann"), sign_up("bo"))
    path = "/flights/{file_flight(ann, "Blood", eastward()).text_at("id")}"
    expect ann.get(path).json_at("waypoints") == json.encode(eastward())
    expect [chief, ann, bo].map(member => member.get(path).status()) == [200, 200, 404]
    expect [chief, ann, bo].map(member => member.get("/flights").int_at("flights.size"))
      == [1, 1, 0]
    expect chief.get("/flights").text_at("flights.0.operator") == "ann"
    expect [chief, bo, ann].map(member => member.delete(path).status()) == [403, 404, 204]
    expect ann.get(path).status() == 404
  })
}

test "a new flight is shown as planned, wherever it's read or listed" {
  with_server(() => {
    ann = sign_up("ann")
    filed = file_flight(ann, "Blood", eastward())
    id = filed.text_at("id")
    shown = [filed, ann.get("/flights/{id}"), briefing_of(ann, id), delay(ann, id, at("10:05:00"))]
    expect shown.all(reply => reply.text_at("status") == "planned")
    expect ann.get("/flights").text_at("flights.0.status") == "planned"
  })
}

test "a route needs two waypoints, in order of time, on one side of the 180th meridian" {
  with_server(() => {
    ann = sign_up("ann")
    first = waypoint("10:00:00", 17_999, 0, 100)
    expect file_flight(ann, "Blood", [first]).text_at("field") == "waypoints"
    for second in [
      waypoint("10:00:00", 17_998, 0, 100),
      waypoint("09:59:59", 17_998, 0, 100),
      waypoint("10:10:00", -17_999, 0, 100),
    ] {
      expect file_flight(ann, "Blood", [first, second]).text_at("field") == "waypoints"
    }
  })
}

test "flights are found by their status, by whether they're briefed, or by both" {
  with_crew((Crew { ann, bo, cy, .. }) => {
    crane = post_notice(cy, tower_crane).text_at("id")
    (landed, anns) = (airborne_flight(ann), airborne_flight(ann))
    expect land(ann, landed).status() == 204
    bos = file_flight(bo, "Serum", clinic_route("12:00:00")).text_at("id")
    expect flight_ids(cy, "briefed=true") == [anns]

    _ = amend_notice(cy, crane, 1, Hazard { ..tower_crane, title: "Taller crane" })
    for limit in [1, 50] {
      expect flight_ids(cy, "limit={limit}&status=airborne&briefed=false") == [anns]
      expect flight_ids(cy, "limit={limit}&briefed=false") == [bos, anns]
      expect flight_ids(cy, "limit={limit}&briefed=true") == []
      expect flight_ids(cy, "limit={limit}&status=landed") == [landed]
      expect flight_ids(cy, "limit={limit}&status=landed&briefed=false") == []
      expect flight_ids(bo, "limit={limit}&status=airborne") == []
    }
  })
}

test "a filter with any other value is refused" {
  with_server(() => {
    chief = log_in("chief")
    for field in ["status", "briefed"] {
      for value in ["flown", "Planned", "", "null", "1", "0", "yes", "on", "TRUE"] {
        expect chief.get("/flights?{field}={value}").status() == 400
      }
    }
  })
}
