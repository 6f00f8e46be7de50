// Fills the built server in every way that members can, and then has Ann log in, acknowledge new
// hazards, launch and land.
import exec
import json
import tasks
import web
import /src/notice { Band, Hazard }
import /src/route { Waypoint }
import /src/space { Position }
import ./built { Briefing, Saved, check_status, comb, zigzag }
import ./filling { try_to_send }

// A box across the route to the clinic, from this many thousandths of a degree east.
fn across_the_route(west: Int) -> Hazard {
  corners = [(west, -1_951), (west + 2, -1_951), (west + 2, -1_949), (west, -1_949)]
  Hazard {
    title: "Kites",
    outline: corners.map(((x, y)) => built.point(x, y)),
    heights: Band { floor_m: 1_500, ceiling_m: 1_620 },
    active: [built.always],
  }
}

// It leaves in 14 minutes.
fn clinic_route() -> List<Waypoint> {
  departure = Clock.now() + 14m
  List.filled_by(2, i => {
    Position { lat, lon } = built.point(30_060 + 10 * i, -1_950)
    Waypoint { at: departure + i * 1m, lat, lon, height_m: 1_600 }
  })
}

fn acknowledge_all(operator: web.Client, flight: Str) {
  for entry in operator.get_json<Briefing>("/flights/{flight}/briefing").entries {
    built.acknowledge(operator, flight, entry)
  }
}

fn briefed_flight(operator: web.Client) -> Text {
  flight = built.file_flight(operator, clinic_route())
  acknowledge_all(operator, flight)
  flight
}

// Each way in which a member can add to what's stored, and carry on until they get 507.
type Way = new_routes | large_flights | small_flights | amendments | large_notices

// What an officer has filed and posted, to make larger later.
data Spares { flights: List<Text>, notices: List<Text> }

const far_away = Hazard {
  ..comb(),
  outline: copy comb().outline[..3],
  details: "",
  active: [built.always],
}

fn fill(officer: web.Client, way: Way, spares: Spares) {
  match way {
    :large_flights => while filling.try_to_file(officer) is not none {}
    :small_flights => filling.file_small_flights(officer)
    :new_routes => {
      body = json.object().put("waypoints", zigzag()).finish()
      if spares.flights.all(
        id => try_to_send(officer, "PUT", "/flights/{id}/waypoints", body) is not none
      ) {
        panic("new routes never filled the server")
      }
    }
    :large_notices => {
      while try_to_send(officer, "POST", "/notices", json.encode(comb())) is not none {}
    }
    :amendments => {
      body = json.encode(built.amendment(1, comb()))
      if spares.notices.all(id => try_to_send(officer, "PUT", "/notices/{id}", body) is not none) {
        panic("amendments never filled the server")
      }
    }
  }
}

// Records are on disk, but the store keeps those that are read in memory. These fill its cache.
fn make_records(chief: web.Client) -> List<Text> {
  wordy = Hazard {
    ..across_the_route(30_062),
    details: "d".repeat(4_000),
    active: List.filled(400, built.always),
  }

  notices = List.filled_by(40, _ => chief.post_json<Saved>("/notices", json.encode(wordy)).id)
  flights = List.filled_by(80, _ => briefed_flight(chief))
  for id in flights { check_status(chief, "POST", "/flights/{id}/launch", 201) }
  for id in notices { check_status(chief, "DELETE", "/notices/{id}", 204) }
  flights
}

fn main() {
  var server = built.start_with_memory("256M")
  chief = built.log_in_as_chief()
  records = make_records(chief)
  server = built.restart(server, "256M")

  (ann, cy) = (built.join(chief, "ann"), built.join(chief, "cy"))
  check_status(chief, "PUT", "/officers/cy", 204)
  spares = Spares {
    flights: List.filled_by(3_000, _ => built.file_flight(cy, copy zigzag()[..2])),
    notices: List.filled_by(1_500, _ => cy.post_json<Saved>("/notices", json.encode(far_away)).id),
  }

  // A member has at most 20 sessions, so 200 new ones take ten members.
  for i in 0..10 { _ = built.join(chief, "pilot{i}") }

  built.post_notices(cy, across_the_route(30_062), 1)
  airborne = briefed_flight(ann)
  check_status(ann, "POST", "/flights/{airborne}/launch", 201)
  planned = List.filled_by(500, _ => briefed_flight(ann))
  check_status(ann, "POST", "/logout", 204)

  filling.fill(chief, "filler")
  for id in records { _ = chief.get("/launches/{id}") }
  built.post_notices(cy, across_the_route(30_066), 2)

  for way in Way.all {
    if way == :large_notices { _ = tasks.sleep(5s) }  // The store may free a little meanwhile.
    fill(cy, way, spares)
    _ = built.log_in("ann")
  }

  for i in 0..200 { _ = built.log_in("pilot{i % 10}") }
  ann_again = built.log_in("ann")
  for flight in planned + [copy airborne] { acknowledge_all(ann_again, flight) }
  check_status(ann_again, "POST", "/flights/{planned[0]}/launch", 201)

  server = built.restart(server, "256M")
  check_status(built.log_in("ann"), "POST", "/flights/{airborne}/landing", 204)
  _ = exec.stop(server, :kill, 0s)
}
