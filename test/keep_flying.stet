// Fills the built server, and then has Ann log in, acknowledge new hazards, launch and land.
import exec
import json
import tasks
import web
import /src/notice { Band, Hazard }
import /src/route { Waypoint }
import /src/space { Position }
import ./built { Briefing, check_status, comb }
import ./full_store

const settings: List<exec.EnvVar> = [exec.EnvVar { name: "STET_MEMORY", value: "256M" }]

// A box across the route to the clinic, from this many thousandths of a degree east.
fn across_the_route(west: Int) -> Hazard {
  corners = [(west, -1_951), (west + 2, -1_951), (west + 2, -1_949), (west, -1_949)]
  Hazard {
    title: "Kites",
    outline: corners.map(((x, y)) => built.point(x, y)),
    heights: Band { floor_m: 1_500, ceiling_m: 1_620 },
    active: [built.always],
  }
}

// It leaves in 14 minutes.
fn clinic_route() -> List<Waypoint> {
  departure = Clock.now() + 14m
  List.filled_by(2, i => {
    Position { lat, lon } = built.point(30_060 + 10 * i, -1_950)
    Waypoint { at: departure + i * 1m, lat, lon, height_m: 1_600 }
  })
}

fn acknowledge_all(operator: web.Client, flight: Str) {
  for entry in operator.get_json<Briefing>("/flights/{flight}/briefing").entries {
    built.acknowledge(operator, flight, entry)
  }
}

fn briefed_flight(operator: web.Client) -> Text {
  flight = built.file_flight(operator, clinic_route())
  acknowledge_all(operator, flight)
  flight
}

// Sends the request until it gets 507.
fn post_until_full(member: web.Client, path: Url, body: json.Whole) {
  request = web.Request { method: "POST", body: :json(body) }
  loop {
    sent = member.send(path, request)
    if sent.status() == some(507) { return }
    _ = sent.require_success(request)
  }
}

fn main() {
  var server = built.start(settings)
  chief = built.log_in_as_chief()
  (ann, cy) = (built.join(chief, "ann"), built.join(chief, "cy"))
  check_status(chief, "PUT", "/officers/cy", 204)

  // A member has at most 20 sessions, so 200 new ones take ten members.
  for i in 0..10 { _ = built.join(chief, "pilot{i}") }

  built.post_notices(cy, across_the_route(30_062), 1)
  airborne = briefed_flight(ann)
  check_status(ann, "POST", "/flights/{airborne}/launch", 201)
  planned = List.filled_by(500, _ => briefed_flight(ann))
  check_status(ann, "POST", "/logout", 204)

  full_store.fill(chief, "filler")
  built.post_notices(cy, across_the_route(30_066), 2)
  post_until_full(cy, "/flights", full_store.largest_flight)
  _ = built.log_in("ann")

  _ = tasks.sleep(5s)
  post_until_full(cy, "/notices", json.encode(comb()))
  for i in 0..200 { _ = built.log_in("pilot{i % 10}") }

  ann_again = built.log_in("ann")
  for flight in planned + [copy airborne] { acknowledge_all(ann_again, flight) }
  check_status(ann_again, "POST", "/flights/{planned[0]}/launch", 201)

  _ = exec.stop(server, :kill, 0s)
  server = built.start(settings)
  check_status(built.log_in("ann"), "POST", "/flights/{airborne}/landing", 204)
  _ = exec.stop(server, :kill, 0s)
}
