// Fills the built server with the largest flights, and has it remove 10,000 of them at a time. Each
// time they have to be gone within a minute, and leave room for someone else's.
import exec
import json
import tasks
import web
import ./built { Saved, zigzag }

const flight_limit = 10_000
const connection_count = 8

pub const largest_flight =
  json.object().put("label", "l".repeat(200)).put("waypoints", zigzag()).finish()

// Returns the flight's id, or none if the server is full.
fn try_to_file(operator: web.Client) -> Text? {
  filing = web.Request { method: "POST", body: :json(largest_flight) }
  sent = operator.send("/flights", filing)
  if sent.status() == some(507) { return none }
  json.decode<Saved>(sent.require_success(filing).full_body()).id
}

// Files flights until the operator has all that they may, or the server is full.
fn file_many(operator: web.Client) -> List<Text> {
  shares = tasks.map_index(connection_count, _ => {
    var ids = List<Text>()
    for _ in 0..flight_limit / connection_count { ids.push(try_to_file(operator) else break) }
    ids
  })

  shares.flat_map(ids => ids)
}

pub fn fill(chief: web.Client, name: Str) {
  for i in 0..3 {
    if file_many(built.join(chief, "{name}{i}")).size < flight_limit { return }
  }

  panic("the server never filled up")
}

// Leaves a server of 256 MB with three quarters of it in use, as an earlier release could. Flights
// are now refused well before that, so they're filed while it has more.
pub fn overfill(take server: exec.Child, chief: web.Client, name: Str) -> exec.Child {
  larger = built.restart(server, "396M")
  fill(chief, name)
  built.restart(larger, "256M")
}

fn is_gone(chief: web.Client, flight: Str) -> Bool {
  chief.send("/flights/{flight}", web.Request {}).status() == some(404)
}

fn wait_for_room(chief: web.Client, ann: web.Client, removed: [Text]) {
  if removed.size != flight_limit { panic("the server filled up too soon") }
  deadline = Clock.monotonic() + 1m
  while not removed.all(id => is_gone(chief, id)) or try_to_file(ann) is none {
    if Clock.monotonic() > deadline { panic("the flights still take up room") }
    _ = tasks.sleep(500ms)
  }
}

fn main() {
  var server = built.start_with_memory("396M")
  chief = built.log_in_as_chief()
  (ann, bo, cy) = (built.join(chief, "ann"), built.join(chief, "bo"), built.join(chief, "cy"))
  (bos_flights, cys_flights) = (file_many(bo), file_many(cy))

  server = overfill(server, chief, "first")
  _ = bo.request("/me", web.Request { method: "DELETE" })
  wait_for_room(chief, ann, bos_flights)

  server = overfill(server, chief, "second")
  _ = chief.request("/members/cy", web.Request { method: "DELETE" })
  server = built.restart(server, "256M")
  wait_for_room(chief, ann, cys_flights)

  _ = exec.stop(server, :kill, 0s)
}
