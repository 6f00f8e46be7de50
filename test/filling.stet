// How the scripts fill the built server, until it answers 507.
import exec
import json
import tasks
import web
import ./built { Saved, zigzag }

pub const flight_limit = 10_000
const connection_count = 8

// Flights may take 45% of the limit, which at this size is 178 MB. That's 70% of 256 MB, and the
// program takes some 7% more. So a server that's filled with this much, and restarted with 256 MB,
// has just over three quarters of its memory in use.
pub const larger_memory = "396M"

const largest_flight =
  json.object().put("label", "l".repeat(200)).put("waypoints", zigzag()).finish()

// Returns the flight or the notice that was saved, or none if the server is full.
pub fn try_to_send(member: web.Client, method: Literal, path: Url, body: json.Whole) -> Saved? {
  request = web.Request { method, body: :json(body) }
  sent = member.send(path, request)
  if sent.status() == some(507) { return none }
  json.decode<Saved>(sent.require_success(request).full_body())
}

// Files the largest flight. Returns its id, or none if the server is full.
pub fn try_to_file(operator: web.Client) -> Text? {
  try_to_send(operator, "POST", "/flights", largest_flight)?.id
}

// Files the largest flights until the operator has all that they may, or the server is full.
pub fn file_many(operator: web.Client) -> List<Text> {
  shares = tasks.map_index(connection_count, _ => {
    var ids = List<Text>()
    for _ in 0..flight_limit / connection_count { ids.push(try_to_file(operator) else break) }
    ids
  })

  shares.flat_map(ids => ids)
}

// Uses up the room that's too small for one of the largest.
pub fn file_small_flights(operator: web.Client) {
  body = json.object().put("label", "Blood").put("waypoints", zigzag()[..2]).finish()
  while try_to_send(operator, "POST", "/flights", body) is not none {}
}

// Has new operators, whose names begin with this one, fill the server with the largest flights.
pub fn fill(chief: web.Client, name: Str) {
  for i in 0..3 {
    if file_many(built.join(chief, "{name}{i}")).size < flight_limit { return }
  }

  panic("the server never filled up")
}

// Leaves a server of 256 MB with three quarters of it in use, as an earlier release could. Flights
// are now refused well before that, so they're filed while it has more.
pub fn overfill(take server: exec.Child, chief: web.Client, name: Str) -> exec.Child {
  larger = built.restart(server, larger_memory)
  fill(chief, name)
  built.restart(larger, "256M")
}
