// Gives the built server briefings of over a million passages. One that's too large to record has
// to leave its flight planned. One that's recorded has to be read and deleted on a full store.
import exec
import json
import web
import /src/briefing
import /src/flight { Course }
import /src/notice { Hazard, Notice }
import /src/route { Route }
import ./built { Entry, Progress, Saved, check_status, comb, zigzag }
import ./filling

const waypoints: Route = zigzag()
const hazard = Hazard { ..comb(), active: [built.always] }

// The briefing is too large to send, so this works out each entry's revision for itself.
fn post_and_acknowledge(api: web.Client, flight: Str, count: Int) {
  notice = Notice { hazard: Frozen.of(hazard), revision: 1, revised_at: Moment.epoch() }
  course = Course { waypoints, first_route: none }
  for _ in 0..count {
    saved = api.post_json<Saved>("/notices", json.encode(hazard))
    entry = briefing.entry_for(course, saved.id, notice) else panic("it conflicts")
    built.acknowledge(api, flight, Entry { revision: entry.revision, notice: saved, passages: [] })
  }
}

fn due_flight(api: web.Client) -> Text {
  flight = built.file_flight(api, waypoints)
  built.make_due(api, flight)
  flight
}

// It's past the 64 MiB that a change may write.
fn refuse_a_launch() {
  server = built.start([exec.EnvVar { name: "DATA", value: "refused" }])
  chief = built.log_in_as_chief()
  flight = due_flight(chief)
  post_and_acknowledge(chief, flight, 500)
  check_status(chief, "POST", "/flights/{flight}/launch", 507)
  check_status(chief, "GET", "/launches/{flight}", 404)
  if chief.get_json<Progress>("/flights/{flight}").status != "planned" { panic("it launched") }
  _ = exec.stop(server, :kill, 0s)
}

fn use_a_full_store() {
  var server = built.start_with_memory("256M")
  chief = built.log_in_as_chief()
  flight = due_flight(chief)
  post_and_acknowledge(chief, flight, 130)
  check_status(chief, "POST", "/flights/{flight}/launch", 201)

  server = filling.overfill(server, chief, "filler")

  // Each of the thousands that don't match is quick to search, but all of them take seconds.
  check_status(chief, "GET", "/flights?briefed=true", 200)

  record = chief.request("/launches/{flight}", web.Request { max_body: 512 << 20 }).full_body()
  passage_count = (record.utf8() else panic("it's JSON")).count(`"enter"`)
  if passage_count != 130 * 199 * 49 { panic("a passage is missing") }

  check_status(chief, "POST", "/flights/{flight}/landing", 204)
  check_status(chief, "DELETE", "/launches/{flight}", 204)
  check_status(chief, "GET", "/launches/{flight}", 404)
  _ = exec.stop(server, :kill, 0s)
}

fn main() {
  refuse_a_launch()
  use_a_full_store()
}
