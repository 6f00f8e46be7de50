// Runs the largest notice and the largest route through the built server, with real sockets and
// files. Tests of behavior, races and failures are in src/main.tests.
//
// This starts in an empty folder, with the program's path in PROGRAM and its address in URL.
import exec
import json { Json }
import settings
import time
import unix
import web
import /src/notice { Band, Hazard }
import /src/period { Period }
import /src/route { Waypoint }
import /src/space { Degrees, Position }

data Joined is Json { token: Text }
data Saved is Json { id: Text }
data Entry is Json { revision: Text, notice: Saved, passages: List<json.RawJson> }
data Briefing is Json { briefed: Bool, entries: List<Entry> }

const departure = time.parse("2027-03-02T10:00:00Z") else panic("that's a time")
const notice_count = 5

// Thousandths of a degree.
fn point(x: Int, y: Int) -> Position {
  Position { lat: Degrees.units(y * 10_000), lon: Degrees.units(x * 10_000) }
}

// A comb of 49 teeth in 100 corners, which is active for the whole flight in 400 parts.
fn comb() -> Hazard {
  teeth = List.filled_by(99, i => point(i, if i % 2 == 1 { 10 } else { -10 }))
  Hazard {
    title: "t".repeat(200),
    details: "d".repeat(4_000),
    outline: teeth + [point(49, -20)],
    heights: Band { floor_m: 0, ceiling_m: 120 },
    active: List.filled_by(400, i => Period {
      from: departure + i * 1m,
      until: departure + (i + 1) * 1m,
    }),
  }
}

// Each of its 199 legs crosses every tooth.
fn zigzag() -> List<Waypoint> {
  List.filled_by(200, i => {
    Position { lat, lon } = point(100 * (i % 2), 0)
    Waypoint { at: departure + i * 1m, lat, lon, height_m: 100 }
  })
}

// Starts the server, and waits until it says that it's ready.
fn start() -> exec.Child {
  program = settings.program("PROGRAM") else panic("PROGRAM isn't set")
  options = exec.Start {
    output: :pipe,
    error: :inherit,
    overrides: exec.any_environment(),
    settings: [
      exec.EnvVar { name: "CHIEF_NAME", value: "chief" },
      exec.EnvVar { name: "CHIEF_PASSWORD", value: "a long password" },
    ],
  }

  :started(server) = exec.start(program, options) else panic("the server didn't start")
  if Exec.stream(server, :output)?.next() is none { panic("the server didn't start") }
  server
}

fn send(api: web.Client, method: Literal, path: Url, body: json.Whole) {
  _ = api.request(path, web.Request { method, body: :json(body) })
}

fn main() {
  url = settings.url("URL") else panic("URL isn't set")
  var api = web.Client { site: web.site(url) }, server = start()
  token = api.post_json<Joined>("/login", `{"name":"chief","password":"a long password"}`).token
  api.auth = web.bearer_from_secret(copy token, url)

  for _ in 0..notice_count { _ = api.post_json<Saved>("/notices", json.encode(comb())) }
  filed = json.object().put("label", "Blood").put("waypoints", zigzag())
  flight = api.post_json<Saved>("/flights", filed.finish()).id

  open = api.get_json<Briefing>("/flights/{flight}/briefing")
  if open.briefed or open.entries.size != notice_count { panic("a conflict is missing") }
  for entry in open.entries {
    if entry.passages.size != 199 * 49 { panic("a passage is missing") }
    seen = json.object().put("notice_id", entry.notice.id).put("revision", entry.revision)
    send(api, "POST", "/flights/{flight}/acknowledgements", seen.finish())
  }

  send(
    api,
    "PUT",
    "/flights/{flight}/departure",
    json.object().put("departure", departure + 90s).finish(),
  )

  // It's all really on the disk.
  _ = exec.stop(server, :kill, 0s)
  server = start()
  delayed = api.get_json<Briefing>("/flights/{flight}/briefing")
  if not delayed.briefed or delayed.entries.size != notice_count { panic("something was lost") }

  // On Windows, :term is a kill.
  stopped = exec.stop(server, :term, 10s)
  if stopped is not :exited(0) and Process.system() is not :windows {
    panic("the server didn't stop cleanly")
  }
}
