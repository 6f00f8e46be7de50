// What the scripts share, apart from filling the server, which is in filling.stet. Each starts in
// an empty folder, with the built program's path in PROGRAM and its address in URL.
import exec
import format
import json { Json }
import settings
import time
import web
import /src/notice { Band, Hazard }
import /src/period { Period }
import /src/route { Waypoint }
import /src/space { Degrees, Position }
import /src/years

data Joined is Json { token: Text }
pub data Saved is Json { id: Text }
pub data Progress is Json { status: Text, waypoints: List<Waypoint> }
pub data Entry is Json { revision: Text, notice: Saved, passages: List<json.RawJson> }
pub data Briefing is Json { briefed: Bool, entries: List<Entry> }

pub const departure = time.parse("2027-03-02T10:00:00Z") else panic("that's a time")

// Thousandths of a degree.
pub fn point(x: Int, y: Int) -> Position {
  Position { lat: Degrees.units(y * 10_000), lon: Degrees.units(x * 10_000) }
}

// A comb of 49 teeth in 100 corners, which is active for the whole flight in 400 parts.
pub fn comb() -> Hazard {
  teeth = List.filled_by(99, i => point(i, if i % 2 == 1 { 10 } else { -10 }))
  Hazard {
    title: "t".repeat(200),
    details: "d".repeat(4_000),
    outline: teeth + [point(49, -20)],
    heights: Band { floor_m: 0, ceiling_m: 120 },
    active: List.filled_by(400, i => Period {
      from: departure + i * 1m,
      until: departure + (i + 1) * 1m,
    }),
  }
}

// Each of its 199 legs crosses every tooth.
pub fn zigzag() -> List<Waypoint> {
  List.filled_by(200, i => {
    Position { lat, lon } = point(100 * (i % 2), 0)
    Waypoint { at: departure + i * 1m, lat, lon, height_m: 100 }
  })
}

// The zigzag, flown above the comb.
pub fn overhead() -> List<Waypoint> {
  zigzag().map(waypoint => Waypoint { ..waypoint, height_m: 500 })
}

// Starts the server, and waits until it says that it's ready.
pub fn start(more_settings: List<exec.EnvVar> = []) -> exec.Child {
  program = settings.program("PROGRAM") else panic("PROGRAM isn't set")
  options = exec.Start {
    output: :pipe,
    error: :inherit,
    overrides: exec.any_environment(),
    settings: more_settings + [
      exec.EnvVar { name: "CHIEF_NAME", value: "chief" },
      exec.EnvVar { name: "CHIEF_PASSWORD", value: "a long password" },
    ],
  }

  :started(server) = exec.start(program, options) else panic("the server didn't start")
  if Exec.stream(server, :output)?.next() is none { panic("the server didn't start") }
  server
}

pub fn start_with_memory(limit: Setting) -> exec.Child {
  start([exec.EnvVar { name: "STET_MEMORY", value: limit }])
}

// Kills the server, and starts it again with this much memory.
pub fn restart(take server: exec.Child, memory_limit: Setting) -> exec.Child {
  _ = exec.stop(server, :kill, 0s)
  start_with_memory(memory_limit)
}

fn send(api: web.Client, method: Literal, path: Url, body: json.Whole) {
  _ = api.request(path, web.Request { method, body: :json(body) })
}

data Invited is Json { code: Text }

pub fn log_in(name: Str) -> web.Client {
  signed_in("/login", json.object().put("name", name).put("password", "a long password").finish())
}

pub fn log_in_as_chief() -> web.Client { log_in("chief") }

pub fn join(chief: web.Client, name: Str) -> web.Client {
  code = chief.post_json<Invited>("/invitations", "\{}").code
  form = json.object().put("name", name).put("password", "a long password").put("invitation", code)
  signed_in("/join", form.finish())
}

fn signed_in(path: Url, body: json.Whole) -> web.Client {
  url = settings.url("URL") else panic("URL isn't set")
  var api = web.Client { site: web.site(url), timeout: 60s }
  token = api.post_json<Joined>(path, body).token
  api.auth = web.bearer_from_secret(copy token, url)
  api
}

// Returns the flight's id.
pub fn file_flight(api: web.Client, waypoints: List<Waypoint>) -> Text {
  filed = json.object().put("label", "Blood").put("waypoints", waypoints)
  api.post_json<Saved>("/flights", filed.finish()).id
}

pub fn post_notices(api: web.Client, hazard: Hazard, count: Int) {
  body = json.encode(hazard)
  for _ in 0..count { send(api, "POST", "/notices", body) }
}

pub data Amendment is Json { revision: Int, hazard: format.Flat<Hazard> }

pub fn amendment(revision: Int, hazard: Hazard) -> Amendment {
  Amendment { revision, hazard: format.Flat(hazard) }
}

pub fn acknowledge(api: web.Client, flight: Str, entry: Entry) {
  seen = json.object().put("notice_id", entry.notice.id).put("revision", entry.revision)
  send(api, "POST", "/flights/{flight}/acknowledgements", seen.finish())
}

pub fn delay(api: web.Client, flight: Str, by: Duration) {
  moved = json.object().put("departure", departure + by)
  send(api, "PUT", "/flights/{flight}/departure", moved.finish())
}

pub fn reroute(api: web.Client, flight: Str, waypoints: List<Waypoint>) {
  moved = json.object().put("waypoints", waypoints)
  send(api, "PUT", "/flights/{flight}/waypoints", moved.finish())
}

// Launches go by the real clock, so their notices are active at any time.
pub const always = Period { from: years.first_moment, until: years.last_moment }

// Moves the departure to ten minutes from now.
pub fn make_due(api: web.Client, flight: Str) { delay(api, flight, Clock.now() + 10m - departure) }

// Sends a request that has no body, and panics unless it gets this status.
pub fn check_status(api: web.Client, method: Literal, path: Url, expected: Int) {
  status = api.send(path, web.Request { method }).status() else panic("there was no answer")
  if status != expected { panic("{method} got {status}, and not {expected}") }
}
