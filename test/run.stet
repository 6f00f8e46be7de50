// Runs the largest notice and the largest route through the built server, with real sockets and
// files. Tests of behavior, races and failures are in src/scenes/.
import exec
import unix
import /src/route { Waypoint }
import ./built { Briefing, comb, zigzag }

const notice_count = 5

fn main() {
  var server = built.start()
  api = built.log_in_as_chief()
  built.post_notices(api, comb(), notice_count)
  flight = built.file_flight(api, zigzag())

  open = api.get_json<Briefing>("/flights/{flight}/briefing")
  if open.briefed or open.entries.size != notice_count { panic("a conflict is missing") }
  for entry in open.entries {
    if entry.passages.size != 199 * 49 { panic("a passage is missing") }
    built.acknowledge(api, flight, entry)
  }

  built.delay(api, flight, 90s)

  // It's all really on the disk.
  _ = exec.stop(server, :kill, 0s)
  server = built.start()
  delayed = api.get_json<Briefing>("/flights/{flight}/briefing")
  if not delayed.briefed or delayed.entries.size != notice_count { panic("something was lost") }

  // Each passage is now lower down, so it has to be acknowledged again, but only once.
  lower = zigzag().map(waypoint => Waypoint { ..waypoint, height_m: 50 })
  built.reroute(api, flight, lower)
  reopened = api.get_json<Briefing>("/flights/{flight}/briefing")
  if reopened.briefed { panic("nothing was reopened") }
  for entry in reopened.entries { built.acknowledge(api, flight, entry) }

  built.reroute(api, flight, lower.map(waypoint => Waypoint { ..waypoint, at: waypoint.at + 90s }))
  moved = api.get_json<Briefing>("/flights/{flight}/briefing")
  if not moved.briefed or moved.entries.size != notice_count { panic("something was lost") }

  // Every one of those passages is then at the edge of the allowance.
  built.reroute(api, flight, lower.map(waypoint => Waypoint { ..waypoint, height_m: 50.1 }))
  if not api.get_json<Briefing>("/flights/{flight}/briefing").briefed { panic("it was reopened") }

  // On Windows, :term is a kill.
  stopped = exec.stop(server, :term, 10s)
  if stopped is not :exited(0) and Process.system() is not :windows {
    panic("the server didn't stop cleanly")
  }
}
