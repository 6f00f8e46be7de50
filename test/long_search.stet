// Gives the built server flights whose conflicts take seconds to find, which is longer than a
// change to the store may run.
import exec
import /src/notice { Hazard }
import /src/period { Period }
import /src/route { Waypoint }
import ./built { Briefing, comb, departure, zigzag }

const notice_count = 1_200

fn main() {
  server = built.start()
  api = built.log_in_as_chief()
  all_day = Period { from: departure, until: departure + 24h }
  built.post_notices(api, Hazard { ..comb(), details: "", active: [all_day] }, notice_count)

  // Every leg has to be searched, but only the first is low enough to meet anything.
  var climbing = zigzag().map(waypoint => Waypoint { ..waypoint, height_m: 500 })
  climbing[0].height_m = 100
  flight = built.file_flight(api, climbing)
  for entry in api.get_json<Briefing>("/flights/{flight}/briefing").entries {
    built.acknowledge(api, flight, entry)
  }

  built.delay(api, flight, 90s)
  delayed = api.get_json<Briefing>("/flights/{flight}/briefing")
  if not delayed.briefed or delayed.entries.size != notice_count { panic("something was lost") }

  _ = exec.stop(server, :kill, 0s)
}
