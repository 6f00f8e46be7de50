// Gives the built server so little memory that its notices take up half of it, which is as much as
// the store is meant to hold. Briefings have to work in what's left, many at a time.
import exec
import tasks
import /src/route { Waypoint }
import ./built { Briefing, comb, zigzag }

fn main() {
  server = built.start_with_memory("128M")
  api = built.log_in_as_chief()
  built.post_notices(api, comb(), 4_000)
  far_away = built.file_flight(api, zigzag().map(waypoint => Waypoint { ..waypoint, lat: 5 }))

  tasks.each_index(8, _ => {
    if not api.get_json<Briefing>("/flights/{far_away}/briefing").briefed { panic("it's clear") }
    _ = api.get("/flights")
  })

  _ = exec.stop(server, :kill, 0s)
}
