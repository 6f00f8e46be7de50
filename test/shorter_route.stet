// Fills the built server, and gives a flight a shorter route. The flight keeps the one that it was
// filed with too, so that's refused until there's room.
import exec
import json
import ./built { check_status, zigzag }
import ./filling

fn main() {
  server = built.start_with_memory("256M")
  chief = built.log_in_as_chief()
  (ann, bo) = (built.join(chief, "ann"), built.join(chief, "bo"))
  (flight, other) = (built.file_flight(ann, zigzag()), built.file_flight(ann, zigzag()))
  filling.fill(chief, "filler")
  filling.file_small_flights(bo)

  first_half = copy zigzag()[..100]
  body = json.object().put("waypoints", first_half).finish()
  if filling.try_to_send(ann, "PUT", "/flights/{flight}/waypoints", body) is not none {
    panic("a full server took a route that needs more memory")
  }

  built.delay(ann, flight, 90s)
  check_status(ann, "DELETE", "/flights/{other}", 204)
  built.reroute(ann, flight, first_half)
  _ = exec.stop(server, :kill, 0s)
}
