// Fills the built server with the largest flights, and has it remove 10,000 of them at a time. Each
// time they have to be gone within a minute, and leave room for someone else's.
import exec
import tasks
import web
import ./built
import ./filling { file_many, flight_limit, overfill, try_to_file }

fn is_gone(chief: web.Client, flight: Str) -> Bool {
  chief.send("/flights/{flight}", web.Request {}).status() == some(404)
}

fn wait_for_room(chief: web.Client, ann: web.Client, removed: [Text]) {
  if removed.size != flight_limit { panic("the server filled up too soon") }
  deadline = Clock.monotonic() + 1m
  while not removed.all(id => is_gone(chief, id)) or try_to_file(ann) is none {
    if Clock.monotonic() > deadline { panic("the flights still take up room") }
    _ = tasks.sleep(500ms)
  }
}

fn main() {
  var server = built.start_with_memory(filling.larger_memory)
  chief = built.log_in_as_chief()
  (ann, bo, cy) = (built.join(chief, "ann"), built.join(chief, "bo"), built.join(chief, "cy"))
  (bos_flights, cys_flights) = (file_many(bo), file_many(cy))

  server = overfill(server, chief, "first")
  _ = bo.request("/me", web.Request { method: "DELETE" })
  wait_for_room(chief, ann, bos_flights)

  server = overfill(server, chief, "second")
  _ = chief.request("/members/cy", web.Request { method: "DELETE" })
  server = built.restart(server, "256M")
  wait_for_room(chief, ann, cys_flights)

  _ = exec.stop(server, :kill, 0s)
}
