// Gives the built server a briefing that takes longer to work out than a request is usually allowed
// when memory is short, and then fills it with flights. Every read has to answer as it did before.
import exec
import math { tau }
import web
import /src/notice { Band, Hazard }
import /src/space { Degrees, Metres, Position }
import ./built { Briefing }
import ./filling

fn degrees(value: F64) -> Degrees {
  Degrees.units((value * 1e7).round().to_int() else panic("it's small"))
}

// The whole zigzag is inside its outline.
fn circle(ceiling: Int) -> Hazard {
  Hazard {
    title: "Circle",
    outline: List.filled_by(100, i => {
      angle = F64(i) * tau / 100.0
      Position { lat: degrees(0.08 * angle.sin()), lon: degrees(0.05 + 0.08 * angle.cos()) }
    }),
    heights: Band { floor_m: 0, ceiling_m: Metres(ceiling) },
    active: [built.always],
  }
}

// All that the operator can read, whether or not it takes a search today.
fn read_everything(operator: web.Client, flight: Str) -> List<List<u8>> {
  paths: List<Url> = [
    "/flights/{flight}/briefing",
    "/flights/{flight}",
    "/flights",
    "/notices",
    "/launches",
  ]
  paths.map(path => copy operator.request(path, web.Request {}).full_body())
}

fn main() {
  var server = built.start_with_memory("256M")
  chief = built.log_in_as_chief()
  ann = built.join(chief, "ann")
  built.post_notices(chief, circle(120), 3_000)
  built.post_notices(chief, circle(600), 1)
  flight = built.file_flight(ann, built.overhead())
  built.make_due(ann, flight)
  before = read_everything(ann, flight)

  filling.fill(chief, "filler")
  if read_everything(ann, flight) != before { panic("an answer has changed") }

  server = filling.overfill(server, chief, "extra")
  if read_everything(ann, flight) != before { panic("an answer has changed") }

  // A launch makes the same search.
  [entry] = ann.get_json<Briefing>("/flights/{flight}/briefing").entries else panic("it has one")
  built.acknowledge(ann, flight, entry)
  built.check_status(ann, "POST", "/flights/{flight}/launch", 201)
  _ = exec.stop(server, :kill, 0s)
}
