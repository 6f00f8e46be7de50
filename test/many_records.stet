// Has a server of 256 MB file, brief, launch, land and delete many flights, and then restarts it.
// slow/year_of_records.stet does the same with a whole year's.
import exec
import json { Json }
import tasks
import web
import /src/notice { Band, Hazard }
import /src/period { Period }
import /src/route { Waypoint }
import /src/space { Degrees, Position }
import ./built { Briefing, check_status, point }

const notice_count = 5
const connection_count = 8

data Listed is Json { flight_id: Text }
data Page is Json { launches: List<Listed>, next: Text? }

// It has 16 corners, and is active in 30 periods of an hour.
fn hazard(west: Int) -> Hazard {
  now = Clock.now()
  Hazard {
    title: "Crane",
    outline: List.filled_by(15, i => point(west + i, 5 + i % 2)) + [point(west + 7, -5)],
    heights: Band { floor_m: 0, ceiling_m: 120 },
    active: List.filled_by(30, i => Period { from: now + i * 1h, until: now + (i + 1) * 1h }),
  }
}

// It has 41 waypoints, and leaves in ten minutes.
fn route() -> List<Waypoint> {
  departure = Clock.now() + 10m
  List.filled_by(41, i => {
    Position { lat, lon } = point(3 * i, 0)
    Waypoint { at: departure + i * 30s, lat, lon, height_m: 100 }
  })
}

// Returns the flight's id.
fn fly(operator: web.Client) -> Text {
  flight = built.file_flight(operator, route())
  entries = operator.get_json<Briefing>("/flights/{flight}/briefing").entries
  if entries.size != notice_count { panic("a conflict is missing") }
  for entry in entries { built.acknowledge(operator, flight, entry) }

  check_status(operator, "POST", "/flights/{flight}/launch", 201)
  check_status(operator, "POST", "/flights/{flight}/landing", 204)
  check_status(operator, "DELETE", "/flights/{flight}", 204)
  flight
}

fn record_of(member: web.Client, flight: Str) -> List<u8> {
  copy member.request("/launches/{flight}", web.Request {}).full_body()
}

fn count_launches(member: web.Client) -> Int {
  var ids = Set<Text>(), from = ""
  loop {
    page = member.get_json<Page>("/launches?limit=200&from={from}")
    ids.extend(page.launches.map(listed => listed.flight_id))
    from = page.next else return ids.size
  }
}

pub fn fly_many(count: Int) {
  var server = built.start_with_memory("256M")
  chief = built.log_in_as_chief()
  ann = built.join(chief, "ann")
  for i in 0..notice_count { built.post_notices(chief, hazard(20 * i), 1) }

  first = fly(ann)
  first_record = record_of(ann, first)
  tasks.each_index(connection_count, connection => {
    for _ in connection..count - 2 by connection_count { _ = fly(ann) }
  })

  last = fly(ann)
  last_record = record_of(ann, last)

  server = built.restart(server, "256M")
  if record_of(ann, first) != first_record or record_of(ann, last) != last_record {
    panic("a record has changed")
  }

  if count_launches(ann) != count { panic("a record is missing") }
  _ = exec.stop(server, :kill, 0s)
}

// That's more than the flights that an operator may have.
fn main() { fly_many(10_001) }
