// Gives the built server flights whose conflicts take longer to find than a change to the store may
// run, and so many of them that no one request could search them all.
import exec
import json { Json }
import tasks
import web
import /src/notice { Band, Hazard }
import ./built { Briefing, Progress, Saved, comb, overhead }

data Listed is Json { id: Text, briefed: Bool }
data Page is Json { flights: List<Listed>, next: Text }

// Posts enough notices for a search to take two seconds. Returns how many, which depends on the
// machine and on whether the build is optimized.
fn make_searches_slow(api: web.Client) -> Int {
  hazard = Hazard { ..comb(), details: "", active: [built.always] }
  trial_count = 250
  built.post_notices(api, hazard, trial_count)
  _ = built.file_flight(api, overhead())

  started = Clock.monotonic()
  _ = api.get("/flights")
  taken = Clock.monotonic() - started

  count = (trial_count * 2_000_000 / taken.micros()).clamp(trial_count, 10_000)
  built.post_notices(api, hazard, count - trial_count)
  count
}

fn briefing_of(api: web.Client, flight: Str) -> Briefing {
  reply = api.request("/flights/{flight}/briefing", web.Request { max_body: 256 << 20 })
  json.decode<Briefing>(reply.full_body())
}

fn delay_and_reroute_a_flight(api: web.Client, notice_count: Int) {
  // Every leg has to be searched, but only the first is low enough to meet anything.
  var climbing = overhead()
  climbing[0].height_m = 100
  flight = built.file_flight(api, climbing)
  for entry in briefing_of(api, flight).entries { built.acknowledge(api, flight, entry) }

  built.delay(api, flight, 90s)
  delayed = briefing_of(api, flight)
  if not delayed.briefed or delayed.entries.size != notice_count { panic("something was lost") }

  // Each entry moves within the allowance, so both routes have to be searched.
  climbing[0].lat = 0.0000001
  climbing[199].height_m = 600
  while_amending(
    api,
    flight,
    shown => shown.waypoints == climbing,
    () => { built.reroute(api, flight, climbing) },
  )

  rerouted = briefing_of(api, flight)
  if not rerouted.briefed or rerouted.entries.size != notice_count { panic("something was lost") }
}

fn launch_a_flight(api: web.Client) {
  flight = built.file_flight(api, overhead())
  built.make_due(api, flight)
  while_amending(
    api,
    flight,
    shown => shown.status != "planned",
    () => {
      built.check_status(api, "POST", "/flights/{flight}/launch", 201)
    },
  )
}

// Makes a slow change to the flight, while the chief keeps amending a notice that it doesn't meet.
// The chief is never kept waiting, and doesn't put the change off.
fn while_amending<E>(
  api: web.Client,
  flight: Str,
  is_done: fn(Progress) -> Bool,
  change: fn() fails E,
) {
  high_up = Hazard { ..comb(), heights: Band { floor_m: 1_000, ceiling_m: 1_100 } }
  id = api.post_json<Saved>("/notices", json.encode(high_up)).id
  tasks.each_index(2, i => {
    if i == 0 { return change() }

    var revision = 1
    while not is_done(api.get_json<Progress>("/flights/{flight}")) {
      started = Clock.monotonic()
      body = json.encode(built.amendment(revision, Hazard { ..high_up, details: "{revision}" }))
      _ = api.request("/notices/{id}", web.Request { method: "PUT", body: :json(body) })
      if Clock.monotonic() - started > 1s { panic("the change held up an amendment") }
      revision += 1
    }

    if revision < 5 { panic("the change held up the chief") }
  })
}

fn list_flights(api: web.Client) {
  var filed = List<Listed>()
  for _ in 0..500 {
    filed.push(Listed { id: built.file_flight(api, overhead()), briefed: true })
  }

  first = api.get_json<Page>("/flights?limit=200")
  second = api.get_json<Page>("/flights?limit=200&from={first.next}")
  listed = first.flights + second.flights
  if listed.size < 2 or listed != filed.reversed()[..listed.size] { panic("a flight is missing") }
}

fn main() {
  server = built.start()
  api = built.log_in_as_chief()
  notice_count = make_searches_slow(api)
  delay_and_reroute_a_flight(api, notice_count)
  launch_a_flight(api)
  list_flights(api)
  _ = exec.stop(server, :kill, 0s)
}
