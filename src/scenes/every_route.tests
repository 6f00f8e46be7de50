// These tests find each of the server's routes by themselves.
import json
import random
import tasks
import server/access_test { Customer }
import server/request_search
import server/scenarios { anonymous }
import server/two_worlds
import ../route
import ../samples { at, eastward, hazard, waypoint }
import ../main { with_server }
import ./crew { add_chief }
import ./requests {
  acknowledge_all, amend_notice, can_log_in, delay, file_flight, land, launch, log_in, post_notice,
  send_route, sign_up,
}

with scenarios

// A flight that leaves then is due as a scene begins. The request search can't launch one if the
// set-up moves the clock.
const soon = at("09:10:00") - 24h

// A notice is the whole base's, so it's posted before any customer is set up.
fn with_shared_notice(scene: fn()) {
  with_server(() => {
    _ = post_notice(log_in("chief"), hazard("Crane", 2, 4))
    scene()
  })
}

// Each operator is a customer. If the tests can't make a new route work, send it a request here.
fn set_up_customer(name: Str) -> Customer {
  (operator, spare, chief) = (sign_up(name), log_in(name), log_in("chief"))
  crane = chief.get("/notices").text_at("notices.0.id")
  _ = amend_notice(chief, crane, 1, hazard("Crane", 2, 4))
  _ = chief.put("/officers/{name}", "")
  _ = chief.delete("/officers/{name}")
  _ = sign_up("{name}2")
  _ = chief.delete("/members/{name}2")
  flight = file_flight(operator, "{name}'s blood", eastward()).text_at("id")
  acknowledge_all(operator, flight)
  _ = send_route(operator, flight, eastward() + [waypoint("10:20:00", 10, 10, 100)])
  _ = delay(operator, flight, at("10:05:00"))
  due = route.leaving_at(eastward(), soon) else panic("that's within the years")
  flown = file_flight(operator, "{name}'s plasma", due).text_at("id")
  expect launch(operator, flown).status() == 201 and land(operator, flown).status() == 204
  Customer {
    people: [operator],
    staff: [chief],
    staff_only: [
      "POST /notices",
      "PUT DELETE /notices/:id",
      "/officers/*",
      "DELETE /launches/:id",
      "/invitations",
      "/members/*",
    ],
    leavers: [(spare, spare.new_request("POST", "/logout", ""))],
  }
}

fn stored_files() -> Map<Text, List<u8>> {
  scenarios.main_host().edit_disk(disk => copy disk.files)
}

test "whatever a stranger sends to any route, nothing is stored" (guess: Text) {
  with_shared_notice(() => {
    before = stored_files()
    body = json.object()
      .put("name", "mallory")
      .put("password", "mallory password")
      .put("invitation", guess)
      .finish()
    for (method, pattern) in scenarios.served_routes() {
      for path in scenarios.fill_in_path(pattern, ["mallory"]) {
        _ = anonymous().call(method, path, if method == "GET" { "" } else { body })
      }
    }

    expect stored_files() == before
  })
}

test "whatever the chiefs send to every route at once, a chief remains" (seed: u64) {
  set_time_limit(120s)
  with_server(() => {
    var rng = random.new(seed), calls = List<scenarios.Call>()
    names = List.filled_by(1 + rng.below(3), i => if i == 0 { "chief" } else { "deputy{i}" })
    for name in names[1..] { add_chief(name) }
    for name in names {
      chief = log_in(name)
      for (method, pattern) in scenarios.served_routes() {
        // Logging out would only keep a chief's other requests from being tried.
        if method == "GET" or pattern == "/logout" { continue }
        for path in scenarios.fill_in_path(pattern, [names[rng.below(names.size)]]) {
          calls.push(chief.new_request(method, path, ""))
        }
      }
    }

    rng.shuffle(edit calls)
    _ = tasks.map_index(calls.size, i => calls[i].send())
    expect names.any(name => can_log_in(name) and log_in(name).get("/members").status() == 200)
  })
}

test "each route keeps operators apart" {
  set_time_limit(5m)
  access_test.run(with_shared_notice, set_up_customer, [
    :shared("GET /notices/*"),
    :shared_input("POST /join", "invitation"),  // An unused code admits whoever holds it.
  ])
}

// This sends thousands of generated requests, and fails if one breaks a rule in state.stet, causes
// a panic or gets a 500.
test "no sequence of requests breaks a rule" (seed: request_search.Seed) {
  set_time_limit(120s)
  request_search.run(with_shared_notice, seed, set_up_customer)
}

// This runs in two worlds, and Ann files her flight in only one. Then Bo and a guest try every
// route, and the test fails if they're sent anything different.
test "no other operator can tell that Ann has a flight" {
  two_worlds.run(with_shared_notice, worlds => {
    (ann, bo) = (set_up_customer("ann").people[0], set_up_customer("bo").people[0])
    _ = worlds.secretly(
      owner: ann,
      outsiders: [bo, anonymous()],
      () => file_flight(ann, "Serum", eastward()),
    )
  })
}
