// Runs random actions on the server and on the plain model in ../base_model.tests, and compares
// the two after each.
import json
import random
import server/scenarios { TestClient, as_user, power_loss, start, wait }
import ../base_model {
  Base, ModelEntry, ModelFlight, ModelNotice, ModelRecord, Shape, clock, random_shape,
}
import ../samples { eastward, hazard }
import ../main { with_server }
import ./crew { set_clock }
import ./replies { listed, outcome }
import ./requests {
  acknowledge, amend_notice, briefing_of, delay, file_flight, flight_ids, invite, join, land,
  launch, launch_ids, log_in, post_notice, record_of, send_route, sign_up,
}

with scenarios

type Action =
  | post
  | amend
  | withdraw
  | file
  | cancel
  | delay
  | reroute
  | acknowledge_each
  | acknowledge_one
  | acknowledge_any_seen
  | launch
  | land
  | delete_record
  | intrude
  | replace_operator
  | lose_power

// An entry that some briefing has had, and the revision that the server gave it.
data Seen { entry: ModelEntry, revision: Text }

const operator_names: List<Text> = ["ann", "bo"]

// The server's members, and the model of what they've done.
data Run {
  operators: List<TestClient>,
  chief: TestClient,
  model: Base = Base {},
  seen: List<Seen> = [],
}

fn Run.random_action(self, edit rng: random.Rng) -> Action {
  if @model.notices.size < 3 { return :post }
  if @model.flights.size < 2 { return :file }

  // These come up more often, since the rules turn on them.
  likely: List<Action> = [
    :delay,
    :delay,
    :reroute,
    :reroute,
    :acknowledge_each,
    :acknowledge_each,
    :acknowledge_any_seen,
    :acknowledge_any_seen,
    :launch,
    :launch,
  ]
  actions = Action.all + likely
  actions[rng.below(actions.size)]
}

fn Run.act(edit self, edit rng: random.Rng, action: Action) {
  notice = rng.below(max(@model.notices.size, 1))
  flight = rng.below(max(@model.flights.size, 1))
  match action {
    :post => {
      shape = random_shape(edit rng)
      id = post_notice(@chief, shape.hazard()).text_at("id")
      @model.notices.push(ModelNotice { id, shape, revision: 1 })
    }
    :amend => {
      ModelNotice { id, shape, revision } = @model.notices[notice]
      reworded = Shape { ..shape, details: "{rng.below(2)}" }
      amended = [shape, reworded, random_shape(edit rng)][rng.below(3)]
      expect amend_notice(@chief, id, revision, amended.hazard()).status() == 200
      @model.amend(notice, amended)
    }
    :withdraw => expect @chief.delete("/notices/{@model.notices.remove(notice).id}").status() == 204
    :file => {
      filed = base_model.random_flight(edit rng, operator: rng.below(2))
      id = file_flight(@operators[filed.operator], "Blood", filed.waypoints()).text_at("id")
      @model.flights.push(ModelFlight { ..filed, id })
    }
    :cancel => {
      ModelFlight { id, operator, status, .. } = @model.flights[flight]
      expect outcome(@operators[operator].delete("/flights/{id}"))
        == if status == "airborne" { "wrong_status" } else { "204" }
      if status != "airborne" { _ = @model.flights.remove(flight) }
    }
    :delay => {
      ModelFlight { id, operator, status, .. } = @model.flights[flight]
      departure = rng.below(12) - 2
      expect outcome(delay(@operators[operator], id, clock(departure)))
        == if status == "planned" { "200" } else { "wrong_status" }
      if status == "planned" { @model.delay(flight, departure) }
    }
    :reroute => {
      earlier = copy @model.flights[flight]
      moved = earlier.varied(edit rng)
      is_allowed = earlier.status == "planned" or moved.waypoints() == earlier.waypoints()
      expect outcome(send_route(@operators[earlier.operator], earlier.id, moved.waypoints()))
        == if is_allowed { "200" } else { "wrong_status" }
      if is_allowed { @model.reroute(flight, moved) }
    }
    :acknowledge_each => for seen in @current(flight) { @acknowledge(flight, seen) }
    :acknowledge_one => if rng.choice(@current(flight)) is some(seen) { @acknowledge(flight, seen) }
    :acknowledge_any_seen => for _ in 0..3 {
      if rng.choice(@seen) is some(seen) { @acknowledge(flight, seen) }
    }
    :launch => @launch(flight, early: [-1s, 1s, 7m, 7m, 15m, 15m + 1s][rng.below(6)])
    :land => {
      ModelFlight { id, operator, status, .. } = @model.flights[flight]
      expect outcome(land(@operators[operator], id))
        == if status == "airborne" { "204" } else { "wrong_status" }
      if status == "airborne" { @model.flights[flight].status = "landed" }
    }
    :delete_record => {
      id = @model.flights[flight].id
      has_record = @model.records.any(record => record.flight_id == id)
      expect @chief.delete("/launches/{id}").status() == if has_record { 204 } else { 404 }
      @model.records.retain(record => record.flight_id != id)
    }
    :intrude => @intrude(flight, notice)
    :replace_operator => {
      operator = rng.below(2)
      name = operator_names[operator]
      is_removed = rng.below(2) == 0
      gone = if is_removed { @chief.delete("/members/{name}") } else { log_in(name).delete("/me") }
      is_flying = @model.flights.any(it => it.operator == operator and it.status == "airborne")
      if is_flying and not is_removed {
        expect outcome(gone) == "flight_airborne"
        return
      }

      expect gone.status() == 204
      @operators[operator] = as_user(name).with_login(join(name, invite(@chief)))
      @model.remove_operator(operator)
      wait(1m)
    }
    :lose_power => {
      power_loss()
      start([])
    }
  }
}

fn Run.launch(edit self, flight: Int, early: Duration) {
  ModelFlight { id, operator, departure, .. } = copy @model.flights[flight]
  told = briefing_of(@operators[operator], id)

  // The store's time stands still if the clock goes back less than a minute, so go well back first.
  for now in [clock(-60), clock(departure) - early] {
    set_clock(now)
    launched = launch(@operators[operator], id)
    expect outcome(launched) == @model.launch(flight, now)
    if launched.status() != 201 { continue }

    record = record_of(@chief, id)
    expect record.json_at("entries") == told.json_at("entries")
    expect record.json_at("waypoints") == json.encode(@model.flights[flight].waypoints())
    @model.records.push(ModelRecord { flight_id: id, operator, body: record.body })
  }
}

fn Run.current(self, flight: Int) -> List<Seen> {
  entries = @model.entries(@model.flights[flight])
  @seen.filter(seen => entries.has(seen.entry))
}

fn Run.acknowledge(edit self, flight: Int, seen: Seen) {
  ModelFlight { id, operator, .. } = @model.flights[flight]
  reply = acknowledge(@operators[operator], id, seen.entry.notice_id, seen.revision)
  code = if reply.status() == 204 { "" } else { reply.text_at("error") }
  expect code == @model.acknowledge(flight, seen.entry)
}

// Members try to change what isn't theirs, and the model stays as it is.
fn Run.intrude(self, flight: Int, notice: Int) {
  ModelFlight { id, operator, .. } = @model.flights[flight]
  for (member, status) in [(@operators[1 - operator], 404), (@chief, 403)] {
    for seen in @current(flight) {
      expect acknowledge(member, id, seen.entry.notice_id, seen.revision).status() == status
    }

    expect delay(member, id, clock(60)).status() == status
    expect send_route(member, id, eastward()).status() == status
    expect member.delete("/flights/{id}").status() == status
    expect launch(member, id).status() == status and land(member, id).status() == status
  }

  (member, posted) = (@operators[operator], @model.notices[notice])
  expect amend_notice(member, posted.id, posted.revision, hazard("Crane", 2, 4)).status() == 403
  expect member.delete("/notices/{posted.id}").status() == 403
  expect member.delete("/launches/{id}").status() == 403
}

fn Run.check_briefing(edit self, flight: ModelFlight) {
  (briefing, entries) =
    (briefing_of(@operators[flight.operator], flight.id), @model.entries(flight))
  expect briefing.json_at("briefed") == "{@model.is_briefed(flight)}"
  expect briefing.int_at("entries.size") == entries.size
  for i, entry in entries {
    expect briefing.text_at("entries.{i}.notice.id") == entry.notice_id
    expect briefing.int_at("entries.{i}.notice.revision") == entry.notice_revision
    expect (briefing.json_at("entries.{i}.acknowledged_at") != "null")
      == flight.acknowledged.has(entry.notice_id)

    passages = entry.passages().map(((first, last)) => {
      json.object()
        .put("enter", flight.waypoint(first))
        .put("leave", flight.waypoint(last))
        .finish()
    })

    expect briefing.json_at("entries.{i}.passages") == "[{passages.join(",")}]"

    shown = Seen { entry, revision: briefing.text_at("entries.{i}.revision") }
    expect @seen.all(seen => (seen.entry == entry) == (seen.revision == shown.revision))
    @seen.push_unique(shown)
  }
}

fn Run.check_list(self, member: TestClient, oldest_first: [ModelFlight]) {
  page = member.get("/flights")
  expect page.int_at("flights.size") == oldest_first.size
  for i, flight in oldest_first.reversed() {
    expect page.text_at("flights.{i}.id") == flight.id
    expect page.text_at("flights.{i}.status") == flight.status
    expect page.json_at("flights.{i}.briefed") == @model.listed_as_briefed(flight)
  }
}

fn Run.check_filter(self, edit rng: random.Rng, member: TestClient, oldest_first: [ModelFlight]) {
  var query = "limit={1 + rng.below(3)}", matches = oldest_first.reversed()
  if rng.below(2) == 0 {
    status = ["planned", "airborne", "landed"][rng.below(3)]
    query += "&status={status}"
    matches.retain(flight => flight.status == status)
  }

  if rng.below(2) == 0 {
    briefed = ["true", "false"][rng.below(2)]
    query += "&briefed={briefed}"
    matches.retain(flight => @model.listed_as_briefed(flight) == briefed)
  }

  expect flight_ids(member, query) == matches.map(flight => flight.id)
}

fn check_records(member: TestClient, oldest_first: [ModelRecord]) {
  expect launch_ids(member) == oldest_first.reversed().map(record => record.flight_id)
  for record in oldest_first {
    expect record_of(member, record.flight_id).body == record.body
  }
}

test "every briefing and list agrees with a plain model after every action" (seed: u64) {
  set_time_limit(120s)
  with_server(() => {
    var run = Run { operators: operator_names.map(name => sign_up(name)), chief: log_in("chief") }
    var rng = random.new(seed)
    for _ in 0..50 {
      run.act(edit rng, run.random_action(edit rng))
      for flight in copy run.model.flights { run.check_briefing(flight) }
      run.check_list(run.chief, run.model.flights)
      run.check_filter(edit rng, run.chief, run.model.flights)
      check_records(run.chief, run.model.records)
      roster = listed(run.chief.get("/members"))
      for i, operator in run.operators {
        own = run.model.flights.filter(flight => flight.operator == i)
        run.check_list(operator, own)
        run.check_filter(edit rng, operator, own)
        check_records(operator, run.model.records.filter(record => record.operator == i))
        expect roster.has((operator_names[i], "operator", own.size))
      }
    }
  })
}
