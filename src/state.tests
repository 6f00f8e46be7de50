// These tests break each rule in `State.rules` on purpose. The routes never do, so nothing else
// would notice if a rule were weakened or removed.
import random
import tasks
import ./access { Role }
import ./briefing
import ./flight { Status }
import ./notice { Hazard }
import ./route { Route, Waypoint }
import ./samples { eastward, hazard, period, point, posted }

fn crane() -> Notice { posted(hazard("Crane", 2, 4)) }

fn flight_of(operator: Str) -> Private<Flight> {
  Private(operator, Flight { label: "Blood", waypoints: eastward() })
}

fn flight_with(operator: Str, status: Status, waypoints: Route = eastward()) -> Private<Flight> {
  Private(operator, Flight { label: "Blood", waypoints, status })
}

const launched = Launch {
  label: "Blood",
  operator: "ann",
  waypoints: eastward(),
  launched_at: Moment.epoch(),
  order: "1",
}

fn add_record(edit state: State, id: Str) {
  state.launches.put(id, Private("ann", launched))
  state.launch_entries.put((id, 0), Private("ann", recorded_crane(passage_count: 1)))
}

fn recorded_crane(passage_count: Int) -> RecordedEntry {
  passages = List.filled(passage_count, period("10:02:00", "10:04:00"))
  entry = briefing.Entry { notice_id: "crane", notice: crane(), passages, revision: "1-0" }
  RecordedEntry { entry, acknowledged_at: Moment.epoch() }
}

// Returns whether the rules let this member make this edit, starting from one notice, a flight of
// Ann's with each status, the airborne one's record and one invitation.
fn is_allowed(user_id: Str, role: Role, make_edit: fn(edit State)) -> Bool {
  var before = State {}
  before.notices.put("crane", crane())
  before.flights.put("blood", flight_of("ann"))
  before.flights.put("serum", flight_with("ann", :airborne))
  before.flights.put("plasma", flight_with("ann", :landed))
  add_record(edit before, "serum")
  before.invitations.put([0; 32], Invitation { expires_at: Moment.epoch() })
  var after = copy before, tx = saved_state.fake_tx(user_id, Moment.epoch(), role.rank)
  make_edit(edit after)
  saved_state.run_rules(before, after, edit tx)
  tx.broken_rule is none
}

test "only an officer changes a notice" {
  role = each(Role.all)
  expect is_allowed("ann", role, state => state.notices.put("new", crane())) == (role != :operator)
  expect is_allowed("ann", role, state => state.notices.remove("crane")) == (role != :operator)

  amended = crane().amended(hazard("Crane", 2, 5), Moment.epoch())
  expect is_allowed("ann", role, state => state.notices.put("crane", amended))
    == (role != :operator)
}

test "a changed notice has a later revision" {
  revision = each(0, 1, 2)
  moved = Notice { ..posted(hazard("Crane", 2, 5)), revision }
  expect is_allowed("olga", :officer, state => state.notices.put("crane", moved)) == (revision == 2)
}

fn add_notices(edit state: State, count: Int) {
  for i in 0..count { state.notices.put("{i}", crane()) }
}

test "there are at most 10,000 notices" {
  expect is_allowed("olga", :officer, state => add_notices(edit state, 9_999))
  expect not is_allowed("olga", :officer, state => add_notices(edit state, 10_000))
}

test "only its operator changes a flight" {
  expect is_allowed("ann", :operator, state => state.flights.remove("blood"))
  expect is_allowed("bo", :operator, state => state.flights.put("new", flight_of("bo")))

  role = each(Role.all)
  expect not is_allowed("bo", role, state => state.flights.remove("blood"))
  expect not is_allowed("bo", role, state => state.flights.put("blood", flight_of("bo")))
  expect not is_allowed("bo", role, state => state.flights.put("new", flight_of("ann")))

  // The flight stays Ann's, but someone else acknowledges for her.
  var signed = Flight { label: "Blood", waypoints: eastward() }
  signed.acknowledged["crane"] = flight.Acknowledgement { revision: "1-0", at: Moment.epoch() }
  for member in ["ann", "bo"] {
    expect is_allowed(member, role, state => state.flights.put("blood", Private("ann", signed)))
      == (member == "ann")
  }
}

fn add_flights(edit state: State, count: Int) {
  flight = flight_of("ann")
  for i in 0..count { state.flights.put("{i}", flight) }
}

test "an operator has at most 10,000 flights" {
  expect is_allowed("ann", :operator, state => add_flights(edit state, 9_997))
  expect not is_allowed("ann", :operator, state => add_flights(edit state, 9_998))
}

fn there_and_back() -> Route { eastward() + [samples.waypoint("10:20:00", 0, 0, 100)] }

test "a flight only goes forward, and keeps the route that it launched with" {
  id = each("new", "blood", "serum", "plasma")
  (status, is_moved) = (each(Status.all), each(false, true))
  changed = flight_with("ann", status, if is_moved { there_and_back() } else { eastward() })
  allowed = is_allowed("ann", :operator, state => {
    state.flights.put(id, changed)
    if id == "blood" and status == :airborne { add_record(edit state, id) }
  })

  expect allowed == match (id, status) {
    ("new" | "blood", :planned) => true
    ("blood" | "serum", :airborne) | ("serum" | "plasma", :landed) => not is_moved
    _ => false
  }
}

test "a launch and its record are only saved together, and have to agree" {
  airborne = flight_with("ann", :airborne)
  expect not is_allowed("ann", :operator, state => state.flights.put("blood", airborne))
  id = each("new", "blood", "plasma")
  expect not is_allowed("ann", :chief, state => add_record(edit state, id))

  for wrong in [
    Private("bo", launched),
    Private("ann", Launch { ..launched, waypoints: there_and_back() }),
    Private("ann", Launch { ..launched, launched_at: Moment.epoch() + 1ms }),
  ] {
    expect not is_allowed("ann", :chief, state => {
      state.flights.put("blood", airborne)
      state.launches.put("blood", wrong)
    })
  }
}

test "a record never changes, and only a chief deletes it" {
  role = each(Role.all)
  relabeled = Private("ann", Launch { ..launched, label: "Water" })
  expect not is_allowed("ann", role, state => state.launches.put("serum", relabeled))

  other = Private("ann", recorded_crane(passage_count: 2))
  expect not is_allowed(
    "ann",
    role,
    state => state.launch_entries.put(("serum", each(0, 1)), other),
  )
  expect not is_allowed("ann", role, state => state.launch_entries.remove(("serum", 0)))

  expect is_allowed("ann", role, state => {
    state.launches.remove("serum")
    state.launch_entries.remove(("serum", 0))
  }) == (role == :chief)
}

test "only a chief makes or extends an invitation" {
  (role, code) = (each(Role.all), [each(u8(0), u8(1)); 32])
  later = Invitation { expires_at: Moment.epoch() + 1h }
  expect is_allowed("ann", role, state => state.invitations.put(code, later)) == (role == :chief)
}

test "a removed member's flights are deleted, and nobody else's are" {
  var state = State {}, tx = saved_state.fake_tx("ann", Moment.epoch())
  for operator in ["ann", "bo"] { state.flights.put(operator, flight_of(operator)) }
  expect not state.remove_member(edit tx, "ann")
  expect state.flights.all().keys() == ["bo"]
}

// A flight's size comes from its waypoints, and from its acknowledgements of up to 10,000 notices.
fn flight_of_size(waypoint_count: Int, acknowledged_count: Int) -> Flight {
  first = eastward()[0]
  var sized = Flight {
    label: "l".repeat(200),
    waypoints: List.filled_by(waypoint_count, i => Waypoint { ..first, at: first.at + i * 1m }),
  }

  seen = flight.Acknowledgement { revision: "1-{"0".repeat(32)}", at: first.at }
  for i in 0..acknowledged_count { sized.acknowledged[i.hex(32)] = seen }
  sized
}

// A change needs memory for all that it deletes, and a full store has little to spare.
// test/full_store.stet measures the real thing.
test "a removed member's flights go in a few steps of at most 2 MB, whatever their sizes" (
  seed: u64,
) {
  set_time_limit(120s)
  var rng = random.new(seed), state = State {}, bytes_by_prefix = Map<Text, Int>()
  state.flights.put("bo's", flight_of("bo"))
  for (most, acknowledged_count) in [(9_000, 0), (200, 200), (6, 10_000)] {
    (prefix, waypoint_count) = ("{rng.below(9)}-{most}-", 2 + rng.below(199))
    bytes_by_prefix[prefix] = 200 + 32 * waypoint_count + 100 * acknowledged_count
    stored = Private("ann", flight_of_size(waypoint_count, acknowledged_count))
    for i in 0..rng.below(most) { state.flights.put("{prefix}{i}", stored) }
  }

  var tx = saved_state.fake_tx("ann", Moment.epoch())
  for _ in 0..100 {
    bytes_before = total_bytes(state, bytes_by_prefix)
    has_more = state.remove_member(edit tx, "ann")
    expect has_more == (state.flights.size() > 1)
    expect bytes_before - total_bytes(state, bytes_by_prefix) <= 2_000_000
  }

  expect state.flights.all().keys() == ["bo's"]
}

fn total_bytes(state: State, bytes_by_prefix: Map<Text, Int>) -> Int {
  bytes_by_prefix.map((prefix, bytes) => state.flights.count_prefix(prefix) * bytes).sum()
}

test "a deleted record's entries go in steps of about a megabyte, and no other record's do" {
  var state = State {}, tx = saved_state.fake_tx("", Moment.epoch())
  large = recorded_crane(passage_count: 10_000)
  for id in ["blood", "bloody"] {
    for position in 0..30 {
      state.launch_entries.put((id, position), Private("ann", large))
    }
  }

  var times = List<Moment>()
  loop {
    count_before = state.launch_entries.size()
    state.remove_entries(edit tx, "blood")
    expect 1 <= count_before - state.launch_entries.size() <= 8
    due = state.leftovers.get("blood")?.due else break
    expect not times.has(due)
    times.push(due)
  }

  expect state.launch_entries.size() == 30 and state.launch_entries.count_under("bloody") == 30
}

test "reading every notice takes memory for how many there are, however large" (seed: u64) {
  var rng = random.new(seed), state = State {}
  large = Hazard {
    ..hazard("Crane", 2, 4),
    details: "d".repeat(rng.below(4_001)),
    outline: List.filled_by(3 + rng.below(98), i => point(i * i, 1 + i)),
    active: List.filled(1 + rng.below(400), period("08:00:00", "18:00:00")),
  }

  for i in 0..1_000 { state.notices.put("{i}", posted(large)) }

  clear = Flight { label: "Blood", waypoints: eastward() }
  expect tasks.isolated(limits: tasks.Limits { memory: 1 << 20 }, () => {
    briefing.entries(clear, state.notices.all().to_list()).is_empty()
      and briefing.is_briefed(clear, state.notices.get_all(state.notices.all().keys()))
  })
}
