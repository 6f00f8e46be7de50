// A plain model of the whole base, written from SPEC.md and NOTES.md. scenes/against_model.tests
// compares the server with it.
//
// A drone moves by whole squares of a grid, and whole storeys of 40 m, each minute, and notices are
// boxes on that grid. So it only enters or leaves one on a whole minute, and looking every half
// minute finds every conflict exactly. Any change to a passage is far outside the allowance for a
// new route, which has its own model in carry_over.tests.
import random
import ./notice { Band, Hazard }
import ./period { Period }
import ./route { Waypoint }
import ./samples { at, point }
import ./space { Degrees, Metres }

// Both ends are included.
pub data Range { low: Int, high: Int }

fn Range.has_half_of(self, doubled: Int) -> Bool { 2 * @low <= doubled <= 2 * @high }

fn random_range(edit rng: random.Rng, lowest: Int, starts: Int, lengths: Range) -> Range {
  low = lowest + rng.below(starts)
  Range { low, high: low + lengths.low + rng.below(lengths.high - lengths.low + 1) }
}

// `hours` are in minutes after 10:00.
pub data Shape { x: Range, y: Range, storeys: Range, hours: List<Range>, details: Text = "" }

pub fn random_shape(edit rng: random.Rng) -> Shape {
  Shape {
    x: random_range(edit rng, -3, 4, Range { low: 1, high: 5 }),
    y: random_range(edit rng, -3, 4, Range { low: 1, high: 5 }),
    storeys: random_range(edit rng, -2, 3, Range { low: 0, high: 5 }),
    hours: List.filled_by(1 + rng.below(2), _ => {
      random_range(edit rng, -4, 12, Range { low: 0, high: 16 })
    }),
  }
}

pub fn Shape.hazard(self) -> Hazard {
  Hazard {
    title: "Box",
    details: @details,
    outline: [
      point(@x.low, @y.low),
      point(@x.high, @y.low),
      point(@x.high, @y.high),
      point(@x.low, @y.high),
    ],
    heights: Band { floor_m: Metres(40 * @storeys.low), ceiling_m: Metres(40 * @storeys.high) },
    active: @hours.map(range => Period { from: clock(range.low), until: clock(range.high) }),
  }
}

pub fn clock(minutes: Int) -> Moment { at("10:00:00") + minutes * 1m }

// In half squares and half storeys.
pub data Place { x: Int, y: Int, storey: Int }

pub data ModelNotice { id: Text, shape: Shape, revision: Int }

// What an entry tells the operator. A tick is half a minute, and they count from the departure.
// `new_ends` is only for telling which entries share a revision, even on different flights. It has
// where each passage begins and ends, unless the flight as it was filed was there at those ticks.
pub data ModelEntry {
  notice_id: Text,
  notice_revision: Int,
  ticks: List<Int>,
  new_ends: List<Place?> = [],
}

fn ModelEntry.ends(self, places: [Place]) -> List<Place?> {
  @passages().flat_map(((first, last)) => [places.get(first), places.get(last)])
}

// The first and last tick of each run.
pub fn ModelEntry.passages(self) -> List<(Int, Int)> {
  firsts = @ticks.filter(tick => not @ticks.has(tick - 1))
  lasts = @ticks.filter(tick => not @ticks.has(tick + 1))
  List.filled_by(firsts.size, i => (firsts[i], lasts[i]))
}

pub data ModelFlight {
  id: Text = "",
  operator: Int,
  departure: Int,       // in minutes after 10:00
  places: List<Place>,  // at each tick
  turns: List<Int>,     // the ticks that are waypoints
  filed: List<Place> = [],
  acknowledged: Set<Text> = Set(),
  status: Text = "planned",
}

// It has up to four legs, which may turn, climb, descend, hover or double back.
pub fn random_flight(edit rng: random.Rng, operator: Int) -> ModelFlight {
  start = Place { x: 2 * rng.below(3) - 2, y: 2 * rng.below(3) - 2, storey: 0 }
  var flight = ModelFlight { operator, departure: rng.below(6), places: [start], turns: [0] }
  for _ in 0..=rng.below(4) { flight.add_leg(edit rng) }
  flight.filed = flight.places
  flight
}

fn ModelFlight.add_leg(edit self, edit rng: random.Rng) {
  (east, north, up) = (rng.below(3) - 1, rng.below(3) - 1, rng.below(3) - 1)
  for _ in 0..2 * (1 + rng.below(3)) {
    here = @places[@places.size - 1]
    @places.push(Place { x: here.x + east, y: here.y + north, storey: here.storey + up })
  }

  @turns.push(@places.size - 1)
}

// The same flight on a route that's like its own, so that some entries stay as they were.
pub fn ModelFlight.varied(self, edit rng: random.Rng) -> ModelFlight {
  var flight = self
  if rng.below(3) == 0 { flight.departure = rng.below(6) }
  match rng.below(6) {
    // It turns off, or flies on.
    0 | 1 => {
      last = 2 * rng.below(@places.size / 2 + 1)
      flight.places.truncate(last + 1)
      flight.turns = @turns.filter(tick => tick < last) + [last]
      flight.add_leg(edit rng)
    }
    // It's a storey higher or lower, or a square to one side.
    2 | 3 => {
      (north, up) = [(2, 0), (-2, 0), (0, 2), (0, -2)][rng.below(4)]
      flight.places = @places.map(it => Place { ..it, y: it.y + north, storey: it.storey + up })
    }
    // It waits for a minute first.
    4 => {
      flight.places = [@places[0], @places[0]] + @places
      flight.turns = [0] + @turns.map(tick => tick + 2)
    }
    // It follows the same path, with perhaps one more waypoint along it.
    _ => {
      flight.turns.push_unique(rng.below(@places.size))
      flight.turns.sort()
    }
  }

  flight
}

pub fn ModelFlight.waypoint(self, tick: Int) -> Waypoint {
  place = @places[tick]
  Waypoint {
    at: clock(@departure) + tick * 30s,
    lat: Degrees.units(place.y * 50_000),
    lon: Degrees.units(place.x * 50_000),
    height_m: Metres(place.storey * 20),
  }
}

pub fn ModelFlight.waypoints(self) -> List<Waypoint> { @turns.map(tick => @waypoint(tick)) }

pub fn ModelFlight.entry(self, posted: ModelNotice) -> ModelEntry? {
  var ticks = List<Int>()
  for tick, place in @places {
    Shape { x, y, storeys, hours, .. } = posted.shape
    is_inside = x.has_half_of(place.x)
      and y.has_half_of(place.y)
      and storeys.has_half_of(place.storey)
      and hours.any(range => range.has_half_of(2 * @departure + tick))
    if is_inside { ticks.push(tick) }
  }

  if ticks.is_empty() { return none }
  var entry = ModelEntry { notice_id: posted.id, notice_revision: posted.revision, ticks }
  if entry.ends(@places) != entry.ends(@filed) { entry.new_ends = entry.ends(@places) }
  entry
}

// How long after the departure, and where, each passage begins and ends.
fn ModelFlight.shown(self, posted: ModelNotice) -> (List<(Int, Int)>, List<Place?>)? {
  entry = try @entry(posted)
  (entry.passages(), entry.ends(@places))
}

// `body` is the record as it was first read, and `operator` is none once they've left.
pub data ModelRecord { flight_id: Text, operator: Int?, body: Text }

// The lists are oldest first.
pub data Base {
  notices: List<ModelNotice> = [],
  flights: List<ModelFlight> = [],
  records: List<ModelRecord> = [],
}

pub fn Base.entries(self, flight: ModelFlight) -> List<ModelEntry> {
  @notices.filter_map(posted => flight.entry(posted)).sorted_by(entry => entry.ticks[0])
}

pub fn Base.is_briefed(self, flight: ModelFlight) -> Bool {
  @entries(flight).all(entry => flight.acknowledged.has(entry.notice_id))
}

// The JSON of `briefed` in a list of flights.
pub fn Base.listed_as_briefed(self, flight: ModelFlight) -> Text {
  if flight.status == "landed" { "null" } else { "{@is_briefed(flight)}" }
}

// Returns the error's code, or "201" if there's none.
pub fn Base.launch(edit self, which: Int, now: Moment) -> Text {
  flight = @flights[which]
  if flight.status != "planned" { return "wrong_status" }
  if now < clock(flight.departure - 15) or now > clock(flight.departure) { return "not_due" }
  if not @is_briefed(flight) { return "not_briefed" }
  @flights[which].status = "airborne"
  "201"
}

pub fn Base.amend(edit self, which: Int, shape: Shape) {
  edit amended = @notices[which]
  if shape == amended.shape { return }
  amended = ModelNotice { id: amended.id, shape, revision: amended.revision + 1 }
  for edit flight in @flights { _ = flight.acknowledged.swap_remove(amended.id) }
}

// Whoever joins in their place starts with nothing.
pub fn Base.remove_operator(edit self, operator: Int) {
  @flights.retain(flight => flight.operator != operator)
  for edit record in @records {
    if record.operator == operator { record.operator = none }
  }
}

pub fn Base.delay(edit self, which: Int, departure: Int) {
  earlier = @flights[which]
  edit flight = @flights[which]
  flight.departure = departure
  for posted in @notices {
    if flight.entry(posted) != earlier.entry(posted) {
      _ = flight.acknowledged.swap_remove(posted.id)
    }
  }
}

pub fn Base.reroute(edit self, which: Int, take moved: ModelFlight) {
  for posted in @notices {
    if moved.shown(posted) != @flights[which].shown(posted) {
      _ = moved.acknowledged.swap_remove(posted.id)
    }
  }

  @flights[which] = moved
}

// Acknowledges an entry that was once shown, and returns the error's code, or "" if there's none.
pub fn Base.acknowledge(edit self, which: Int, seen: ModelEntry) -> Text {
  if @flights[which].status == "landed" { return "wrong_status" }
  posted = @notices.first_where(it => it.id == seen.notice_id) else return "not_found"
  current = @flights[which].entry(posted) else return "no_conflict"
  if current != seen { return "stale_revision" }
  @flights[which].acknowledged.add(posted.id)
  ""
}
