import random
import ./models
import ./samples { at, eastward, hazard, period, point, waypoint }
import ./space { Degrees, Metres, Position }

const crane = hazard("Crane", 2, 4)

fn active(from: Str, until: Str) -> Hazard { Hazard { ..crane, active: [period(from, until)] } }

// Along the equator from `start` to `end` metres high, passing x at x minutes past 10:00.
fn sloping(start: Int, end: Int) -> Route {
  [waypoint("10:00:00", 0, 0, start), waypoint("10:10:00", 10, 0, end)]
}

test "a flight enters and leaves by the outline, the ceiling or the hours" {
  expect periods_inside(eastward(), crane) == [period("10:02:00", "10:04:00")]
  expect periods_inside(sloping(0, 400), crane) == [period("10:02:00", "10:03:00")]
  expect periods_inside(eastward(), active("10:03:30", "11:00:00"))
    == [period("10:03:30", "10:04:00")]
}

test "position, height and time have to overlap on the same stretch" {
  // It's low enough only before it reaches the outline.
  expect periods_inside(sloping(0, 1_000), crane) == []

  // The hours begin after it has left the outline, though it's still in the air.
  expect periods_inside(eastward(), active("10:04:00.000001", "11:00:00")) == []

  // Each two of the three overlap somewhere, but never all of them.
  late = active("10:03:30", "11:00:00")
  there_and_down = sloping(0, 400) + [waypoint("10:20:00", 20, 0, 0)]
  expect periods_inside(there_and_down, late) == []
}

test "touching any boundary counts as entering" {
  expect periods_inside(sloping(120, 120), crane) == [period("10:02:00", "10:04:00")]
  expect periods_inside(sloping(0, 600), crane) == [period("10:02:00", "10:02:00")]
  expect periods_inside(eastward(), active("10:04:00", "11:00:00"))
    == [period("10:04:00", "10:04:00")]
  expect periods_inside(eastward(), active("09:00:00", "10:02:00"))
    == [period("10:02:00", "10:02:00")]
}

test "a touch between two microseconds counts, and a miss by less than one doesn't" {
  // It reaches the outline and the ceiling together, a third of the way through one second.
  touching: Route = [waypoint("10:00:00", 1, 0, 110), waypoint("10:00:01", 4, 0, 140)]
  expect periods_inside(touching, crane) == [period("10:00:00.333333", "10:00:00.333334")]
  expect periods_inside(touching, active("10:00:00.333334", "11:00:00")) == []
  expect periods_inside(touching, active("09:00:00", "10:00:00.333333")) == []
}

test "a gap of one microsecond parts two passages" {
  hours = [period("10:03:00.000001", "11:00:00"), period("09:00:00", "10:03:00")]
  expect periods_inside(eastward(), Hazard { ..crane, active: hours })
    == [period("10:02:00", "10:03:00"), period("10:03:00.000001", "10:04:00")]
}

test "a passage goes on through waypoints and hovers, and a return is another passage" {
  there_and_back: Route = [
    waypoint("10:00:00", 0, 0, 100),
    waypoint("10:03:00", 3, 0, 100),
    waypoint("10:05:00", 3, 0, 100),
    waypoint("10:07:00", 5, 0, 100),
    waypoint("10:12:00", 0, 0, 100),
  ]
  expect periods_inside(there_and_back, crane)
    == [period("10:02:00", "10:06:00"), period("10:08:00", "10:10:00")]
}

test "a vertical descent enters through the ceiling" {
  landing: Route = [waypoint("10:00:00", 3, 0, 240), waypoint("10:02:00", 3, 0, 0)]
  expect periods_inside(landing, crane) == [period("10:01:00", "10:02:00")]
}

test "the largest coordinates and times don't overflow" {
  (south, north) = (Degrees.units(-899_999_999), Degrees.units(899_999_999))
  (west, east) = (Degrees.units(-1_799_999_999), Degrees.units(1_799_999_999))
  always = Period { from: Moment.epoch() - 17_000_000h, until: Moment.epoch() + 70_000_000h }
  world = Hazard {
    title: "Everywhere",
    outline: [
      (south, west),
      (south, Degrees(0)),
      (south, east),
      (north, east),
      (north, Degrees(0)),
      (north, west),
    ].map(((lat, lon)) => Position { lat, lon }),
    heights: Band { floor_m: -1_000, ceiling_m: 100_000 },
    active: [always],
  }

  across: Route = [
    Waypoint { at: always.from, lat: south, lon: west, height_m: -1_000 },
    Waypoint { at: at("10:00:00"), lat: north, lon: 0, height_m: 100_000 },
    Waypoint { at: always.until, lat: south, lon: east, height_m: -1_000 },
  ]
  expect periods_inside(across, world) == [always]
}

// A plain model, which asks where the drone is at one moment and whether that's in the hazard.
//
// Everything is on a grid from 0 to 4, so that flights often run along edges and through corners. A
// leg can then only meet a boundary at a fraction whose bottom is at most 32. Each leg lasts twice
// the least common multiple of 1 to 32, so that all of those are whole microseconds, and have
// others between them.
const leg_micros = 2 * 144_403_552_893_600

fn model_is_inside(from: Waypoint, to: Waypoint, tested: Hazard, elapsed: Int) -> Bool {
  now = from.at + elapsed * 1us
  height = scaled_between(from.height_m.units, to.height_m.units, elapsed)
  x = scaled_between(from.lon.units, to.lon.units, elapsed)
  y = scaled_between(from.lat.units, to.lat.units, elapsed)
  tested.active.any(hours => hours.from <= now <= hours.until)
    and scaled(tested.heights.floor_m.units) <= height <= scaled(tested.heights.ceiling_m.units)
    and models.encloses(tested.outline, x, y, leg_micros)
}

fn scaled(units: Int) -> i128 { i128(units) * leg_micros }

fn scaled_between(start: Int, end: Int, elapsed: Int) -> i128 {
  scaled(start) + i128(end - start) * elapsed
}

fn grid_outline(edit rng: random.Rng) -> outline.Outline {
  var corners: outline.Outline = [point(1, 1), point(3, 1), point(2, 3)]
  for _ in 0..rng.below(30) {
    var changed: List<Position> = copy corners
    (place, corner) = (rng.below(corners.size), point(rng.below(5), rng.below(5)))
    if rng.below(2) == 0 { changed.insert(place, corner) } else { changed[place] = corner }
    corners = outline.Outline.of(changed) else continue
  }

  if rng.below(2) == 0 { corners } else { corners.reversed() }
}

fn quarter_legs(count: Int) -> Moment { Moment.epoch() + count * (leg_micros / 4) * 1us }

fn grid_hazard(edit rng: random.Rng) -> Hazard {
  var hours = List<Period>()
  for _ in 0..=rng.below(4) {
    from = rng.below(13)
    hours.push(Period { from: quarter_legs(from), until: quarter_legs(from + rng.below(8)) })
  }

  floor = rng.below(3)
  heights = Band { floor_m: Metres(floor), ceiling_m: Metres(floor + rng.below(5 - floor)) }
  Hazard { title: "Grid", outline: grid_outline(edit rng), heights, active: hours }
}

fn grid_route(edit rng: random.Rng) -> Route {
  var waypoints = List<Waypoint>(), here = point(rng.below(5), rng.below(5))
  for i in 0..4 {
    height_m = Metres(rng.below(5))
    waypoints.push(Waypoint { at: quarter_legs(4 * i), lat: here.lat, lon: here.lon, height_m })
    if rng.below(5) > 0 { here = point(rng.below(5), rng.below(5)) }
  }

  waypoints
}

// Each moment of a leg at which it could meet a boundary, and those just before and after.
fn moments_to_try() -> List<Int> {
  var moments = Set<Int>()
  for bottom in 1..=32 {
    for top in 0..=bottom {
      exact = leg_micros / bottom * top
      moments.extend([exact - 1, exact, exact + 1])
    }
  }

  moments.keys().filter(elapsed => 0 <= elapsed <= leg_micros)
}

const tried_moments = moments_to_try()

test "the periods agree with a plain model wherever a flight could enter or leave" (seed: u64) {
  var rng = random.new(seed)
  (tested, waypoints) = (grid_hazard(edit rng), grid_route(edit rng))
  found = periods_inside(waypoints, tested)
  for i in 1..waypoints.size {
    (from, to) = (waypoints[i - 1], waypoints[i])
    for elapsed in tried_moments {
      now = from.at + elapsed * 1us
      expect found.any(inside => inside.from <= now <= inside.until)
        == model_is_inside(from, to, tested, elapsed)
    }
  }
}
