import ./samples { at, eastward, hazard, period, waypoint }
import ./space { Degrees, Position }

const crane = hazard("Crane", 2, 4)

fn active(from: Str, until: Str) -> Hazard { Hazard { ..crane, active: [period(from, until)] } }

// Along the equator from `start` to `end` metres high, passing x at x minutes past 10:00.
fn sloping(start: Int, end: Int) -> Route {
  [waypoint("10:00:00", 0, 0, start), waypoint("10:10:00", 10, 0, end)]
}

test "a flight enters and leaves by the outline, the ceiling or the hours" {
  expect periods_inside(eastward(), crane) == [period("10:02:00", "10:04:00")]
  expect periods_inside(sloping(0, 400), crane) == [period("10:02:00", "10:03:00")]
  expect periods_inside(eastward(), active("10:03:30", "11:00:00"))
    == [period("10:03:30", "10:04:00")]
}

test "position, height and time have to overlap on the same stretch" {
  // It's low enough only before it reaches the outline.
  expect periods_inside(sloping(0, 1_000), crane) == []

  // The hours begin after it has left the outline, though it's still in the air.
  expect periods_inside(eastward(), active("10:04:00.000001", "11:00:00")) == []

  // Each two of the three overlap somewhere, but never all of them.
  late = active("10:03:30", "11:00:00")
  there_and_down = sloping(0, 400) + [waypoint("10:20:00", 20, 0, 0)]
  expect periods_inside(there_and_down, late) == []
}

test "touching any boundary counts as entering" {
  expect periods_inside(sloping(120, 120), crane) == [period("10:02:00", "10:04:00")]
  expect periods_inside(sloping(0, 600), crane) == [period("10:02:00", "10:02:00")]
  expect periods_inside(eastward(), active("10:04:00", "11:00:00"))
    == [period("10:04:00", "10:04:00")]
  expect periods_inside(eastward(), active("09:00:00", "10:02:00"))
    == [period("10:02:00", "10:02:00")]
}

test "a touch between two microseconds counts, and a miss by less than one doesn't" {
  // It reaches the outline and the ceiling together, a third of the way through one second.
  touching: Route = [waypoint("10:00:00", 1, 0, 110), waypoint("10:00:01", 4, 0, 140)]
  expect periods_inside(touching, crane) == [period("10:00:00.333333", "10:00:00.333334")]
  expect periods_inside(touching, active("10:00:00.333334", "11:00:00")) == []
  expect periods_inside(touching, active("09:00:00", "10:00:00.333333")) == []
}

test "a passage goes on through waypoints and hovers, and a return is another passage" {
  there_and_back: Route = [
    waypoint("10:00:00", 0, 0, 100),
    waypoint("10:03:00", 3, 0, 100),
    waypoint("10:05:00", 3, 0, 100),
    waypoint("10:07:00", 5, 0, 100),
    waypoint("10:12:00", 0, 0, 100),
  ]
  expect periods_inside(there_and_back, crane)
    == [period("10:02:00", "10:06:00"), period("10:08:00", "10:10:00")]
}

test "a vertical descent enters through the ceiling" {
  landing: Route = [waypoint("10:00:00", 3, 0, 240), waypoint("10:02:00", 3, 0, 0)]
  expect periods_inside(landing, crane) == [period("10:01:00", "10:02:00")]
}

test "the largest coordinates and times don't overflow" {
  (south, north) = (Degrees.units(-899_999_999), Degrees.units(899_999_999))
  (west, east) = (Degrees.units(-1_799_999_999), Degrees.units(1_799_999_999))
  always = Period { from: Moment.epoch() - 17_000_000h, until: Moment.epoch() + 70_000_000h }
  world = Hazard {
    title: "Everywhere",
    outline: [
      (south, west),
      (south, Degrees(0)),
      (south, east),
      (north, east),
      (north, Degrees(0)),
      (north, west),
    ].map(((lat, lon)) => Position { lat, lon }),
    heights: Band { floor_m: -1_000, ceiling_m: 100_000 },
    active: [always],
  }

  across: Route = [
    Waypoint { at: always.from, lat: south, lon: west, height_m: -1_000 },
    Waypoint { at: at("10:00:00"), lat: north, lon: 0, height_m: 100_000 },
    Waypoint { at: always.until, lat: south, lon: east, height_m: -1_000 },
  ]
  expect periods_inside(across, world) == [always]
}
