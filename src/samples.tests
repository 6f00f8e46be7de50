// Values that several modules' tests share.
import time
import ./notice { Band, Hazard, Notice }
import ./period { Period }
import ./route { Route, Waypoint }
import ./space { Degrees, Metres, Position }

// A time of day, such as "10:00:30", on the day after a scene begins.
pub fn at(clock: Str) -> Moment { time.parse("2027-03-02T{clock}Z") else panic("not a time") }

pub fn period(from: Str, until: Str) -> Period { Period { from: at(from), until: at(until) } }

// A point on a grid of hundredths of a degree, x to the east and y to the north.
pub fn point(x: Int, y: Int) -> Position {
  Position { lat: Degrees.units(y * 100_000), lon: Degrees.units(x * 100_000) }
}

// A square around the equator from `west` to `east`, up to 120 m, from 08:00 to 18:00.
pub fn hazard(title: Str, west: Int, east: Int) -> Hazard {
  Hazard {
    title,
    outline: [point(west, -1), point(east, -1), point(east, 1), point(west, 1)],
    heights: Band { floor_m: 0, ceiling_m: 120 },
    active: [period("08:00:00", "18:00:00")],
  }
}

pub fn posted(hazard: Hazard) -> Notice {
  Notice { hazard: Frozen.of(hazard), revision: 1, revised_at: at("07:00:00") }
}

pub fn waypoint(clock: Str, x: Int, y: Int, metres: Int) -> Waypoint {
  position = point(x, y)
  Waypoint { at: at(clock), lat: position.lat, lon: position.lon, height_m: Metres(metres) }
}

// Along the equator at 100 m, passing x at x minutes past 10:00.
pub fn eastward() -> Route {
  [waypoint("10:00:00", 0, 0, 100), waypoint("10:10:00", 10, 0, 100)]
}

// `eastward` is over these 6 to 8 minutes after it leaves.
pub const morning_kites = Hazard {
  ..hazard("Kites", 6, 8),
  active: [period("09:00:00", "10:30:00")],
}
