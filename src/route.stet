// A route as timed waypoints. Between two of them, latitude, longitude and height each change at a
// steady rate. Two in the same place are a hover, or a wait on the ground.
import json { Json }
import ./space { Degrees, Height, Latitude, Longitude, Metres, Position, is_short_way }
import ./years

pub data Waypoint is Json { at: Moment, lat: Latitude, lon: Longitude, height_m: Height }

pub fn Waypoint.position(self) -> Position {
  claim result.lat == @lat and result.lon == @lon

  Position { lat: @lat, lon: @lon }
}

pub type Route = List<Waypoint>
  where 2 <= it.size <= 200 and every i in 1..it.size { is_leg(it[i - 1], it[i]) },
    "must have 2 to 200 waypoints, each later than the one before, and not cross the 180th meridian"

fn is_leg(from: Waypoint, to: Waypoint) -> Bool {
  from.at < to.at and is_short_way(from.position(), to.position())
}

pub fn departure(route: Route) -> Moment { route[0].at }

pub fn arrival(route: Route) -> Moment { route[route.size - 1].at }

// Moves every waypoint by the same time. Returns none if any would leave the years 0 to 9999.
pub fn leaving_at(route: Route, new_departure: Moment) -> Route? {
  spec shift = new_departure.micros() - route[0].at.micros()
  claim never panics
  claim (result is none)
    == (new_departure < years.first_moment
      or route[route.size - 1].at.micros() + shift > years.last_moment.micros())
  claim if result is some(moved) {
    moved.size == route.size and every i, was in route {
      moved[i].at.micros() == was.at.micros() + shift and Waypoint { ..moved[i], at: was.at } == was
    }
  }

  delay = new_departure - departure(route)
  if not years.cover(new_departure, arrival(route) + delay) { return none }
  route.map(waypoint => Waypoint { ..waypoint, at: waypoint.at + delay })
}

// Where the flight is at this moment, to the nearest place that a waypoint can hold.
pub fn point_at(route: Route, at: Moment) -> Waypoint {
  require departure(route) <= at <= arrival(route)
  claim never panics
  claim result.at == at
  claim any i in 1..route.size { is_on_leg(route[i - 1], route[i], result) }

  next = next_waypoint(route, at)
  (from, to) = (route[next - 1], route[next])
  (elapsed, length) = (at - from.at, to.at - from.at)
  Waypoint {
    at,
    lat: Degrees.units(part_way(from.lat.units, to.lat.units, elapsed, length)),
    lon: Degrees.units(part_way(from.lon.units, to.lon.units, elapsed, length)),
    height_m: Metres.units(part_way(from.height_m.units, to.height_m.units, elapsed, length)),
  }
}

// The end of the leg that's being flown, which is the earlier leg if two meet then.
fn next_waypoint(route: Route, at: Moment) -> Int {
  require at <= arrival(route)
  claim 1 <= result < route.size
  claim every i in 1..route.size { (i < result) == (route[i].at < at) }

  max(route.partition_point(waypoint => waypoint.at < at), 1)
}

// The latitude, longitude and height that `point_at` gives this long after the departure, in their
// smallest units. There are none if the flight isn't under way then.
pub fn coordinates_after(route: Route, elapsed: Duration) -> List<Int> {
  claim result == coordinates(route, elapsed.micros())

  if not (0s <= elapsed <= arrival(route) - departure(route)) { return [] }
  point = point_at(route, departure(route) + elapsed)
  [point.lat.units, point.lon.units, point.height_m.units]
}

// The same, with the time after the departure in microseconds.
pub spec fn coordinates(route: Route, elapsed: Int) -> [Int] {
  if elapsed < 0 or elapsed > route[route.size - 1].at.micros() - route[0].at.micros() { return [] }
  point = point_at(route, route[0].at + elapsed * 1us)
  [point.lat.units, point.lon.units, point.height_m.units]
}

// So a delay changes an entry's places only if it changes its times.
pub proof fn delay_keeps_places(route: Route, new_departure: Moment, elapsed: Int) {
  claim if leaving_at(route, new_departure) is some(moved) {
    coordinates(moved, elapsed) == coordinates(route, elapsed)
  }

  // Both are then on the same leg.
  if leaving_at(route, new_departure) is some(moved)
      and 0 <= elapsed <= route[route.size - 1].at.micros() - route[0].at.micros() {
    prove next_waypoint(moved, moved[0].at + elapsed * 1us)
      == next_waypoint(route, route[0].at + elapsed * 1us)
  }
}

spec fn is_on_leg(from: Waypoint, to: Waypoint, point: Waypoint) -> Bool {
  (elapsed, length) = (point.at.micros() - from.at.micros(), to.at.micros() - from.at.micros())
  0 <= elapsed <= length
    and is_nearest(point.lat.units, from.lat.units, to.lat.units, elapsed, length)
    and is_nearest(point.lon.units, from.lon.units, to.lon.units, elapsed, length)
    and is_nearest(point.height_m.units, from.height_m.units, to.height_m.units, elapsed, length)
}

// Whether `value` is within half a unit of something that goes steadily from `start` to `end`.
spec fn is_nearest(value: Int, start: Int, end: Int, elapsed: Int, length: Int) -> Bool {
  2 * ((value - start) * length - (end - start) * elapsed).abs() <= length
}

fn part_way(start: Int, end: Int, elapsed: Duration, length: Duration) -> Int {
  proved require length > 0s
  claim is_nearest(result, start, end, elapsed.micros(), length.micros())

  moved = (end - start).mul_div(elapsed.micros(), length.micros(), :half_even)
  start + (moved else panic("part of a leg is no longer than the leg"))
}
