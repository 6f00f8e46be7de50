// A route as timed waypoints. Between two of them, latitude, longitude and height each change at a
// steady rate. Two in the same place are a hover, or a wait on the ground.
import json { Json }
import time
import ./space { Degrees, Height, Latitude, Longitude, Metres, Position, is_short_way }

pub data Waypoint is Json { at: Moment, lat: Latitude, lon: Longitude, height_m: Height }

pub fn Waypoint.position(self) -> Position {
  claim result.lat == @lat and result.lon == @lon

  Position { lat: @lat, lon: @lon }
}

pub type Route = List<Waypoint>
  where 2 <= it.size <= 200 and every i in 1..it.size { is_leg(it[i - 1], it[i]) },
    "must have 2 to 200 waypoints, each later than the one before, and not cross the 180th meridian"

fn is_leg(from: Waypoint, to: Waypoint) -> Bool {
  from.at < to.at and is_short_way(from.position(), to.position())
}

pub fn departure(route: Route) -> Moment { route[0].at }

pub fn arrival(route: Route) -> Moment { route[route.size - 1].at }

const last_writable_time = time.parse("9999-12-31T23:59:59.999999Z") else panic("that's a time")

// Moves every waypoint by the same time. Returns none if it would arrive after the year 9999.
pub fn leaving_at(route: Route, new_departure: Moment) -> Route? {
  delay = new_departure - departure(route)
  if arrival(route) + delay > last_writable_time { return none }
  route.map(waypoint => Waypoint { ..waypoint, at: waypoint.at + delay })
}

// Where the flight is at this moment, to the nearest place that a waypoint can hold.
pub fn point_at(route: Route, at: Moment) -> Waypoint {
  require departure(route) <= at <= arrival(route)

  next = max(route.partition_point(waypoint => waypoint.at < at), 1)
  (from, to) = (route[next - 1], route[next])
  (elapsed, length) = (at - from.at, to.at - from.at)
  Waypoint {
    at,
    lat: Degrees.units(part_way(from.lat.units, to.lat.units, elapsed, length)),
    lon: Degrees.units(part_way(from.lon.units, to.lon.units, elapsed, length)),
    height_m: Metres.units(part_way(from.height_m.units, to.height_m.units, elapsed, length)),
  }
}

fn part_way(start: Int, end: Int, elapsed: Duration, length: Duration) -> Int {
  moved = (end - start).mul_div(elapsed.micros(), length.micros(), :half_even)
  start + (moved else panic("part of a leg is no longer than the leg"))
}
