// A route as timed waypoints. Between two of them, latitude, longitude and height each change at a
// steady rate. Two in the same place are a hover, or a wait on the ground.
import json { Json }
import ./space { Height, Latitude, Longitude, Position, is_short_way }

pub data Waypoint is Json { at: Moment, lat: Latitude, lon: Longitude, height_m: Height }

pub fn Waypoint.position(self) -> Position { Position { lat: @lat, lon: @lon } }

pub type Route = List<Waypoint>
  where 2 <= it.size <= 200 and every i in 1..it.size { is_leg(it[i - 1], it[i]) },
    "must have 2 to 200 waypoints, each later than the one before, and not cross the 180th meridian"

fn is_leg(from: Waypoint, to: Waypoint) -> Bool {
  from.at < to.at and is_short_way(from.position(), to.position())
}

pub fn departure(route: Route) -> Moment { route[0].at }

pub fn arrival(route: Route) -> Moment { route[route.size - 1].at }
