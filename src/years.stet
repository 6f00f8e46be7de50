// Every time that a request gives has to be within the years 0 to 9999, which is all that RFC 3339
// can write in UTC. The stored types don't say so, since they have to read whatever an earlier
// release accepted.
import error
import time
import ./notice { Hazard }
import ./route { Route }

pub const first_moment = time.parse("0000-01-01T00:00:00Z") else panic("that's a time")
pub const last_moment = time.parse("9999-12-31T23:59:59.999999Z") else panic("that's a time")

// Whether all of this stretch of time is within the years.
pub fn cover(from: Moment, until: Moment) -> Bool { first_moment <= from and until <= last_moment }

// A route in a request, which is refused as the body is read.
pub type NewRoute = Route
  where cover(route.departure(it), route.arrival(it)), "must be within the years 0 to 9999"

// A request's hazard is of the stored type, so this is checked once the body has been read.
pub fn check_hours(hazard: Hazard) {
  if not hazard.active.all(hours => cover(hours.from, hours.until)) {
    fail error.with_field(error.bad_request("must be within the years 0 to 9999"), "active")
  }
}

// A delay can't be checked until its flight has been found. Returns the delayed route.
pub fn check_delay(waypoints: Route, departure: Moment) -> Route {
  delayed = route.leaving_at(waypoints, departure)
  error.check_field("departure", delayed, "must keep the flight within the years 0 to 9999")
}
