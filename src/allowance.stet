// How far a new route may move an entry's passages, and leave it acknowledged.
import ./period { Period }
import ./route { Route }
import ./space { Degrees, Metres }

const most_time = 100ms
const most_degrees: Degrees = 0.00001
const most_height: Metres = 0.1

// Whether these passages, each on its own route, are the same to within the allowance.
pub fn covers(was_on: Route, was: [Period], now_on: Route, now: [Period]) -> Bool {
  was.size == now.size and every i, passage in now {
    is_near(was_on, was[i].from, now_on, passage.from)
      and is_near(was_on, was[i].until, now_on, passage.until)
  }
}

// It compares the places as a briefing shows them, and the times after each route's departure.
fn is_near(was_on: Route, was_at: Moment, now_on: Route, now_at: Moment) -> Bool {
  (was, now) = (route.point_at(was_on, was_at), route.point_at(now_on, now_at))
  later_by = (now_at - route.departure(now_on)) - (was_at - route.departure(was_on))
  later_by.abs() <= most_time
    and (now.lat - was.lat).abs() <= most_degrees
    and (now.lon - was.lon).abs() <= most_degrees
    and (now.height_m - was.height_m).abs() <= most_height
}
