// A flight that an operator has filed, and what it remembers of its past.
//
// A new route replaces a flight's waypoints, but two things are still measured from older ones:
// - An entry's revision says where its passages are only if the route that was filed wasn't there
//   at those times (revisions.stet). So from its first new route on, a flight keeps `first_route`.
// - The allowance is measured from the passages that the operator saw. One entry can have thousands
//   of those, so the flight keeps the route that they were on, in `earlier_routes`. An
//   acknowledgement that needs one has an `Original`, which gives its number.
//
// Only this file changes those. carry_over.stet decides which acknowledgements are kept.
import ./route { Route }

pub type Label = Text where not it.is_blank() and it.size <= 200, "must have 1 to 200 bytes"

// `revision` is that of the briefing's entry that counts as acknowledged. It's the one that the
// operator saw, until a new route moves the entry within the allowance and sets `original`.
pub data Acknowledgement { revision: Text, at: Moment, original: Original? = none }

// The revision that the operator saw, and which of the flight's `earlier_routes` it was on.
pub data Original { revision: Text, route_number: Int }

pub fn Acknowledgement.revision_seen(self) -> Text { @original?.revision else @revision }

// The acknowledgement of an entry that a new route has moved within the allowance. If it was seen
// on the route that's being replaced, `route_number` is what that will be kept under.
pub fn Acknowledgement.moved_to(self, revision: Str, route_number: Int) -> Acknowledgement {
  original = @original else Original { revision: @revision, route_number }
  Acknowledgement { revision, at: @at, original }
}

// A flight goes through these in order, and never back.
pub type Status = planned | airborne | landed

pub data Flight {
  label: Label,
  waypoints: Route,
  acknowledged: Map<Text, Acknowledgement> = Map(),  // by the notice's id
  status: Status = :planned,
  first_route: Route? = none,  // It's none until the first new route, and then never changes.
  earlier_routes: Map<Int, Route> = Map(),
}

// All that a flight's entries depend on. `waypoints` settle their passages, and their revisions are
// measured against `first_route`.
pub data Course { waypoints: Route, first_route: Route? }

// This copies the routes, so call it once for all of the notices.
pub fn Flight.course(self) -> Course { Course { waypoints: @waypoints, first_route: @first_route } }

// The course of the same flight on other waypoints.
pub fn Course.along(self, take waypoints: Route) -> Course {
  Course { waypoints, first_route: @first_route }
}

// The code and its claims both use those two, so only this would notice a mistake in them.
pub proof fn course_is_the_flights(flight: Flight, other: Route) {
  spec course = flight.course()
  claim course.waypoints == flight.waypoints and course.first_route == flight.first_route
  claim course.along(other) == Course { waypoints: other, first_route: flight.first_route }
}

pub fn Flight.course_after_new_route(self, waypoints: Route) -> Course {
  Course { waypoints, first_route: @first_route else @waypoints }
}

// A route that meets the acknowledged notice just as the operator saw it.
pub fn Flight.route_seen(self, given: Acknowledgement) -> Route {
  original = given.original else return @waypoints
  @earlier_routes.get(original.route_number) else panic("a route is kept while it's referred to")
}

// What the present route will be kept under, if a new one replaces it.
pub fn Flight.unused_route_number(self) -> Int {
  claim not @earlier_routes.has(result)

  (@earlier_routes.keys().max() else 0) + 1
}

// A delay adds no earlier route, so it doesn't look for unused ones. If it drops the last
// acknowledgement that needed one, that route stays until the next new route.
pub fn Flight.apply_delay(edit self, moved: Route, take kept: Map<Text, Acknowledgement>) {
  @waypoints = moved
  @acknowledged = kept
}

// Each new route adds an earlier one, so it forgets those that no acknowledgement needs. Otherwise
// a flight would grow without limit.
pub fn Flight.apply_new_route(edit self, waypoints: Route, take kept: Map<Text, Acknowledgement>) {
  claim @course() == (old self).course_after_new_route(waypoints)
  claim identical(@acknowledged, old kept)
  claim every _, given in @acknowledged {
    if given.original is some(Original { route_number, .. }) {
      if route_number == (old self).unused_route_number() {
        @earlier_routes.get(route_number) == old @waypoints
      } else {
        @earlier_routes.get(route_number) == (old @earlier_routes).get(route_number)
      }
    }
  }

  if @first_route is none { @first_route = @waypoints }
  number = @unused_route_number()
  @earlier_routes[number] = @waypoints
  @waypoints = waypoints
  @acknowledged = kept
  @forget_unused_routes()
}

fn Flight.forget_unused_routes(edit self) {
  claim every _, given in @acknowledged {
    if given.original is some(Original { route_number, .. }) {
      @earlier_routes.get(route_number) == (old @earlier_routes).get(route_number)
    }
  }

  used = Set.of(@acknowledged.filter_map((_, given) => given.original?.route_number))
  @earlier_routes.retain((number, _) => used.has(number))
}

// Whether one change may turn this flight into that one.
pub fn Flight.may_become(self, later: Flight) -> Bool {
  match (@status, later.status) {
    (:planned, :planned) => true
    (:planned | :airborne, :airborne) | (:airborne | :landed, :landed) =>
      later.waypoints == @waypoints
    _ => false
  }
}
