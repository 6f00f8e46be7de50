// A flight that an operator has filed.
import ./route { Route }

pub type Label = Text where not it.is_blank() and it.size <= 200, "must have 1 to 200 bytes"

// `revision` is that of the briefing's entry that counts as acknowledged. It's the one that the
// operator saw, until a new route moves the entry within the allowance and sets `original`.
pub data Acknowledgement { revision: Text, at: Moment, original: Original? = none }

// The revision that the operator saw, and which of the flight's `earlier_routes` it was on.
pub data Original { revision: Text, route_number: Int }

pub fn Acknowledgement.revision_seen(self) -> Text { @original?.revision else @revision }

// A flight goes through these in order, and never back.
pub type Status = planned | airborne | landed

pub data Flight {
  label: Label,
  waypoints: Route,
  acknowledged: Map<Text, Acknowledgement> = Map(),  // by the notice's id
  status: Status = :planned,

  // The route as it was before its first change, or none if it has only ever been delayed. The
  // revisions of the briefing's entries are measured against it, so it stays once it's set.
  first_route: Route? = none,

  // The allowance is measured from the passages that the operator saw. One entry can have thousands
  // of those, so the routes that they were on are kept in their place, by number.
  earlier_routes: Map<Int, Route> = Map(),
}

// All that a flight's entries depend on. `waypoints` settle their passages, and their revisions are
// measured against `first_route`.
pub data Course { waypoints: Route, first_route: Route? }

// This copies the routes, so call it once for all of the notices.
pub fn Flight.course(self) -> Course { Course { waypoints: @waypoints, first_route: @first_route } }

// The course of the same flight on other waypoints.
pub fn Course.along(self, take waypoints: Route) -> Course {
  Course { waypoints, first_route: @first_route }
}

// A route that meets the acknowledged notice just as the operator saw it.
pub fn Flight.route_seen(self, given: Acknowledgement) -> Route {
  original = given.original else return @waypoints
  @earlier_routes.get(original.route_number) else panic("a route is kept while it's referred to")
}

pub fn Flight.unused_route_number(self) -> Int {
  claim not @earlier_routes.has(result)

  (@earlier_routes.keys().max() else 0) + 1
}

pub fn Flight.forget_unused_routes(edit self) {
  claim every _, given in @acknowledged {
    if given.original is some(Original { route_number, .. }) {
      @earlier_routes.get(route_number) == (old @earlier_routes).get(route_number)
    }
  }

  used = Set.of(@acknowledged.filter_map((_, given) => given.original?.route_number))
  @earlier_routes.retain((number, _) => used.has(number))
}

// Whether one change may turn this flight into that one.
pub fn Flight.may_become(self, later: Flight) -> Bool {
  match (@status, later.status) {
    (:planned, :planned) => true
    (:planned | :airborne, :airborne) | (:airborne | :landed, :landed) =>
      later.waypoints == @waypoints
    _ => false
  }
}
