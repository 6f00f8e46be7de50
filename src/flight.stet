// A flight that an operator has filed.
import ./route { Route }

pub type Label = Text where not it.is_blank() and it.size <= 200, "must have 1 to 200 bytes"

// `revision` is that of the briefing's entry, as the operator saw it.
pub data Acknowledgement { revision: Text, at: Moment }

// A flight goes through these in order, and never back.
pub type Status = planned | airborne | landed

pub data Flight {
  label: Label,
  waypoints: Route,
  acknowledged: Map<Text, Acknowledgement> = Map(),  // by the notice's id
  status: Status = :planned,

  // The route as it was before its first change, or none if it has only ever been delayed. The
  // revisions of the briefing's entries are measured against it, so it stays once it's set.
  first_route: Route? = none,
}

// Whether one change may turn this flight into that one.
pub fn Flight.may_become(self, later: Flight) -> Bool {
  match (@status, later.status) {
    (:planned, :planned) => true
    (:planned | :airborne, :airborne) | (:airborne | :landed, :landed) =>
      later.waypoints == @waypoints
    _ => false
  }
}
