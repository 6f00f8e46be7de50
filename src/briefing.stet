// A flight's briefing. It's never stored, but worked out from the flight and the notices as they
// are now, so no change to either can leave it out of date.
part proofs/briefing

import ./allowance
import ./conflict { periods_inside }
import ./flight { Acknowledgement, Flight, Original }
import ./notice { Notice }
import ./period { Period }
import ./revisions { Told, revision_on }
import ./route { Route }

// A notice that conflicts with the flight, and each period that the flight is inside its space.
pub data Entry { notice_id: Text, notice: Notice, passages: List<Period>, revision: Text }
  where not passages.is_empty()

pub fn Entry.first_met(self) -> Moment { @passages[0].from }

// Returns none if the notice doesn't conflict with the flight.
pub fn entry_for(waypoints: Route, first_route: Route?, notice_id: Str, notice: Notice) -> Entry? {
  spec inside = periods_inside(waypoints, notice.hazard.value)
  claim result?.revision
    == if inside.is_empty() {
      none
    } else {
      some(revision_on(waypoints, first_route, notice_id, notice.revision, inside))
    }

  passages = periods_inside(waypoints, notice.hazard.value)
  if passages.is_empty() { return none }
  revision = revision_on(waypoints, first_route, notice_id, notice.revision, passages)
  Entry { notice_id, notice, passages, revision }
}

// `notices` are oldest first, as the store lists them.
pub fn entries(flight: Flight, notices: [(Text, Notice)]) -> List<Entry> {
  claim every (id, notice) in notices {
    periods_inside(flight.waypoints, notice.hazard.value).is_empty()
      or any entry in result { entry.notice_id == id and entry.notice == notice }
  }

  claim every entry in result {
    notices.has((entry.notice_id, entry.notice))
      and entry.passages == periods_inside(flight.waypoints, entry.notice.hazard.value)
      and entry.revision == revision_on(
        flight.waypoints, flight.first_route, entry.notice_id, entry.notice.revision,
        entry.passages,
      )
  }

  claim every i in 1..result.size { result[i - 1].passages[0].from <= result[i].passages[0].from }

  // This lets a launch show that it records the same list.
  claim any unsorted: List<Entry> {
    unsorted == conflicts(flight.waypoints, flight.first_route, notices)
      and result == in_order_met(unsorted)
  }

  // No notice is listed twice.
  claim if notices.all_distinct(given => given.0) { result.all_distinct(entry => entry.notice_id) }

  // Notices that are met at the same moment stay in the order that they're given.
  claim every j in 0..result.size {
    every i in 0..j {
      if result[i].passages[0].from == result[j].passages[0].from {
        appears_before(
          notices,
          (result[i].notice_id, result[i].notice),
          (result[j].notice_id, result[j].notice),
        )
      }
    }
  }

  found = notices.filter_map(
    ((id, notice)) => entry_for(flight.waypoints, flight.first_route, id, notice)
  )
  spec unsorted = found
  prove is_in_given_order(found, notices)
  listed = in_order_met(found)
  proof sorting_keeps_given_order(listed, unsorted, notices)
  listed
}

pub spec fn conflicts(waypoints: Route, first_route: Route?, notices: [(Text, Notice)]) -> [Entry] {
  notices.filter_map(((id, notice)) => entry_for(waypoints, first_route, id, notice))
}

pub fn in_order_met(take found: List<Entry>) -> List<Entry> {
  found.sort_by(entry => entry.first_met())
  found
}

// Returns none if the entry is open, as it is when only an earlier revision was acknowledged.
pub fn acknowledged_at(flight: Flight, entry: Entry) -> Moment? {
  claim (result is not none)
    == (flight.acknowledged.get(entry.notice_id)?.revision == entry.revision)
  claim result is none or result == flight.acknowledged.get(entry.notice_id)?.at

  given = try flight.acknowledged.get(entry.notice_id)
  if given.revision == entry.revision { given.at } else { none }
}

// The notice is no conflict, or its entry's current revision has been acknowledged.
pub spec fn is_settled(flight: Flight, id: Str, notice: Notice) -> Bool {
  if id.size > Size.max_items() { return false }  // Only a proof's text can be that long.
  revision = entry_for(flight.waypoints, flight.first_route, id, notice)?.revision
  revision is none or flight.acknowledged.get(id)?.revision == revision
}

// What `is_briefed` works out, for claims about code that doesn't call it.
pub spec fn are_settled(flight: Flight, notices: [(Text, Notice)]) -> Bool {
  every (id, notice) in notices { is_settled(flight, id, notice) }
}

pub fn is_briefed(flight: Flight, notices: [(Text, Notice)]) -> Bool {
  // The current revision of every conflict has been acknowledged.
  claim result == every (id, notice) in notices {
    passages = periods_inside(flight.waypoints, notice.hazard.value)
    passages.is_empty()
      or flight.acknowledged.get(id)?.revision
        == revision_on(flight.waypoints, flight.first_route, id, notice.revision, passages)
  }

  claim result == are_settled(flight, notices)

  notices.all(((id, notice)) => {
    entry = entry_for(flight.waypoints, flight.first_route, id, notice) else return true
    acknowledged_at(flight, entry) is not none
  })
}

pub type Refusal = no_conflict | stale_revision

// Doing this again changes nothing, so it keeps the first time, and what was seen then.
pub fn acknowledge(
  edit flight: Flight,
  notice_id: Str,
  notice: Notice,
  revision: Str,
  now: Moment,
) {
  claim succeeds
    == (entry_for(flight.waypoints, flight.first_route, notice_id, notice)?.revision == revision)
  claim if succeeds { flight.acknowledged.get(notice_id)?.revision == revision }
  claim if succeeds {
    earlier = (old flight).acknowledged.get(notice_id)
    flight.acknowledged.get(notice_id)
      == if earlier?.revision == revision {
        earlier
      } else {
        some(Acknowledgement { revision, at: now })
      }
  }

  claim if fails { identical(flight, old flight) }
  claim flight.waypoints == (old flight).waypoints and flight.label == (old flight).label
  claim flight.first_route == (old flight).first_route
  claim flight.earlier_routes == (old flight).earlier_routes
  claim every other: Text {
    other == notice_id or flight.acknowledged.get(other) == (old flight).acknowledged.get(other)
  }

  entry =
    entry_for(flight.waypoints, flight.first_route, notice_id, notice) else fail Refusal.no_conflict
  if entry.revision != revision { fail Refusal.stale_revision }
  if acknowledged_at(flight, entry) is none {
    flight.acknowledged[notice_id] = Acknowledgement { revision, at: now }
  }
}

// Gives the flight its moved route, and forgets each acknowledgement whose entry has changed or
// gone. Otherwise a second move could bring the entry back already acknowledged, after the
// operator had seen it go. `notices` has to have every notice that was acknowledged.
pub fn reschedule(edit flight: Flight, moved: Route, notices: [(Text, Notice)]) {
  claim flight.waypoints == moved and flight.label == (old flight).label
  claim flight.first_route == (old flight).first_route
  claim flight.earlier_routes == (old flight).earlier_routes

  // An acknowledgement is kept exactly when it's of the entry as that now is.
  claim every (id, notice) in notices {
    if (old flight).acknowledged.get(id) is some(given)
        and entry_for(moved, flight.first_route, id, notice)?.revision == given.revision {
      flight.acknowledged.get(id) == given
    }
  }

  claim every id, given in flight.acknowledged {
    (old flight).acknowledged.get(id) == given and any (notice_id, notice) in notices {
      notice_id == id
        and entry_for(moved, flight.first_route, id, notice)?.revision == given.revision
    }
  }

  var kept = Map<Text, Acknowledgement>()
  for (id, notice) in notices {
    given = flight.acknowledged.get(id) else continue
    if entry_for(moved, flight.first_route, id, notice)?.revision == given.revision {
      kept[id] = given
    }
  }

  flight.waypoints = moved
  flight.acknowledged = kept
}

// Gives the flight any other route, and keeps each acknowledgement whose entry is still within the
// allowance. `notices` has to have every notice that was acknowledged.
pub fn reroute(edit flight: Flight, waypoints: Route, notices: [(Text, Notice)]) {
  claim flight.waypoints == waypoints and flight.label == (old flight).label
  claim flight.first_route == some((old flight).first_route else (old flight).waypoints)

  spec is_each_once = notices.all_distinct(given => given.0)

  // The operator never has to acknowledge again an entry that's left as it was.
  claim if is_each_once {
    every (id, notice) in notices {
      if entry_for((old flight).waypoints, (old flight).first_route, id, notice) is some(was)
          and entry_for(waypoints, flight.first_route, id, notice) is some(now)
          and was.told((old flight).waypoints).has_passages_of(now.told(waypoints))
          and acknowledged_at(old flight, was) is some(first_time) {
        acknowledged_at(flight, now) == first_time
      }
    }
  }

  // Nor one that's within the allowance of what they saw.
  claim if is_each_once {
    every (id, notice) in notices {
      if (old flight).acknowledged.get(id) is some(given)
          and entry_for(waypoints, flight.first_route, id, notice) is some(now)
          and is_near_what_was_seen(old flight, flight.first_route, given, now, waypoints) {
        acknowledged_at(flight, now) == given.at
      }
    }
  }

  // Setting `first_route` changes no revision by itself, so the old and the new can be compared.
  claim every (id, notice) in notices {
    entry_for((old flight).waypoints, flight.first_route, id, notice)?.revision
      == entry_for((old flight).waypoints, (old flight).first_route, id, notice)?.revision
  }

  // Each acknowledgement that's kept is of the entry as that now is, which is either unchanged or
  // within the allowance. What was seen stays the same, so small changes can't add up.
  claim every id, kept in flight.acknowledged {
    (old flight).acknowledged.get(id) is some(given)
      and kept.at == given.at
      and kept.revision_seen() == given.revision_seen()
      and any (notice_id, notice) in notices {
        notice_id == id
          and entry_for(waypoints, flight.first_route, id, notice) is some(now)
          and now.revision == kept.revision
          and (kept == given
            or is_near_what_was_seen(old flight, flight.first_route, given, now, waypoints))
      }
  }

  // And the route that it was seen on is still there to measure the next change from.
  claim every id, kept in flight.acknowledged {
    if kept.original is some(original) and (old flight).acknowledged.get(id) is some(given) {
      stored = flight.earlier_routes.get(original.route_number)
      match given.original {
        none => stored == (old flight).waypoints
        some(earlier) => {
          was_stored = (old flight).earlier_routes.get(earlier.route_number)
          was_stored is none or stored == was_stored
        }
      }
    }
  }

  if flight.first_route is none { flight.first_route = flight.waypoints }
  route_number = flight.unused_route_number()
  var kept = Map<Text, Acknowledgement>()
  for done, (id, notice) in notices {
    invariant if is_each_once {
      every (done_id, searched) in notices[..done] {
        if carried_over(flight, waypoints, done_id, searched, route_number) is some(carried) {
          kept.get(done_id) == carried
        }
      }
    }

    invariant every kept_id, carried in kept {
      flight.acknowledged.get(kept_id) is some(given)
        and (carried.original == given.original
          or (given.original is none and carried.original?.route_number == route_number))
    }

    kept[id] = carried_over(flight, waypoints, id, notice, route_number) else continue
  }

  flight.earlier_routes[route_number] = flight.waypoints
  flight.waypoints = waypoints
  flight.acknowledged = kept
  flight.forget_unused_routes()
}

spec fn Entry.told(self, waypoints: Route) -> Told {
  Told { notice_revision: @notice.revision, passages: @passages, waypoints }
}

// The route that's kept for this acknowledgement gives the very revision that the operator saw, and
// the entry on the new route is within the allowance of that one.
spec fn is_near_what_was_seen(
  flight: Flight,
  first_route: Route?,
  given: Acknowledgement,
  now: Entry,
  waypoints: Route,
) -> Bool {
  seen_on = flight.route_seen(given)
  entry_for(seen_on, first_route, now.notice_id, now.notice) is some(seen)
    and seen.revision == given.revision_seen()
    and allowance.covers(seen_on, seen.passages, waypoints, now.passages)
}

// What the notice's acknowledgement becomes on a new route, or none if its entry is then open or
// gone. `route_number` is what the flight's present route will be kept under.
fn carried_over(
  flight: Flight,
  waypoints: Route,
  id: Str,
  notice: Notice,
  route_number: Int,
) -> Acknowledgement? {
  given = try flight.acknowledged.get(id)
  now = try entry_for(waypoints, flight.first_route, id, notice)
  if now.revision == given.revision { return given }

  seen_on = flight.route_seen(given)
  seen = try entry_for(seen_on, flight.first_route, id, notice)
  if seen.revision != given.revision_seen() { return none }  // The notice has been amended.
  if not allowance.covers(seen_on, seen.passages, waypoints, now.passages) { return none }

  original = given.original else Original { revision: given.revision, route_number }
  Acknowledgement { revision: now.revision, at: given.at, original }
}
