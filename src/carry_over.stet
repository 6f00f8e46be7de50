// Which acknowledgements a flight keeps through a delay or a new route.
import ./allowance
import ./briefing { Entry, acknowledged_at, entry_for }
import ./flight { Acknowledgement, Course, Flight }
import ./notice { Notice }
import ./revisions { Told }
import ./route { Route }

// Gives the flight its moved route, and forgets each acknowledgement whose entry has changed or
// gone. Otherwise a second move could bring the entry back already acknowledged, after the
// operator had seen it go. `notices` has to have every notice that was acknowledged.
pub fn delay(edit flight: Flight, moved: Route, notices: [(Text, Notice)]) {
  claim flight.waypoints == moved and flight.label == (old flight).label
  claim flight.first_route == (old flight).first_route
  claim flight.earlier_routes == (old flight).earlier_routes

  // An acknowledgement is kept exactly when it's of the entry as that now is.
  claim every (id, notice) in notices {
    if (old flight).acknowledged.get(id) is some(given)
        and entry_for(flight.course(), id, notice)?.revision == given.revision {
      flight.acknowledged.get(id) == given
    }
  }

  claim every id, given in flight.acknowledged {
    (old flight).acknowledged.get(id) == given and any (notice_id, notice) in notices {
      notice_id == id and entry_for(flight.course(), id, notice)?.revision == given.revision
    }
  }

  course = flight.course().along(moved)
  var kept = Map<Text, Acknowledgement>()
  for (id, notice) in notices {
    given = flight.acknowledged.get(id) else continue
    if entry_for(course, id, notice)?.revision == given.revision { kept[id] = given }
  }

  flight.apply_delay(moved, kept)
}

// Gives the flight any other route, and keeps each acknowledgement whose entry is still within the
// allowance. `notices` has to have every notice that was acknowledged.
pub fn reroute(edit flight: Flight, waypoints: Route, notices: [(Text, Notice)]) {
  claim flight.waypoints == waypoints and flight.label == (old flight).label
  claim flight.first_route == some((old flight).first_route else (old flight).waypoints)

  spec is_each_once = notices.all_distinct(given => given.0)

  // The operator never has to acknowledge again an entry that's left as it was.
  claim if is_each_once {
    every (id, notice) in notices {
      if entry_for((old flight).course(), id, notice) is some(was)
          and entry_for(flight.course(), id, notice) is some(now)
          and told(was, (old flight).course()).has_passages_of(told(now, flight.course()))
          and acknowledged_at(old flight, was) is some(first_time) {
        acknowledged_at(flight, now) == first_time
      }
    }
  }

  // Nor one that's within the allowance of what they saw.
  claim if is_each_once {
    every (id, notice) in notices {
      if (old flight).acknowledged.get(id) is some(given)
          and entry_for(flight.course(), id, notice) is some(now)
          and is_near_what_was_seen(old flight, given, now, flight.course()) {
        acknowledged_at(flight, now) == given.at
      }
    }
  }

  // Setting `first_route` changes no revision by itself, so the old and the new can be compared.
  claim every (id, notice) in notices {
    entry_for(flight.course().along((old flight).waypoints), id, notice)?.revision
      == entry_for((old flight).course(), id, notice)?.revision
  }

  // Each acknowledgement that's kept is of the entry as that now is, which is either unchanged or
  // within the allowance. What was seen stays the same, so small changes can't add up.
  claim every id, kept in flight.acknowledged {
    (old flight).acknowledged.get(id) is some(given)
      and kept.at == given.at
      and kept.revision_seen() == given.revision_seen()
      and any (notice_id, notice) in notices {
        notice_id == id
          and entry_for(flight.course(), id, notice) is some(now)
          and now.revision == kept.revision
          and (kept == given or is_near_what_was_seen(old flight, given, now, flight.course()))
      }
  }

  // And the route that it was seen on is still there to measure the next change from.
  claim every id, kept in flight.acknowledged {
    if kept.original is some(original) and (old flight).acknowledged.get(id) is some(given) {
      stored = flight.earlier_routes.get(original.route_number)
      match given.original {
        none => stored == (old flight).waypoints
        some(earlier) => {
          was_stored = (old flight).earlier_routes.get(earlier.route_number)
          was_stored is none or stored == was_stored
        }
      }
    }
  }

  course = flight.course_after_new_route(waypoints)
  route_number = flight.unused_route_number()
  var kept = Map<Text, Acknowledgement>()
  for done, (id, notice) in notices {
    invariant if is_each_once {
      every (done_id, searched) in notices[..done] {
        if carried_over(flight, course, done_id, searched, route_number) is some(carried) {
          kept.get(done_id) == carried
        }
      }
    }

    invariant every kept_id, carried in kept {
      flight.acknowledged.get(kept_id) is some(given)
        and carried.at == given.at
        and carried.revision_seen() == given.revision_seen()
        and (carried.original == given.original
          or (given.original is none and carried.original?.route_number == route_number))
    }

    invariant every kept_id, carried in kept {
      flight.acknowledged.get(kept_id) is some(given) and any (notice_id, searched) in notices {
        notice_id == kept_id
          and entry_for(course, kept_id, searched) is some(now)
          and now.revision == carried.revision
          and (carried == given or is_near_what_was_seen(flight, given, now, course))
      }
    }

    kept[id] = carried_over(flight, course, id, notice, route_number) else continue
  }

  flight.apply_new_route(waypoints, kept)
}

spec fn told(entry: Entry, course: Course) -> Told {
  Told { notice_revision: entry.notice.revision, passages: entry.passages, course }
}

// The route that's kept for this acknowledgement gives the very revision that the operator saw, and
// the entry on the new route is within the allowance of that one.
spec fn is_near_what_was_seen(
  flight: Flight,
  given: Acknowledgement,
  now: Entry,
  course: Course,
) -> Bool {
  seen_on = course.along(flight.route_seen(given))
  entry_for(seen_on, now.notice_id, now.notice) is some(seen)
    and seen.revision == given.revision_seen()
    and allowance.covers(seen_on.waypoints, seen.passages, course.waypoints, now.passages)
}

// What the notice's acknowledgement becomes on a new route, or none if its entry is then open or
// gone. `route_number` is what the flight's present route will be kept under.
fn carried_over(
  flight: Flight,
  course: Course,
  id: Str,
  notice: Notice,
  route_number: Int,
) -> Acknowledgement? {
  given = try flight.acknowledged.get(id)
  now = try entry_for(course, id, notice)
  if now.revision == given.revision { return given }

  seen_on = course.along(flight.route_seen(given))
  seen = try entry_for(seen_on, id, notice)
  if seen.revision != given.revision_seen() { return none }  // The notice has been amended.
  if not allowance.covers(seen_on.waypoints, seen.passages, course.waypoints, now.passages) {
    return none
  }

  given.moved_to(now.revision, route_number)
}
