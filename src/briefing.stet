// A flight's briefing. It's never stored, but worked out from the flight and the notices as they
// are now, so no change to either can leave it out of date.
part proofs/briefing

import codec
import sha256
import ./allowance
import ./conflict { periods_inside }
import ./flight { Acknowledgement, Flight, Original }
import ./notice { Notice }
import ./period { Period }
import ./route { Route }

// A notice that conflicts with the flight, and each period that the flight is inside its space.
pub data Entry { notice_id: Text, notice: Notice, passages: List<Period>, revision: Text }
  where not passages.is_empty()

pub fn Entry.first_met(self) -> Moment { @passages[0].from }

// Returns none if the notice doesn't conflict with the flight.
pub fn entry_for(waypoints: Route, first_route: Route?, notice_id: Str, notice: Notice) -> Entry? {
  spec inside = periods_inside(waypoints, notice.hazard.value)
  claim result?.revision
    == if inside.is_empty() {
      none
    } else {
      some(revision_on(waypoints, first_route, notice_id, notice.revision, inside))
    }

  passages = periods_inside(waypoints, notice.hazard.value)
  if passages.is_empty() { return none }
  revision = revision_on(waypoints, first_route, notice_id, notice.revision, passages)
  Entry { notice_id, notice, passages, revision }
}

// A new route can meet a notice at the same times as before, but in other places. So the revision
// names the places too, unless the first route was in those same places at those times. That way an
// entry keeps its revision for as long as it stays as it was, and stored acknowledgements hold.
fn revision_on(
  waypoints: Route,
  first_route: Route?,
  notice_id: Str,
  notice_revision: Int,
  passages: [Period],
) -> Text {
  spec times = stretches(passages, waypoints[0].at)
  claim result
    == signed_decimal(notice_revision)
      + "-"
      + fingerprint(
        description(notice_id, passages, waypoints[0].at)
          + addendum(changed_places(waypoints, first_route, times))
      )

  departure = route.departure(waypoints)
  first = first_route else return revision_of(notice_id, notice_revision, passages, departure)
  here = places_on(waypoints, passages, departure)
  new_places = if here == places_on(first, passages, departure) { none } else { some(here) }
  revision_of(notice_id, notice_revision, passages, departure, new_places)
}

// Where this route would be as each passage begins and ends, if it left at `departure`.
fn places_on(waypoints: Route, passages: [Period], departure: Moment) -> List<Int> {
  claim result == places(waypoints, stretches(passages, departure))

  var found = List<Int>()
  for done, passage in passages {
    invariant found == places(waypoints, stretches(passages[..done], departure))

    found.extend(route.coordinates_after(waypoints, passage.from - departure))
    found.extend(route.coordinates_after(waypoints, passage.until - departure))
  }

  found
}

// Names what the operator is told: which revision of which notice, and which stretches of the
// route. Those are measured from the departure, so a delay that only moves the clock keeps the
// name.
fn revision_of(
  notice_id: Str,
  notice_revision: Int,
  passages: [Period],
  departure: Moment,
  new_places: List<Int>? = none,
) -> Text {
  claim result
    == signed_decimal(notice_revision)
      + "-"
      + fingerprint(description(notice_id, passages, departure) + addendum(new_places))

  var described: Text = notice_id
  for done, passage in passages {
    invariant described == description(notice_id, passages[..done], departure)

    described.add(" {(passage.from - departure).micros()} {(passage.until - departure).micros()}")
  }

  if new_places is some(numbers) {
    described.add(";")
    for done, number in numbers {
      invariant described
        == description(notice_id, passages, departure) + [';'] + spaced(numbers[..done])

      described.add(" {number}")
    }
  }

  "{notice_revision}-{codec.hex(sha256.sha256(described)[..16])}"
}

// The id, and then each number of the stretches after a space.
spec fn description(notice_id: Str, passages: [Period], departure: Moment) -> [u8] {
  notice_id.bytes + spaced(stretches(passages, departure))
}

spec fn addendum(new_places: [Int]?) -> [u8] {
  numbers = new_places else return []
  [';'] + spaced(numbers)
}

spec fn spaced(numbers: [Int]) -> [u8] { numbers.flat_map(n => [' '] + signed_decimal(n)) }

// How long after the departure each passage begins and ends.
spec fn stretches(passages: [Period], departure: Moment) -> [Int] {
  passages.flat_map(passage => [
    passage.from.micros() - departure.micros(),
    passage.until.micros() - departure.micros(),
  ])
}

spec fn fingerprint(text: [u8]) -> [u8] { codec.hex_of(sha256.sha256_of(text)[..16]) }

// Where the route is, each of these times after its departure.
spec fn places(waypoints: Route, times: [Int]) -> [Int] {
  times.flat_map(time => route.coordinates(waypoints, time))
}

spec fn changed_places(waypoints: Route, first_route: Route?, times: [Int]) -> [Int]? {
  first = first_route else return none
  if places(waypoints, times) == places(first, times) {
    none
  } else {
    some(places(waypoints, times))
  }
}

// What an entry tells the operator.
pub data Told { notice_revision: Int, passages: List<Period>, waypoints: Route }

spec fn Entry.told(self, waypoints: Route) -> Told {
  Told { notice_revision: @notice.revision, passages: @passages, waypoints }
}

spec fn Told.stretches(self) -> [Int] { stretches(@passages, @waypoints[0].at) }

// Each passage begins and ends as long after the departure as the other's, and in the same places.
spec fn Told.has_passages_of(self, other: Told) -> Bool {
  @stretches() == other.stretches()
    and places(@waypoints, @stretches()) == places(other.waypoints, other.stretches())
}

spec fn Told.new_places(self, first_route: Route?) -> [Int]? {
  changed_places(@waypoints, first_route, @stretches())
}

spec fn Told.text(self, id: Str, first_route: Route?) -> [u8] {
  description(id, @passages, @waypoints[0].at) + addendum(@new_places(first_route))
}

// An entry's revision stays the same exactly when its notice's revision and its passages do, unless
// two different texts have the same first 128 bits of SHA-256. Until a flight's route is changed,
// the times of its passages settle their places.
pub proof fn revision_follows_the_entry(id: Str, first_route: Route?, was: Told, now: Told) {
  spec is_same_revision = revision_on(
    was.waypoints, first_route, id, was.notice_revision, was.passages,
  ) == revision_on(now.waypoints, first_route, id, now.notice_revision, now.passages)
  spec is_same_passages = if first_route is none {
    was.stretches() == now.stretches()
  } else {
    was.has_passages_of(now)
  }

  spec a = was.text(id, first_route)
  spec b = now.text(id, first_route)
  claim if was.notice_revision == now.notice_revision and is_same_passages { is_same_revision }
  claim if is_same_revision { was.notice_revision == now.notice_revision }
  claim if is_same_revision {
    is_same_passages or (a != b and fingerprint(a) == fingerprint(b))
  }

  text_reads_back(
    id,
    was.stretches(),
    was.new_places(first_route),
    now.stretches(),
    now.new_places(first_route),
  )
}

// `notices` are oldest first, as the store lists them.
pub fn entries(flight: Flight, notices: [(Text, Notice)]) -> List<Entry> {
  claim every (id, notice) in notices {
    periods_inside(flight.waypoints, notice.hazard.value).is_empty()
      or any entry in result { entry.notice_id == id and entry.notice == notice }
  }

  claim every entry in result {
    notices.has((entry.notice_id, entry.notice))
      and entry.passages == periods_inside(flight.waypoints, entry.notice.hazard.value)
      and entry.revision == revision_on(
        flight.waypoints, flight.first_route, entry.notice_id, entry.notice.revision,
        entry.passages,
      )
  }

  claim every i in 1..result.size { result[i - 1].passages[0].from <= result[i].passages[0].from }

  // This lets a launch show that it records the same list.
  claim any unsorted: List<Entry> {
    unsorted == conflicts(flight.waypoints, flight.first_route, notices)
      and result == in_order_met(unsorted)
  }

  // No notice is listed twice.
  claim if notices.all_distinct(given => given.0) { result.all_distinct(entry => entry.notice_id) }

  // Notices that are met at the same moment stay in the order that they're given.
  claim every j in 0..result.size {
    every i in 0..j {
      if result[i].passages[0].from == result[j].passages[0].from {
        appears_before(
          notices,
          (result[i].notice_id, result[i].notice),
          (result[j].notice_id, result[j].notice),
        )
      }
    }
  }

  found = notices.filter_map(
    ((id, notice)) => entry_for(flight.waypoints, flight.first_route, id, notice)
  )
  spec unsorted = found
  prove is_in_given_order(found, notices)
  listed = in_order_met(found)
  proof sorting_keeps_given_order(listed, unsorted, notices)
  listed
}

pub spec fn conflicts(waypoints: Route, first_route: Route?, notices: [(Text, Notice)]) -> [Entry] {
  notices.filter_map(((id, notice)) => entry_for(waypoints, first_route, id, notice))
}

pub fn in_order_met(take found: List<Entry>) -> List<Entry> {
  found.sort_by(entry => entry.first_met())
  found
}

// Returns none if the entry is open, as it is when only an earlier revision was acknowledged.
pub fn acknowledged_at(flight: Flight, entry: Entry) -> Moment? {
  claim (result is not none)
    == (flight.acknowledged.get(entry.notice_id)?.revision == entry.revision)
  claim result is none or result == flight.acknowledged.get(entry.notice_id)?.at

  given = try flight.acknowledged.get(entry.notice_id)
  if given.revision == entry.revision { given.at } else { none }
}

// The notice is no conflict, or its entry's current revision has been acknowledged.
pub spec fn is_settled(flight: Flight, id: Str, notice: Notice) -> Bool {
  if id.size > Size.max_items() { return false }  // Only a proof's text can be that long.
  revision = entry_for(flight.waypoints, flight.first_route, id, notice)?.revision
  revision is none or flight.acknowledged.get(id)?.revision == revision
}

// What `is_briefed` works out, for claims about code that doesn't call it.
pub spec fn are_settled(flight: Flight, notices: [(Text, Notice)]) -> Bool {
  every (id, notice) in notices { is_settled(flight, id, notice) }
}

pub fn is_briefed(flight: Flight, notices: [(Text, Notice)]) -> Bool {
  // The current revision of every conflict has been acknowledged.
  claim result == every (id, notice) in notices {
    passages = periods_inside(flight.waypoints, notice.hazard.value)
    passages.is_empty()
      or flight.acknowledged.get(id)?.revision
        == revision_on(flight.waypoints, flight.first_route, id, notice.revision, passages)
  }

  claim result == are_settled(flight, notices)

  notices.all(((id, notice)) => {
    entry = entry_for(flight.waypoints, flight.first_route, id, notice) else return true
    acknowledged_at(flight, entry) is not none
  })
}

pub type Refusal = no_conflict | stale_revision

// Doing this again changes nothing, so it keeps the first time, and what was seen then.
pub fn acknowledge(
  edit flight: Flight,
  notice_id: Str,
  notice: Notice,
  revision: Str,
  now: Moment,
) {
  claim succeeds
    == (entry_for(flight.waypoints, flight.first_route, notice_id, notice)?.revision == revision)
  claim if succeeds { flight.acknowledged.get(notice_id)?.revision == revision }
  claim if succeeds {
    earlier = (old flight).acknowledged.get(notice_id)
    flight.acknowledged.get(notice_id)
      == if earlier?.revision == revision {
        earlier
      } else {
        some(Acknowledgement { revision, at: now })
      }
  }

  claim if fails { identical(flight, old flight) }
  claim flight.waypoints == (old flight).waypoints and flight.label == (old flight).label
  claim flight.first_route == (old flight).first_route
  claim flight.earlier_routes == (old flight).earlier_routes
  claim every other: Text {
    other == notice_id or flight.acknowledged.get(other) == (old flight).acknowledged.get(other)
  }

  entry =
    entry_for(flight.waypoints, flight.first_route, notice_id, notice) else fail Refusal.no_conflict
  if entry.revision != revision { fail Refusal.stale_revision }
  if acknowledged_at(flight, entry) is none {
    flight.acknowledged[notice_id] = Acknowledgement { revision, at: now }
  }
}

// Gives the flight its moved route, and forgets each acknowledgement whose entry has changed or
// gone. Otherwise a second move could bring the entry back already acknowledged, after the
// operator had seen it go. `notices` has to have every notice that was acknowledged.
pub fn reschedule(edit flight: Flight, moved: Route, notices: [(Text, Notice)]) {
  claim flight.waypoints == moved and flight.label == (old flight).label
  claim flight.first_route == (old flight).first_route
  claim flight.earlier_routes == (old flight).earlier_routes

  // An acknowledgement is kept exactly when it's of the entry as that now is.
  claim every (id, notice) in notices {
    if (old flight).acknowledged.get(id) is some(given)
        and entry_for(moved, flight.first_route, id, notice)?.revision == given.revision {
      flight.acknowledged.get(id) == given
    }
  }

  claim every id, given in flight.acknowledged {
    (old flight).acknowledged.get(id) == given and any (notice_id, notice) in notices {
      notice_id == id
        and entry_for(moved, flight.first_route, id, notice)?.revision == given.revision
    }
  }

  var kept = Map<Text, Acknowledgement>()
  for (id, notice) in notices {
    given = flight.acknowledged.get(id) else continue
    if entry_for(moved, flight.first_route, id, notice)?.revision == given.revision {
      kept[id] = given
    }
  }

  flight.waypoints = moved
  flight.acknowledged = kept
}

// Gives the flight any other route, and keeps each acknowledgement whose entry is still within the
// allowance. `notices` has to have every notice that was acknowledged.
pub fn reroute(edit flight: Flight, waypoints: Route, notices: [(Text, Notice)]) {
  claim flight.waypoints == waypoints and flight.label == (old flight).label
  claim flight.first_route == some((old flight).first_route else (old flight).waypoints)

  spec is_each_once = notices.all_distinct(given => given.0)

  // The operator never has to acknowledge again an entry that's left as it was.
  claim if is_each_once {
    every (id, notice) in notices {
      if entry_for((old flight).waypoints, (old flight).first_route, id, notice) is some(was)
          and entry_for(waypoints, flight.first_route, id, notice) is some(now)
          and was.told((old flight).waypoints).has_passages_of(now.told(waypoints))
          and acknowledged_at(old flight, was) is some(first_time) {
        acknowledged_at(flight, now) == first_time
      }
    }
  }

  // Nor one that's within the allowance of what they saw.
  claim if is_each_once {
    every (id, notice) in notices {
      if (old flight).acknowledged.get(id) is some(given)
          and entry_for(waypoints, flight.first_route, id, notice) is some(now)
          and is_near_what_was_seen(old flight, flight.first_route, given, now, waypoints) {
        acknowledged_at(flight, now) == given.at
      }
    }
  }

  // Setting `first_route` changes no revision by itself, so the old and the new can be compared.
  claim every (id, notice) in notices {
    entry_for((old flight).waypoints, flight.first_route, id, notice)?.revision
      == entry_for((old flight).waypoints, (old flight).first_route, id, notice)?.revision
  }

  // Each acknowledgement that's kept is of the entry as that now is, which is either unchanged or
  // within the allowance. What was seen stays the same, so small changes can't add up.
  claim every id, kept in flight.acknowledged {
    (old flight).acknowledged.get(id) is some(given)
      and kept.at == given.at
      and kept.revision_seen() == given.revision_seen()
      and any (notice_id, notice) in notices {
        notice_id == id
          and entry_for(waypoints, flight.first_route, id, notice) is some(now)
          and now.revision == kept.revision
          and (kept == given
            or is_near_what_was_seen(old flight, flight.first_route, given, now, waypoints))
      }
  }

  // And the route that it was seen on is still there to measure the next change from.
  claim every id, kept in flight.acknowledged {
    if kept.original is some(original) and (old flight).acknowledged.get(id) is some(given) {
      stored = flight.earlier_routes.get(original.route_number)
      match given.original {
        none => stored == (old flight).waypoints
        some(earlier) => {
          was_stored = (old flight).earlier_routes.get(earlier.route_number)
          was_stored is none or stored == was_stored
        }
      }
    }
  }

  if flight.first_route is none { flight.first_route = flight.waypoints }
  route_number = flight.unused_route_number()
  var kept = Map<Text, Acknowledgement>()
  for done, (id, notice) in notices {
    invariant if is_each_once {
      every (done_id, searched) in notices[..done] {
        if carried_over(flight, waypoints, done_id, searched, route_number) is some(carried) {
          kept.get(done_id) == carried
        }
      }
    }

    invariant every kept_id, carried in kept {
      flight.acknowledged.get(kept_id) is some(given)
        and (carried.original == given.original
          or (given.original is none and carried.original?.route_number == route_number))
    }

    kept[id] = carried_over(flight, waypoints, id, notice, route_number) else continue
  }

  flight.earlier_routes[route_number] = flight.waypoints
  flight.waypoints = waypoints
  flight.acknowledged = kept
  flight.forget_unused_routes()
}

// The route that's kept for this acknowledgement gives the very revision that the operator saw, and
// the entry on the new route is within the allowance of that one.
spec fn is_near_what_was_seen(
  flight: Flight,
  first_route: Route?,
  given: Acknowledgement,
  now: Entry,
  waypoints: Route,
) -> Bool {
  seen_on = flight.route_seen(given)
  entry_for(seen_on, first_route, now.notice_id, now.notice) is some(seen)
    and seen.revision == given.revision_seen()
    and allowance.covers(seen_on, seen.passages, waypoints, now.passages)
}

// What the notice's acknowledgement becomes on a new route, or none if its entry is then open or
// gone. `route_number` is what the flight's present route will be kept under.
fn carried_over(
  flight: Flight,
  waypoints: Route,
  id: Str,
  notice: Notice,
  route_number: Int,
) -> Acknowledgement? {
  given = try flight.acknowledged.get(id)
  now = try entry_for(waypoints, flight.first_route, id, notice)
  if now.revision == given.revision { return given }

  seen_on = flight.route_seen(given)
  seen = try entry_for(seen_on, flight.first_route, id, notice)
  if seen.revision != given.revision_seen() { return none }  // The notice has been amended.
  if not allowance.covers(seen_on, seen.passages, waypoints, now.passages) { return none }

  original = given.original else Original { revision: given.revision, route_number }
  Acknowledgement { revision: now.revision, at: given.at, original }
}
