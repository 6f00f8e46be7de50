// A flight's briefing, and acknowledging its entries. It's never stored, but worked out from the
// flight and the notices as they are now, so no change to either can leave it out of date.
part proofs/briefing

import ./conflict { periods_inside }
import ./flight { Acknowledgement, Course, Flight }
import ./notice { Notice }
import ./period { Period }
import ./revisions { revision_on }

// A notice that conflicts with the flight, and each period that the flight is inside its space.
pub data Entry { notice_id: Text, notice: Notice, passages: List<Period>, revision: Text }
  where not passages.is_empty()

pub fn Entry.first_met(self) -> Moment { @passages[0].from }

// Returns none if the notice doesn't conflict with the flight.
pub fn entry_for(course: Course, notice_id: Str, notice: Notice) -> Entry? {
  spec inside = periods_inside(course.waypoints, notice.hazard.value)
  claim result?.revision
    == if inside.is_empty() {
      none
    } else {
      some(revision_on(course, notice_id, notice.revision, inside))
    }

  passages = periods_inside(course.waypoints, notice.hazard.value)
  if passages.is_empty() { return none }
  revision = revision_on(course, notice_id, notice.revision, passages)
  Entry { notice_id, notice, passages, revision }
}

// `notices` are oldest first, as the store lists them.
pub fn entries(flight: Flight, notices: [(Text, Notice)]) -> List<Entry> {
  claim every (id, notice) in notices {
    periods_inside(flight.waypoints, notice.hazard.value).is_empty()
      or any entry in result { entry.notice_id == id and entry.notice == notice }
  }

  claim every entry in result {
    notices.has((entry.notice_id, entry.notice))
      and entry.passages == periods_inside(flight.waypoints, entry.notice.hazard.value)
      and entry.revision
        == revision_on(flight.course(), entry.notice_id, entry.notice.revision, entry.passages)
  }

  claim every i in 1..result.size { result[i - 1].passages[0].from <= result[i].passages[0].from }

  // This lets a launch show that it records the same list.
  claim any unsorted: List<Entry> {
    unsorted == conflicts(flight.course(), notices) and result == in_order_met(unsorted)
  }

  // No notice is listed twice.
  claim if notices.all_distinct(given => given.0) { result.all_distinct(entry => entry.notice_id) }

  // Notices that are met at the same moment stay in the order that they're given.
  claim every j in 0..result.size {
    every i in 0..j {
      if result[i].passages[0].from == result[j].passages[0].from {
        appears_before(
          notices,
          (result[i].notice_id, result[i].notice),
          (result[j].notice_id, result[j].notice),
        )
      }
    }
  }

  course = flight.course()
  found = notices.filter_map(((id, notice)) => entry_for(course, id, notice))
  spec unsorted = found
  prove is_in_given_order(found, notices)
  listed = in_order_met(found)
  proof sorting_keeps_given_order(listed, unsorted, notices)
  listed
}

pub spec fn conflicts(course: Course, notices: [(Text, Notice)]) -> [Entry] {
  notices.filter_map(((id, notice)) => entry_for(course, id, notice))
}

pub fn in_order_met(take found: List<Entry>) -> List<Entry> {
  found.sort_by(entry => entry.first_met())
  found
}

// Returns none if the entry is open, as it is when only an earlier revision was acknowledged.
pub fn acknowledged_at(flight: Flight, entry: Entry) -> Moment? {
  claim (result is not none)
    == (flight.acknowledged.get(entry.notice_id)?.revision == entry.revision)
  claim result is none or result == flight.acknowledged.get(entry.notice_id)?.at

  given = try flight.acknowledged.get(entry.notice_id)
  if given.revision == entry.revision { given.at } else { none }
}

// The notice is no conflict, or its entry's current revision has been acknowledged.
pub spec fn is_settled(flight: Flight, id: Str, notice: Notice) -> Bool {
  if id.size > Size.max_items() { return false }  // Only a proof's text can be that long.
  revision = entry_for(flight.course(), id, notice)?.revision
  revision is none or flight.acknowledged.get(id)?.revision == revision
}

// What `is_briefed` works out, for claims about code that doesn't call it.
pub spec fn are_settled(flight: Flight, notices: [(Text, Notice)]) -> Bool {
  every (id, notice) in notices { is_settled(flight, id, notice) }
}

pub fn is_briefed(flight: Flight, notices: [(Text, Notice)]) -> Bool {
  // The current revision of every conflict has been acknowledged.
  claim result == every (id, notice) in notices {
    passages = periods_inside(flight.waypoints, notice.hazard.value)
    passages.is_empty()
      or flight.acknowledged.get(id)?.revision
        == revision_on(flight.course(), id, notice.revision, passages)
  }

  claim result == are_settled(flight, notices)

  course = flight.course()
  notices.all(((id, notice)) => {
    entry = entry_for(course, id, notice) else return true
    acknowledged_at(flight, entry) is not none
  })
}

pub type Refusal = no_conflict | stale_revision

// Doing this again changes nothing, so it keeps the first time, and what was seen then.
pub fn acknowledge(
  edit flight: Flight,
  notice_id: Str,
  notice: Notice,
  revision: Str,
  now: Moment,
) {
  claim succeeds == (entry_for(flight.course(), notice_id, notice)?.revision == revision)
  claim if succeeds { flight.acknowledged.get(notice_id)?.revision == revision }
  claim if succeeds {
    earlier = (old flight).acknowledged.get(notice_id)
    flight.acknowledged.get(notice_id)
      == if earlier?.revision == revision {
        earlier
      } else {
        some(Acknowledgement { revision, at: now })
      }
  }

  claim if fails { identical(flight, old flight) }
  claim flight.waypoints == (old flight).waypoints and flight.label == (old flight).label
  claim flight.first_route == (old flight).first_route
  claim flight.earlier_routes == (old flight).earlier_routes
  claim every other: Text {
    other == notice_id or flight.acknowledged.get(other) == (old flight).acknowledged.get(other)
  }

  entry = entry_for(flight.course(), notice_id, notice) else fail Refusal.no_conflict
  if entry.revision != revision { fail Refusal.stale_revision }
  if acknowledged_at(flight, entry) is none {
    flight.acknowledged[notice_id] = Acknowledgement { revision, at: now }
  }
}
