// A flight's briefing. It's never stored, but worked out from the flight and the notices as they
// are now, so no change to either can leave it out of date.
import ./conflict { periods_inside }
import ./flight { Flight }
import ./notice { Notice }
import ./period { Period }

// A notice that conflicts with the flight, and each period that the flight is inside its space.
pub data Entry { notice_id: Text, notice: Notice, passages: List<Period> }
  where not passages.is_empty()

pub fn Entry.first_met(self) -> Moment { @passages[0].from }

// Returns none if the notice doesn't conflict with the flight.
pub fn entry_for(flight: Flight, notice_id: Str, notice: Notice) -> Entry? {
  passages = periods_inside(flight.waypoints, notice.hazard)
  if passages.is_empty() { return none }
  Entry { notice_id, notice, passages }
}

// Notices that are met at the same moment stay in the order that they're given.
pub fn entries(flight: Flight, notices: [(Text, Notice)]) -> List<Entry> {
  claim every (id, notice) in notices {
    periods_inside(flight.waypoints, notice.hazard).is_empty()
      or any entry in result { entry.notice_id == id and entry.notice == notice }
  }

  claim every entry in result {
    notices.has((entry.notice_id, entry.notice))
      and entry.passages == periods_inside(flight.waypoints, entry.notice.hazard)
  }

  claim every i in 1..result.size { result[i - 1].passages[0].from <= result[i].passages[0].from }

  var found = notices.filter_map(((id, notice)) => entry_for(flight, id, notice))
  found.sort_by(entry => entry.first_met())
  found
}
