// How flights, notices and entries are shown in replies.
import format
import json { Json }
import ./briefing { Entry }
import ./flight { Flight, Status }
import ./notice { Hazard, Notice }
import ./route { Route, Waypoint }

pub data FlightView is Json { id: Text, label: Text, status: Status, waypoints: Route }

pub fn of_flight(id: Str, flight: Flight) -> FlightView {
  FlightView { id, label: flight.label, status: flight.status, waypoints: flight.waypoints }
}

pub data NoticeView is Json {
  id: Text,
  revision: Int,
  revised_at: Moment,
  hazard: format.Flat<Hazard>,
}

pub fn of_notice(id: Str, notice: Notice) -> NoticeView {
  NoticeView {
    id,
    revision: notice.revision,
    revised_at: notice.revised_at,
    hazard: format.Flat(notice.hazard.value),
  }
}

pub data Passage { enter: Waypoint, leave: Waypoint }

pub data EntryView {
  revision: Text,
  acknowledged_at: Moment?,
  notice: NoticeView,
  passages: List<Passage>,
}

EntryView is Json { writes_null = true }

// A briefing and a record show an entry in the same way.
pub fn of_entry(waypoints: Route, entry: Entry, acknowledged_at: Moment?) -> EntryView {
  EntryView {
    revision: entry.revision,
    acknowledged_at,
    notice: of_notice(entry.notice_id, entry.notice),
    passages: entry.passages.map(inside => Passage {
      enter: route.point_at(waypoints, inside.from),
      leave: route.point_at(waypoints, inside.until),
    }),
  }
}
