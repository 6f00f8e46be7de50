// The routes for a flight's briefing.
import json { Json }
import server/http { Request, SignedIn }
import server/verbs { Verbs }
import ./access
import ./briefing { Entry }
import ./notice_routes { NoticeView }
import ./route { Route, Waypoint }
import ./state { database }

pub fn add_routes(edit router: http.Router<Text>) { router.read("GET /flights/:id/briefing", show) }

data Passage { enter: Waypoint, leave: Waypoint }
data EntryView { notice: NoticeView, passages: List<Passage> }

data BriefingView is Json {
  flight_id: Text,
  label: Text,
  departure: Moment,
  entries: List<EntryView>,
}

fn view(entry: Entry, waypoints: Route) -> EntryView {
  EntryView {
    notice: notice_routes.view(entry.notice_id, entry.notice),
    passages: entry.passages.map(inside => Passage {
      enter: route.point_at(waypoints, inside.from),
      leave: route.point_at(waypoints, inside.until),
    }),
  }
}

fn show(caller: SignedIn<Text>, request: Request, id: Str) -> BriefingView {
  database.read(request, state => {
    flight = access.flight_to_read(state, caller, id)
    entries = briefing.entries(flight, state.notices.all().to_list())
    BriefingView {
      flight_id: id,
      label: flight.label,
      departure: route.departure(flight.waypoints),
      entries: entries.map(entry => view(entry, flight.waypoints)),
    }
  })
}
