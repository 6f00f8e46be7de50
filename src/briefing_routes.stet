// The routes for a flight's briefing.
import error
import json { Json }
import server/http { Request, Response, SignedIn }
import server/private_rows { Private }
import server/verbs { Verbs }
import ./access
import ./briefing
import ./flight { Status }
import ./refusals { wrong_status }
import ./route
import ./searching
import ./state { database }
import ./views { EntryView }

pub fn add_routes(edit router: http.Router<Text>) {
  router.write("POST /flights/:id/acknowledgements", acknowledge)
  router.with(searching.long_read, group => group.read("GET /flights/:id/briefing", show))
}

data BriefingView is Json {
  flight_id: Text,
  label: Text,
  status: Status,
  departure: Moment,
  briefed: Bool,
  entries: List<EntryView>,
}

// The JSON is written inside the read, so that a very large briefing doesn't hold up other
// requests.
fn show(caller: SignedIn<Text>, request: Request, id: Str) -> Response {
  database.read(request, state => {
    flight = access.flight_to_read(state, caller, id)
    notices = state.notices.all().to_list()
    current = BriefingView {
      flight_id: id,
      label: flight.label,
      status: flight.status,
      departure: route.departure(flight.waypoints),
      briefed: briefing.is_briefed(flight, notices),
      entries: briefing.entries(flight, notices).map(entry => {
        views.of_entry(flight.waypoints, entry, briefing.acknowledged_at(flight, entry))
      }),
    }

    http.json_of(200, current)
  })
}

data EntrySeen is Json { notice_id: Text, revision: Text }

// The reply doesn't say whether the flight is now briefed. A repeated request gets the stored
// reply, which could by then be wrong.
fn acknowledge(caller: SignedIn<Text>, request: Request, id: Str, seen: EntrySeen) -> Response {
  database.write(request, caller, (state, tx) => {
    var flight = access.flight_to_change(state, tx, id)
    if flight.status == :landed { fail wrong_status(:landed) }
    notice = error.found(state.notices.get(seen.notice_id))
    briefing.acknowledge(edit flight, seen.notice_id, notice, seen.revision, tx.now) catch refusal {
      fail match refusal {
        :no_conflict => error.conflict("That notice isn't in the briefing.", code: "no_conflict")
        :stale_revision =>
          error.conflict("That isn't the entry's current revision.", code: "stale_revision")
      }
    }

    state.flights.put(id, Private(tx.user_id, flight))
    tx.allow_when_full()  // This is what room.stet keeps memory free for.
    http.empty(204)
  })
}
