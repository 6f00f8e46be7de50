// The routes for launching and landing a flight.
import error
import json { Json }
import server/http { Created, Reply, Request, Response, SignedIn }
import server/private_rows { Private }
import server/saved_state { Tx }
import server/verbs { Verbs }
import ./access
import ./briefing
import ./flight { Flight }
import ./launch { Launch, RecordedEntry }
import ./refusals { wrong_status }
import ./search { Search }
import ./searching
import ./state { database, State }

pub fn add_routes(edit router: http.Router<Text>) {
  router.write("POST /flights/:id/launch", launch_flight)
  router.write("POST /flights/:id/landing", land)
}

// The write is first, since a base with few notices needs no search ahead of it.
fn launch_flight(caller: SignedIn<Text>, request: Request, id: Str) -> Response {
  searching.and_write<Search>(
    request,
    first: :write,
    search: (state, earlier) => {
      Search(access.flight_to_read(state, caller, id), state.notices.all().to_list(), earlier)
    },
    write: search => database.write(request, caller, (state, tx) => {
      try_launch(edit state, edit tx, id, search)
    }),
  )
}

data Launched is Json { launched_at: Moment }

fn try_launch(edit state: State, edit tx: Tx, id: Str, search: Search?) -> Response {
  flight = access.flight_to_change(state, tx, id)
  entries = launch.clear(flight, state.notices.all().to_list(), search, tx.now) catch refusal {
    match refusal {
      :wrong_status => fail wrong_status(flight.status)
      :not_due =>
        fail error.conflict("Launch in the 15 minutes up to the departure.", code: "not_due")
      :not_briefed => fail error.conflict("Acknowledge every entry first.", code: "not_briefed")
      :needs_search => return searching.start_again(edit tx)
    }
  }

  record(edit state, edit tx, id, flight, entries)
  state.flights.put(id, Private(tx.user_id, Flight { ..flight, status: :airborne }))
  Created(Launched { launched_at: tx.now }).respond()
}

fn record(
  edit state: State,
  edit tx: Tx,
  id: Str,
  flight: Flight,
  take entries: List<RecordedEntry>,
) {
  // The flight is briefed on the notices as they are in this very change.
  proved require briefing.are_settled(flight, state.notices.entries())

  launched = Launch {
    label: flight.label,
    operator: error.found(tx.members.get(tx.user_id)).name,
    waypoints: flight.waypoints,
    launched_at: tx.now,
    order: tx.new_id(),
  }

  state.launches.insert(id, Private(tx.user_id, launched))
  for position, entry in take entries {
    state.launch_entries.insert((id, position), Private(tx.user_id, entry))
  }
}

fn land(caller: SignedIn<Text>, request: Request, id: Str) -> Response {
  database.write(request, caller, (state, tx) => {
    flight = access.flight_to_change(state, tx, id)
    if flight.status != :airborne { fail wrong_status(flight.status) }
    state.flights.put(id, Private(tx.user_id, Flight { ..flight, status: :landed }))
    tx.allow_when_full()
    http.empty(204)
  })
}
