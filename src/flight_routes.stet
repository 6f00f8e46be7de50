// The routes for filing, reading, delaying, rerouting and canceling flights.
import json { Json }
import server/http { Created, Reply, Request, Response, SignedIn }
import server/private_rows { Private }
import server/saved_state { Tx }
import server/store
import server/verbs { Verbs }
import ./access { FiledFlight }
import ./briefing
import ./carry_over
import ./flight { Flight, Label, Status }
import ./notice { Notice }
import ./paging { PageQuery }
import ./refusals { wrong_status }
import ./room
import ./route { Route }
import ./searching
import ./state { database, State }
import ./views { FlightView }
import ./years { NewRoute }

pub fn add_routes(edit router: http.Router<Text>) {
  router.write("POST /flights", file)
  router.read("GET /flights/:id", show)
  router.write("PUT /flights/:id/departure", delay)
  router.write("PUT /flights/:id/waypoints", reroute)
  router.write("DELETE /flights/:id", cancel)
  router.with(searching.long_read, group => group.read("GET /flights", list))
}

data NewFlight is Json { label: Label, waypoints: NewRoute }

fn file(caller: SignedIn<Text>, request: Request, new: NewFlight) -> Response {
  room.write(request, caller, (state, tx) => {
    id = tx.new_id()
    flight = Flight { label: new.label, waypoints: new.waypoints }
    state.flights.insert(id, Private(tx.user_id, flight))
    Created(views.of_flight(id, flight)).respond()
  })
}

fn show(caller: SignedIn<Text>, id: Str) -> FlightView {
  views.of_flight(id, access.flight_to_read(database.state(), caller, id))
}

data FlightSummary {
  id: Text,
  label: Text,
  status: Status,
  operator: Text?,  // Their name, which is left out if they have just left.
  departure: Moment,
  arrival: Moment,

  // It's null once the flight has landed. With only one `?`, JSON would leave it out instead.
  briefed: Bool??,
}

fn summary(filed: FiledFlight, take operator: Text?, briefed: Bool?) -> FlightSummary {
  FlightSummary {
    id: filed.id,
    label: filed.flight.label,
    status: filed.flight.status,
    operator,
    departure: route.departure(filed.flight.waypoints),
    arrival: route.arrival(filed.flight.waypoints),
    briefed: some(briefed),
  }
}

data FlightPage { flights: List<FlightSummary>, next: Text? }
FlightPage is Json { writes_null = true }

// A Bool in a query would also take 1 and 0.
type TrueOrFalse = Text where it == "true" or it == "false", "has to be true or false"

data Filter { status: Status?, briefed: TrueOrFalse? }
Filter is http.Query { null_is_none = false }

// The part of the filter that needs no search for conflicts.
fn Filter.allows_status(self, status: Status) -> Bool {
  (@status is none or @status == status) and (@briefed is none or status != :landed)
}

fn Filter.allows_briefed(self, briefed: Bool?) -> Bool {
  wanted = @briefed else return true
  briefed == (wanted == "true")
}

fn list(caller: SignedIn<Text>, request: Request, query: PageQuery, filter: Filter) -> FlightPage {
  members = database.members()
  page = paging.fill(query, one => database.read(request, state => {
    found =
      access.page_of_flights(state, caller, one, flight => filter.allows_status(flight.status))
    notices = state.notices.all().to_list()
    matches = found.items.filter_map(filed => {
      briefed = listed_as_briefed(filed.flight, notices)
      if not filter.allows_briefed(briefed) { return none }
      summary(filed, members.get(filed.operator_id)?.name, briefed)
    })

    store.Page { items: matches, next: found.next }
  }))

  FlightPage { flights: page.items, next: page.next }
}

fn listed_as_briefed(flight: Flight, notices: [(Text, Notice)]) -> Bool? {
  if flight.status == :landed { none } else { briefing.is_briefed(flight, notices) }
}

// A flight as a search read it, and as it's to be after a delay or a new route. The `where` lets
// the prover see that saving it keeps the rules about a flight's status in `State.rules`.
data Move { was: Flight, moved: Flight } where moved.status == was.status

// It starts again if the operator changed the flight during the search. An amendment needs no such
// care, since it reopens its entry whichever acknowledgements are kept.
fn save_move(edit state: State, edit tx: Tx, id: Str, current: Flight, found: Move?) -> Response {
  if current.status != :planned { fail wrong_status(current.status) }
  Move { was, moved } = found else return searching.start_again(edit tx)
  if was != current { return searching.start_again(edit tx) }

  state.flights.put(id, Private(tx.user_id, moved))
  http.json_of(200, views.of_flight(id, moved))
}

data NewDeparture is Json { departure: Moment }

// The departure may be earlier too, so that a mistyped delay can be put right. The search is first,
// so a missing flight and a departure outside the years are refused even for a repeat, and before
// the checks of who sent it and of the flight's status.
fn delay(caller: SignedIn<Text>, request: Request, id: Str, new: NewDeparture) -> Response {
  searching.and_write<Move>(
    request,
    first: :search,
    search: (state, _) => {
      was = access.flight_to_read(state, caller, id)
      delayed = years.check_delay(was.waypoints, new.departure)
      var moved = was
      carry_over.delay(edit moved, delayed, state.notices.get_all(was.acknowledged.keys()))
      Move { was, moved }
    },
    write: found => database.write(request, caller, (state, tx) => {
      save_move(edit state, edit tx, id, access.flight_to_change(state, tx, id), found)
    }),
  )
}

data NewWaypoints is Json { waypoints: NewRoute }

// Unlike a delay, a new route can make the flight larger, so it writes through `room`.
fn reroute(caller: SignedIn<Text>, request: Request, id: Str, new: NewWaypoints) -> Response {
  searching.and_write<Move>(
    request,
    first: :write,
    search: (state, _) => {
      was = access.flight_to_read(state, caller, id)
      var moved = was
      carry_over.reroute(edit moved, new.waypoints, state.notices.get_all(was.acknowledged.keys()))
      Move { was, moved }
    },
    write: found => room.write(request, caller, (state, tx) => {
      current = access.flight_to_change(state, tx, id)
      if current.waypoints == new.waypoints {
        return http.json_of(200, views.of_flight(id, current))
      }

      save_move(edit state, edit tx, id, current, found)
    }),
  )
}

fn cancel(caller: SignedIn<Text>, request: Request, id: Str) -> Response {
  database.write(request, caller, (state, tx) => {
    if access.flight_to_change(state, tx, id).status == :airborne { fail wrong_status(:airborne) }
    state.flights.remove(id)
    http.empty(204)
  })
}
