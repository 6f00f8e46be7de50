// The routes for filing, reading, delaying, rerouting and canceling flights.
import json { Json }
import server/http { Created, Reply, Request, Response, SignedIn }
import server/private_rows { Private }
import server/saved_state { Tx }
import server/store
import server/verbs { Verbs }
import ./access { FiledFlight }
import ./briefing
import ./flight { Flight, Label, Status }
import ./notice { Notice }
import ./paging { PageQuery }
import ./refusals { wrong_status }
import ./room
import ./route { Route }
import ./state { database, State }
import ./views { FlightView }
import ./years { NewRoute }

pub fn add_routes(edit router: http.Router<Text>) {
  router.write("POST /flights", file)
  router.read("GET /flights/:id", show)
  router.write("PUT /flights/:id/departure", reschedule)
  router.write("PUT /flights/:id/waypoints", reroute)
  router.write("DELETE /flights/:id", cancel)

  // With a time limit of its own, a page may take its two seconds even when memory is short.
  router.with(http.Options { time_limit: 30s }, group => group.read("GET /flights", list))
}

data NewFlight is Json { label: Label, waypoints: NewRoute }

fn file(caller: SignedIn<Text>, request: Request, new: NewFlight) -> Response {
  room.write(request, caller, (state, tx) => {
    id = tx.new_id()
    flight = Flight { label: new.label, waypoints: new.waypoints }
    state.flights.insert(id, Private(tx.user_id, flight))
    Created(views.of_flight(id, flight)).respond()
  })
}

fn show(caller: SignedIn<Text>, id: Str) -> FlightView {
  views.of_flight(id, access.flight_to_read(database.state(), caller, id))
}

data FlightSummary {
  id: Text,
  label: Text,
  status: Status,
  operator: Text?,  // Their name, which is left out if they have just left.
  departure: Moment,
  arrival: Moment,

  // It's null once the flight has landed. With only one `?`, JSON would leave it out instead.
  briefed: Bool??,
}

fn summary(filed: FiledFlight, take operator: Text?, briefed: Bool?) -> FlightSummary {
  FlightSummary {
    id: filed.id,
    label: filed.flight.label,
    status: filed.flight.status,
    operator,
    departure: route.departure(filed.flight.waypoints),
    arrival: route.arrival(filed.flight.waypoints),
    briefed: some(briefed),
  }
}

data FlightPage { flights: List<FlightSummary>, next: Text? }
FlightPage is Json { writes_null = true }

// A Bool in a query would also take 1 and 0.
type TrueOrFalse = Text where it == "true" or it == "false", "has to be true or false"

data Filter { status: Status?, briefed: TrueOrFalse? }
Filter is http.Query { null_is_none = false }

// The part of the filter that needs no search for conflicts.
fn Filter.allows_status(self, status: Status) -> Bool {
  (@status is none or @status == status) and (@briefed is none or status != :landed)
}

fn Filter.allows_briefed(self, briefed: Bool?) -> Bool {
  wanted = @briefed else return true
  briefed == (wanted == "true")
}

fn list(caller: SignedIn<Text>, request: Request, query: PageQuery, filter: Filter) -> FlightPage {
  members = database.members()
  page = paging.fill(query, one => database.read(request, state => {
    found =
      access.page_of_flights(state, caller, one, flight => filter.allows_status(flight.status))
    notices = state.notices.all().to_list()
    matches = found.items.filter_map(filed => {
      briefed = listed_as_briefed(filed.flight, notices)
      if not filter.allows_briefed(briefed) { return none }
      summary(filed, members.get(filed.operator_id)?.name, briefed)
    })

    store.Page { items: matches, next: found.next }
  }))

  FlightPage { flights: page.items, next: page.next }
}

fn listed_as_briefed(flight: Flight, notices: [(Text, Notice)]) -> Bool? {
  if flight.status == :landed { none } else { briefing.is_briefed(flight, notices) }
}

data NewDeparture is Json { departure: Moment }

// It may be earlier too, so that a mistyped delay can be put right.
fn reschedule(caller: SignedIn<Text>, request: Request, id: Str, new: NewDeparture) -> Response {
  // It starts again if the operator changes the flight during the search. An amendment needs no
  // such care, since it reopens its entry whichever acknowledgements are kept.
  loop {
    (was, moved) = database.read(request, state => {
      flight = access.flight_to_read(state, caller, id)
      (flight, rescheduled(state, flight, new.departure))
    })

    response = database.write(request, caller, (state, tx) => {
      current = access.flight_to_change(state, tx, id)
      if current.status != :planned { fail wrong_status(current.status) }
      if current != was {
        tx.rollback()
        return http.empty(flight_has_changed)
      }

      state.flights.put(id, Private(tx.user_id, Flight { ..moved, status: current.status }))
      http.json_of(200, views.of_flight(id, moved))
    })

    if response.status != flight_has_changed { return response }
  }
}

const flight_has_changed = 412  // This status is never sent.

fn rescheduled(state: State, take flight: Flight, departure: Moment) -> Flight {
  delayed = years.check_delay(flight.waypoints, departure)
  notices = state.notices.get_all(flight.acknowledged.keys())
  briefing.reschedule(edit flight, delayed, notices)
  flight
}

data NewWaypoints is Json { waypoints: NewRoute }

// A flight as it was read, and as it is with its new route.
data Rerouting { was: Flight, moved: Flight }

// The write is tried before any search, so a repeat or a refusal doesn't wait for one, and a repeat
// doesn't need the flight to be there still. As with a delay, it searches again if the operator
// changes the flight meanwhile.
fn reroute(caller: SignedIn<Text>, request: Request, id: Str, new: NewWaypoints) -> Response {
  var searched: Rerouting? = none
  loop {
    response = room.write(request, caller, (state, tx) => {
      try_reroute(edit state, edit tx, id, new.waypoints, searched)
    })

    if response.status != flight_has_changed { return response }
    searched = database.read(request, state => {
      was = access.flight_to_read(state, caller, id)
      var moved = was
      briefing.reroute(edit moved, new.waypoints, state.notices.get_all(was.acknowledged.keys()))
      Rerouting { was, moved }
    })
  }
}

fn try_reroute(
  edit state: State,
  edit tx: Tx,
  id: Str,
  waypoints: Route,
  searched: Rerouting?,
) -> Response {
  current = access.flight_to_change(state, tx, id)
  if current.waypoints == waypoints { return http.json_of(200, views.of_flight(id, current)) }
  if current.status != :planned { fail wrong_status(current.status) }

  if searched is some(Rerouting { was, moved }) and was == current {
    state.flights.put(id, Private(tx.user_id, Flight { ..moved, status: current.status }))
    return http.json_of(200, views.of_flight(id, moved))
  }

  tx.rollback()
  http.empty(flight_has_changed)
}

fn cancel(caller: SignedIn<Text>, request: Request, id: Str) -> Response {
  database.write(request, caller, (state, tx) => {
    if access.flight_to_change(state, tx, id).status == :airborne { fail wrong_status(:airborne) }
    state.flights.remove(id)
    http.empty(204)
  })
}
