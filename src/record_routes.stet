// The routes for the records of launches.
import error
import format
import json { Json }
import server/http { Request, Response, SignedIn, Staff }
import server/jobs
import server/store
import server/verbs { Verbs }
import ./access
import ./briefing_routes
import ./launch { Launch }
import ./paging { PageQuery }
import ./route { Route }
import ./state { database, State }

pub fn add_routes(edit router: http.Router<Text>) {
  router.read("GET /launches", list)
  router.stream("GET /launches/:id", show)
  router.write("DELETE /launches/:id", delete)

  router.background(() => {
    jobs.when_due(database, state => state.leftovers.times(it => it.due), State.remove_entries)
  })
}

data LaunchSummary is Json {
  flight_id: Text,
  label: Text,
  operator: Text,
  departure: Moment,
  launched_at: Moment,
}

fn summary(flight_id: Str, launch: Launch) -> LaunchSummary {
  LaunchSummary {
    flight_id,
    label: launch.label,
    operator: launch.operator,
    departure: route.departure(launch.waypoints),
    launched_at: launch.launched_at,
  }
}

data LaunchPage { launches: List<LaunchSummary>, next: Text? }
LaunchPage is Json { writes_null = true }

fn list(caller: SignedIn<Text>, request: Request, query: PageQuery) -> LaunchPage {
  database.read(request, state => {
    page = access.page_of_launches(state, caller, query)
    LaunchPage { launches: page.items.map(((id, launch)) => summary(id, launch)), next: page.next }
  })
}

// A record, apart from its entries.
data RecordHead is Json { summary: format.Flat<LaunchSummary>, waypoints: Route }

// The entries are sent a few at a time, so whatever could be stored can be read, even on a server
// that has since filled up. If the record is deleted meanwhile, the response breaks off.
fn show(caller: SignedIn<Text>, edit out: http.Stream, request: Request, id: Str) {
  launch = database.read(request, state => access.launch_to_read(state, caller, id))
  head = RecordHead { summary: format.Flat(summary(id, launch)), waypoints: launch.waypoints }
  out.send_with(http.empty(200).header("content-type", "application/json"), to => {
    to.add(json.encode(head).trim_suffix("}") + `,"entries":[`)
    var from = ""
    loop {
      page = entries_as_json(caller, request, id, from)
      to.add(page.items.join(","))
      from = page.next else break
      to.add(",")
    }

    to.add("]}")
  })
}

fn entries_as_json(
  caller: SignedIn<Text>,
  request: Request,
  id: Str,
  from: Str,
) -> store.Page<Text> {
  database.read(request, state => {
    waypoints = access.launch_to_read(state, caller, id).waypoints
    page = access.page_of_recorded_entries(state, caller, id, from)
    texts = page.items.map(recorded => {
      json.encode(briefing_routes.view(waypoints, recorded.entry, recorded.acknowledged_at))
    })

    store.Page { items: texts, next: page.next }
  })
}

fn delete(chief: Staff<Text>, request: Request, id: Str) -> Response {
  database.write(request, chief, (state, tx) => {
    access.check_chief(tx.role)
    if not state.launches.has(id) { fail error.not_found() }
    state.launches.remove(id)
    state.remove_entries(edit tx, id)
    http.empty(204)
  })
}
