// The routes for the records of launches.
import error
import format
import json { Json }
import server/http { Request, Response, SignedIn, Staff }
import server/jobs
import server/verbs { Verbs }
import ./access
import ./launch { Launch }
import ./paging { PageQuery }
import ./route { Route }
import ./state { database, State }
import ./views

pub fn add_routes(edit router: http.Router<Text>) {
  router.read("GET /launches", list)
  router.stream("GET /launches/:id", show)
  router.write("DELETE /launches/:id", delete)

  router.background(() => {
    jobs.when_due(database, state => state.leftovers.times(it => it.due), State.remove_entries)
  })
}

data LaunchSummary is Json {
  flight_id: Text,
  label: Text,
  operator: Text,
  departure: Moment,
  launched_at: Moment,
}

fn summary(flight_id: Str, launch: Launch) -> LaunchSummary {
  LaunchSummary {
    flight_id,
    label: launch.label,
    operator: launch.operator,
    departure: route.departure(launch.waypoints),
    launched_at: launch.launched_at,
  }
}

data LaunchPage { launches: List<LaunchSummary>, next: Text? }
LaunchPage is Json { writes_null = true }

fn list(caller: SignedIn<Text>, request: Request, query: PageQuery) -> LaunchPage {
  database.read(request, state => {
    page = access.page_of_launches(state, caller, query)
    LaunchPage { launches: page.items.map(((id, launch)) => summary(id, launch)), next: page.next }
  })
}

// A record, apart from its entries.
data RecordHead is Json { summary: format.Flat<LaunchSummary>, waypoints: Route }

// The entries are sent one at a time, since a record's JSON may not fit in memory. If the record is
// deleted meanwhile, the response breaks off.
fn show(caller: SignedIn<Text>, edit out: http.Stream, request: Request, id: Str) {
  launch = database.read(request, state => access.launch_to_read(state, caller, id))
  head = RecordHead { summary: format.Flat(summary(id, launch)), waypoints: launch.waypoints }
  out.send_with(http.empty(200).header("content-type", "application/json"), to => {
    to.add(json.encode(head).trim_suffix("}") + `,"entries":[`)
    var from = "", separator = ""
    loop {
      page = database.read(request, state => access.recorded_entries(state, caller, id, from))
      for recorded in page.items {
        view = views.of_entry(launch.waypoints, recorded.entry, recorded.acknowledged_at)
        to.add(replace(edit separator, ","))
        to.add(json.encode(view))
      }

      from = page.next else break
    }

    to.add("]}")
  })
}

fn delete(chief: Staff<Text>, request: Request, id: Str) -> Response {
  database.write(request, chief, (state, tx) => {
    access.check_chief(tx.role)
    if not state.launches.has(id) { fail error.not_found() }
    state.launches.remove(id)
    state.remove_entries(edit tx, id)
    http.empty(204)
  })
}
