// The routes for notices.
import error
import format
import json { Json }
import server/http { Created, Reply, Request, Response, SignedIn, Staff }
import server/verbs { Verbs }
import ./notice { Hazard, Notice }
import ./paging { PageQuery }
import ./room
import ./state { database }
import ./views { NoticeView }
import ./years

pub fn add_routes(edit router: http.Router<Text>) {
  router.write("POST /notices", post)
  router.read("GET /notices", list)
  router.read("GET /notices/:id", show)
  router.write("PUT /notices/:id", amend)
  router.write("DELETE /notices/:id", withdraw)
}

fn post(officer: Staff<Text>, request: Request, hazard: Hazard) -> Response {
  years.check_hours(hazard)
  room.write(request, officer, (state, tx) => {
    id = tx.new_id()
    notice = Notice { hazard: Frozen.of(hazard), revision: 1, revised_at: tx.now }
    state.notices.insert(id, notice)
    Created(views.of_notice(id, notice)).respond()
  })
}

fn show(_: SignedIn<Text>, id: Str) -> NoticeView {
  views.of_notice(id, error.found(database.state().notices.get(id)))
}

data NoticePage { notices: List<NoticeView>, next: Text? }
NoticePage is Json { writes_null = true }

fn list(_: SignedIn<Text>, request: Request, query: PageQuery) -> NoticePage {
  database.read(request, state => {
    page =
      state.notices.all().page(query.from, query.limit, (id, notice) => views.of_notice(id, notice))
    NoticePage { notices: page.items, next: page.next }
  })
}

// `revision` is the one that the officer started from, so that two officers can't undo each other's
// work without seeing it.
data Amendment is Json { revision: Int, hazard: format.Flat<Hazard> }

fn amend(officer: Staff<Text>, request: Request, id: Str, amendment: Amendment) -> Response {
  years.check_hours(amendment.hazard.value)
  room.write(request, officer, (state, tx) => {
    current = error.found(state.notices.get(id))
    if amendment.revision != current.revision {
      fail error.conflict("That isn't the notice's current revision.", code: "stale_revision")
    }

    notice = current.amended(amendment.hazard.value, tx.now)
    state.notices.put(id, notice)
    http.json_of(200, views.of_notice(id, notice))
  })
}

fn withdraw(officer: Staff<Text>, request: Request, id: Str) -> Response {
  database.write(request, officer, (state, _) => {
    if not state.notices.has(id) { fail error.not_found() }
    state.notices.remove(id)
    http.empty(204)
  })
}
