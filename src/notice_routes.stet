// The routes for notices.
import format
import json { Json }
import server/http { Created, Reply, Request, Response, Staff }
import server/verbs { Verbs }
import ./notice { Hazard, Notice }
import ./state { database }

pub fn add_routes(edit router: http.Router<Text>) { router.write("POST /notices", post) }

pub data NoticeView is Json {
  id: Text,
  revision: Int,
  revised_at: Moment,
  hazard: format.Flat<Hazard>,
}

pub fn view(id: Str, notice: Notice) -> NoticeView {
  NoticeView {
    id,
    revision: notice.revision,
    revised_at: notice.revised_at,
    hazard: format.Flat(notice.hazard),
  }
}

fn post(officer: Staff<Text>, request: Request, hazard: Hazard) -> Response {
  database.write(request, officer, (state, tx) => {
    id = tx.new_id()
    notice = Notice { hazard, revision: 1, revised_at: tx.now, revised_by: tx.user_id }
    state.notices.insert(id, notice)
    Created(view(id, notice)).respond()
  })
}
