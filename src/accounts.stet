// Logging in, leaving, and appointing safety officers.
import error
import server/account
import server/http { Anyone, NoLimit, Request, Response, SignedIn, Staff }
import server/members
import server/verbs { Verbs }
import ./access { Role }
import ./state { database, State }

pub fn add_routes(edit router: http.Router<Text>) {
  router.write("POST /logout", log_out)
  router.write("PUT /officers/:name", appoint)
  router.write("DELETE /officers/:name", dismiss)

  // These hash a password, so they get a longer time limit.
  router.with(members.slow, group => {
    group.write("POST /login", log_in)
    group.write("DELETE /me", leave)
  })

  members.on_removed(edit router, database, State.remove_member)
}

// server/members limits this itself.
fn log_in(_: Anyone<NoLimit>, request: Request) -> Response {
  members.log_in_by_name(request, database)
}

fn log_out(caller: SignedIn<Text>, request: Request) -> Response {
  members.log_out(request, caller, database)
}

// Ten minutes after logging in, a member has to send their password to do this.
fn leave(caller: SignedIn<Text>, request: Request) -> Response {
  password = account.password_if_sent(request)
  members.delete_account(request, caller, password, database, password_grace: 600s)
}

fn appoint(chief: Staff<Text>, request: Request, name: Str) -> Response {
  set_role(chief, request, name, :officer)
}

fn dismiss(chief: Staff<Text>, request: Request, name: Str) -> Response {
  set_role(chief, request, name, :operator)
}

fn set_role(chief: Staff<Text>, request: Request, name: Str, role: Role) -> Response {
  access.check_chief(chief.role)
  database.write(request, chief, (_, tx) => {
    member = error.found(tx.members.by_name(name))
    members.set_role(edit tx, member.id, role.rank, members.as_staff(chief), database)
    http.empty(204)
  })
}
