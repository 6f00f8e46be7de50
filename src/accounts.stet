// Logging in and leaving, and the chief's routes for listing, removing and appointing members.
import error
import json { Json }
import server/account
import server/http { Anyone, NoLimit, Request, Response, SignedIn, Staff }
import server/members
import server/saved_state { Tx }
import server/verbs { Verbs }
import ./access { Role }
import ./paging { PageQuery }
import ./state { database, State }

pub fn add_routes(edit router: http.Router<Text>) {
  router.write("POST /logout", log_out)
  router.read("GET /members", list)
  router.write("DELETE /members/:name", remove)
  router.write("PUT /officers/:name", appoint)
  router.write("DELETE /officers/:name", dismiss)

  // These hash a password, so they get a longer time limit.
  router.with(members.slow, group => {
    group.write("POST /login", log_in)
    group.write("DELETE /me", leave)
  })

  database.background(edit router, operator => {
    members.clean_up_removed(operator, database, State.remove_member)
  })
}

// server/members limits this itself. Every chief is sent the same `role`, whatever their rank.
fn log_in(_: Anyone<NoLimit>, request: Request) -> Response {
  members.log_in(request, members.login_in(request, "name"), database, (_, member) => {
    members.Member { ..member, role: access.role_of(member.role).rank }.to_response()
  })
}

fn log_out(caller: SignedIn<Text>, request: Request) -> Response {
  members.log_out(request, caller, database)
}

// Ten minutes after logging in, a member has to send their password to do this.
fn leave(caller: SignedIn<Text>, request: Request) -> Response {
  password = account.password_if_sent(request)
  members.confirm_caller(request, caller, password, database, grace: 600s)
  database.write(request, caller, (state, tx) => {
    access.remove_account(state, edit tx, tx.user_id, members.as_self())
    http.empty(204)
  })
}

data MemberView { name: Text, role: Role, flights: Int }

data MemberPage { members: List<MemberView>, next: Text? }
MemberPage is Json { writes_null = true }

fn list(chief: Staff<Text>, later: http.Later<PageQuery>) -> MemberPage {
  access.check_chief(chief.role)
  query = later.read()
  (page, state) = (database.members().list(query.from, query.limit), database.state())
  views = page.items.map(member => MemberView {
    name: member.name,
    role: access.role_of(member.role),
    flights: state.flights.count_by(it => it.operator, member.id),
  })

  MemberPage { members: views, next: page.next }
}

// `as_staff` only covers lower ranks, so naming oneself or a later chief gets 403.
fn remove(chief: Staff<Text>, request: Request, name: Str) -> Response {
  database.write(request, chief, (state, tx) => {
    access.check_chief(tx.role)
    access.remove_account(state, edit tx, member_named(tx, name).id, members.as_staff(chief))
    http.empty(204)
  })
}

fn appoint(chief: Staff<Text>, request: Request, name: Str) -> Response {
  set_role(chief, request, name, :officer)
}

fn dismiss(chief: Staff<Text>, request: Request, name: Str) -> Response {
  set_role(chief, request, name, :operator)
}

// No proof needs this check inside the change. Moving it there would change the answer to an
// officer who sends a used idempotency key, from 403 to 409.
fn set_role(chief: Staff<Text>, request: Request, name: Str, role: Role) -> Response {
  access.check_chief(chief.role)
  database.write(request, chief, (_, tx) => {
    access.set_role(edit tx, member_named(tx, name), role, chief)
    http.empty(204)
  })
}

// `by_name` would miss any name that looks like an email address, since we never confirm one.
fn member_named(tx: Tx, name: Str) -> members.Member { error.found(tx.members.any_by_name(name)) }
