// The routes for inviting someone, and for joining with an invitation.
import error
import json { Json }
import sha256
import server/account
import server/auth
import server/http { Anyone, Created, NoLimit, Reply, Request, Response, Staff }
import server/jobs
import server/members
import server/saved_state { Draft, Tx }
import server/verbs { Verbs }
import ./access
import ./invitation { CodeHash, Invitation }
import ./state { database, State }

const lifetime = 48h

pub fn add_routes(edit router: http.Router<Text>) {
  router.write("POST /invitations", invite)

  // This hashes a password, so it gets a longer time limit.
  router.with(members.slow, group => group.write("POST /join", join))

  router.background(() => {
    jobs.when_due(database, state => state.invitations.times(it => it.expiry), delete_expired)
  })
}

fn delete_expired(edit state: State, edit _tx: Tx, code: CodeHash) {
  state.invitations.remove(code)
}

data InvitationView is Json { expires_at: Moment }

fn invite(chief: Staff<Text>, request: Request) -> Response {
  code = auth.new_token()
  database.write(request, chief, (state, tx) => {
    access.check_chief(tx.role)
    expires_at = tx.now + lifetime
    state.invitations.insert(code.hash, Invitation { expires_at })
    Created(InvitationView { expires_at }).respond().with_token("code", code)
  })
}

// server/members limits sign-ups itself.
fn join(_: Anyone<NoLimit>, request: Request) -> Response {
  sent = account.text_if_sent(request, "invitation") catch error.Error { status: 400, .. } { none }
  code = sha256.sha256(sent else fail not_invited())

  // The library looks at the name before the invitation is used, so without these two checks it
  // would tell a stranger, or the loser of a race for one code, that a name is taken.
  check_invited(database.state(), code, Clock.now())
  sign_up(request, code) catch refusal {
    if refusal.status == 409 { check_invited(database.state(), code, Clock.now()) }
    fail refusal
  }
}

fn sign_up(request: Request, code: CodeHash) -> Response {
  login = members.login_in(request, "name")
  members.sign_up_and_log_in(request, login, database, (Draft { state, tx }, member) => {
    // The account is only saved if this function succeeds.
    claim if succeeds { use_invitation(code: code) returned _ }

    use_invitation(edit state, code, tx.now)
    member.to_member().to_response()
  })
}

fn use_invitation(edit state: State, code: CodeHash, now: Moment) {
  claim succeeds == ((old state).invitations.row(code) is some(found) and now < found.expires_at)
  claim if succeeds { state.invitations.row(code) is none }
  claim state.invitations.differs_only_at((old state).invitations, code)

  check_invited(state, code, now)
  state.invitations.remove(code)
}

fn check_invited(state: State, code: CodeHash, now: Moment) {
  if not (state.invitations.get(code) is some(found) and now < found.expires_at) {
    fail not_invited()
  }
}

fn not_invited() -> error.Error {
  error.forbidden("Ask the chief officer for an invitation.", code: "not_invited")
}
