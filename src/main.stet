// Tests airspace notices against drone flights, and gives each operator a briefing to acknowledge.
// NOTES.md lists the rules that must always hold, and README.md says what checks each one.

import cores
import settings
import system
import server/auth
import server/config
import server/http
import server/members
import server/private_rows
import server/saved_state
import server/saved_state_disk
import ./access { Role }
import ./accounts
import ./briefing
import ./briefing_routes
import ./conflict
import ./flight_routes
import ./invitation_routes
import ./launch_routes
import ./notice_routes
import ./privacy
import ./record_routes
import ./refusals
import ./search
import ./state { database }

// A saved flight or record can only be read through this one function, whose claim says by whom.
claim never uses private_rows.read_as except [access.read_row]

// Apart from the settings, one function makes accounts, and its claim says on what terms.
claim never uses members.sign_up_and_log_in except [invitation_routes.sign_up]

// One function removes accounts, and it says who may call it and keeps the last chief.
claim never uses members.remove_account except [access.remove_account]

// One function changes roles, and it leaves every chief's as it is.
claim never uses members.set_role except [access.set_role]

// Searching many notices can take seconds, so it's done in a read, which holds up nobody else. An
// acknowledgement searches just one, and a launch a few that its read hasn't. The `inside`
// is the whole rule.
claim before conflict.periods_inside(_, _) inside saved_state.Database.read,
    briefing.acknowledge,
    search.verdict {
  true
}

fn add_routes(edit router: http.Router<Text>) {
  accounts.add_routes(edit router)
  invitation_routes.add_routes(edit router)
  notice_routes.add_routes(edit router)
  flight_routes.add_routes(edit router)
  briefing_routes.add_routes(edit router)
  launch_routes.add_routes(edit router)
  record_routes.add_routes(edit router)
  router.health("/healthz", () => true)
}

fn sign_in(request: http.SignInRequest) -> auth.SignIn<Text> {
  members.identify_caller(request, database.members())
}

// HOSTS lists the names that the server answers to, and DATA is the folder for its data. CHIEF_NAME
// and CHIEF_PASSWORD make the chief officer's account.
fn main() {
  system.private_file_modes()  // so that this machine's other users can't read what it saves
  host = settings.host("HOST") else "127.0.0.1"
  port = settings.port("PORT") else 8080

  http_config = http.Config {
    max_body: 131_072,
    staff_role: Role.officer.rank,
    logged_params: ["id"],  // The log shows each write's :id, so it mustn't be a secret.
  }

  // Check the settings first, since opening the data may upgrade it, and that can't be undone.
  http_config.validate(host)
  with saved_state.Store = saved_state_disk.open(database) {
    rank = access.rank_for_new_chief(database.members().list().items)
    members.add_admin_from_env("CHIEF_NAME", "CHIEF_PASSWORD", database, role: rank)

    cores.each(config.core_count(port), _ => {
      http.serve(
        host,
        port,
        http_config,
        sign_in,
        refusals.response_to,
        add_routes,
        store: database.upkeep(),
      )
    })
  }
}
