// Who may do what. Handlers don't test the caller themselves.
import error
import server/http
import server/members
import server/private_rows { Private }
import server/saved_state { Tx }
import server/store
import ./flight { Flight }
import ./launch { Launch, RecordedEntry }
import ./paging { PageQuery }
import ./state { database, State }

// Each role may do all that the ones above it may. The number is what's stored with a member,
// except that a chief's may be higher.
pub table Role | rank: Int {
  operator     | 0
  officer      | 1
  chief        | 2
}

pub fn role_of(rank: Int) -> Role {
  Role.all.last_where(role => role.rank <= rank) else panic("no rank is negative")
}

// The library only lets staff remove members of a lower rank. So a new chief outranks everyone.
pub fn rank_for_new_chief(everyone: [members.Member]) -> Int {
  claim result >= Role.chief.rank and every member in everyone { member.role < result }

  var rank = Role.chief.rank
  for member in everyone { rank = max(rank, member.role + 1) }
  rank
}

pub fn is_officer(rank: Int) -> Bool { rank >= Role.officer.rank }

pub fn is_chief(rank: Int) -> Bool { rank >= Role.chief.rank }

// A write usually calls this inside its change, on `tx.role`, since that's the role that
// `State.rules` and `remove_account` are proved of. It's as safe to call it earlier, because a
// chief's role never changes.
pub fn check_chief(rank: Int) {
  if not is_chief(rank) { fail error.forbidden("Only the chief officer may do that.") }
}

// Fails if they're leaving with a flight in the air, or if that would leave no chief, which undoes
// the change. Their flights are deleted afterward, by `State.remove_member`.
pub fn remove_account(state: State, edit tx: Tx, id: Str, permission: members.Permission) {
  proved require id == tx.user_id or tx.role >= Role.chief.rank

  if id == tx.user_id and has_flight_airborne(state, tx) {
    fail error.conflict("Land your flights before you leave.", code: "flight_airborne")
  }

  was_chief = is_chief(error.found(tx.members.get(id)).role)
  members.remove_account(edit tx, id, permission, database)
  if was_chief and not tx.members.list().items.any(member => is_chief(member.role)) {
    fail error.conflict("The only chief officer can't leave.", code: "last_chief")
  }

  tx.allow_when_full()
}

// A chief's role never changes, even for a later chief who outranks them.
pub fn set_role(edit tx: Tx, member: members.Member, role: Role, chief: http.Staff<Text>) {
  if is_chief(member.role) { fail error.forbidden(code: "outranked") }
  members.set_role(edit tx, member.id, role.rank, members.as_staff(chief), database)
}

fn has_flight_airborne(state: State, tx: Tx) -> Bool {
  for row in state.flights.all_with_key(it => it.operator, tx.user_id) {
    if row.read(stored => read_row(stored, tx.user_id, tx.role)?.status) == :airborne {
      return true
    }
  }

  false
}

// An operator sees their own flights and records, and an officer sees everyone's.
fn read_row<Row: Copy + Owned>(stored: Private<Row>, member_id: Str, rank: Int) -> read Row? {
  claim (result is not none) == (stored.owner == member_id or rank >= Role.officer.rank)

  stored.read(private_rows.read_as(if is_officer(rank) { stored.owner } else { member_id }))
}

// For `State.rules`, which has to look inside the rows that a change writes.
pub fn row_in_change<Row: Copy + Owned>(stored: Private<Row>?, tx: Tx) -> Row? {
  read_row(try stored, tx.user_id, tx.role)
}

// A flight that the caller may not see gets 404, as if it didn't exist.
pub fn flight_to_read(state: State, caller: http.SignedIn<Text>, id: Str) -> Flight {
  error.found(read_row(error.found(state.flights.get(id)), caller.id, caller.role))
}

// Not even an officer may change a flight for its operator.
pub fn flight_to_change(state: State, tx: Tx, id: Str) -> Flight {
  stored = error.found(state.flights.get(id))
  flight = error.found(read_row(stored, tx.user_id, tx.role))
  if stored.owner != tx.user_id {
    fail error.forbidden("Only the flight's operator may do that.")
  }

  flight
}

pub data FiledFlight { id: Text, operator_id: Text, flight: Flight }

// The flights that the caller may see and that are wanted, newest first.
pub fn page_of_flights(
  state: State,
  caller: http.SignedIn<Text>,
  query: PageQuery,
  is_wanted: fn(Flight) -> Bool,
) -> store.Page<FiledFlight> {
  if is_officer(caller.role) {
    all = state.flights.all().reversed()
    all.page(query.from, query.limit, (id, stored) => filed_flight(caller, id, stored, is_wanted))
  } else {
    own = state.flights.all_with_key(it => it.operator, caller.id).reversed()
    own.page(query.from, query.limit, (id, stored) => filed_flight(caller, id, stored, is_wanted))
  }
}

fn filed_flight(
  caller: http.SignedIn<Text>,
  id: Str,
  stored: Private<Flight>,
  is_wanted: fn(Flight) -> Bool,
) -> FiledFlight? {
  flight = try read_row(stored, caller.id, caller.role)
  if not is_wanted(flight) { return none }
  FiledFlight { id, operator_id: stored.owner, flight }
}

// A record that the caller may not see gets 404, as a flight does.
pub fn launch_to_read(state: State, caller: http.SignedIn<Text>, id: Str) -> Launch {
  error.found(read_row(error.found(state.launches.get(id)), caller.id, caller.role))
}

// The launches that the caller may see, latest first, each with its flight's id.
pub fn page_of_launches(
  state: State,
  caller: http.SignedIn<Text>,
  query: PageQuery,
) -> store.Page<(Text, Launch)> {
  if is_officer(caller.role) {
    all = state.launches.all_by(it => it.order)
    all.reversed().page(query.from, query.limit, (id, stored) => seen_launch(caller, id, stored))
  } else {
    own = state.launches.all_by(it => it.operator_and_order).under(caller.id)
    own.reversed().page(query.from, query.limit, (id, stored) => seen_launch(caller, id, stored))
  }
}

fn seen_launch(caller: http.SignedIn<Text>, id: Text, stored: Private<Launch>) -> (Text, Launch)? {
  (id, try read_row(stored, caller.id, caller.role))
}

// A page of a record's entries, in order. It's kept small, so that a full server can read it.
pub fn recorded_entries(
  state: State,
  caller: http.SignedIn<Text>,
  id: Str,
  from: Str,
) -> store.Page<RecordedEntry> {
  _ = launch_to_read(state, caller, id)  // A deleted record may still have some.
  entries = state.launch_entries.all().under(id)
  entries.page(
    from,
    200,
    (_, stored) => read_row(stored, caller.id, caller.role),
    max_bytes: 1 << 17,
  )
}
