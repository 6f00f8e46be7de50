// The stored data, and the rules that it follows. Rows are kept in memory, apart from the records
// of launches, and each change is synced to a log on disk before its response is sent.
import server/private_rows { Private }
import server/saved_state { Tx }
import server/store
import ./access
import ./flight { Flight }
import ./invitation { CodeHash, Invitation, InvitationIndexes }
import ./launch { Launch, LaunchIndexes, Leftovers, LeftoversIndexes, RecordedEntry }
import ./notice { Notice }
import ./room

pub type State {
  // By id. Every member may read them.
  pub notices: store.Table<Text, Notice, store.InMemory, NoticeIndexes> = store.Table(),

  // By id. A row's owner is its operator, and only access.stet can look inside one.
  pub flights: store.Table<Text, Private<Flight>, store.InMemory, FlightIndexes> = store.Table(),

  // One is deleted when it's used or has expired.
  pub invitations: store.Table<CodeHash, Invitation, store.InMemory, InvitationIndexes> =
    store.Table(),

  // By the flight's id, and owned by its operator. A year of these would outgrow memory.
  pub launches: store.Table<Text, Private<Launch>, store.OnDisk, LaunchIndexes> = store.Table(),

  // By the flight's id and the entry's place in the briefing. One record's can take many megabytes,
  // so each is a row.
  pub launch_entries: store.Table<(Text, Int), Private<RecordedEntry>, store.OnDisk> =
    store.Table(),

  // By the flight's id.
  pub leftovers: store.Table<Text, Leftovers, store.InMemory, LeftoversIndexes> = store.Table(),
}

pub State is store.Tables

// `size` adds up the memory that a table's rows take.
pub data NoticeIndexes { size: store.Index<Int> }

pub NoticeIndexes is store.Indexes<Text, Notice> {
  fn add_keys(edit self, _id: Text, notice: Notice) {
    @size.add_amount(room.all_rows, room.size_of(notice))
  }
}

pub data FlightIndexes { operator: store.Index<Text>, size: store.Index<Int> }

pub FlightIndexes is store.Indexes<Text, Private<Flight>> {
  fn add_keys(edit self, _id: Text, stored: Private<Flight>) {
    @operator.add(stored.owner)
    size = room.size_of(stored.read_for_index(@size))
    @size.add_amount(room.all_rows, size)
  }
}

pub const database = saved_state.Database<State>.new()

// Deletes a batch of a removed member's flights, and returns whether any are left. The library
// calls it as that member, until none are. An officer's notices stay, since the hazards are still
// there, and so do the records of launches.
pub fn State.remove_member(edit self, edit tx: Tx, _member_id: Str) -> Bool {
  claim every id: Text {
    if (old @flights).row(id)?.owner != (old tx).user_id {
      identical(@flights.row(id), (old @flights).row(id))
    }
  }

  claim identical(@notices, old @notices)

  // A new table won't compile until it's listed here.
  State { notices: _, flights: _, invitations: _, launches: _, launch_entries: _, leftovers: _ } =
    self

  // A change holds a copy of each row that it deletes, and one flight can take over a megabyte. So
  // a batch is limited by size, and has the flights in it only so that they're measured.
  batch = @flights
    .all_with_key(it => it.operator, tx.user_id)
    .page("", 1_000, (id, stored) => (id, stored), max_bytes: 1 << 20)
  for (id, _) in batch.items { @flights.remove(id) }

  batch.next is not none
}

// Deletes a batch of a deleted record's entries, and marks any that are left for the next call. A
// full store hasn't the memory to delete a large record's in one change.
pub fn State.remove_entries(edit self, edit tx: Tx, flight_id: Text) {
  if @launches.has(flight_id) { panic("the record hasn't been deleted") }

  batch = @launch_entries.all()
    .under(flight_id)
    .page("", 1_000, (key, stored) => (key, stored), max_bytes: 1 << 20)
  for ((_, position), _) in batch.items { @launch_entries.remove((flight_id, position)) }

  if batch.next is none {
    @leftovers.remove(flight_id)
  } else {
    // `jobs.when_due` only saves a step that changes the time.
    @leftovers.put(flight_id, Leftovers { due: (@leftovers.get(flight_id)?.due else tx.now) + 1ms })
  }

  tx.allow_when_full()
}

// Returns the flight if this change launches it.
fn launched_in(before: State, after: State, tx: Tx, id: Str) -> Flight? {
  earlier = try access.row_in_change(before.flights.get(id), tx)
  later = try access.row_in_change(after.flights.get(id), tx)
  if earlier.status == :planned and later.status == :airborne { later } else { none }
}

fn adds_record(before: State, after: State, id: Str) -> Bool {
  after.launches.has(id) and not before.launches.has(id)
}

pub State is saved_state.Stored {
  keeps_members = true

  // This runs after every change. If a rule is broken, nothing is saved. Those that use
  // `keeps_rule` are also proved for every route, including any that's added later.
  fn rules(before: State, after: State, edit tx: Tx) {
    // A new table won't compile until it's listed here.
    State { notices, flights, invitations, launches, launch_entries, leftovers: _ } = after

    by_officer = notices.all_changes(before.notices, (_, _, _) => access.is_officer(tx.role))
    kept_by_officer = tx.keeps_rule("only an officer changes a notice", by_officer)
    proved require kept_by_officer

    // An acknowledgement names a revision, so a revision must never stand for two hazards.
    revised = notices.all_changes(before.notices, (_, was, now) => match (was, now) {
      (some(earlier), some(later)) => later == earlier or later.revision > earlier.revision
      _ => true
    })

    kept_revised = tx.keeps_rule("a changed notice has a later revision", revised)
    proved require kept_revised

    by_operator = flights.all_old_rows(before.flights, stored => stored.owner == tx.user_id)
      and flights.all_new_values(before.flights, stored => stored.owner, id => id == tx.user_id)
    kept_by_operator = tx.keeps_rule("only its operator changes a flight", by_operator)
    proved require kept_by_operator

    goes_forward = flights.all_changes(before.flights, (_, was, now) => {
      later = access.row_in_change(now, tx) else return true
      earlier = access.row_in_change(was, tx) else return later.status == :planned
      earlier.may_become(later)
    })

    kept_forward = tx.keeps_rule(
      "a flight only goes forward, and keeps the route it launched with",
      goes_forward,
    )
    proved require kept_forward

    is_recorded = flights.all_changes(before.flights, (id, _, _) => {
      launched_in(before, after, tx, id) is none or adds_record(before, after, id)
    })

    kept_recorded = tx.keeps_rule("a launch adds a record", is_recorded)
    proved require kept_recorded

    is_faithful = launches.all_changes(before.launches, (id, was, now) => {
      stored = now else return access.is_chief(tx.role)
      flight = launched_in(before, after, tx, id) else return false
      record = access.row_in_change(now, tx) else return false
      was is none
        and stored.owner == tx.user_id
        and record.waypoints == flight.waypoints
        and record.launched_at == tx.now
    })

    kept_faithful =
      tx.keeps_rule("a record is of a launch, and only a chief deletes it", is_faithful)
    proved require kept_faithful

    are_fixed = launch_entries.all_changes(before.launch_entries, (key, _, now) => {
      if now is none { not launches.has(key.0) } else { adds_record(before, after, key.0) }
    })

    kept_fixed =
      tx.keeps_rule("a record's entries are added with it, and stay while it does", are_fixed)
    proved require kept_fixed

    by_chief = invitations.all_changes(before.invitations, (_, _, now) => {
      now is none or access.is_chief(tx.role)
    })

    kept_by_chief = tx.keeps_rule("only a chief makes or extends an invitation", by_chief)
    proved require kept_by_chief

    // These have a message, so going over a limit gets 409 and that text.
    tx.guard_rule(
      "an operator has at most 10,000 flights",
      flights.count_by(it => it.operator, tx.user_id) <= 10_000,
      message: "You have too many flights. Delete some that have been flown.",
    )

    tx.guard_rule(
      "there are at most 10,000 notices",
      notices.size() <= 10_000,
      message: "There are too many notices. Withdraw some that have expired.",
    )
  }
}
