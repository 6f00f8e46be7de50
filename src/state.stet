// The stored data, and the rules that it follows. Rows are kept in memory, apart from the records
// of launches, and each change is synced to a log on disk before its response is sent.
import server/private_rows { Private }
import server/saved_state { Tx }
import server/store
import ./access
import ./flight { Flight }
import ./invitation { CodeHash, Invitation, InvitationIndexes }
import ./launch { Launch, LaunchIndexes, Leftovers, LeftoversIndexes, RecordedEntry }
import ./notice { Notice }

pub type State {
  // By id. Every member may read them.
  pub notices: store.Table<Text, Notice> = store.Table(),

  // By id. A row's owner is its operator, and only access.stet can look inside one.
  pub flights: store.Table<Text, Private<Flight>, store.InMemory, FlightIndexes> = store.Table(),

  // One is deleted when it's used or has expired.
  pub invitations: store.Table<CodeHash, Invitation, store.InMemory, InvitationIndexes> =
    store.Table(),

  // By the flight's id, and owned by its operator. A year of these would outgrow memory.
  pub launches: store.Table<Text, Private<Launch>, store.OnDisk, LaunchIndexes> = store.Table(),

  // By the flight's id and the entry's place in the briefing. One record's can take many megabytes,
  // so each is a row.
  pub launch_entries: store.Table<(Text, Int), Private<RecordedEntry>, store.OnDisk> =
    store.Table(),

  // By the flight's id.
  pub leftovers: store.Table<Text, Leftovers, store.InMemory, LeftoversIndexes> = store.Table(),
}

pub State is store.Tables

pub data FlightIndexes { operator: store.Index<Text> }

pub FlightIndexes is store.Indexes<Text, Private<Flight>> {
  fn add_keys(edit self, _id: Text, stored: Private<Flight>) { @operator.add(stored.owner) }
}

pub const database = saved_state.Database<State>.new()

// Deletes a batch of a removed member's flights, and returns whether any are left. The library
// calls it as that member, until none are. An officer's notices stay, since the hazards are still
// there, and so do the records of launches.
pub fn State.remove_member(edit self, edit tx: Tx, _member_id: Str) -> Bool {
  claim every id: Text {
    if (old @flights).row(id)?.owner != (old tx).user_id {
      identical(@flights.row(id), (old @flights).row(id))
    }
  }

  claim identical(@notices, old @notices)

  // A new table won't compile until it's listed here.
  State { notices: _, flights: _, invitations: _, launches: _, launch_entries: _, leftovers: _ } =
    self

  // A change holds a copy of each row that it deletes, and one flight can take over a megabyte. So
  // a batch is limited by size, and has the flights in it only so that they're measured.
  batch = @flights
    .all_with_key(it => it.operator, tx.user_id)
    .page("", 1_000, (id, stored) => (id, stored), max_bytes: 1 << 20)
  for (id, _) in batch.items { @flights.remove(id) }

  batch.next is not none
}

// Deletes a batch of a deleted record's entries, and marks any that are left for the next call. A
// full store hasn't the memory to delete a large record's in one change.
pub fn State.remove_entries(edit self, edit tx: Tx, flight_id: Text) {
  if @launches.has(flight_id) { panic("the record hasn't been deleted") }

  batch = @launch_entries.all()
    .under(flight_id)
    .page("", 1_000, (key, stored) => (key, stored), max_bytes: 1 << 20)
  for ((_, position), _) in batch.items { @launch_entries.remove((flight_id, position)) }

  if batch.next is none {
    @leftovers.remove(flight_id)
  } else {
    // `jobs.when_due` only saves a step that changes the time.
    @leftovers.put(flight_id, Leftovers { due: (@leftovers.get(flight_id)?.due else tx.now) + 1ms })
  }

  tx.allow_when_full()
}

pub State is saved_state.Stored {
  keeps_members = true

  // This runs after every change. If a rule is broken, nothing is saved. Those that use
  // `keeps_rule` are also proved for every route, including any that's added later.
  fn rules(before: State, after: State, edit tx: Tx) {
    // A new table won't compile until it's listed here.
    State { notices, flights, invitations, launches: _, launch_entries: _, leftovers: _ } = after

    by_officer = notices.all_changes(before.notices, (_, _, _) => access.is_officer(tx.role))
    kept_by_officer = tx.keeps_rule("only an officer changes a notice", by_officer)
    proved require kept_by_officer

    // An acknowledgement names a revision, so a revision must never stand for two hazards.
    revised = notices.all_changes(before.notices, (_, was, now) => match (was, now) {
      (some(earlier), some(later)) => later == earlier or later.revision > earlier.revision
      _ => true
    })

    kept_revised = tx.keeps_rule("a changed notice has a later revision", revised)
    proved require kept_revised

    by_operator = flights.all_old_rows(before.flights, stored => stored.owner == tx.user_id)
      and flights.all_new_values(before.flights, stored => stored.owner, id => id == tx.user_id)
    kept_by_operator = tx.keeps_rule("only its operator changes a flight", by_operator)
    proved require kept_by_operator

    by_chief = invitations.all_changes(before.invitations, (_, _, now) => {
      now is none or access.is_chief(tx.role)
    })

    kept_by_chief = tx.keeps_rule("only a chief makes or extends an invitation", by_chief)
    proved require kept_by_chief

    // These have a message, so going over a limit gets 409 and that text.
    tx.guard_rule(
      "an operator has at most 10,000 flights",
      flights.count_by(it => it.operator, tx.user_id) <= 10_000,
      message: "You have too many flights. Delete some that have been flown.",
    )

    tx.guard_rule(
      "there are at most 10,000 notices",
      notices.size() <= 10_000,
      message: "There are too many notices. Withdraw some that have expired.",
    )
  }
}
