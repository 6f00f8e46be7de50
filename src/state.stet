// The stored data, and the rules that it follows. Rows are kept in memory, and each change is
// synced to a log on disk before its response is sent.
import server/saved_state { Tx }
import server/store
import ./access
import ./notice { Notice }

pub type State {
  // By id. Every member may read them.
  pub notices: store.Table<Text, Notice> = store.Table(),
}

pub State is store.Tables

pub const database = saved_state.Database<State>.new()

// The library calls this as a member who has been removed. An officer's notices stay, since the
// hazards are still there.
pub fn State.remove_member(edit self, edit _tx: Tx, _member_id: Str) {
  State { notices: _ } = self  // A new table won't compile until it's listed here.
}

pub State is saved_state.Stored {
  keeps_members = true

  // This runs after every change. If a rule is broken, nothing is saved.
  fn rules(before: State, after: State, edit tx: Tx) {
    State { notices } = after  // A new table won't compile until it's listed here.

    by_officer = notices.all_changes(before.notices, (_, _, _) => access.is_officer(tx.role))
    tx.guard_rule("only an officer changes a notice", by_officer)

    // An acknowledgement names a revision, so a revision must never stand for two hazards.
    revised = notices.all_changes(before.notices, (_, was, now) => match (was, now) {
      (some(earlier), some(later)) => later == earlier or later.revision > earlier.revision
      _ => true
    })

    tx.guard_rule("a changed notice has a later revision", revised)

    // This has a message, so going over the limit gets 409 and that text.
    tx.guard_rule(
      "there are at most 10,000 notices",
      notices.size() <= 10_000,
      message: "There are too many notices. Withdraw some that have expired.",
    )
  }
}
