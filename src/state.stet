// The stored data, and the rules that every change to it has to pass.
import server/saved_state { Tx }
import server/store
import ./access { Role }
import ./units { Minute }
import ./wiring { Edit }

// Edits that took effect together, at the start of the minute `at`.
pub data Change { at: Minute, edits: List<Edit>, posted_by: Text, posted_at: Moment }

pub data ChangeIndexes { at: store.Index<Moment> }

ChangeIndexes is store.Indexes<Text, Change> {
  fn add_keys(edit self, _id: Text, change: Change) { @at.add(change.at) }
}

pub type State {
  // By id. Ids rise, so changes for the same minute are found in the order they were posted.
  pub changes: store.Table<Text, Change, store.InMemory, ChangeIndexes> = store.Table(),
}

pub State is store.Tables

pub const database = saved_state.Database<State>.new()

pub State is saved_state.Stored {
  fn rules(before: State, after: State, edit tx: Tx) {
    // A new table won't compile until it's listed here. Give it a rule, and test that.
    State { changes } = after

    by_electrician = tx.role == Role.electrician.number
    may_rewire = changes.all_changes(before.changes, (_, _, _) => by_electrician)
    tx.guard_rule("only an electrician changes the wiring", may_rewire)

    tx.guard_rule("a posted change is kept", changes.all_old_rows(before.changes, _ => false))
  }
}
