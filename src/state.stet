// The stored data, and the rules that it follows. Rows are kept in memory, and each change is
// synced to a log on disk before its response is sent.
import server/saved_state { Tx }
import server/store
import ./accounts { Role }
import ./schema { RecordType }

pub const max_types = 200

pub type State { pub types: store.Table<Text, RecordType> = store.Table() }
pub State is store.Tables

pub const database = saved_state.Database<State>.new()

pub State is saved_state.Stored {
  keeps_members = true

  // This runs after every change, whichever route made it. If a rule is broken, nothing is saved.
  fn rules(before: State, after: State, edit tx: Tx) {
    // A new table won't compile until it's listed here.
    State { types } = after

    is_admin = tx.role >= Role.admin.rank
    tx.guard_rule(
      "only an administrator changes a type",
      types.all_changes(before.types, (_, _, _) => is_admin),
    )

    tx.guard_rule(
      "there are at most 200 types",
      types.size() <= max_types,
      message: "There can be at most 200 types.",
    )
  }
}
