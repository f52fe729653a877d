// The stored data, and the rules that it follows.
import server/private_rows { Private }
import server/saved_state { Tx }
import server/store
import ./configuration { Config }

pub data Run { config: Config }

// A run's designer, its sweep's id, and its position in that sweep.
pub type RunKey = (Text, Text, Int)

pub type State { pub runs: store.Table<RunKey, Private<Run>> = store.Table() }
pub State is store.Tables

pub const database = saved_state.Database<State>.new()

const max_runs_per_designer = 100_000

// Deletes a removed member's rows. The library calls it as that member.
pub fn State.remove_member(edit self, edit tx: Tx, _member_id: Str) {
  State { runs: _ } = self  // A new table won't compile until it's listed here.
  _ = @runs.remove_range(:under(tx.user_id))
}

pub State is saved_state.Stored {
  keeps_members = true

  fn rules(before: State, after: State, edit tx: Tx) {
    State { runs } = after  // A new table won't compile until it's listed here.

    only_own_rows = runs.all_changes(before.runs, ((owner, _, _), _, _) => owner == tx.user_id)
    tx.guard_rule("a designer can change only their own rows", only_own_rows)

    true_owner = runs.all_new_values(before.runs, row => row.owner, id => id == tx.user_id)
    tx.guard_rule("a row belongs to the designer it was saved for", true_owner)

    run_count = runs.count_under(tx.user_id)
    tx.guard_rule(
      "a designer keeps at most 100,000 runs",
      run_count <= max_runs_per_designer or run_count <= before.runs.count_under(tx.user_id),
      message: "You can keep at most 100,000 runs. Delete a sweep to make room.",
    )
  }
}
