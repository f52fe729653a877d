// The stored data, and the rules that it follows.
part proofs/state

import server/private_rows { Private }
import server/saved_state { Tx }
import server/store
import ./access { Viewer }
import ./channel { Counts }
import ./configuration { Config }
import ./timeline

// Its runs are handed to the job queue in order, passing over those that were reused.
// `next_position` is the first that hasn't been reached, and `reused_ahead` is how many reused runs
// there are from that one on.
pub data Sweep {
  submitted_at: Moment,
  runs: Size,
  next_position: Size,
  finished: Size = 0,
  reused: Size = 0,
  reused_ahead: Size = 0,
} where finished <= next_position + reused_ahead <= runs and reused <= finished

pub Sweep is store.Row { next_position as "queued" }  // Saved sweeps have it under that name.

// How many of its runs have had a job, or need none.
pub fn Sweep.queued_or_reused(self) -> Int { @next_position + @reused_ahead }

// A run has no counts until it has finished.
pub data Run { config: Config, counts: Counts? = none }
  where if counts is some(found) { found.total() == config.frames * config.slots_per_frame }

// A sweep's designer and its id.
pub type SweepKey = (Text, Text)

// A run's designer, its sweep's id, and its position in that sweep.
pub type RunKey = (Text, Text, Int)

// Finds the finished runs that a designer has of a configuration. Its keys aren't `Private`, so
// it's kept to this module.
data RunIndexes { finished: store.Index<(Text, Config)> }

RunIndexes is store.Indexes<RunKey, Private<Run>> {
  fn add_keys(edit self, key: RunKey, stored: Private<Run>) {
    run = stored.read_for_index(@finished)
    if run.counts is not none { @finished.add((key.0, run.config)) }
  }
}

pub type State {
  pub sweeps: store.Table<SweepKey, Private<Sweep>> = store.Table(),
  pub runs: store.Table<RunKey, Private<Run>, store.InMemory, RunIndexes> = store.Table(),

  // For each designer, a number that rises whenever their sweeps change. Open pages watch it.
  revisions: store.Table<Text, Int> = store.Table(),
}

pub State is store.Tables

pub const database = saved_state.Database<State>.new()

pub const max_runs_per_designer = 100_000

// Deletes a batch of a removed member's rows, and returns true if there may be more. The library
// calls it as that member. The sweeps go first, since one that's still running needs its runs.
pub fn State.remove_member(edit self, edit tx: Tx, _member_id: Str) -> Bool {
  claim if (old self).is_consistent() { @is_consistent() }

  State { sweeps: _, runs: _, revisions: _ } = self  // A new table won't compile until it's listed.
  @revisions.remove(tx.user_id)
  has_more = not @sweeps.remove_range(:under(tx.user_id), limit: 1000).is_empty()
    or not @runs.remove_range(:under(tx.user_id), limit: 1000).is_empty()
  proof removal_stays_consistent(old self, self)
  has_more
}

pub fn State.revision(self, designer: Str) -> Int { @revisions.get(designer) else 0 }

// One of the viewer's own finished runs of this configuration. A match with a colleague's would
// show what they have run.
pub fn State.finished_run(self, viewer: Viewer, config: Config) -> Run? {
  claim (result is not none) == @has_done(viewer.designer(), config)
  claim if result is some(run) {
    run.config == config and run.counts is not none and @has_run(viewer.designer(), run)
  }

  matches = @runs.all_with_key(it => it.finished, (viewer.designer(), config)).limit(1).values()
  viewer.open(try matches.first())
}

pub State is saved_state.Stored {
  keeps_members = true
  keeps_jobs = true

  // This is here and not in each route, so that none can forget to tell the open pages.
  fn add_to_change(before: State, edit after: State, edit tx: Tx) {
    is_unchanged = after.sweeps.all_changes(before.sweeps, (_, _, _) => false)
    is_leaving = tx.members.get(tx.user_id) is none
    if is_unchanged or is_leaving { return }
    after.revisions.put(tx.user_id, before.revision(tx.user_id) + 1)
  }

  fn rules(before: State, after: State, edit tx: Tx) {
    State { sweeps, runs, revisions } = after  // A new table won't compile until it's listed here.

    only_own_rows = sweeps.all_changes(before.sweeps, ((owner, _), _, _) => owner == tx.user_id)
      and runs.all_changes(before.runs, ((owner, _, _), _, _) => owner == tx.user_id)
      and revisions.all_changes(before.revisions, (owner, _, _) => owner == tx.user_id)
    kept_only_own_rows = tx.keeps_rule("a designer can change only their own rows", only_own_rows)
    proved require kept_only_own_rows

    true_owner = sweeps.all_new_values(before.sweeps, row => row.owner, id => id == tx.user_id)
      and runs.all_new_values(before.runs, row => row.owner, id => id == tx.user_id)
    kept_true_owner = tx.keeps_rule("a row belongs to the designer it was saved for", true_owner)
    proved require kept_true_owner

    runs_stay_with_sweep = runs.all_changes(before.runs, ((owner, id, _), old_row, new_row) => {
      match (old_row, new_row) {
        (none, _) => sweeps.has((owner, id)) and not before.sweeps.has((owner, id))
        (_, none) => not sweeps.has((owner, id))
        else => true
      }
    })

    kept_runs_stay_with_sweep =
      tx.keeps_rule("a run is added and removed only with its sweep", runs_stay_with_sweep)
    proved require kept_runs_stay_with_sweep

    // These open the rows, so they rely on the first two rules.
    if only_own_rows and true_owner {
      viewer = access.writer_for(tx)
      results_are_final = runs.all_changes(before.runs, (_, old_row, new_row) => {
        (some(was), some(now)) = (old_row, new_row) else return true
        (old_run, new_run) = (viewer.open(was), viewer.open(now))
        old_run.counts is none and new_run.config == old_run.config
      })

      tx.guard_rule("a run's configuration and counts never change", results_are_final)

      size_is_true = sweeps.all_changes(before.sweeps, (key, _, new_row) => {
        stored = new_row else return true
        viewer.open(stored).runs == runs.count_under(key)
      })

      tx.guard_rule("a sweep has as many runs as it says", size_is_true)
    }

    // These would be too slow to test at each change, so they're only proved.
    if not tx.skips_proof {
      proved require new_counts_are_true(before, after)
      proved require if before.is_consistent() { after.is_consistent() }
    }

    run_count = runs.count_under(tx.user_id)
    tx.guard_rule(
      "a designer keeps at most 100,000 runs",
      run_count <= max_runs_per_designer or run_count <= before.runs.count_under(tx.user_id),
      message: "You can keep at most 100,000 runs. Delete a sweep to make room.",
    )
  }
}

pub spec fn State.run_at(self, key: RunKey) -> Run? { access.inside(@runs.row(key)) }

pub spec fn State.sweep_at(self, key: SweepKey) -> Sweep? { access.inside(@sweeps.row(key)) }

pub spec fn State.has_counts(self, designer: Text, id: Text, position: Int) -> Bool {
  @run_at((designer, id, position)) is some(run) and run.counts is not none
}

// Whether each of a sweep's runs is there, and `finished` says how many of them have counts.
pub spec fn State.describes_runs(self, designer: Text, id: Text, sweep: Sweep) -> Bool {
  every position in 0..sweep.runs { @runs.row((designer, id, position)) is not none }
    and sweep.finished
      == range_list(0, sweep.runs).count(position => @has_counts(designer, id, position))
}

pub spec fn State.is_consistent(self) -> Bool {
  every key: SweepKey {
    if @sweep_at(key) is some(sweep) { @describes_runs(key.0, key.1, sweep) }
  }
}

// Whether the designer has this very run, in any of their sweeps.
pub spec fn State.has_run(self, designer: Str, run: Run) -> Bool {
  any key: RunKey { key.0 == designer and @run_at(key) == some(run) }
}

// Whether the designer has a finished run of this configuration.
pub spec fn State.has_done(self, designer: Str, config: Config) -> Bool {
  any key: RunKey {
    key.0 == designer
      and @run_at(key) is some(run)
      and run.config == config
      and run.counts is not none
  }
}

// Whether every run has no counts, or those of its own configuration's timeline.
pub spec fn State.has_true_counts(self) -> Bool {
  every key: RunKey {
    if @run_at(key) is some(run) and run.counts is some(counts) {
      timeline.are_counts_of(run.config, counts)
    }
  }
}

pub proof fn new_state_is_consistent() { claim State {}.is_consistent() }

// Whether each run that has changed has no counts, or those of its own configuration's timeline, or
// is a copy of one that its designer already had.
pub spec fn new_counts_are_true(before: State, after: State) -> Bool {
  every key: RunKey {
    if after.run_at(key) is some(run) and run.counts is some(counts) {
      before.runs.row(key) == after.runs.row(key)
        or timeline.are_counts_of(run.config, counts)
        or before.has_run(key.0, run)
    }
  }
}

// So from an empty store onward, a copy is as true as what it was copied from.
pub proof fn counts_stay_true(before: State, after: State) {
  claim State {}.has_true_counts()
  claim if before.has_true_counts() and new_counts_are_true(before, after) {
    after.has_true_counts()
  }
}
