// A sweep is a list of runs that were submitted together. A single run is a sweep of one.
import error
import json { Json }
import settings
import server/jobs
import server/private_rows { Private }
import server/saved_state { Tx }
import ./access { Viewer }
import ./configuration { Config }
import ./simulation { Outcome }
import ./state {
  Run, RunKey, State, Sweep, SweepKey, differs_only_in, max_runs_per_designer, new_counts_are_true,
  new_sweep_describes_runs, one_more_has_counts, stays_consistent,
}
import ./timeline

pub const max_runs_per_sweep = 10_000

// Saving or deleting that many finished runs comes too near the CPU time that a request usually
// gets.
pub const cpu_per_change = 1s

// A sweep has only this many jobs at a time, and each one that ends adds the next. So a designer's
// sweeps take turns with each other, and a sweep that's deleted leaves no more than these.
const jobs_per_sweep = 8

pub type Configs = List<Config> where 1 <= it.size <= max_runs_per_sweep

// The limits on the size of one run, and on how many jobs one designer has.
pub data Limits { max_steps: Int, max_jobs: Int }

// A run of this size takes about a minute.
pub const default_max_steps = 10_000_000_000

// A deleted sweep's jobs stay in the queue until their turn comes, so the limit on runs doesn't
// bound them. This leaves room to delete all the runs that one may keep, and replace them at once.
pub const default_max_jobs = 2 * max_runs_per_designer

pub data RunJob { designer: Text, sweep: Text, position: Int, config: Config }
pub RunJob is Json { is_saved = true }

pub data RunJobs {}

pub RunJobs is jobs.Queue {
  name = "runs"
  Value = RunJob
}

// Someone else's sweep gets 404, as if it didn't exist.
pub fn find(state: State, viewer: Viewer, id: Str) -> Sweep {
  viewer.open(error.found(state.sweeps.get((viewer.designer(), id))))
}

// This opens no row, so it needs no `Viewer`, which a job doesn't have.
pub fn exists(state: State, designer: Str, id: Str) -> Bool { state.sweeps.has((designer, id)) }

// Saves a sweep for the designer that the change is for, starts it, and returns its id. A run that
// they have already finished is reused, and needs no job.
pub fn submit(edit state: State, edit tx: Tx, configs: Configs) -> Text {
  claim new_counts_are_true(old state, state)
  claim if succeeds and (old state).is_consistent() { state.is_consistent() }

  // It only adds a new sweep's rows.
  claim if succeeds { differs_only_in(old state, state, tx.user_id, result) }
  claim if succeeds { (old state).sweeps.row((tx.user_id, result)) is none }
  claim every key: RunKey {
    (old state).runs.row(key) is none or state.runs.row(key) == (old state).runs.row(key)
  }

  // The runs that are saved are those that were asked for, in order.
  claim if succeeds {
    state.sweep_at((tx.user_id, result)) is some(sweep) and sweep.runs == configs.size
  }

  claim if succeeds {
    every position, config in configs {
      state.run_at((tx.user_id, result, position)) is some(run) and run.config == config
    }
  }

  // A run is finished at once exactly when its designer had done it, and `reused` counts those.
  claim if succeeds {
    every position, config in configs {
      state.has_counts(tx.user_id, result, position) == (old state).has_done(tx.user_id, config)
    }
  }

  claim if succeeds {
    state.sweep_at((tx.user_id, result)) is some(sweep)
      and sweep.reused == sweep.finished
      and state.describes_runs(tx.user_id, result, sweep)
  }

  Limits { max_steps, max_jobs } = settings.Given<Limits>.get()
  if configs.any(config => config.steps() > max_steps) {
    fail error.bad_request("frames times (nodes + slots_per_frame) can't be above {max_steps}")
  }

  // Reuse gets no sweep past a limit, so this counts every run as needing a job.
  if RunJobs {}.count_for(tx, tx.user_id) + min(configs.size, jobs_per_sweep) > max_jobs {
    fail error.conflict(
      "Too many of your runs are queued, counting deleted ones. Try again once some have ended."
    )
  }

  viewer = access.writer_for(tx)
  runs = configs.map(config => state.finished_run(viewer, config) else Run { config })
  id = tx.new_id()
  for position, run in runs {
    invariant new_counts_are_true(old state, state)
    invariant differs_only_in(old state, state, tx.user_id, id)
    invariant every done in 0..position { state.run_at((tx.user_id, id, done)) == runs[done] }

    state.runs.insert((tx.user_id, id, position), Private(tx.user_id, run))
  }

  reused = runs.count(run => run.counts is not none)
  var sweep = Sweep {
    submitted_at: tx.now,
    runs: runs.size,
    next_position: 0,
    finished: reused,
    reused,
    reused_ahead: reused,
  }

  queue_more(state, edit tx, id, edit sweep)
  state.sweeps.insert((tx.user_id, id), Private(tx.user_id, sweep))
  proof new_sweep_describes_runs(state, tx.user_id, id, sweep, runs)
  proof stays_consistent(old state, state, tx.user_id, id)
  id
}

// Simulating a saved run again would give the counts that it has, whether or not it was reused.
pub proof fn saved_counts_repeat(state: State, key: RunKey, outcome: Outcome) {
  require state.has_true_counts()
  claim if state.run_at(key) is some(run) and run.config == outcome.config {
    run.counts is none or run.counts == some(outcome.counts)
  }
}

// Saves a run's counts, unless its sweep has been deleted. The change has to be for its designer.
pub fn record(edit state: State, edit tx: Tx, job: RunJob, outcome: Outcome) {
  claim new_counts_are_true(old state, state)
  claim if succeeds and (old state).is_consistent() { state.is_consistent() }
  claim if succeeds and (old state).sweeps.row((tx.user_id, job.sweep)) is not none {
    state.run_at((tx.user_id, job.sweep, job.position))?.counts == some(outcome.counts)
  }

  claim if succeeds { differs_only_in(old state, state, tx.user_id, job.sweep) }
  claim if succeeds and (old state).sweep_at((tx.user_id, job.sweep)) is some(was) {
    state.sweep_at((tx.user_id, job.sweep)) is some(now) and now.reused == was.reused
  }

  stored = state.sweeps.get((tx.user_id, job.sweep)) else return
  var sweep = access.writer_for(tx).open(stored)
  key = (copy tx.user_id, copy job.sweep, job.position)
  waiting = state.runs.get(key) else panic("a sweep has all of its runs")
  if not (0 <= job.position < sweep.next_position)
      or access.writer_for(tx).open(waiting).counts is not none {
    panic("a job is saved once, for a run that was queued")
  }

  sweep.finished += 1
  queue_more(state, edit tx, job.sweep, edit sweep)
  state.sweeps.put((tx.user_id, job.sweep), Private(tx.user_id, sweep))

  prove timeline.are_counts_of(outcome.config, outcome.counts)
  run = Run { config: outcome.config, counts: outcome.counts }
  state.runs.put(key, Private(tx.user_id, run))
  proof one_more_has_counts(old state, state, tx.user_id, job.sweep, sweep.runs, job.position)
  proof stays_consistent(old state, state, tx.user_id, job.sweep)
}

// Deletes a sweep and its results. Any of its runs that are in progress stop at their next slice.
pub fn delete(edit state: State, edit tx: Tx, id: Str) {
  claim if (old state).is_consistent() { state.is_consistent() }

  // It takes nothing from any other sweep, even one that reused its runs.
  claim differs_only_in(old state, state, tx.user_id, id)

  // It's refused only if the designer has no such sweep, and otherwise leaves nothing of it.
  claim succeeds == ((old state).sweeps.row((tx.user_id, id)) is not none)
  claim state.sweeps.row((tx.user_id, id)) is none
  claim if succeeds {
    every position: Int { state.runs.row((tx.user_id, id, position)) is none }
  }

  _ = find(state, access.writer_for(tx), id)
  state.sweeps.remove((tx.user_id, id))
  _ = state.runs.remove_range(:under((tx.user_id, id)))
  proof stays_consistent(old state, state, tx.user_id, id)
}

fn queue_more(state: State, edit tx: Tx, id: Str, edit sweep: Sweep) {
  // An unfinished sweep counts more runs as queued or reused than as finished, so some run should
  // have a job. That it really has one is only tested.
  claim sweep.finished == sweep.runs or sweep.finished < sweep.queued_or_reused()
  claim sweep.runs == old sweep.runs and sweep.finished == old sweep.finished
  claim sweep.reused == old sweep.reused
  claim tx.user_id == old tx.user_id

  designer = copy tx.user_id
  while sweep.queued_or_reused() < min(sweep.finished + jobs_per_sweep, sweep.runs) {
    position = sweep.next_position
    stored = state.runs.get((designer, id, position)) else panic("a sweep has all of its runs")
    Run { config, counts } = access.writer_for(tx).open(stored)
    if counts is none {
      RunJobs {}.add(edit tx, designer, RunJob { designer, sweep: id, position, config })
      sweep.next_position += 1
    } else {
      sweep = Sweep { ..sweep, next_position: position + 1, reused_ahead: sweep.reused_ahead - 1 }
    }
  }
}
