// Why a change to one sweep leaves the State consistent.
part of state

// Whether the sweeps other than this one are as they were, and so are their runs.
pub spec fn differs_only_in(before: State, after: State, designer: Text, id: Text) -> Bool {
  every key: SweepKey {
    (key.0 == designer and key.1 == id) or after.sweeps.row(key) == before.sweeps.row(key)
  }
    and every key: RunKey {
      (key.0 == designer and key.1 == id) or after.runs.row(key) == before.runs.row(key)
    }
}

pub proof fn stays_consistent(before: State, after: State, designer: Text, id: Text) {
  require differs_only_in(before, after, designer, id)
  require if before.is_consistent() and after.sweep_at((designer, id)) is some(sweep) {
    after.describes_runs(designer, id, sweep)
  }

  claim if before.is_consistent() { after.is_consistent() }

  if not before.is_consistent() { return }
  prove every key: SweepKey {
    if after.sweep_at(key) is some(sweep) { after.describes_runs(key.0, key.1, sweep) }
  } by {
    if (key.0 != designer or key.1 != id) and after.sweep_at(key) is some(sweep) {
      stays_described(before, after, key.0, key.1, sweep)
    }
  }
}

proof fn stays_described(before: State, after: State, designer: Text, id: Text, sweep: Sweep) {
  require before.describes_runs(designer, id, sweep)
  require every position in 0..sweep.runs {
    after.runs.row((designer, id, position)) == before.runs.row((designer, id, position))
  }

  claim after.describes_runs(designer, id, sweep)

  count_same(
    range_list(0, sweep.runs),
    position => before.has_counts(designer, id, position),
    position => after.has_counts(designer, id, position),
  )
}

pub proof fn one_more_has_counts(
  before: State,
  after: State,
  designer: Text,
  id: Text,
  runs: Size,
  at: Int,
) {
  require 0 <= at < runs,
    not before.has_counts(designer, id, at),
    after.has_counts(designer, id, at)
  require every position in 0..runs {
    position == at
      or after.runs.row((designer, id, position)) == before.runs.row((designer, id, position))
  }

  claim range_list(0, runs).count(position => after.has_counts(designer, id, position))
    == range_list(0, runs).count(position => before.has_counts(designer, id, position)) + 1

  count_differs_at(
    range_list(0, runs),
    at,
    position => before.has_counts(designer, id, position),
    position => after.has_counts(designer, id, position),
  )
}

pub proof fn new_sweep_describes_runs(
  state: State,
  designer: Text,
  id: Text,
  sweep: Sweep,
  runs: [Run],
) {
  require sweep.runs == runs.size, sweep.finished == runs.count(run => run.counts is not none)
  require every position in 0..sweep.runs {
    state.run_at((designer, id, position)) == runs[position]
  }

  claim state.describes_runs(designer, id, sweep)
}

// Removing sweeps, and runs whose sweeps have gone, leaves the rest as they were.
proof fn removal_stays_consistent(before: State, after: State) {
  require every key: SweepKey {
    after.sweeps.row(key) is none or after.sweeps.row(key) == before.sweeps.row(key)
  }

  require every key: RunKey {
    after.sweeps.row((key.0, key.1)) is none or after.runs.row(key) == before.runs.row(key)
  }

  claim if before.is_consistent() { after.is_consistent() }

  if not before.is_consistent() { return }

  // A sweep that's left still has all the runs that it had.
  prove every key: SweepKey {
    if after.sweep_at(key) is some(sweep) { after.describes_runs(key.0, key.1, sweep) }
  } by {
    if after.sweep_at(key) is some(sweep) { stays_described(before, after, key.0, key.1, sweep) }
  }
}
