// These tests break each rule in `State.rules` on purpose. The routes never do, so nothing else
// would notice if a rule were weakened or removed.

const config = Config {
  nodes: 2,
  slots_per_frame: 4,
  backoff_min: 0,
  backoff_max: 3,
  frames: 1,
  seed: 1,
}

const counts = Counts { successes: 2, idle: 2 }
const sweep = Sweep { submitted_at: Moment.epoch(), runs: 2, queued: 2, finished: 1 }

// Returns whether the rules let `user_id` make this edit, starting from a State in which Ann has
// a sweep whose first run is waiting and whose second has finished.
fn is_allowed(user_id: Str, make_edit: fn(edit State)) -> Bool {
  var before = State {}
  add_sweep(edit before, "ann")
  add_run(edit before, "ann", 0)
  before.runs.put(("ann", "s", 1), Private("ann", Run { config, counts }))
  var after = copy before, tx = saved_state.fake_tx(user_id, Moment.epoch())
  make_edit(edit after)
  saved_state.run_rules(before, after, edit tx)
  tx.broken_rule is none
}

fn add_sweep(edit state: State, owner: Str) {
  state.sweeps.put((owner, "s"), Private(owner, sweep))
}

fn add_run(edit state: State, owner: Str, position: Int) {
  state.runs.put((owner, "s", position), Private(owner, Run { config }))
}

test "a designer can change only their own rows" {
  expect is_allowed("ann", state => state.runs.remove(("ann", "s", 0)))
  expect not is_allowed("bo", state => state.runs.remove(("ann", "s", 0)))
  expect not is_allowed("bo", state => add_run(edit state, "ann", 2))
  expect is_allowed("ann", state => state.sweeps.remove(("ann", "s")))
  expect not is_allowed("bo", state => state.sweeps.remove(("ann", "s")))
  expect not is_allowed("bo", state => state.revisions.put("ann", 9))
}

test "a row belongs to the designer it was saved for" {
  run = Private("ann", Run { config })
  expect not is_allowed("bo", state => state.runs.insert(("bo", "s", 0), run))
  expect not is_allowed("bo", state => state.sweeps.insert(("bo", "s"), Private("ann", sweep)))
}

test "a run's configuration and counts never change" {
  expect may_save(0, Run { config, counts })
  expect not may_save(0, Run { config: Config { ..config, seed: 2 } })
  expect not may_save(1, Run { config })
  expect not may_save(1, Run { config, counts: Counts { collisions: 1, idle: 3 } })
}

fn may_save(position: Int, run: Run) -> Bool {
  is_allowed("ann", state => state.runs.put(("ann", "s", position), Private("ann", run)))
}

test "a designer keeps at most 100,000 runs" {
  expect is_allowed("ann", state => for i in 2..100_000 { add_run(edit state, "ann", i) })
  expect not is_allowed("ann", state => for i in 2..100_001 { add_run(edit state, "ann", i) })
}

test "a removed member's rows are deleted, and nobody else's are" {
  var state = State {}, tx = saved_state.fake_tx("ann", Moment.epoch())
  for owner in ["ann", "bo"] {
    add_sweep(edit state, owner)
    add_run(edit state, owner, 0)
  }

  for position in 1..2500 { add_run(edit state, "ann", position) }
  while state.remove_member(edit tx, "ann") {}
  expect state.sweeps.size() == 1 and state.sweeps.has(("bo", "s"))
  expect state.runs.size() == 1 and state.runs.has(("bo", "s", 0))
}
