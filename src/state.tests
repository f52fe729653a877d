// These tests break each rule in `State.rules` on purpose. The routes never do, so nothing else
// would notice if a rule were weakened or removed.
import ./configs { config_of }

const config = config_of(2, 4, (0, 3), frames: 1)
const counts = Counts { successes: 2, idle: 2 }

// Returns the first rule that `user_id` breaks by this edit, starting from a State in which Ann has
// a sweep whose first run is waiting and whose second has finished.
fn broken_by(user_id: Str, make_edit: fn(edit State)) -> Text? {
  var before = State {}
  add_sweep(edit before, "ann", "s", 2)
  finish_run(edit before, 1)
  var after = copy before, tx = saved_state.fake_tx(user_id, Moment.epoch())
  make_edit(edit after)
  saved_state.run_rules(before, after, edit tx)
  tx.broken_rule.map(rule => "{rule.text()}")
}

fn put_sweep(edit state: State, owner: Str, id: Str, runs: Size, finished: Size = 0) {
  sweep = Sweep { submitted_at: Moment.epoch(), runs, next_position: runs, finished }
  state.sweeps.put((owner, id), Private(owner, sweep))
}

fn add_sweep(edit state: State, owner: Str, id: Str, runs: Size) {
  put_sweep(edit state, owner, id, runs)
  for position in 0..runs {
    state.runs.put((owner, id, position), Private(owner, Run { config }))
  }
}

fn put_run(edit state: State, position: Int, run: Run) {
  state.runs.put(("ann", "s", position), Private("ann", run))
}

// Ann's runs finish from last to first.
fn finish_run(edit state: State, position: Int) {
  put_run(edit state, position, Run { config, counts })
  put_sweep(edit state, "ann", "s", 2, finished: 2 - position)
}

fn delete_sweep(edit state: State) {
  state.sweeps.remove(("ann", "s"))
  _ = state.runs.remove_range(:under(("ann", "s")))
}

test "a designer can add a sweep, finish a run and delete a sweep" {
  expect broken_by("ann", state => add_sweep(edit state, "ann", "t", 3)) is none
  expect broken_by("ann", state => finish_run(edit state, 0)) is none
  expect broken_by("ann", delete_sweep) is none

  // This is how a removed member's rows begin to go.
  expect broken_by("ann", state => state.sweeps.remove(("ann", "s"))) is none
}

test "a designer can change only their own rows" {
  rule = "a designer can change only their own rows"
  expect broken_by("bo", state => state.runs.remove(("ann", "s", 0))) == rule
  expect broken_by("bo", state => put_run(edit state, 2, Run { config })) == rule
  expect broken_by("bo", state => state.sweeps.remove(("ann", "s"))) == rule
  expect broken_by("bo", state => state.revisions.put("ann", 9)) == rule
}

test "a row belongs to the designer it was saved for" {
  rule = "a row belongs to the designer it was saved for"
  (run, sweep) = (Run { config }, Sweep { submitted_at: Moment.epoch(), runs: 0, next_position: 0 })
  expect broken_by("bo", state => state.runs.put(("bo", "s", 0), Private("ann", run))) == rule
  expect broken_by("bo", state => state.sweeps.put(("bo", "s"), Private("ann", sweep))) == rule
}

test "a run is added and removed only with its sweep" {
  rule = "a run is added and removed only with its sweep"
  position = each(0, 1)
  expect broken_by("ann", state => state.runs.remove(("ann", "s", position))) == rule
  expect broken_by("ann", state => put_run(edit state, 2, Run { config })) == rule

  run = Private("ann", Run { config })
  expect broken_by("ann", state => state.runs.put(("ann", "t", 0), run)) == rule

  // Making the sweep's numbers agree doesn't help.
  expect rule == broken_by("ann", state => {
    state.runs.remove(("ann", "s", 1))
    put_sweep(edit state, "ann", "s", 1)
  })
}

test "a run's configuration and counts never change" {
  (position, run) = each(
    (0, Run { config: Config { ..config, seed: 2 } }),
    (0, Run { config: Config { ..config, seed: 2 }, counts }),
    (1, Run { config }),
    (1, Run { config, counts: Counts { collisions: 1, idle: 3 } }),
  )

  expect broken_by("ann", state => put_run(edit state, position, run))
    == "a run's configuration and counts never change"
}

test "a sweep has as many runs as it says" {
  rule = "a sweep has as many runs as it says"
  (id, runs) = each(("s", 1), ("s", 3), ("t", 1))
  expect broken_by("ann", state => put_sweep(edit state, "ann", id, runs)) == rule
}

test "a designer keeps at most 100,000 runs" {
  expect broken_by("ann", state => add_sweep(edit state, "ann", "t", 99_998)) is none
  expect broken_by("ann", state => add_sweep(edit state, "ann", "t", 99_999))
    == "You can keep at most 100,000 runs. Delete a sweep to make room."
}

test "a removed member's rows are deleted, and nobody else's are" {
  var state = State {}, tx = saved_state.fake_tx("ann", Moment.epoch())
  add_sweep(edit state, "ann", "s", 2500)
  add_sweep(edit state, "bo", "s", 1)
  while state.remove_member(edit tx, "ann") {}
  expect state.sweeps.size() == 1 and state.sweeps.has(("bo", "s"))
  expect state.runs.size() == 1 and state.runs.has(("bo", "s", 0))
}

test "each batch of a removed member's rows keeps the rules, however many sweeps they had" {
  var state = State {}, tx = saved_state.fake_tx("ann", Moment.epoch())
  for id in 0..1500 { add_sweep(edit state, "ann", "{id}", 1) }
  loop {
    before = copy state
    has_more = state.remove_member(edit tx, "ann")
    saved_state.run_rules(before, state, edit tx)
    expect tx.broken_rule is none
    if not has_more { break }
  }

  expect state.sweeps.size() == 0 and state.runs.size() == 0
}

fn viewer(id: Str) -> Viewer { access.writer_for(saved_state.fake_tx(id, Moment.epoch())) }

test "a run is found from when it finishes until its last copy is deleted, and only by its owner" {
  var state = State {}
  (ann, bo) = (viewer("ann"), viewer("bo"))
  add_sweep(edit state, "ann", "s", 2)
  expect state.finished_run(ann, config) is none

  finish_run(edit state, 1)
  expect state.finished_run(ann, config) == Run { config, counts }
  expect state.finished_run(ann, Config { ..config, seed: 2 }) is none
  expect state.finished_run(bo, config) is none

  state.runs.put(("ann", "t", 0), Private("ann", Run { config, counts }))
  delete_sweep(edit state)
  expect state.finished_run(ann, config) == Run { config, counts }
  state.runs.remove(("ann", "t", 0))
  expect state.finished_run(ann, config) is none
}
