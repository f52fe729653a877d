// A sweep is a list of runs that were submitted together. A single run is a sweep of one.
import server/private_rows { Private }
import server/saved_state { Tx }
import ./configuration { Config }
import ./state { Run, State }

pub const max_runs_per_sweep = 10_000

pub type Configs = List<Config> where 1 <= it.size <= max_runs_per_sweep

// Saves a sweep for the designer that the change is for, and returns its id.
pub fn submit(edit state: State, edit tx: Tx, configs: Configs) -> Text {
  id = tx.new_id()
  for position, config in configs {
    state.runs.insert((tx.user_id, id, position), Private(tx.user_id, Run { config }))
  }

  id
}
