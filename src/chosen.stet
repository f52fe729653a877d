// Finds the runs of the sweeps that a designer has chosen to compare.
import ./access { Viewer }
import ./state { Run, State }
import ./sweeps

// Returns what `item_for` makes of each run, given its sweep's id and its position there. The
// latest sweep comes first, and each sweep's runs are in the order they were given.
//
// Naming no sweeps chooses them all. This fails with 404 if the viewer lacks one that's named.
pub fn map_runs<T: Owned>(
  state: State,
  viewer: Viewer,
  named: [Text],
  item_for: fn(Str, Int, Run) -> T,
) -> List<T> {
  var items = List<T>()
  for id in reverse sweep_ids(state, viewer, named) {
    // A sweep has a run at every position, and counting them is quicker than reading each key.
    for position, row in state.runs.all().under((viewer.designer(), id)) {
      items.push(item_for(id, position, viewer.open(row.value())))
    }
  }

  items
}

// The oldest comes first.
fn sweep_ids(state: State, viewer: Viewer, named: [Text]) -> List<Text> {
  if named.is_empty() {
    return state.sweeps.all().under(viewer.designer()).map(row => copy row.key().1)
  }

  for id in named { _ = sweeps.find(state, viewer, id) }
  Set.of(named).keys().sorted()
}
