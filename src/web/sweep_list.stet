// The page's list of recent sweeps. results.stet says why its links and buttons have ids.
import markup
import time
import ../access { Viewer }
import ../state { State, Sweep }
import ../sweeps
import ./view { View }

const recent_sweeps = 10

// Returns none if the viewer has no sweeps. They must have each one that the view names.
pub fn render(state: State, viewer: Viewer, view: View) -> Html? {
  rows = listed_sweeps(state, viewer, view)
    .map(id => sweep_row(id, sweeps.find(state, viewer, id), view))
  if rows.is_empty() { return none }

  list: Html = """
    <h2>Recent sweeps</h2>
    <div class="scroll" id="sweeps"><table>
      <tr><th>Sweep<th>Submitted<th>Finished runs<th><th></tr>
      {rows}
    </table></div>
    """
  list
}

// The newest few, and then any older ones that are being compared.
fn listed_sweeps(state: State, viewer: Viewer, view: View) -> List<Text> {
  newest = state.sweeps.all().under(viewer.designer()).reversed().limit(recent_sweeps)
  var ids = Set.of(newest.map(row => copy row.key().1))
  ids.extend(view.sweep)
  ids.keys()
}

fn sweep_row(id: Text, sweep: Sweep, view: View) -> Html {
  (label, chosen) = if view.sweep.has(id) {
    ("Remove from comparison", view.sweep.filter(other => other != id))
  } else {
    ("Add to comparison", view.sweep + [id])
  }

  reused: Text = if sweep.reused > 0 { ", {sweep.reused} reused" } else { "" }
  """
    <tr><td>{sweep_link("sweep-{id}", id, view)}<td>{time.format(sweep.submitted_at)}
      <td>{sweep.finished} of {sweep.runs}{reused} <progress value="{sweep.finished}" max="{sweep.runs}"></progress>
      <td><a id="compare-{id}" href="{View { ..view, sweep: chosen }.address()}">{label}</a>
      <td><form class="delete" method="post" action="{view.delete_action(id)}"><button id="delete-{id}">Delete</button></form></tr>
    """
}

// Sweeps' ids begin with the time, so their ends are what tells them apart.
pub fn sweep_link(link_id: Str, sweep: Str, view: View) -> Html {
  "<a id='{link_id}' href='{view.address_of(sweep)}'><code>{sweep.last_bytes(6)}</code></a>"
}
