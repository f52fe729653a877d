// The part of the comparison page that shows a designer's sweeps and runs.
//
// After a refresh, live.js finds the designer's place again by its id. So each link, button and
// table has one, which says what it does and for which sweep or run, and never where it's shown.
import markup
import time
import ../access { Viewer }
import ../comparison { Line, Order, Selection }
import ../state { State, Sweep }
import ../sweeps

const runs_per_page = 200
const recent_sweeps = 10

pub fn render(state: State, viewer: Viewer, selection: Selection, offset: Size) -> Html {
  lines = comparison.compare(state, viewer, selection)
  if lines.is_empty() { return "<p>You have no runs yet.</p>" }

  sweep_rows = listed_sweeps(state, viewer, selection)
    .map(id => sweep_row(id, sweeps.find(state, viewer, id), selection))
  run_rows = comparison.page_of(lines, offset, runs_per_page).map(line => run_row(line))
  everything = address("/", Selection { order: selection.order })
  """
    <h2>Recent sweeps</h2>
    <div class="scroll" id="sweeps"><table>
      <tr><th>Sweep<th>Submitted<th>Finished runs<th><th></tr>
      {sweep_rows}
    </table></div>
    <h2>Runs</h2>
    <nav>
      <a id="all-sweeps" href="{everything}" aria-current="{selection.sweep.is_empty()}">All sweeps</a>
      {Order.all.map(order => order_link(order, selection))}
      <a id="download" href="{address("/runs.csv", selection)}">Download CSV</a>
    </nav>
    <div class="scroll" id="runs"><table>
      <tr><th>Sweep<th>Nodes<th>Slots per frame<th>Backoff<th>Frames<th>Seed<th>Successes
        <th>Collisions<th>Idle<th>Collision rate, of all slots<th>Of busy slots</tr>
      {run_rows}
    </table></div>
    {pager(lines.size, selection, offset)}
    """
}

// The address that shows these runs.
pub fn address(path: Str, selection: Selection, offset: Int = 0) -> Text {
  var text = "{path}?order={selection.order.name}"
  for id in selection.sweep { text.add("&sweep={id.percent_encode()}") }
  if offset > 0 { text.add("&offset={offset}") }
  text
}

// The newest few, and then any older ones that are being compared.
fn listed_sweeps(state: State, viewer: Viewer, selection: Selection) -> List<Text> {
  newest = state.sweeps.all().under(viewer.designer()).reversed().limit(recent_sweeps)
  var ids = Set.of(newest.map(row => copy row.key().1))
  ids.extend(selection.sweep)
  ids.keys()
}

// Sweeps' ids begin with the time, so their ends are what tells them apart.
fn sweep_link(link_id: Str, sweep: Str) -> Html {
  "<a id='{link_id}' href='/?sweep={sweep}'><code>{sweep.last_bytes(6)}</code></a>"
}

fn sweep_row(id: Text, sweep: Sweep, selection: Selection) -> Html {
  (label, chosen) = if selection.sweep.has(id) {
    ("Remove from comparison", selection.sweep.filter(other => other != id))
  } else {
    ("Add to comparison", selection.sweep + [id])
  }

  """
    <tr><td>{sweep_link("sweep-{id}", id)}<td>{time.format(sweep.submitted_at)}
      <td>{sweep.finished} of {sweep.runs} <progress value="{sweep.finished}" max="{sweep.runs}"></progress>
      <td><a id="compare-{id}" href="{address("/", Selection { ..selection, sweep: chosen })}">{label}</a>
      <td><form class="delete" method="post" action="/forms/sweeps/{id}/delete"><button id="delete-{id}">Delete</button></form></tr>
    """
}

table order_label(order: Order) -> Str {
  :newest              => "Newest first"
  :collision_rate      => "Lowest rate of all slots"
  :busy_collision_rate => "Lowest rate of busy slots"
}

fn order_link(order: Order, selection: Selection) -> Html {
  target = address("/", Selection { ..selection, order })
  is_current = order == selection.order
  "<a href='{target}' id='order-{order.name}' aria-current='{is_current}'>{order_label(order)}</a>"
}

fn run_row(line: Line) -> Html {
  outcome: Html = if (line.successes, line.collisions, line.idle)
      is (some(successes), some(collisions), some(idle)) {
    """
      <td>{successes.with_commas()}<td>{collisions.with_commas()}<td>{idle.with_commas()}
      <td>{rate_bar(line.collision_rate)}<td>{rate_bar(line.busy_collision_rate)}
      """
  } else {
    "<td colspan='5'>Not finished yet"
  }

  """
    <tr><td>{sweep_link("run-{line.sweep}-{line.position}", line.sweep)}
      <td>{line.nodes}<td>{line.slots_per_frame}
      <td>{line.backoff_min}–{line.backoff_max}<td>{line.frames.with_commas()}<td>{line.seed}
      {outcome}</tr>
    """
}

fn rate_bar(rate: F64?) -> Html {
  share = rate else return "Nothing sent"
  "{percent(share)}<meter value='{share.to_fixed(4)}'></meter>"
}

// A run that had any collision never shows as 0%.
fn percent(share: F64) -> Text {
  if 0.0 < share < 0.0001 { "<0.01%" } else { "{(share * 100.0).to_fixed(2)}%" }
}

expect percent(0.0) == "0.00%" and percent(0.000001) == "<0.01%" and percent(0.25) == "25.00%"

fn pager(total: Size, selection: Selection, offset: Size) -> Html {
  end = min(offset + runs_per_page, total)
  var parts = List<Html>()
  if offset < end {
    parts.push("<span>Runs {offset + 1} to {end} of {total}</span>")
  }

  if offset > 0 {
    earlier = max(min(offset, total) - runs_per_page, 0)
    parts.push("<a id='previous' href='{address("/", selection, earlier)}'>Previous</a>")
  }

  if end < total {
    parts.push("<a id='next' href='{address("/", selection, end)}'>Next</a>")
  }

  "<nav>{parts}</nav>"
}
