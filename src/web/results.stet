// The part of the comparison page that shows a designer's sweeps, and their runs or designs.
//
// After a refresh, live.js finds the designer's place again by its id. So each link, button and
// table has one, which says what it does and for which sweep or run, and never where it's shown.
import markup
import time
import ../access { Viewer }
import ../runs { RunLine, Order }
import ../designs { DesignLine, Verdict }
import ../paging
import ../state { State, Sweep }
import ../sweeps
import ./percent
import ./view { View }

const rows_per_page = 200
const recent_sweeps = 10

// A chosen sweep that the viewer doesn't have is left out, of the links too.
pub fn render(state: State, viewer: Viewer, asked: View, offset: Size) -> Html {
  view = View { ..asked, sweep: asked.sweep.filter(id => sweeps.exists(state, viewer, id)) }
  is_any_missing = view.sweep.size < asked.sweep.size
  sweep_rows = listed_sweeps(state, viewer, view)
    .map(id => sweep_row(id, sweeps.find(state, viewer, id), view))

  // A view that names no sweeps would show them all.
  if is_any_missing and view.sweep.is_empty() {
    return """
      {sweep_table(sweep_rows)}
      <h2>{view.kind.title}</h2>
      <p class="problem">No chosen sweep was found.</p>
      <nav>{all_sweeps_link(asked)}</nav>
      """
  }

  if sweep_rows.is_empty() { return "<p>You have no runs yet.</p>" }

  notice: Html = if is_any_missing {
    "<p class='problem'>A chosen sweep wasn't found, so it's left out.</p>"
  } else {
    ""
  }

  compared = match view.kind {
    :runs => run_table(runs.list(state, viewer, view.selection()), view, offset)
    :designs =>
      design_table(designs.list(state, viewer, view.sweep, view.ceiling_rate()), view, offset)
  }

  """
    {sweep_table(sweep_rows)}
    <h2>{view.kind.title}</h2>
    {notice}{compared}
    """
}

fn sweep_table(rows: List<Html>) -> Html {
  if rows.is_empty() { return "" }

  """
    <h2>Recent sweeps</h2>
    <div class="scroll" id="sweeps"><table>
      <tr><th>Sweep<th>Submitted<th>Finished runs<th><th></tr>
      {rows}
    </table></div>
    """
}

fn run_table(lines: [RunLine], view: View, offset: Size) -> Html {
  """
    {table_links(view, Order.all.map(order => order_link(order, view)))}
    {rounding_note()}
    <div class="scroll" id="runs"><table>
      <tr><th>Sweep<th>Nodes<th>Slots per frame<th>Backoff<th>Frames<th>Seed<th>Successes
        <th>Collisions<th>Idle<th>Collision rate, of all slots<th>Of busy slots</tr>
      {paging.page_of(lines, offset, rows_per_page).map(line => run_row(line, view))}
    </table></div>
    {pager(lines.size, view, offset)}
    """
}

fn design_table(lines: [DesignLine], view: View, offset: Size) -> Html {
  links = table_links(view, [])
  if lines.is_empty() { return "{links}<p>Every design is above the ceiling.</p>" }

  """
    {links}
    <p>Among designs with the same number of nodes and at least two finished seeds, the
      <b>best</b> has the highest success rate, one that's <b>close</b> is within the two designs'
      95% margins of it, so the gap could be luck, and the rest are <b>behind</b>.</p>
    {rounding_note()}
    <div class="scroll" id="designs"><table>
      <tr><th>Nodes<th>Slots per frame<th>Backoff<th>Frames<th>Finished seeds<th>Success rate
        <th>Margin<th>Collision rate, of all slots<th>Of busy slots<th>Verdict</tr>
      {paging.page_of(lines, offset, rows_per_page).map(line => design_row(line))}
    </table></div>
    {pager(lines.size, view, offset)}
    """
}

fn table_links(view: View, orders: List<Html>) -> Html {
  """
    <nav>
      {all_sweeps_link(view)}
      {orders}
      <a id="download" href="{view.csv_address()}">Download CSV</a>
    </nav>
    """
}

fn all_sweeps_link(view: View) -> Html {
  everything = View { ..view, sweep: [] }.address()
  """
    <a id="all-sweeps" href="{everything}" aria-current="{view.sweep.is_empty()}">All sweeps</a>
    """
}

// The newest few, and then any older ones that are being compared.
fn listed_sweeps(state: State, viewer: Viewer, view: View) -> List<Text> {
  newest = state.sweeps.all().under(viewer.designer()).reversed().limit(recent_sweeps)
  var ids = Set.of(newest.map(row => copy row.key().1))
  ids.extend(view.sweep)
  ids.keys()
}

// Sweeps' ids begin with the time, so their ends are what tells them apart.
fn sweep_link(link_id: Str, sweep: Str, view: View) -> Html {
  "<a id='{link_id}' href='{view.address_of(sweep)}'><code>{sweep.last_bytes(6)}</code></a>"
}

fn sweep_row(id: Text, sweep: Sweep, view: View) -> Html {
  (label, chosen) = if view.sweep.has(id) {
    ("Remove from comparison", view.sweep.filter(other => other != id))
  } else {
    ("Add to comparison", view.sweep + [id])
  }

  reused: Text = if sweep.reused > 0 { ", {sweep.reused} reused" } else { "" }
  """
    <tr><td>{sweep_link("sweep-{id}", id, view)}<td>{time.format(sweep.submitted_at)}
      <td>{sweep.finished} of {sweep.runs}{reused} <progress value="{sweep.finished}" max="{sweep.runs}"></progress>
      <td><a id="compare-{id}" href="{View { ..view, sweep: chosen }.address()}">{label}</a>
      <td><form class="delete" method="post" action="{view.delete_action(id)}"><button id="delete-{id}">Delete</button></form></tr>
    """
}

table order_label(order: Order) -> Str {
  :newest              => "Newest first"
  :collision_rate      => "Lowest rate of all slots"
  :busy_collision_rate => "Lowest rate of busy slots"
}

fn order_link(order: Order, view: View) -> Html {
  target = View { ..view, order }.address()
  is_current = order == view.order
  "<a href='{target}' id='order-{order.name}' aria-current='{is_current}'>{order_label(order)}</a>"
}

fn run_row(line: RunLine, view: View) -> Html {
  outcome: Html = if (line.successes, line.collisions, line.idle)
      is (some(successes), some(collisions), some(idle)) {
    """
      <td>{successes.with_commas()}<td>{collisions.with_commas()}<td>{idle.with_commas()}
      <td>{rate_bar(line.collision_rate, percent.nearest)}<td>{rate_bar(line.busy_collision_rate, percent.rounded_up)}
      """
  } else {
    "<td colspan='5'>Not finished yet"
  }

  """
    <tr><td>{sweep_link("run-{line.sweep}-{line.position}", line.sweep, view)}
      <td>{line.nodes}<td>{line.slots_per_frame}
      <td>{line.backoff_min}–{line.backoff_max}<td>{line.frames.with_commas()}<td>{line.seed}
      {outcome}</tr>
    """
}

table verdict_label(verdict: Verdict?) -> Str {
  some(:best)   => "Best"
  some(:close)  => "Close"
  some(:behind) => "Behind"
  none          => "Too few seeds"
}

fn design_row(line: DesignLine) -> Html {
  margin: Text = line.margin.map(rate => "±{percent.nearest(rate)}") else "–"
  outcome: Html = if line.finished_seeds > 0 {
    """
      <td>{rate_bar(line.success_rate, percent.nearest)}<td>{margin}<td>{rate_bar(line.collision_rate, percent.nearest)}
      <td>{rate_bar(line.busy_collision_rate, percent.rounded_up)}<td>{verdict_label(line.verdict)}
      """
  } else {
    "<td colspan='5'>Not finished yet"
  }

  """
    <tr class="{line.verdict?.name else ""}"><td>{line.nodes}<td>{line.slots_per_frame}
      <td>{line.backoff_min}–{line.backoff_max}<td>{line.frames.with_commas()}
      <td>{line.finished_seeds} of {line.seeds}{outcome}</tr>
    """
}

fn rate_bar(found: F64?, show: fn(F64) -> Text) -> Html {
  rate = found else return "Nothing sent"
  "{show(rate)}<meter value='{rate.to_fixed(4)}'></meter>"
}

fn rounding_note() -> Html {
  "<p>The rate of busy slots is rounded up to two decimals.</p>"
}

fn pager(total: Size, view: View, offset: Size) -> Html {
  end = min(offset + rows_per_page, total)
  var parts = List<Html>()
  if offset < end {
    parts.push("<span>{view.kind.title} {offset + 1} to {end} of {total}</span>")
  }

  if offset > 0 {
    earlier = max(min(offset, total) - rows_per_page, 0)
    parts.push("<a id='previous' href='{view.address(earlier)}'>Previous</a>")
  }

  if end < total {
    parts.push("<a id='next' href='{view.address(end)}'>Next</a>")
  }

  "<nav>{parts}</nav>"
}
