// The part of the comparison page that shows a designer's sweeps, and their runs or designs.
//
// After a refresh, live.js finds the designer's place again by its id. So each link, button and
// table has one, which says what it does and for which sweep or run, and never where it's shown.
import markup
import ../access { Viewer }
import ../designs { DesignLine, Verdict }
import ../paging
import ../runs { Order, RunLine }
import ../state { State }
import ../sweeps
import ./percent
import ./sweep_list { sweep_link }
import ./view { View }

const rows_per_page = 200

// How many of the chosen sweeps the viewer doesn't have.
type Missing = no_sweep | some_sweeps | every_sweep

pub fn render(state: State, viewer: Viewer, take view: View, offset: Size) -> Html {
  missing = leave_out_missing(state, viewer, edit view)
  recent = sweep_list.render(state, viewer, view)
  if recent is none and missing is :no_sweep { return "<p>You have no runs yet.</p>" }

  compared: Html = match missing {
    :no_sweep => comparison(state, viewer, view, offset)
    :some_sweeps => """
      <p class='problem'>A chosen sweep wasn't found, so it's left out.</p>{comparison(state, viewer, view, offset)}
      """

    // The view now names no sweeps, so comparing would show them all.
    :every_sweep => """
      <p class="problem">No chosen sweep was found.</p>
      <nav>{all_sweeps_link(view, is_current: false)}</nav>
      """
  }

  sweeps_shown: Html = recent else ""
  """
    {sweeps_shown}
    <h2>{view.kind.title}</h2>
    {compared}
    """
}

// Takes the missing sweeps out of the view, and so out of every link that's made from it.
fn leave_out_missing(state: State, viewer: Viewer, edit view: View) -> Missing {
  chosen = view.sweep.size
  view.sweep.retain(id => sweeps.exists(state, viewer, id))
  if view.sweep.size == chosen { return :no_sweep }
  if view.sweep.is_empty() { :every_sweep } else { :some_sweeps }
}

fn comparison(state: State, viewer: Viewer, view: View, offset: Size) -> Html {
  match view.kind {
    :runs => run_table(runs.list(state, viewer, view.selection()), view, offset)
    :designs =>
      design_table(designs.list(state, viewer, view.sweep, view.ceiling_rate()), view, offset)
  }
}

fn run_table(lines: [RunLine], view: View, offset: Size) -> Html {
  """
    {table_links(view, Order.all.map(order => order_link(order, view)))}
    {rounding_note()}
    <div class="scroll" id="runs"><table>
      <tr><th>Sweep<th>Nodes<th>Slots per frame<th>Backoff<th>Frames<th>Seed<th>Successes
        <th>Collisions<th>Idle<th>Collision rate, of all slots<th>Of busy slots</tr>
      {paging.page_of(lines, offset, rows_per_page).map(line => run_row(line, view))}
    </table></div>
    {pager(lines.size, view, offset)}
    """
}

fn design_table(lines: [DesignLine], view: View, offset: Size) -> Html {
  links = table_links(view, [])
  if lines.is_empty() { return "{links}<p>Every design is above the ceiling.</p>" }

  """
    {links}
    <p>Among designs with the same number of nodes and at least two finished seeds, the
      <b>best</b> has the highest success rate, one that's <b>close</b> is within the two designs'
      95% margins of it, so the gap could be luck, and the rest are <b>behind</b>.</p>
    {rounding_note()}
    <div class="scroll" id="designs"><table>
      <tr><th>Nodes<th>Slots per frame<th>Backoff<th>Frames<th>Finished seeds<th>Success rate
        <th>Margin<th>Collision rate, of all slots<th>Of busy slots<th>Verdict</tr>
      {paging.page_of(lines, offset, rows_per_page).map(line => design_row(line))}
    </table></div>
    {pager(lines.size, view, offset)}
    """
}

fn table_links(view: View, orders: List<Html>) -> Html {
  """
    <nav>
      {all_sweeps_link(view, is_current: view.sweep.is_empty())}
      {orders}
      <a id="download" href="{view.csv_address()}">Download CSV</a>
    </nav>
    """
}

fn all_sweeps_link(view: View, is_current: Bool) -> Html {
  everything = View { ..view, sweep: [] }.address()
  """
    <a id="all-sweeps" href="{everything}" aria-current="{is_current}">All sweeps</a>
    """
}

table order_label(order: Order) -> Str {
  :newest              => "Newest first"
  :collision_rate      => "Lowest rate of all slots"
  :busy_collision_rate => "Lowest rate of busy slots"
}

fn order_link(order: Order, view: View) -> Html {
  target = View { ..view, order }.address()
  is_current = order == view.order
  "<a href='{target}' id='order-{order.name}' aria-current='{is_current}'>{order_label(order)}</a>"
}

fn run_row(line: RunLine, view: View) -> Html {
  outcome: Html = if (line.successes, line.collisions, line.idle)
      is (some(successes), some(collisions), some(idle)) {
    """
      <td>{successes.with_commas()}<td>{collisions.with_commas()}<td>{idle.with_commas()}
      <td>{rate_bar(line.collision_rate, percent.nearest)}<td>{rate_bar(line.busy_collision_rate, percent.rounded_up)}
      """
  } else {
    "<td colspan='5'>Not finished yet"
  }

  """
    <tr><td>{sweep_link("run-{line.sweep}-{line.position}", line.sweep, view)}
      <td>{line.nodes}<td>{line.slots_per_frame}
      <td>{line.backoff_min}–{line.backoff_max}<td>{line.frames.with_commas()}<td>{line.seed}
      {outcome}</tr>
    """
}

table verdict_label(verdict: Verdict?) -> Str {
  some(:best)   => "Best"
  some(:close)  => "Close"
  some(:behind) => "Behind"
  none          => "Too few seeds"
}

fn design_row(line: DesignLine) -> Html {
  margin: Text = line.margin.map(rate => "±{percent.nearest(rate)}") else "–"
  outcome: Html = if line.finished_seeds > 0 {
    """
      <td>{rate_bar(line.success_rate, percent.nearest)}<td>{margin}<td>{rate_bar(line.collision_rate, percent.nearest)}
      <td>{rate_bar(line.busy_collision_rate, percent.rounded_up)}<td>{verdict_label(line.verdict)}
      """
  } else {
    "<td colspan='5'>Not finished yet"
  }

  """
    <tr class="{line.verdict?.name else ""}"><td>{line.nodes}<td>{line.slots_per_frame}
      <td>{line.backoff_min}–{line.backoff_max}<td>{line.frames.with_commas()}
      <td>{line.finished_seeds} of {line.seeds}{outcome}</tr>
    """
}

fn rate_bar(found: F64?, show: fn(F64) -> Text) -> Html {
  rate = found else return "Nothing sent"
  "{show(rate)}<meter value='{rate.to_fixed(4)}'></meter>"
}

fn rounding_note() -> Html {
  "<p>The rate of busy slots is rounded up to two decimals.</p>"
}

fn pager(total: Size, view: View, offset: Size) -> Html {
  end = min(offset + rows_per_page, total)
  var parts = List<Html>()
  if offset < end {
    parts.push("<span>{view.kind.title} {offset + 1} to {end} of {total}</span>")
  }

  if offset > 0 {
    earlier = max(min(offset, total) - rows_per_page, 0)
    parts.push("<a id='previous' href='{view.address(earlier)}'>Previous</a>")
  }

  if end < total {
    parts.push("<a id='next' href='{view.address(end)}'>Next</a>")
  }

  "<nav>{parts}</nav>"
}
