// The page's tables of runs and of designs, with the links above and below them. results.stet says
// why those have ids.
import markup
import ../designs { DesignLine, Verdict }
import ../paging
import ../runs { Order, RunLine }
import ./percent
import ./sweep_list { sweep_link }
import ./view { View }

const rows_per_page = 200

pub fn run_table(lines: [RunLine], view: View, offset: Size) -> Html {
  """
    {table_links(view, Order.all.map(order => order_link(order, view)))}
    {rounding_note()}
    <div class="scroll" id="runs"><table>
      <tr><th>Sweep<th>Nodes<th>Slots per frame<th>Backoff<th>Frames<th>Seed<th>Successes
        <th>Collisions<th>Idle<th>Collision rate, of all slots<th>Of busy slots</tr>
      {paging.page_of(lines, offset, rows_per_page).map(line => run_row(line, view))}
    </table></div>
    {pager(lines.size, view, offset)}
    """
}

pub fn design_table(lines: [DesignLine], view: View, offset: Size) -> Html {
  links = table_links(view, [])
  if lines.is_empty() { return "{links}<p>Every design is above the ceiling.</p>" }

  """
    {links}
    <p>Among designs with the same number of nodes and at least two finished seeds, the
      <b>best</b> has the highest success rate, one that's <b>close</b> is within the two designs'
      95% margins of it, so the gap could be luck, and the rest are <b>behind</b>.</p>
    {rounding_note()}
    <div class="scroll" id="designs"><table>
      <tr><th>Nodes<th>Slots per frame<th>Backoff<th>Frames<th>Finished seeds<th>Success rate
        <th>Margin<th>Collision rate, of all slots<th>Of busy slots<th>Verdict</tr>
      {paging.page_of(lines, offset, rows_per_page).map(line => design_row(line))}
    </table></div>
    {pager(lines.size, view, offset)}
    """
}

fn table_links(view: View, orders: List<Html>) -> Html {
  """
    <nav>
      {all_sweeps_link(view, is_current: view.sweep.is_empty())}
      {orders}
      <a id="download" href="{view.csv_address()}">Download CSV</a>
    </nav>
    """
}

pub fn all_sweeps_link(view: View, is_current: Bool) -> Html {
  everything = View { ..view, sweep: [] }.address()
  """
    <a id="all-sweeps" href="{everything}" aria-current="{is_current}">All sweeps</a>
    """
}

table order_label(order: Order) -> Str {
  :newest              => "Newest first"
  :collision_rate      => "Lowest rate of all slots"
  :busy_collision_rate => "Lowest rate of busy slots"
}

fn order_link(order: Order, view: View) -> Html {
  target = View { ..view, order }.address()
  is_current = order == view.order
  "<a href='{target}' id='order-{order.name}' aria-current='{is_current}'>{order_label(order)}</a>"
}

fn run_row(line: RunLine, view: View) -> Html {
  outcome: Html = if (line.successes, line.collisions, line.idle)
      is (some(successes), some(collisions), some(idle)) {
    (of_all, of_busy) = collision_cells(line.collision_rate, line.busy_collision_rate)
    """
      <td>{successes.with_commas()}<td>{collisions.with_commas()}<td>{idle.with_commas()}
      {of_all}{of_busy}
      """
  } else {
    "<td colspan='5'>Not finished yet"
  }

  design =
    design_cells(line.nodes, line.slots_per_frame, line.backoff_min, line.backoff_max, line.frames)
  """
    <tr><td>{sweep_link("run-{line.sweep}-{line.position}", line.sweep, view)}
      {design}<td>{line.seed}
      {outcome}</tr>
    """
}

table verdict_label(verdict: Verdict?) -> Str {
  some(:best)   => "Best"
  some(:close)  => "Close"
  some(:behind) => "Behind"
  none          => "Too few seeds"
}

fn design_row(line: DesignLine) -> Html {
  margin: Text = line.margin.map(rate => "±{percent.nearest(rate)}") else "–"
  outcome: Html = if line.finished_seeds > 0 {
    (of_all, of_busy) = collision_cells(line.collision_rate, line.busy_collision_rate)
    """
      {rate_cell(line.success_rate, percent.nearest)}<td>{margin}{of_all}
      {of_busy}<td>{verdict_label(line.verdict)}
      """
  } else {
    "<td colspan='5'>Not finished yet"
  }

  design =
    design_cells(line.nodes, line.slots_per_frame, line.backoff_min, line.backoff_max, line.frames)
  """
    <tr class="{line.verdict?.name else ""}">{design}
      <td>{line.finished_seeds} of {line.seeds}{outcome}</tr>
    """
}

fn design_cells(nodes: Int, slots: Int, backoff_min: Int, backoff_max: Int, frames: Int) -> Html {
  """
    <td>{nodes}<td>{slots}
      <td>{backoff_min}–{backoff_max}<td>{frames.with_commas()}
    """
}

// Only the rate of busy slots is rounded up, since that's the one that a ceiling limits.
fn collision_cells(of_all_slots: F64?, of_busy_slots: F64?) -> (Html, Html) {
  (rate_cell(of_all_slots, percent.nearest), rate_cell(of_busy_slots, percent.rounded_up))
}

fn rate_cell(found: F64?, show: fn(F64) -> Text) -> Html {
  rate = found else return "<td>Nothing sent"
  "<td>{show(rate)}<meter value='{rate.to_fixed(4)}'></meter>"
}

fn rounding_note() -> Html {
  "<p>The rate of busy slots is rounded up to two decimals.</p>"
}

fn pager(total: Size, view: View, offset: Size) -> Html {
  end = min(offset + rows_per_page, total)
  var parts = List<Html>()
  if offset < end {
    parts.push("<span>{view.kind.title} {offset + 1} to {end} of {total}</span>")
  }

  if offset > 0 {
    earlier = max(min(offset, total) - rows_per_page, 0)
    parts.push("<a id='previous' href='{view.address(earlier)}'>Previous</a>")
  }

  if end < total {
    parts.push("<a id='next' href='{view.address(end)}'>Next</a>")
  }

  "<nav>{parts}</nav>"
}
