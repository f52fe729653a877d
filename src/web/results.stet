// The part of the comparison page that shows a designer's sweeps, and their runs or designs.
//
// After a refresh, live.js finds the designer's place again by its id. So each link, button and
// table has one, which says what it does and for which sweep or run, and never where it's shown.
import markup
import ../access { Viewer }
import ../designs
import ../runs
import ../state { State }
import ../sweeps
import ./sweep_list
import ./tables { all_sweeps_link, design_table, run_table }
import ./view { View }

// How many of the chosen sweeps the viewer doesn't have.
type Missing = no_sweep | some_sweeps | every_sweep

pub fn render(state: State, viewer: Viewer, take view: View, offset: Size) -> Html {
  missing = leave_out_missing(state, viewer, edit view)
  recent = sweep_list.render(state, viewer, view)
  if recent is none and missing is :no_sweep { return "<p>You have no runs yet.</p>" }

  compared: Html = match missing {
    :no_sweep => comparison(state, viewer, view, offset)
    :some_sweeps => """
      <p class='problem'>A chosen sweep wasn't found, so it's left out.</p>{comparison(state, viewer, view, offset)}
      """

    // The view now names no sweeps, so comparing would show them all.
    :every_sweep => """
      <p class="problem">No chosen sweep was found.</p>
      <nav>{all_sweeps_link(view, is_current: false)}</nav>
      """
  }

  sweeps_shown: Html = recent else ""
  """
    {sweeps_shown}
    <h2>{view.kind.title}</h2>
    {compared}
    """
}

// Takes the missing sweeps out of the view, and so out of every link that's made from it.
fn leave_out_missing(state: State, viewer: Viewer, edit view: View) -> Missing {
  chosen = view.sweep.size
  view.sweep.retain(id => sweeps.exists(state, viewer.designer(), id))
  if view.sweep.size == chosen { return :no_sweep }
  if view.sweep.is_empty() { :every_sweep } else { :some_sweeps }
}

fn comparison(state: State, viewer: Viewer, view: View, offset: Size) -> Html {
  match view.kind {
    :runs => run_table(runs.list(state, viewer, view.selection()), view, offset)
    :designs =>
      design_table(designs.list(state, viewer, view.sweep, view.ceiling_rate()), view, offset)
  }
}
