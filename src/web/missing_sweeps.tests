// What the page does when a chosen sweep has been deleted, or was never the designer's.
import server/scenarios
import ../configs { design }
import ../main
import ../scenes { run_sweep, sign_up }
import ./reading { action_in, link_in, links_in, table_in, with_ceiling }

with scenarios

type Choice = first | second | deleted | colleagues | unknown
type Choices = List<Choice> where 1 <= it.size <= 4

fn query_for(ids: [Text]) -> Text { ids.map(id => "&sweep={id}").join("") }

test "whichever chosen sweeps are missing, the page shows the rest, and its links all work" (
  choices: Choices,
  is_designs: Bool,
) {
  set_time_limit(2m)
  scenarios.run(main.main, () => {
    // No two sweeps have the same number of nodes, and the last is never chosen.
    ann = sign_up("ann")
    own = List.filled_by(4, at => run_sweep(ann, design(at + 1, 8, (0, 7), [1, 2])))
    expect ann.delete("/sweeps/{own[2]}").status() == 204
    (bos, unknown) = (run_sweep(sign_up("bo"), design(4, 4, (0, 7), [1, 2, 3, 4])), "f".repeat(32))
    ids = own[..3] + [bos, unknown]
    chosen = choices.map(choice => ids[Int(choice)])
    left = chosen.filter(id => own[..2].has(id))

    (title, view) = if is_designs { ("Designs", "view=designs&ceiling=90") } else { ("Runs", "") }
    page = ann.get("/?{view}{query_for(chosen)}")
    expect page.status() == 200
    for link in links_in(page) { expect ann.get(link.address).status() == 200 }
    expect ann.get(link_in(page, "All sweeps")).body == ann.get("/?{view}").body
    expect page.body.replace(bos, unknown)
      == ann.get("/?{view}{query_for(chosen).replace(bos, unknown)}").body

    if left.is_empty() {
      expect page.contains("No chosen sweep was found") and not page.contains("Download CSV")
      expect not page.contains("<th>Nodes")
    } else {
      rest = ann.get("/?{view}{query_for(left)}")
      expect table_in(page, title) == table_in(rest, title)
      expect link_in(page, "Download CSV") == link_in(rest, "Download CSV")
      expect page.contains("A chosen sweep wasn't found") == (left.size < chosen.size)
    }

    // Switching views or setting a ceiling never brings in a sweep that wasn't chosen.
    designs = ann.get(link_in(page, "Designs"))
    for next in [link_in(page, "Runs"), with_ceiling(designs, "100")] {
      expect ann.get(next).contains("No chosen sweep was found") == left.is_empty()
    }
  })
}

test "a page whose only sweep has gone says so, and its Delete button still leads back" {
  view = each("", "view=designs&ceiling=30")
  scenarios.run(main.main, () => {
    ann = sign_up("ann")
    id = run_sweep(ann, design(4, 4, (0, 7), [1, 2, 3, 4]))
    stale = ann.get("/?{view}&sweep={id}")
    expect ann.delete("/sweeps/{id}").status() == 204

    page = ann.get("/?{view}&sweep={id}")
    expect page.contains("No chosen sweep was found")
    all = ann.get(link_in(page, "All sweeps"))
    expect all.contains("You have no runs yet.")

    pressed = ann.post(action_in(stale, "delete"), "", :form)
    expect pressed.status() == 303 and ann.get(pressed.header("location")).body == all.body
  })
}
