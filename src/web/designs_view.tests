// The page's view of designs. ceiling.tests has its ceiling.
import server/scenarios { set_disk_fault }
import ../configs { design, eight_designs }
import ../main
import ../scenes { run_sweep, sign_up }
import ./reading { column_in, link_in, table_in }

with scenarios

test "each of a design's numbers is under its own heading, and only the best stands out" {
  scenarios.run(main.main, () => {
    ann = sign_up("ann")
    _ = run_sweep(ann, eight_designs() + design(5, 2, (200, 200), [1]))

    page = ann.get(link_in(ann.get("/"), "Designs"))
    expect table_in(page, "Designs")[3] == Map<Text, Text>.of_pairs([
      ("Nodes", "4"),
      ("Slots per frame", "8"),
      ("Backoff", "0–7"),
      ("Frames", "100"),
      ("Finished seeds", "4 of 4"),
      ("Success rate", "33.34%"),
      ("Margin", "±2.15%"),
      ("Collision rate, of all slots", "7.97%"),
      ("Of busy slots", "19.29%"),
      ("Verdict", "Behind"),
    ])
    expect column_in(page, "Designs", "Verdict")
      == "Best, Close, Close, Behind, Behind, Behind, Behind, Behind, Too few seeds"
    expect column_in(page, "Designs", "Margin").ends_with("±0.00%, –")
    expect column_in(page, "Designs", "Of busy slots").ends_with("100.00%, Nothing sent")
    expect page.body.count(`<tr class="best">`) == 1
    expect page.body.contains("<tr class=\"best\"><td>4<td>4\n  <td>0–3")
    expect page.contains("could be luck")
  })
}

test "a design's row says how many of its seeds have finished" {
  scenarios.run(main.main, () => {
    ann = sign_up("ann")
    _ = run_sweep(ann, design(4, 8, (0, 7), [1, 2]))
    set_disk_fault(:slow(1s))
    _ = scenes.submit(ann, design(4, 8, (0, 7), [2, 3]) + design(4, 4, (0, 7), [1]))

    page = ann.get("/?view=designs").body
    expect page.contains("<td>2 of 3<td>32.38%")
    expect page.contains("<td>0 of 1<td colspan='5'>Not finished yet")
  })
}

test "switching between runs and designs keeps the chosen sweeps" {
  scenarios.run(main.main, () => {
    ann = sign_up("ann")
    expect ann.get("/?view=designs").contains("You have no runs yet.")
    ids = List.filled_by(3, at => run_sweep(ann, design(at + 1, 8, (0, 7), [1, 2])))

    chosen = "sweep={ids[0]}&sweep={ids[2]}"
    page = ann.get(link_in(ann.get("/?{chosen}"), "Designs"))
    expect column_in(page, "Designs", "Nodes") == "1, 3"
    expect ann.get(link_in(page, "Download CSV")).body == ann.get("/designs.csv?{chosen}").body
    expect column_in(ann.get(link_in(page, "Runs")), "Runs", "Nodes") == "3, 3, 1, 1"
    expect sign_up("bob").get(link_in(page, "Designs")).contains("No chosen sweep was found")
  })
}
