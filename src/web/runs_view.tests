// The page's view of runs.
import server/scenarios { set_disk_fault }
import ../configs {
  config_of, design, extreme_seeds, fixed_config, small_config, small_configs, three_to_order,
}
import ../main
import ../scenes { run_sweep, sign_up, start_sweep }
import ../slow_server
import ./reading { column_in, link_in, source_of, table_in }

with scenarios

test "the page shows the chosen runs side by side" {
  scenarios.run(main.main, () => {
    ann = sign_up("ann")
    done = run_sweep(ann, [small_config(1), fixed_config(1000, seed: 2)])
    set_disk_fault(:slow(1s))
    waiting = start_sweep(ann, [small_config(2)])

    all = ann.get("/")
    for text in ["<td>282<td>99<td>419", "25.99%", "Nothing sent", "Not finished yet", "2 of 2"] {
      expect all.contains(text)
    }

    chosen = ann.get("/?sweep={done}&order=collision_rate")
    expect chosen.contains("25.99%") and not chosen.contains("Not finished yet")
    expect chosen.contains("/runs.csv?order=collision_rate&sweep={done}")
    expect chosen.contains("/?order=collision_rate&sweep={done}&sweep={waiting}")

    missing = ann.get("/?sweep=nothing")
    expect missing.status() == 200 and missing.contains("No chosen sweep was found")
  })
}

// No two of these numbers are equal, so that any swap shows. The counts are those that
// simulation.tests has from a separate program.
test "each of a run's numbers is under its own heading" {
  scenarios.run(main.main, () => {
    ann = sign_up("ann")
    id = run_sweep(ann, [config_of(10, 16, (0, 15), frames: 1000, seed: 42)])

    page = ann.get("/")
    expect table_in(page, "Runs") == [
      Map<Text, Text>.of_pairs([
        ("Sweep", id.last_bytes(6)),
        ("Nodes", "10"),
        ("Slots per frame", "16"),
        ("Backoff", "0–15"),
        ("Frames", "1,000"),
        ("Seed", "42"),
        ("Successes", "5,604"),
        ("Collisions", "2,013"),
        ("Idle", "8,383"),
        ("Collision rate, of all slots", "12.58%"),
        ("Of busy slots", "26.43%"),
      ]),
    ]
    expect page.body.contains("12.58%<meter value='0.1258'>")
    expect page.body.contains("26.43%<meter value='0.2643'>")
  })
}

test "a run's rate of busy slots is rounded up too" {
  scenarios.run(main.main, () => {
    ann = sign_up("ann")
    _ = run_sweep(ann, design(4, 4, (0, 7), [1, 2, 3, 4]))
    page = ann.get("/")
    expect column_in(page, "Runs", "Of busy slots") == "28.72%, 26.61%, 27.10%, 28.58%"
    expect page.contains("rounded up")
  })
}

test "the page and the file give every digit of the lowest and highest seeds" {
  scenarios.run(main.main, () => {
    dee = sign_up("dee")
    _ = run_sweep(dee, extreme_seeds())

    file = dee.get("/runs.csv")
    expect file.contains(",-9223372036854775808,169,104,127,")
    expect file.contains(",9223372036854775807,139,120,141,")

    page = dee.get("/")
    expect column_in(page, "Runs", "Seed") == "-9223372036854775808, 9223372036854775807"
    expect column_in(page, "Runs", "Of busy slots") == "38.10%, 46.34%"
    expect table_in(dee.get("/?view=designs"), "Designs")
        .map(row => "{row["Success rate"]} {row["Margin"]} {row["Of busy slots"]} {row["Verdict"]}")
      == ["38.50% ±47.65% 42.11% Best"]
  })
}

test "each link that orders the runs does what its label says" {
  scenarios.run(main.main, () => {
    ann = sign_up("ann")
    _ = run_sweep(ann, three_to_order())

    for (label, heading, column) in [
      ("Newest first", "Seed", "1, 2, 3"),
      ("Lowest rate of all slots", "Collision rate, of all slots", "0.00%, 1.00%, 12.38%"),
      ("Lowest rate of busy slots", "Of busy slots", "25.99%, 100.00%, Nothing sent"),
    ] {
      ordered = ann.get(link_in(ann.get("/"), label))
      expect column_in(ordered, "Runs", heading) == column
    }
  })
}

test "a long comparison comes in pages" {
  scenarios.run(main.main, () => {
    ann = sign_up("ann")
    _ = start_sweep(ann, small_configs(201))
    (first, last) = (ann.get("/"), ann.get("/?offset=200"))
    expect first.contains("Runs 1 to 200 of 201") and first.contains("offset=200'>Next")
    expect last.contains("Runs 201 to 201 of 201") and last.contains("Previous")
    expect not first.contains("Previous") and not last.contains("Next")
  })
}

test "in either view, a page past the end is empty, and leads back to the first" {
  (title, address, first) = each(
    ("Runs", "/?offset=500", "/?order=newest"),
    ("Designs", "/?view=designs&ceiling=100&offset=500", "/?view=designs&ceiling=100"),
  )

  scenarios.run(main.main, () => {
    dee = sign_up("dee")
    _ = run_sweep(dee, extreme_seeds())
    page = dee.get(address)
    expect page.status() == 200 and table_in(page, title).is_empty()
    expect not page.contains("Next") and not page.contains("Every design is above the ceiling")
    expect link_in(page, "Previous") == first
  })
}

// A refresh finds the designer's place by these. test/live.mjs has the rest of that.
test "each link, button and table in the results has an id of its own, even if runs are alike" {
  scenarios.run(slow_server.main, () => {
    ann = sign_up("ann")
    for _ in 0..2 { _ = scenes.submit(ann, List.filled(101, small_config(1))) }

    page = source_of(ann.get("/?offset=1"))
    expect page.contains("Previous") and page.contains("Next")
    results = page.cut_text(`<section id="results">`).1 else panic("the page has no results")
    for tag in results.split('<') {
      if tag.cut('>').0.cut(' ').0 is not ("a" | "button" | "div") { continue }
      rest = tag.cut_text(` id="`).1 else panic("a tag has no id")
      expect page.count(" id=\"{rest.cut('"').0}\"") == 1
    }
  })
}
