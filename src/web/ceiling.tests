// Setting a ceiling on the page.
import server/scenarios { Reply }
import ../configs { config_of, design, eight_designs, extreme_seeds }
import ../main
import ../scenes { run_sweep, sign_up }
import ./reading { column_in, link_in, table_in, with_ceiling }

with scenarios

test "a ceiling that's set on the page narrows its designs and its file" {
  scenarios.run(main.main, () => {
    ann = sign_up("ann")
    id = run_sweep(ann, eight_designs())
    _ = run_sweep(ann, design(1, 2, (0, 0), [1, 2]))
    chosen = ann.get(link_in(ann.get("/"), id.last_bytes(6)))
    page = ann.get(with_ceiling(ann.get(link_in(chosen, "Designs")), "30"))

    rows = table_in(page, "Designs")
    expect rows.map(row => "{row["Slots per frame"]} {row["Backoff"]} {row["Verdict"]}")
      == ["4 0–7 Best", "8 0–7 Behind"]
    expect rows[0]["Finished seeds"] == "4 of 4"
    expect rows[0]["Of busy slots"] == "27.75%" and rows[0]["Margin"] == "±0.95%"
    expect page.contains(`name="ceiling" value="30"`)

    file = ann.get(link_in(page, "Download CSV")).body
    expect file.lines().size == 3
    expect file == ann.get("/designs.csv?sweep={id}&max_busy_collision_rate=0.3").body

    for blank in ["", " "] {
      expect ann.get(with_ceiling(page, blank)).contains("Designs 1 to 8 of 8")
    }

    for low in ["10", "0", "-0", "0.0000001"] {
      nothing = ann.get(with_ceiling(page, low))
      expect nothing.contains("Every design is above the ceiling.")
      expect column_in(nothing, "Recent sweeps", "Finished runs") == "2 of 2, 32 of 32"
      expect ann.get(link_in(nothing, "Download CSV")).body == "{file.lines()[0]}\r\n"
    }
  })
}

// Each design's slots per frame, window, rate of busy slots and verdict.
fn designs_in(page: Reply) -> List<Text> {
  table_in(page, "Designs")
    .map(row => "{row["Slots per frame"]} {row["Backoff"]} {row["Of busy slots"]} {row["Verdict"]}")
}

test "typing the best design's rate of busy slots as the ceiling keeps it" {
  scenarios.run(main.main, () => {
    ann = sign_up("ann")
    for slots in [4, 8] { _ = run_sweep(ann, design(4, slots, (0, 7), [1, 2, 3, 4])) }

    page = ann.get("/?view=designs")
    both: List<Text> = ["4 0–7 27.75% Best", "8 0–7 19.29% Behind"]
    expect designs_in(page) == both and page.contains("rounded up")
    expect column_in(page, "Designs", "Collision rate, of all slots") == "14.06%, 7.97%"
    expect designs_in(ann.get(with_ceiling(page, "27.75"))) == both
    expect designs_in(ann.get(with_ceiling(page, "27.74"))) == ["8 0–7 19.29% Best"]
    expect ann.get("/designs").json_at("designs.0.busy_collision_rate") == "{225.0 / 811.0}"
  })
}

type Few = Int where 1 <= it <= 12
data Drawn { nodes: Few, slots: Few, high: Few, seeds: Few }

test "a design's rate of busy slots, as it's shown, is the lowest ceiling in hundredths to keep it" (
  drawn: Drawn,
) {
  scenarios.run(main.main, () => {
    ann = sign_up("ann")
    seeds = List.filled_by(drawn.seeds, seed => seed)
    _ = run_sweep(ann, design(drawn.nodes, drawn.slots, (0, drawn.high), seeds))

    page = ann.get("/?view=designs")
    shown = column_in(page, "Designs", "Of busy slots")
    expect ann.get(with_ceiling(page, shown)).contains("Designs 1 to 1 of 1")

    hundredths = shown.replace(".", "").trim_suffix("%").to_int() else panic("{shown} isn't a rate")
    if hundredths > 0 {
      lower = ann.get(with_ceiling(page, "{hundredths - 1}e-2"))
      expect lower.contains("Every design is above the ceiling.")
    }
  })
}

test "a bad ceiling comes back as it was typed, and can be mended" {
  scenarios.run(main.main, () => {
    ann = sign_up("ann")
    id = run_sweep(ann, eight_designs())
    _ = run_sweep(ann, design(1, 2, (0, 0), [1, 2]))
    for (typed, shown) in [("101", "101"), ("-1", "-1"), ("NaN", "NaN"), ("<x>", "&lt;x&gt;")] {
      refused = ann.get(with_ceiling(ann.get("/?view=designs&sweep={id}"), typed))
      expect refused.status() == 400 and refused.contains("must be a percentage from 0 to 100")
      expect refused.body.contains("name=\"ceiling\" value=\"{shown}\"")
      expect ann.get(with_ceiling(refused, "30")).contains("Designs 1 to 2 of 2")
    }
  })
}

test "the runs view has no ceiling, so it passes a bad one on to the designs view" {
  scenarios.run(main.main, () => {
    dee = sign_up("dee")
    _ = run_sweep(dee, extreme_seeds())
    page = dee.get("/?ceiling=x")
    expect page.status() == 200 and table_in(page, "Runs").size == 2
    expect link_in(page, "Designs") == "/?view=designs&ceiling=x"
    expect dee.get(link_in(page, "Designs")).status() == 400
  })
}

test "paging and choosing sweeps keep the designs view and its ceiling" {
  scenarios.run(main.main, () => {
    ann = sign_up("ann")
    many = run_sweep(ann, List.filled_by(201, high => config_of(1, 2, (0, high))))
    few = run_sweep(ann, eight_designs())

    first = ann.get(with_ceiling(ann.get("/?view=designs"), " 30 %"))
    expect first.contains("Designs 1 to 200 of 203") and table_in(first, "Designs").size == 200
    last = ann.get(link_in(first, "Next"))
    expect last.contains("Designs 201 to 203 of 203")
    expect column_in(last, "Designs", "Verdict") == "Too few seeds, Best, Behind"
    expect ann.get(link_in(last, "Previous")).body == first.body

    alone = ann.get(link_in(last, few.last_bytes(6)))
    expect alone.contains("Designs 1 to 2 of 2")
    expect ann.get(link_in(alone, "All sweeps")).body == first.body
    both = ann.get(link_in(alone, "Add to comparison"))
    expect both.contains("Designs 1 to 200 of 203")
    rest = ann.get(link_in(both, "Remove from comparison"))
    expect rest.contains("Designs 1 to 200 of 201")
    expect link_in(rest, "Download CSV") == "/designs.csv?max_busy_collision_rate=0.3&sweep={many}"
  })
}
