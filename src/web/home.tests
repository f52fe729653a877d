import server/scenarios { Reply, anonymous, becomes_true, set_disk_fault, wait }
import ../configs { config_of, design, eight_designs, small_config }
import ../main
import ../scenes { run_sweep, sign_up }
import ../slow_server
import ./reading { action_in, column_in, link_in, table_in, with_ceiling }

with scenarios

test "a sweep is submitted and deleted from the page, but not from another site's" {
  scenarios.run(main.main, () => {
    var browser = anonymous().with_cookies()
    _ = browser.post("/forms/join", "name=ann&password=a+long+password")
    form = "nodes=5&slots=8&windows=0-7&frames=100&seeds=1..3"
    expect browser.post_cross_site("/forms/sweeps", form).status() == 403
    expect browser.post("/forms/sweeps", form).contains("Runs 1 to 3 of 3")
    wait(1s)
    expect browser.get("/").contains("<td>282<td>99<td>419")

    id = browser.get("/sweeps").text_at("sweeps.0.id")
    expect browser.post_cross_site("/forms/sweeps/{id}/delete", "").status() == 403
    expect browser.post("/forms/sweeps/{id}/delete", "").contains("You have no runs yet.")
  })
}

test "a form that's refused says why, and keeps what was typed" {
  scenarios.run(main.main, () => {
    ann = sign_up("ann")
    for (frames, reason) in [("1,500", "Frames must be"), ("1000000000", "can't be above")] {
      reply =
        ann.post("/forms/sweeps", "nodes=5&slots=8&windows=0-7&frames={frames}&seeds=1", :form)
      expect reply.status() == 400
        and reply.contains(reason)
        and reply.contains("value=\"{frames}\"")
    }

    expect ann.get("/runs").int_at("total") == 0
  })
}

test "the form takes a pasted list of 10,000 seeds" {
  scenarios.run(slow_server.main, () => {
    ann = sign_up("ann")
    seeds = List.filled_by(10_000, at => "{1_000_000_000 + at}").join("+")
    form = "nodes=5&slots=8&windows=0-7&frames=100&seeds={seeds}"
    expect ann.post("/forms/sweeps", form, :form).status() == 303
    expect ann.get("/runs?offset=9999").int_at("runs.0.seed") == 1_000_009_999
  })
}

test "any field can list the largest sweep in its longest values, and one more is too many" {
  (field, longest) = each(
    ("nodes", "65535"),
    ("slots", "65535"),
    ("windows", "1000000000-1000000000"),
    ("frames", "1000000000"),
    ("seeds", "-9223372036854775808"),
  )

  set_time_limit(2m)
  scenarios.run(slow_server.main, () => {
    ann = sign_up("ann")
    for (runs, status) in [(10_001, 400), (10_000, 303)] {
      values = "{longest}, ".percent_encode().repeat(runs)
      form = "nodes=1&slots=1&windows=1&frames=1&seeds=1".replace("{field}=1", "{field}={values}")
      expect ann.post("/forms/sweeps", form, :form).status() == status
    }

    expect ann.get("/sweeps").int_at("sweeps.0.runs") == 10_000
  })
}

test "whatever refuses a request, a browser gets a page to go on from, and a program gets JSON" {
  path = each(
    "/forms/sweeps",
    "/forms/sweeps/ID/delete",
    "/forms/logout",
    "/forms/join",
    "/forms/login",
    "/sweeps",
    "/logout",
  )

  scenarios.run(main.main, () => {
    ann = sign_up("ann")
    target = path.replace("ID", run_sweep(ann, [small_config(1)]))
    name = if path == "/forms/join" { "bo" } else { "ann" }
    form = "nodes=5&slots=8&windows=0-7&frames=100&seeds=1&name={name}&password=ann+password"
    var refusals = List<Reply>()
    refusals.push(anonymous().post(target, "", :form))
    refusals.push(ann.put(target, form, :form))
    refusals.push(ann.with_header("origin", "https://example.com").post(target, form, :form))
    refusals.push(ann.post(target, "x".repeat(4_000_001), :form))
    set_disk_fault(:full)
    refusals.push(
      if path == "/sweeps" {
        scenes.submit(ann, [small_config(1)])
      } else {
        ann.post(target, form, :form)
      }
    )

    for reply in refusals {
      expect reply.status() >= 400
      if path.starts_with("/forms/") {
        expect reply.header("content-type").starts_with("text/html")
        expect reply.contains("role='alert'") and reply.contains("href=\"/\"")
      } else {
        expect not reply.text_at("error").is_empty()
      }
    }
  })
}

test "each of a design's numbers is under its own heading, and only the best stands out" {
  scenarios.run(main.main, () => {
    ann = sign_up("ann")
    _ = run_sweep(ann, eight_designs() + design(5, 2, (200, 200), [1]))

    page = ann.get(link_in(ann.get("/"), "Designs"))
    expect table_in(page, "Designs")[3] == Map<Text, Text>.of_pairs([
      ("Nodes", "4"),
      ("Slots per frame", "8"),
      ("Backoff", "0–7"),
      ("Frames", "100"),
      ("Finished seeds", "4 of 4"),
      ("Success rate", "33.34%"),
      ("Margin", "±2.15%"),
      ("Collision rate, of all slots", "7.97%"),
      ("Of busy slots", "19.29%"),
      ("Verdict", "Behind"),
    ])
    expect column_in(page, "Designs", "Verdict")
      == "Best, Close, Close, Behind, Behind, Behind, Behind, Behind, Too few seeds"
    expect column_in(page, "Designs", "Margin").ends_with("±0.00%, –")
    expect column_in(page, "Designs", "Of busy slots").ends_with("100.00%, Nothing sent")
    expect page.body.count(`<tr class="best">`) == 1
    expect page.body.contains("<tr class=\"best\"><td>4<td>4\n  <td>0–3")
    expect page.contains("could be luck")
  })
}

test "a design's row says how many of its seeds have finished" {
  scenarios.run(main.main, () => {
    ann = sign_up("ann")
    _ = run_sweep(ann, design(4, 8, (0, 7), [1, 2]))
    set_disk_fault(:slow(1s))
    _ = scenes.submit(ann, design(4, 8, (0, 7), [2, 3]) + design(4, 4, (0, 7), [1]))

    page = ann.get("/?view=designs").body
    expect page.contains("<td>2 of 3<td>32.38%")
    expect page.contains("<td>0 of 1<td colspan='5'>Not finished yet")
  })
}

test "switching between runs and designs keeps the chosen sweeps" {
  scenarios.run(main.main, () => {
    ann = sign_up("ann")
    expect ann.get("/?view=designs").contains("You have no runs yet.")
    ids = List.filled_by(3, at => run_sweep(ann, design(at + 1, 8, (0, 7), [1, 2])))

    chosen = "sweep={ids[0]}&sweep={ids[2]}"
    page = ann.get(link_in(ann.get("/?{chosen}"), "Designs"))
    expect column_in(page, "Designs", "Nodes") == "1, 3"
    expect ann.get(link_in(page, "Download CSV")).body == ann.get("/designs.csv?{chosen}").body
    expect column_in(ann.get(link_in(page, "Runs")), "Runs", "Nodes") == "3, 3, 1, 1"
    expect sign_up("bob").get(link_in(page, "Designs")).contains("No chosen sweep was found")
  })
}

test "a ceiling that's set on the page narrows its designs and its file" {
  scenarios.run(main.main, () => {
    ann = sign_up("ann")
    id = run_sweep(ann, eight_designs())
    _ = run_sweep(ann, design(1, 2, (0, 0), [1, 2]))
    chosen = ann.get(link_in(ann.get("/"), id.last_bytes(6)))
    page = ann.get(with_ceiling(ann.get(link_in(chosen, "Designs")), "30"))

    rows = table_in(page, "Designs")
    expect rows.map(row => "{row["Slots per frame"]} {row["Backoff"]} {row["Verdict"]}")
      == ["4 0–7 Best", "8 0–7 Behind"]
    expect rows[0]["Finished seeds"] == "4 of 4"
    expect rows[0]["Of busy slots"] == "27.75%" and rows[0]["Margin"] == "±0.95%"
    expect page.contains(`name="ceiling" value="30"`)

    file = ann.get(link_in(page, "Download CSV")).body
    expect file.lines().size == 3
    expect file == ann.get("/designs.csv?sweep={id}&max_busy_collision_rate=0.3").body

    for blank in ["", " "] {
      expect ann.get(with_ceiling(page, blank)).contains("Designs 1 to 8 of 8")
    }

    for low in ["10", "0", "-0", "0.0000001"] {
      nothing = ann.get(with_ceiling(page, low))
      expect nothing.contains("Every design is above the ceiling.")
      expect column_in(nothing, "Recent sweeps", "Finished runs") == "2 of 2, 32 of 32"
      expect ann.get(link_in(nothing, "Download CSV")).body == "{file.lines()[0]}\r\n"
    }
  })
}

// Each design's slots per frame, window, rate of busy slots and verdict.
fn designs_in(page: Reply) -> List<Text> {
  table_in(page, "Designs")
    .map(row => "{row["Slots per frame"]} {row["Backoff"]} {row["Of busy slots"]} {row["Verdict"]}")
}

test "typing the best design's rate of busy slots as the ceiling keeps it" {
  scenarios.run(main.main, () => {
    ann = sign_up("ann")
    for slots in [4, 8] { _ = run_sweep(ann, design(4, slots, (0, 7), [1, 2, 3, 4])) }

    page = ann.get("/?view=designs")
    both: List<Text> = ["4 0–7 27.75% Best", "8 0–7 19.29% Behind"]
    expect designs_in(page) == both and page.contains("rounded up")
    expect column_in(page, "Designs", "Collision rate, of all slots") == "14.06%, 7.97%"
    expect designs_in(ann.get(with_ceiling(page, "27.75"))) == both
    expect designs_in(ann.get(with_ceiling(page, "27.74"))) == ["8 0–7 19.29% Best"]
    expect ann.get("/designs").json_at("designs.0.busy_collision_rate") == "{225.0 / 811.0}"
  })
}

type Few = Int where 1 <= it <= 12
data Drawn { nodes: Few, slots: Few, high: Few, seeds: Few }

test "a design's rate of busy slots, as it's shown, is the lowest ceiling in hundredths to keep it" (
  drawn: Drawn,
) {
  scenarios.run(main.main, () => {
    ann = sign_up("ann")
    seeds = List.filled_by(drawn.seeds, seed => seed)
    _ = run_sweep(ann, design(drawn.nodes, drawn.slots, (0, drawn.high), seeds))

    page = ann.get("/?view=designs")
    shown = column_in(page, "Designs", "Of busy slots")
    expect ann.get(with_ceiling(page, shown)).contains("Designs 1 to 1 of 1")

    hundredths = shown.replace(".", "").trim_suffix("%").to_int() else panic("{shown} isn't a rate")
    if hundredths > 0 {
      lower = ann.get(with_ceiling(page, "{hundredths - 1}e-2"))
      expect lower.contains("Every design is above the ceiling.")
    }
  })
}

test "a bad ceiling comes back as it was typed, and can be mended" {
  scenarios.run(main.main, () => {
    ann = sign_up("ann")
    id = run_sweep(ann, eight_designs())
    _ = run_sweep(ann, design(1, 2, (0, 0), [1, 2]))
    for (typed, shown) in [("101", "101"), ("-1", "-1"), ("NaN", "NaN"), ("<x>", "&lt;x&gt;")] {
      refused = ann.get(with_ceiling(ann.get("/?view=designs&sweep={id}"), typed))
      expect refused.status() == 400 and refused.contains("must be a percentage from 0 to 100")
      expect refused.body.contains("name=\"ceiling\" value=\"{shown}\"")
      expect ann.get(with_ceiling(refused, "30")).contains("Designs 1 to 2 of 2")
    }
  })
}

test "paging and choosing sweeps keep the designs view and its ceiling" {
  scenarios.run(main.main, () => {
    ann = sign_up("ann")
    many = run_sweep(ann, List.filled_by(201, high => config_of(1, 2, (0, high))))
    few = run_sweep(ann, eight_designs())

    first = ann.get(with_ceiling(ann.get("/?view=designs"), " 30 %"))
    expect first.contains("Designs 1 to 200 of 203") and table_in(first, "Designs").size == 200
    last = ann.get(link_in(first, "Next"))
    expect last.contains("Designs 201 to 203 of 203")
    expect column_in(last, "Designs", "Verdict") == "Too few seeds, Best, Behind"
    expect ann.get(link_in(last, "Previous")).body == first.body

    alone = ann.get(link_in(last, few.last_bytes(6)))
    expect alone.contains("Designs 1 to 2 of 2")
    expect ann.get(link_in(alone, "All sweeps")).body == first.body
    both = ann.get(link_in(alone, "Add to comparison"))
    expect both.contains("Designs 1 to 200 of 203")
    rest = ann.get(link_in(both, "Remove from comparison"))
    expect rest.contains("Designs 1 to 200 of 201")
    expect link_in(rest, "Download CSV") == "/designs.csv?max_busy_collision_rate=0.3&sweep={many}"
  })
}

test "running or deleting a sweep returns to the designs, for all sweeps, with the same ceiling" {
  scenarios.run(main.main, () => {
    ann = sign_up("ann")
    id = run_sweep(ann, eight_designs())
    page = ann.get(with_ceiling(ann.get("/?view=designs&sweep={id}&offset=1"), "+30%"))

    // A form that was refused still remembers the view.
    form = "slots=2&windows=0&frames=100&seeds=1"
    refused = ann.post(action_in(page, "fields"), "nodes=x&{form}", :form)
    expect refused.status() == 400 and action_in(refused, "fields") == action_in(page, "fields")

    after_run =
      ann.get(ann.post(action_in(page, "fields"), "nodes=1&{form}", :form).header("location"))
    expect after_run.contains("Designs 1 to 3 of 3") and after_run.contains(`value="+30%"`)

    after_delete = ann.get(ann.post(action_in(page, "delete"), "", :form).header("location"))
    expect after_delete.contains("Designs 1 to 1 of 1") and after_delete.contains(`value="+30%"`)

    runs = ann.get(link_in(after_delete, "Runs"))
    expect ann.post(action_in(runs, "delete"), "", :form).header("location") == "/"
  })
}
