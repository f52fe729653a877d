// The page's list of recent sweeps.
import server/scenarios { becomes_true, set_disk_fault, wait }
import ../configs { design, small_config, small_configs }
import ../main
import ../scenes { finished_runs, run_sweep, sign_up, start_sweep }
import ./reading { table_in }

with scenarios

test "a sweep's row says how many of its runs have finished" {
  scenarios.run(main.main, () => {
    ann = sign_up("ann")
    set_disk_fault(:slow(1s))
    id = start_sweep(ann, small_configs(100))
    expect becomes_true(10s, () => finished_runs(ann, id) > 0)

    page = ann.get("/")
    finished = 100 - page.body.count("Not finished yet")
    expect 0 < finished < 100
    expect table_in(page, "Recent sweeps")[0]["Finished runs"] == "{finished} of 100"
    expect page.body.contains("<progress value=\"{finished}\" max=\"100\">")
  })
}

test "a sweep's row says how many of its runs were reused, if any were" {
  scenarios.run(main.main, () => {
    ann = sign_up("ann")
    _ = run_sweep(ann, design(4, 4, (0, 3), [35, 36, 37, 38, 39, 40]))
    set_disk_fault(:slow(1s))
    _ = ann.post("/forms/sweeps", "nodes=4&slots=4&windows=0-3&frames=100&seeds=39..42", :form)
    expect table_in(ann.get("/"), "Recent sweeps")[0]["Finished runs"] == "2 of 4, 2 reused"

    wait(10s)
    _ = run_sweep(ann, design(4, 4, (0, 3), [42]))
    for page in ["/", "/?view=designs"] {
      expect table_in(ann.get(page), "Recent sweeps").map(row => row["Finished runs"])
        == ["1 of 1, 1 reused", "4 of 4, 2 reused", "6 of 6"]
    }
  })
}

test "the page lists the ten newest sweeps, and any others that are being compared" {
  scenarios.run(main.main, () => {
    ann = sign_up("ann")
    ids = List.filled_by(12, _ => start_sweep(ann, [small_config(1)]))
    newest = ids[2..].reversed()
    for (query, expected) in [
      ("", copy newest),
      ("sweep={ids[0]}&sweep={ids[5]}", newest + [ids[0]]),
    ] {
      rows = table_in(ann.get("/?{query}"), "Recent sweeps")
      expect rows.map(row => row["Sweep"]) == expected.map(id => copy id.last_bytes(6))
    }
  })
}
