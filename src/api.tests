import tasks
import server/scenarios { becomes_true, checkpoint, set_disk_fault, stored_rows, wait }
import ./main
import ./scenes { finished_runs, sign_up, start_sweep }

with scenarios

test "sweeps are listed newest first, a page at a time" {
  scenarios.run(main.main, () => {
    ann = sign_up("ann")
    ids = List.filled_by(3, i => start_sweep(ann, i + 1))

    first = ann.get("/sweeps?limit=2")
    expect first.int_at("sweeps.size") == 2
    expect first.text_at("sweeps.0.id") == ids[2] and first.int_at("sweeps.0.runs") == 3
    expect first.text_at("sweeps.1.id") == ids[1]

    last = ann.get("/sweeps?limit=2&from={first.text_at("next")}")
    expect last.int_at("sweeps.size") == 1 and last.text_at("sweeps.0.id") == ids[0]
    expect last.json_at("next") == "null"
  })
}

test "a sweep that's deleted as it runs stays deleted, and the others finish" {
  scenarios.run(main.main, () => {
    ann = sign_up("ann")
    since = checkpoint()
    set_disk_fault(:slow(100ms))
    (doomed, kept) = (start_sweep(ann, 200), start_sweep(ann, 20))
    expect finished_runs(ann, doomed) < 200
    expect ann.delete("/sweeps/{doomed}").status() == 204

    expect becomes_true(10s, () => finished_runs(ann, kept) == 20)
    wait(10s)
    expect ann.get("/sweeps/{doomed}").status() == 404
    expect stored_rows("runs").size == 20
    expect not since.was_logged("failed")
  })
}

test "when two requests delete a running sweep, only one succeeds" {
  scenarios.run(main.main, () => {
    ann = sign_up("ann")
    statuses = simulate(only: [], () => {
      id = start_sweep(ann, 10)
      tasks.map_index(2, _ => ann.delete("/sweeps/{id}").status())
    })

    expect statuses.has(204) and statuses.has(404)
    wait(1s)
    expect stored_rows("sweeps").is_empty() and stored_rows("runs").is_empty()
  })
}
