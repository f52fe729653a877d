import tasks
import server/scenarios { OpenStream, becomes_true, checkpoint, set_disk_fault, stored_rows, wait }
import ./configs { extreme_seeds, fixed_config, small_config, small_configs }
import ./main
import ./scenes { finished_runs, run_sweep, sign_up, start_sweep }

with scenarios

test "sweeps are listed newest first, a page at a time" {
  scenarios.run(main.main, () => {
    ann = sign_up("ann")
    ids = List.filled_by(3, i => start_sweep(ann, small_configs(i + 1)))

    first = ann.get("/sweeps?limit=2")
    expect first.int_at("sweeps.size") == 2
    expect first.text_at("sweeps.0.id") == ids[2] and first.int_at("sweeps.0.runs") == 3
    expect first.text_at("sweeps.1.id") == ids[1]

    last = ann.get("/sweeps?limit=2&from={first.text_at("next")}")
    expect last.int_at("sweeps.size") == 1 and last.text_at("sweeps.0.id") == ids[0]
    expect last.json_at("next") == "null"
  })
}

test "a sweep that's deleted as it runs stays deleted, and the others finish" {
  scenarios.run(main.main, () => {
    ann = sign_up("ann")
    since = checkpoint()
    set_disk_fault(:slow(100ms))
    (doomed, kept) =
      (start_sweep(ann, small_configs(200)), start_sweep(ann, small_configs(20, first_seed: 201)))
    expect finished_runs(ann, doomed) < 200
    expect ann.delete("/sweeps/{doomed}").status() == 204

    expect becomes_true(10s, () => finished_runs(ann, kept) == 20)
    wait(10s)
    expect ann.get("/sweeps/{doomed}").status() == 404
    expect stored_rows("runs").size == 20
    expect not since.was_logged("failed")
  })
}

test "when two requests delete a running sweep, only one succeeds" {
  scenarios.run(main.main, () => {
    ann = sign_up("ann")
    statuses = simulate(only: [], () => {
      id = start_sweep(ann, small_configs(10))
      tasks.map_index(2, _ => ann.delete("/sweeps/{id}").status())
    })

    expect statuses.has(204) and statuses.has(404)
    wait(1s)
    expect stored_rows("sweeps").is_empty() and stored_rows("runs").is_empty()
  })
}

test "the CSV file has a row for each run that's chosen, with empty cells for what isn't known" {
  scenarios.run(main.main, () => {
    ann = sign_up("ann")
    header = "sweep,position,nodes,slots_per_frame,backoff_min,backoff_max,frames,seed,"
      + "successes,collisions,idle,collision_rate,busy_collision_rate\r\n"
    expect ann.get("/runs.csv").body == header

    done = run_sweep(ann, [small_config(1), fixed_config(1000, seed: -5)])
    set_disk_fault(:slow(1s))
    waiting = start_sweep(ann, [small_config(2)])
    expect ann.get("/runs.csv?sweep={waiting}").body == "{header}{waiting},0,5,8,0,7,100,2,,,,,\r\n"

    reply = ann.get("/runs.csv?sweep={done}&order=collision_rate")
    expect reply.header("content-disposition").contains("runs.csv")
    expect reply.body
      == header
        + "{done},1,2,4,1000,1000,10,-5,0,0,40,0,\r\n"
        + "{done},0,5,8,0,7,100,1,282,99,419,0.12375,0.25984251968503935\r\n"
  })
}

test "a sweep counts once however often it's named, until the address is too long" {
  (path, total) = each(("/runs", 2), ("/designs", 1))
  scenarios.run(main.main, () => {
    dee = sign_up("dee")
    named = "sweep={run_sweep(dee, extreme_seeds())}&"
    expect dee.get("{path}?{named.repeat(800)}").int_at("total") == total
    expect dee.get("{path}?{named.repeat(900)}").status() == 414
  })
}

fn is_told(live: OpenStream) -> Bool {
  event = live.next(3s)
  event.end is not :gave_up and event.header("event") == "changed"
}

test "an open page is told of each change to its designer's sweeps, and of no others" {
  scenarios.run(main.main, () => {
    (ann, bo) = (sign_up("ann"), sign_up("bo"))
    (live, other) = (ann.stream("/updates"), bo.stream("/updates"))
    expect is_told(live) and is_told(other)

    set_disk_fault(:slow(1s))
    id = start_sweep(ann, [small_config(1)])
    expect is_told(live) and finished_runs(ann, id) == 0
    expect is_told(live) and finished_runs(ann, id) == 1
    expect not is_told(live)

    // This one is reused, so no job follows it.
    _ = start_sweep(ann, [small_config(1)])
    expect is_told(live) and not is_told(live)

    expect ann.delete("/sweeps/{id}").status() == 204
    expect is_told(live)
    expect not is_told(other)
  })
}
