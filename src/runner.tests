import tasks
import server/scenarios { becomes_true, kill, set_disk_fault, start, stored_rows, wait }
import ./main
import ./scenes { finished_runs, sign_up, small_config, start_sweep, submit }

with scenarios

test "sweeps that several designers submit at once all finish" {
  scenarios.run(main.main, () => {
    designers = [sign_up("ann"), sign_up("bo"), sign_up("cy")]
    ids = simulate(only: [], () => tasks.map(designers, designer => start_sweep(designer, 10)))
    for at, id in ids {
      expect becomes_true(5s, () => finished_runs(designers[at], id) == 10)
    }
  })
}

test "a sweep goes on after a crash" {
  scenarios.run(main.main, () => {
    ann = sign_up("ann")
    set_disk_fault(:slow(100ms))
    id = start_sweep(ann, 100)
    expect becomes_true(5s, () => finished_runs(ann, id) > 0)
    expect finished_runs(ann, id) < 100

    kill()
    set_disk_fault(:ok)
    start([])
    expect becomes_true(1m, () => finished_runs(ann, id) == 100)
  })
}

test "whatever fails, an accepted sweep finishes, and a retry doesn't add another" {
  scenarios.run(main.main, () => {
    ann = sign_up("ann")
    keyed = ann.with_header("idempotency-key", "k")
    first = simulate(() => {
      reply = submit(keyed, [small_config(1), small_config(2)])
      wait(1s)
      reply
    })

    id = submit(keyed, [small_config(1), small_config(2)]).text_at("id")
    if first.end is :status(202) { expect first.text_at("id") == id }
    expect becomes_true(5m, () => finished_runs(ann, id) == 2)
    expect stored_rows("runs").size == 2
  })
}

test "a designer who leaves in the middle of a sweep leaves nothing behind" {
  scenarios.run(main.main, () => {
    ann = sign_up("ann")
    set_disk_fault(:slow(100ms))
    _ = start_sweep(ann, 200)
    expect ann.delete("/me").status() == 204

    wait(1m)
    for name in ["sweeps", "runs", "revisions"] { expect stored_rows(name).is_empty() }
  })
}

// Simulating takes no time in a scene, so a slow disk stands in for it. test/run.stet times the
// real thing.
test "a colleague's single run doesn't wait behind large sweeps" {
  scenarios.run(main.main, () => {
    (ann, bo) = (sign_up("ann"), sign_up("bo"))
    set_disk_fault(:slow(100ms))
    large = List.filled_by(3, _ => start_sweep(ann, 500))

    single = start_sweep(bo, 1)
    expect becomes_true(1s, () => finished_runs(bo, single) == 1)
    expect large.sum(id => finished_runs(ann, id)) < 100
  })
}

test "a designer's own single run doesn't wait for their large sweep to end" {
  scenarios.run(main.main, () => {
    ann = sign_up("ann")
    set_disk_fault(:slow(100ms))
    (large, single) = (start_sweep(ann, 500), start_sweep(ann, 1))
    expect becomes_true(2s, () => finished_runs(ann, single) == 1)
    expect finished_runs(ann, large) < 100
  })
}
