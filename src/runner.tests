import tasks
import server/scenarios {
  TestClient, becomes_true, kill, power_loss, send_sigterm, set_disk_fault, start, stored_rows,
  wait,
}
import ./configs { config_of, small_config, small_configs }
import ./configuration { Config }
import ./costly_server
import ./main
import ./scenes { finished_runs, run_sweep, sign_up, start_long_runs, start_sweep, submit }
import ./slow_server { max_jobs, slice_time }

with scenarios

test "sweeps that several designers submit at once all finish" {
  scenarios.run(main.main, () => {
    designers = [sign_up("ann"), sign_up("bo"), sign_up("cy")]
    ids = simulate(
      only: [],
      () => tasks.map(designers, designer => start_sweep(designer, small_configs(10))),
    )
    for at, id in ids {
      expect becomes_true(5s, () => finished_runs(designers[at], id) == 10)
    }
  })
}

test "a sweep goes on after a crash" {
  scenarios.run(main.main, () => {
    ann = sign_up("ann")
    set_disk_fault(:slow(100ms))
    id = start_sweep(ann, small_configs(100))
    expect becomes_true(5s, () => finished_runs(ann, id) > 0)
    expect finished_runs(ann, id) < 100

    kill()
    set_disk_fault(:ok)
    start([])
    expect becomes_true(1m, () => finished_runs(ann, id) == 100)
  })
}

test "whatever fails, an accepted sweep finishes, and a retry doesn't add another" {
  scenarios.run(main.main, () => {
    ann = sign_up("ann")
    keyed = ann.with_header("idempotency-key", "k")
    first = simulate(() => {
      reply = submit(keyed, [small_config(1), small_config(2)])
      wait(1s)
      reply
    })

    id = start_sweep(keyed, [small_config(1), small_config(2)])
    if first.end is :status(202) { expect first.text_at("id") == id }
    expect becomes_true(5m, () => finished_runs(ann, id) == 2)
    expect stored_rows("runs").size == 2
  })
}

test "a designer who leaves in the middle of a sweep leaves nothing behind" {
  scenarios.run(main.main, () => {
    ann = sign_up("ann")
    set_disk_fault(:slow(100ms))
    _ = start_sweep(ann, small_configs(200))
    expect ann.delete("/me").status() == 204

    wait(1m)
    for name in ["sweeps", "runs", "revisions"] { expect stored_rows(name).is_empty() }
  })
}

// Simulating takes no time in a scene, so a slow disk stands in for it here, and `slow_server`
// below. test/run.stet times the real thing.
test "a colleague's single run doesn't wait behind large sweeps" {
  scenarios.run(main.main, () => {
    (ann, bo) = (sign_up("ann"), sign_up("bo"))
    set_disk_fault(:slow(100ms))
    large = List.filled_by(3, at => start_sweep(ann, small_configs(500, first_seed: 500 * at)))

    single = start_sweep(bo, [small_config(1)])
    expect becomes_true(1s, () => finished_runs(bo, single) == 1)
    expect large.sum(id => finished_runs(ann, id)) < 100
  })
}

test "a designer's own single run doesn't wait for their large sweep to end" {
  scenarios.run(main.main, () => {
    ann = sign_up("ann")
    set_disk_fault(:slow(100ms))
    (large, single) = (start_sweep(ann, small_configs(500)), start_sweep(ann, [small_config(501)]))
    expect becomes_true(2s, () => finished_runs(ann, single) == 1)
    expect finished_runs(ann, large) < 100
  })
}

// There's room for eight runs each of 64 designers, and Bo is one of them.
test "a single run takes turns with each colleague, and not with each of their runs" {
  colleagues = each(1, 2, 8, 63)
  scenarios.run(slow_server.main, () => {
    for number in 0..colleagues {
      colleague = sign_up("colleague{number}")
      for _ in 0..10 { _ = start_long_runs(colleague, 1) }
    }

    bo = sign_up("bo")
    frames = 20
    single = start_sweep(bo, [small_config(1, frames)])

    // Before each slice of his own, he may wait for a worker, and for one slice of each
    // colleague's.
    wait(slice_time * frames * (2 + colleagues.ceil_div(cores.count())))
    expect finished_runs(bo, single) == 1
  })
}

test "busy designers get about equal time, however many runs each one has" {
  (own_runs, their_runs) = (each(1, 2, 8), each(1, 3, 8))
  scenarios.run(slow_server.main, () => {
    for number in 1..4 * cores.count() {
      _ = start_long_runs(sign_up("colleague{number}"), their_runs)
    }

    // There are four designers to a worker, so Ann's 80 slices should take as long as 320.
    ann = sign_up("ann")
    config = small_config(1, frames: 80 / own_runs)
    id = start_sweep(ann, List.filled(own_runs, config))
    wait(slice_time * 280)
    expect finished_runs(ann, id) < own_runs
    wait(slice_time * 80)
    expect finished_runs(ann, id) == own_runs
  })
}

test "a sweep uses each worker that no colleague needs" {
  scenarios.run(slow_server.main, () => {
    (ann, workers) = (sign_up("ann"), cores.count())
    expect 2 <= workers <= 8
    for colleagues in 0..workers {
      config = small_config(colleagues, frames: 30)
      id = start_sweep(ann, List.filled(8, config))
      wait(slice_time * (30 + 8 * 30 / (workers - colleagues)))
      expect finished_runs(ann, id) == 8
      _ = start_long_runs(sign_up("colleague{colleagues}"), 1)
    }
  })
}

// On the costly server, this takes about as long as it's asked to, at this cost for each step.
fn run_lasting(time: Duration, nanoseconds: Int) -> Config {
  frames = time.micros() * 1000 / (nanoseconds * 10_000)
  config_of(1, 9999, (0, 7), frames, seed: nanoseconds)
}

test "busy designers get about equal time, whatever a step of each one's runs costs" {
  (own_cost, their_cost) = (each(2, 16), each(2, 5, 16))
  set_time_limit(5m)
  scenarios.run(costly_server.main, () => {
    workers = cores.count()
    for number in 1..2 * workers {
      _ = submit(sign_up("colleague{number}"), List.filled(8, run_lasting(10s, their_cost)))
    }

    // There are two designers to a worker, so Ann's 400 ms of work should take about 800.
    ann = sign_up("ann")
    id = start_sweep(ann, List.filled(8, run_lasting(50ms, own_cost)))
    wait(600ms)
    expect finished_runs(ann, id) < 8
    wait(600ms)
    expect finished_runs(ann, id) == 8
  })
}

// Whether a new run of one frame finishes in time. A designer's eight runs share their turns, so it
// may take eight rounds for a deleted run to stop, and eight more for the new one to get a turn.
fn gets_a_place(designer: TestClient, seed: Int) -> Bool {
  id = start_sweep(designer, [small_config(seed, frames: 1)])
  round = slice_time * (1 + 64.ceil_div(cores.count()))
  becomes_true(round * 16, () => finished_runs(designer, id) == 1)
}

// This tries each of a designer's eight places, and each number of runs in progress up to 511.
test "each of 64 designers gets eight runs in progress, however many the others have" {
  set_time_limit(5m)
  scenarios.run(slow_server.main, () => {
    designers = List.filled_by(64, number => sign_up("designer{number}"))
    eighths = designers.map(designer => {
      long = List.filled_by(8, place => {
        expect gets_a_place(designer, seed: place)
        start_long_runs(designer, 1)
      })

      copy long[7]
    })

    // Those who came first are no worse off, now that everyone is busy.
    for at, designer in designers {
      expect designer.delete("/sweeps/{eighths[at]}").status() == 204
      expect gets_a_place(designer, seed: 8)
      _ = start_long_runs(designer, 1)
    }
  })
}

test "a designer's ninth run waits, until deleting a sweep stops one of the eight" {
  scenarios.run(slow_server.main, () => {
    ann = sign_up("ann")
    _ = start_long_runs(ann, 7)
    _ = run_sweep(ann, [small_config(1)])

    (eighth, ninth) = (start_long_runs(ann, 1), start_sweep(ann, [small_config(2)]))
    wait(10s)
    expect finished_runs(ann, ninth) == 0
    expect ann.delete("/sweeps/{eighth}").status() == 204
    expect becomes_true(10s, () => finished_runs(ann, ninth) == 1)
  })
}

fn saved_jobs() -> Int { stored_rows("kit_jobs").size }

test "submitting and deleting sweeps can't fill the queue" {
  scenarios.run(slow_server.main, () => {
    ann = sign_up("ann")
    _ = start_long_runs(ann, 8)
    for _ in 0..20 {
      reply = submit(ann, List.filled(8, small_config(1)))
      if reply.status() == 202 { _ = ann.delete("/sweeps/{reply.text_at("id")}") }
    }

    expect 8 <= saved_jobs() <= max_jobs
  })
}

type Few = Int where 1 <= it <= 12
data Burst { sweeps: Few, runs: Few, is_by_form: Bool, is_deleted: Bool }
type Bursts = List<Burst> where it.size <= 5

// Submits a sweep of short runs, and returns its id, or none if there was no room.
fn try_submit(designer: TestClient, runs: Int, is_by_form: Bool) -> Text? {
  reply = if is_by_form {
    designer.post("/forms/sweeps", "nodes=1&slots=1&windows=0&frames=1&seeds=1..{runs}", :form)
  } else {
    submit(designer, List.filled(runs, small_config(1, frames: 1)))
  }

  if reply.status() == 409 { return none }
  expect reply.status() == if is_by_form { 303 } else { 202 }
  designer.get("/sweeps?limit=1").text_at("sweeps.0.id")
}

test "a designer's jobs are limited, and a sweep is refused only while there's no room for it" (
  bursts: Bursts,
) {
  set_time_limit(5m)
  scenarios.run(slow_server.main, () => {
    // Ann's long runs take all of her places, so her later jobs stay in the queue.
    (ann, bo) = (sign_up("ann"), sign_up("bo"))
    long = start_long_runs(ann, 8)
    var jobs = 8, kept_runs = 0
    for burst in bursts {
      for _ in 0..burst.sweeps {
        accepted = try_submit(ann, burst.runs, burst.is_by_form)
        expect (accepted is none) == (jobs + min(burst.runs, 8) > max_jobs)
        id = accepted else break
        jobs += min(burst.runs, 8)
        if burst.is_deleted { _ = ann.delete("/sweeps/{id}") } else { kept_runs += burst.runs }
      }

      expect saved_jobs() == jobs
    }

    _ = run_sweep(bo, List.filled(8, small_config(1, frames: 1)))

    // Once the long runs stop, all that she kept finishes, and she has room again.
    _ = ann.delete("/sweeps/{long}")
    wait(10s)
    runs = ann.get("/runs?limit=1000")
    expect runs.int_at("total") == kept_runs and not runs.contains("null")
    expect saved_jobs() == 0 and try_submit(ann, 8, false) is not none
  })
}

test "a run that's stopped halfway saves nothing, and later comes to its usual counts" {
  how = each("kill", "power loss", "shutdown")
  scenarios.run(slow_server.main, () => {
    ann = sign_up("ann")
    config = config_of(10, 16, (0, 15), frames: 1000, seed: 42)
    id = start_sweep(ann, [config])
    wait(1s)
    match how {
      "kill" => kill()
      "power loss" => power_loss()
      else => _ = send_sigterm()
    }

    start([])
    expect ann.get("/runs").json_at("runs.0.idle") == "null"
    expect becomes_true(1m, () => finished_runs(ann, id) == 1)
    expect ann.get("/runs").contains(`"successes":5604,"collisions":2013,"idle":8383`)
  })
}

test "a run may take longer than the minute that a job usually gets" {
  scenarios.run(slow_server.main, () => {
    ann = sign_up("ann")
    id = start_sweep(ann, [small_config(1, frames: 7000)])
    wait(1m)
    expect finished_runs(ann, id) == 0
    expect becomes_true(1m, () => finished_runs(ann, id) == 1)
  })
}
