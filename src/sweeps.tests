import server/scenarios { Reply, TestClient, becomes_true, kill, start, stored_rows, wait }
import ./configs { design, eight_designs, extreme_seeds }
import ./main
import ./scenes { finished_runs, run_sweep, sign_up, start_sweep }
import ./slow_server { max_jobs }

with scenarios

// A sweep's `runs`, `finished` and `reused`.
fn progress(sweep: Reply) -> (Int, Int, Int) {
  (sweep.int_at("runs"), sweep.int_at("finished"), sweep.int_at("reused"))
}

fn progress_of(client: TestClient, id: Str) -> (Int, Int, Int) {
  progress(client.get("/sweeps/{id}"))
}

// One field of each of a sweep's runs.
fn column(client: TestClient, id: Str, field: Str) -> List<Int> {
  reply = client.get("/runs?sweep={id}")
  List.filled_by(reply.int_at("total"), at => reply.int_at("runs.{at}.{field}"))
}

// The design that these tests repeat. `eight_designs` has it, with the seeds 1 to 4.
fn usual(seeds: [Int]) -> List<Config> { design(4, 4, (0, 3), seeds) }

fn endless(seeds: [Int]) -> List<Config> { design(4, 4, (0, 3), seeds, frames: 1_000_000_000) }

// What `/designs` says of that design, from its seeds to its counts.
fn usual_totals(client: TestClient) -> Text {
  name = `"nodes":4,"slots_per_frame":4,"backoff_min":0,"backoff_max":3,"frames":100,`
  rest = copy client.get("/designs").body.cut_text(name).1 else panic("the design isn't listed")
  copy rest.cut_text(`,"collision_rate"`).0
}

test "a sweep whose runs have all been done is finished as it's accepted" {
  scenarios.run(main.main, () => {
    ann = sign_up("ann")
    original = run_sweep(ann, eight_designs())
    expect progress_of(ann, original) == (32, 32, 0)

    reply = scenes.submit(ann, usual([1, 2, 3, 4]))
    repeat = reply.text_at("id")
    expect reply.status() == 202 and reply.body.ends_with(`"runs":4,"finished":4,"reused":4}`)
    expect ann.get("/sweeps/{repeat}").body == reply.body
    expect ann.get("/sweeps").json_at("sweeps.0") == reply.body
    expect column(ann, repeat, "successes") == [153, 155, 173, 173]
    expect ann.get("/runs.csv").body.lines().size == 1 + 32 + 4
  })
}

test "runs are reused wherever they come, and the rest are simulated" {
  scenarios.run(main.main, () => {
    ann = sign_up("ann")
    _ = run_sweep(ann, eight_designs())

    reply = scenes.submit(ann, usual([5, 1, 6, 1, 5]))
    mixed = reply.text_at("id")
    expect progress(reply) == (5, 2, 2)
    expect becomes_true(10s, () => progress_of(ann, mixed) == (5, 5, 2))
    expect column(ann, mixed, "successes") == [161, 153, 156, 153, 161]
    expect usual_totals(ann)
      == `"seeds":6,"finished_seeds":6,"successes":971,"collisions":653,"idle":776`

    expect progress_of(ann, run_sweep(ann, usual(List.filled_by(40, at => at + 1)))) == (40, 40, 6)
    expect usual_totals(ann)
      == `"seeds":40,"finished_seeds":40,"successes":6693,"collisions":4219,"idle":5088`
  })
}

test "a run that differs in any one value isn't reused" {
  scenarios.run(main.main, () => {
    ann = sign_up("ann")
    _ = run_sweep(ann, eight_designs())
    done = usual([1])[0]
    id = run_sweep(ann, [
      Config { ..done, nodes: 5 },
      Config { ..done, slots_per_frame: 5 },
      Config { ..done, backoff_min: 1 },
      Config { ..done, backoff_max: 2 },
      Config { ..done, frames: 99 },
      Config { ..done, seed: -1 },
    ])

    expect progress_of(ann, id) == (6, 6, 0)
    expect column(ann, id, "idle") == [103, 237, 159, 159, 135, 127]
  })
}

test "a finished run is reused while the workers are busy, and an unfinished one isn't" {
  scenarios.run(slow_server.main, () => {
    ann = sign_up("ann")
    _ = run_sweep(ann, usual([1, 2, 3, 4]))
    long = start_sweep(ann, endless([1, 2, 3, 4, 5, 6, 7, 8]))
    wait(1s)

    expect progress(scenes.submit(ann, usual([1, 2, 3, 4]))) == (4, 4, 4)
    expect progress(scenes.submit(ann, endless([1]))) == (1, 0, 0)
    expect finished_runs(ann, long) == 0
  })
}

test "a reused run outlasts the sweep that it came from, and can be reused in turn" {
  scenarios.run(main.main, () => {
    ann = sign_up("ann")
    (original, repeat) = (run_sweep(ann, eight_designs()), run_sweep(ann, usual([1, 2, 3, 4])))
    before = ann.get("/runs?sweep={repeat}").body
    expect ann.delete("/sweeps/{original}").status() == 204
    kill()
    start([])
    expect progress_of(ann, repeat) == (4, 4, 4) and ann.get("/runs?sweep={repeat}").body == before

    id = run_sweep(ann, design(4, 4, (0, 4), [1]) + usual([1]))
    expect progress_of(ann, id) == (2, 2, 1) and column(ann, id, "successes") == [166, 153]
  })
}

test "a colleague's run isn't reused, since that would show what they have run" {
  scenarios.run(main.main, () => {
    (ann, bo) = (sign_up("ann"), sign_up("bo"))
    _ = run_sweep(ann, usual([1, 2]))
    expect progress(scenes.submit(bo, usual([1, 2]))) == (2, 0, 0)
  })
}

test "someone who takes the name of a designer who left gets none of their runs" {
  scenarios.run(main.main, () => {
    dee = sign_up("dee")
    id = run_sweep(dee, extreme_seeds())
    expect dee.delete("/me").status() == 204

    newcomer = sign_up("dee")
    expect newcomer.get("/runs").int_at("total") == 0
    expect newcomer.get("/sweeps/{id}").status() == 404
    expect progress(scenes.submit(newcomer, extreme_seeds())) == (2, 0, 0)
  })
}

test "reuse gets no sweep past the limit on a run's size, or on a designer's jobs" {
  scenarios.run(slow_server.main, () => {
    ann = sign_up("ann")
    _ = run_sweep(ann, usual([1]))
    for _ in 0..max_jobs - 1 { _ = scenes.submit(ann, endless([1])) }
    expect scenes.submit(ann, usual([1, 1])).status() == 409
    expect progress(scenes.submit(ann, usual([1]))) == (1, 1, 1)

    kill()
    start(["MAX_RUN_STEPS=799"])
    expect scenes.submit(ann, usual([1])).status() == 400
  })
}

test "reused runs count toward the 100,000 that a designer may keep" {
  set_time_limit(120s)
  scenarios.run(main.main, () => {
    ann = sign_up("ann")
    _ = run_sweep(ann, usual([1]))
    for _ in 0..9 {
      expect progress(scenes.submit(ann, usual(List.filled(10_000, 1)))) == (10_000, 10_000, 10_000)
    }

    form = "nodes=4&slots=4&windows=0-3&frames=100&seeds={"1+".repeat(9999)}"
    expect ann.post("/forms/sweeps", form, :form).status() == 303
    expect ann.get("/sweeps").int_at("sweeps.0.reused") == 9999

    refused = scenes.submit(ann, usual([1]))
    expect refused.status() == 409 and refused.contains("at most 100,000 runs")

    listed = ann.get("/sweeps")
    expect ann.delete("/sweeps/{listed.text_at("sweeps.5.id")}").status() == 204
    expect ann.post("/forms/sweeps/{listed.text_at("sweeps.6.id")}/delete", "", :form).status()
      == 303
    expect scenes.submit(ann, usual([1])).status() == 202
  })
}

test "a sweep keeps eight jobs going, wherever its reused runs are" {
  scenarios.run(slow_server.main, () => {
    ann = sign_up("ann")
    _ = run_sweep(ann, usual([0]))
    stretch = each(1, 10)
    seeds = List.filled_by(60, at => if at / stretch % 2 == 0 { 0 } else { at })
    id = start_sweep(ann, usual(seeds))
    expect becomes_true(1m, () => {
      (before, jobs) = (60 - finished_runs(ann, id), stored_rows("kit_jobs").size)
      after = 60 - finished_runs(ann, id)
      expect min(after, 8) <= jobs <= min(before, 8)
      after == 0
    })

    expect progress_of(ann, id) == (60, 60, 30)
  })
}

test "a finished run is reused though an older twin is waiting, which is still simulated" {
  scenarios.run(slow_server.main, () => {
    ann = sign_up("ann")
    older = start_sweep(ann, usual(List.filled(39, 2) + [1]))
    _ = run_sweep(ann, usual([1]))
    expect finished_runs(ann, older) < 32
    expect progress(scenes.submit(ann, usual([1]))) == (1, 1, 1)
    expect becomes_true(1m, () => progress_of(ann, older) == (40, 40, 0))
  })
}
