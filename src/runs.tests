import server/scenarios { TestClient, kill, set_disk_fault, start }
import ./channel { Counts }
import ./configs { config_of, fixed_config, simulated, small_config, three_to_order }
import ./main
import ./scenes { run_sweep, sign_up, start_sweep }

// The seeds of the runs that a query lists, which these tests use as their names.
fn seeds(client: TestClient, query: Str) -> List<Int> {
  reply = client.get("/runs?{query}")
  List.filled_by(reply.int_at("runs.size"), i => reply.int_at("runs.{i}.seed"))
}

test "a run is reported with its configuration, its counts and its rates" with scenarios {
  scenarios.run(main.main, () => {
    ann = sign_up("ann")
    id = run_sweep(ann, [small_config(1)])
    expect ann.get("/runs").json_at("runs.0")
      == "\{\"sweep\":\"{id}\","
        + `"position":0,"nodes":5,"slots_per_frame":8,"backoff_min":0,"backoff_max":7,`
        + `"frames":100,"seed":1,"successes":282,"collisions":99,"idle":419,`
        + `"collision_rate":0.12375,"busy_collision_rate":0.25984251968503935}`
  })
}

test "a run that hasn't finished has no counts, and comes last" with scenarios {
  scenarios.run(main.main, () => {
    ann = sign_up("ann")
    _ = run_sweep(ann, [small_config(-1)])
    set_disk_fault(:slow(1s))
    _ = start_sweep(ann, [small_config(1)])

    expect ann.get("/runs").json_at("runs.0.collisions") == "null"
    expect seeds(ann, "order=collision_rate") == [-1, 1]
    expect seeds(ann, "order=busy_collision_rate") == [-1, 1]
  })
}

test "runs can be chosen by sweep, ordered by either rate, and paged" with scenarios {
  scenarios.run(main.main, () => {
    ann = sign_up("ann")
    older = run_sweep(ann, three_to_order())
    newer = run_sweep(ann, [fixed_config(0, seed: 4)])

    expect seeds(ann, "") == [4, 1, 2, 3]
    expect seeds(ann, "order=collision_rate") == [3, 2, 1, 4]
    expect seeds(ann, "order=busy_collision_rate") == [1, 4, 2, 3]
    expect seeds(ann, "sweep={older}") == [1, 2, 3]
    expect seeds(ann, "sweep={newer}&sweep={older}&sweep={newer}") == [4, 1, 2, 3]
    expect seeds(ann, "order=collision_rate&offset=1&limit=2") == [2, 1]
    expect seeds(ann, "offset=9") == []
    expect ann.get("/runs?limit=1").int_at("total") == 4
    expect sign_up("bo").get("/runs?sweep={older}").status() == 404
  })
}

test "a run of several slices gives the same counts for anyone, and after a restart"
    with scenarios {
  scenarios.run(main.main, () => {
    config = config_of(300, 700, (0, 999), frames: 9000, seed: 7)
    whole = simulated(config)
    for name in ["ann", "bo"] {
      designer = sign_up(name)
      _ = run_sweep(designer, [config])
      kill()
      start([])

      reply = designer.get("/runs")
      expect whole == Counts {
        successes: reply.int_at("runs.0.successes"),
        collisions: reply.int_at("runs.0.collisions"),
        idle: reply.int_at("runs.0.idle"),
      }
    }
  })
}
