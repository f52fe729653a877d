import server/scenarios { TestClient, anonymous }
import ./main
import ./scenes { design, run_sweep, sign_up }

data Listing is Json { total: Int, designs: List<Line> }

fn listing(client: TestClient, query: Str = "") -> Listing {
  json.decode<Listing>(client.get("/designs?{query}").body)
}

fn only_design(client: TestClient, query: Str = "") -> Line {
  found = listing(client, query)
  expect found.total == 1 and found.designs.size == 1
  found.designs[0]
}

fn rounded(rate: F64?) -> Text { rate.map(value => value.to_fixed(5)) else "null" }

test "a design is reported over its seeds, each of which counts once" with scenarios {
  scenarios.run(main.main, () => {
    ann = sign_up("ann")
    _ = run_sweep(ann, design(4, 8, (0, 7), [1, 2, 3]))
    first = only_design(ann)
    expect first
      is Line { seeds: 3, finished_seeds: 3, successes: 798, collisions: 191, idle: 1411, .. }
    expect rounded(first.collision_rate) == "0.07958"
    expect rounded(first.busy_collision_rate) == "0.19312"
    expect first.success_rate == 0.3325 and rounded(first.margin) == "0.04072"

    b = run_sweep(ann, design(4, 8, (0, 7), [3, 3, 4]))
    both = only_design(ann)
    expect both
      is Line { seeds: 4, finished_seeds: 4, successes: 1067, collisions: 255, idle: 1878, .. }
    expect rounded(both.success_rate) == "0.33344" and rounded(both.margin) == "0.02151"

    alone = only_design(ann, "sweep={b}")
    expect alone
      is Line { seeds: 2, finished_seeds: 2, successes: 549, collisions: 122, idle: 929, .. }
    expect rounded(alone.margin) == "0.08736"

    // Bob's runs of the same design are his alone.
    bob = sign_up("bob")
    expect listing(bob).total == 0
    _ = run_sweep(bob, design(4, 8, (0, 7), [1, 2, 3]))
    expect only_design(bob) == first and only_design(ann) == both
  })
}

test "the list of designs refuses what the list of runs does" with scenarios {
  scenarios.run(main.main, () => {
    (ann, bob) = (sign_up("ann"), sign_up("bob"))
    id = run_sweep(ann, design(4, 8, (0, 7), [1]))
    for (client, query, status) in [
      (copy ann, "limit=0", 400),
      (copy ann, "limit=1001", 400),
      (copy ann, "offset=-1", 400),
      (copy ann, "offset=x", 400),
      (copy ann, "sweep={id}&sweep=nothing", 404),
      (copy bob, "sweep={id}", 404),
      (anonymous(), "", 401),
    ] {
      reply = client.get("/designs?{query}")
      expect reply.status() == status and reply.body == client.get("/runs?{query}").body
    }

    expect listing(ann, "offset=9&limit=1000") == Listing { total: 1, designs: [] }
  })
}
