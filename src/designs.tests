import server/scenarios { TestClient, anonymous, wait }
import ./channel { Counts }
import ./configs { config_of, design, eight_designs }
import ./configuration { Config }
import ./main
import ./scenes { run_sweep, sign_up, start_sweep, submit }
import ./slow_server

data Listing is Json { total: Int, designs: List<DesignLine> }

fn listing(client: TestClient, query: Str = "") -> Listing {
  json.decode<Listing>(client.get("/designs?{query}").body)
}

fn only_design(client: TestClient, query: Str = "") -> DesignLine {
  found = listing(client, query)
  expect found.total == 1 and found.designs.size == 1
  found.designs[0]
}

fn rounded(rate: F64?) -> Text { rate.map(value => value.to_fixed(5)) else "null" }

test "a design is reported over its seeds, each of which counts once" with scenarios {
  scenarios.run(main.main, () => {
    ann = sign_up("ann")
    _ = run_sweep(ann, design(4, 8, (0, 7), [1, 2, 3]))
    first = only_design(ann)
    expect first
      is DesignLine { seeds: 3, finished_seeds: 3, successes: 798, collisions: 191, idle: 1411, .. }
    expect rounded(first.collision_rate) == "0.07958"
    expect rounded(first.busy_collision_rate) == "0.19312"
    expect first.success_rate == 0.3325 and rounded(first.margin) == "0.04072"
    expect first.verdict == :best

    overlapping = run_sweep(ann, design(4, 8, (0, 7), [3, 3, 4]))
    both = only_design(ann)
    expect both is DesignLine {
      seeds: 4,
      finished_seeds: 4,
      successes: 1067,
      collisions: 255,
      idle: 1878,
      ..,
    }

    expect rounded(both.success_rate) == "0.33344" and rounded(both.margin) == "0.02151"

    alone = only_design(ann, "sweep={overlapping}")
    expect alone
      is DesignLine { seeds: 2, finished_seeds: 2, successes: 549, collisions: 122, idle: 929, .. }
    expect rounded(alone.margin) == "0.08736"

    // Bob's runs of the same design are his alone.
    bob = sign_up("bob")
    expect listing(bob).total == 0
    _ = run_sweep(bob, design(4, 8, (0, 7), [1, 2, 3]))
    expect only_design(bob) == first and only_design(ann) == both
  })
}

test "the list of designs refuses what the list of runs does" with scenarios {
  scenarios.run(main.main, () => {
    (ann, bob) = (sign_up("ann"), sign_up("bob"))
    id = run_sweep(ann, design(4, 8, (0, 7), [1]))
    for (client, query, status) in [
      (copy ann, "limit=0", 400),
      (copy ann, "limit=1001", 400),
      (copy ann, "offset=-1", 400),
      (copy ann, "offset=x", 400),
      (copy ann, "sweep={id}&sweep=nothing", 404),
      (copy bob, "sweep={id}", 404),
      (anonymous(), "", 401),
    ] {
      reply = client.get("/designs?{query}")
      expect reply.status() == status and reply.body == client.get("/runs?{query}").body
    }

    expect listing(ann, "offset=9&limit=1000") == Listing { total: 1, designs: [] }
  })
}

// A design's settings, successes, success rate, margin and verdict.
fn summary(line: DesignLine) -> Text {
  "{line.nodes}/{line.slots_per_frame}/{line.backoff_min}-{line.backoff_max}"
    + " {json.encode(line.successes)} {rounded(line.success_rate)} {rounded(line.margin)}"
    + " {line.verdict?.name else "null"}"
}

fn summaries(client: TestClient, query: Str = "") -> List<Text> {
  listing(client, query).designs.map(line => summary(line))
}

const eight_summaries: List<Text> = [
  "4/4/0-3 654 0.40875 0.04376 best",
  "4/4/0-4 644 0.40250 0.02274 close",
  "4/4/0-7 586 0.36625 0.00947 close",
  "4/8/0-7 1067 0.33344 0.02151 behind",
  "4/8/0-4 792 0.24750 0.01077 behind",
  "4/8/0-3 654 0.20438 0.02188 behind",
  "4/4/0-0 0 0.00000 0.00000 behind",
  "4/8/0-0 0 0.00000 0.00000 behind",
]

test "designs are ranked and judged, whichever page or sweep they're in" with scenarios {
  scenarios.run(main.main, () => {
    ann = sign_up("ann")
    older = run_sweep(ann, design(4, 8, (0, 7), [1, 2, 3]))
    newer = run_sweep(ann, design(4, 8, (0, 7), [3, 3, 4]))
    _ = run_sweep(ann, eight_designs())
    expect listing(ann).total == 8 and summaries(ann) == eight_summaries
    expect listing(ann, "offset=1&limit=1").total == 8
    expect summaries(ann, "offset=1&limit=1") == [eight_summaries[1]]

    before = ann.get("/designs").body
    for id in [older, newer] { expect ann.delete("/sweeps/{id}").status() == 204 }
    expect ann.get("/designs").body == before
  })
}

test "a ceiling leaves designs out of the list, the total and the verdicts" with scenarios {
  scenarios.run(main.main, () => {
    ann = sign_up("ann")
    _ = run_sweep(ann, eight_designs())
    expect summaries(ann, "max_busy_collision_rate=0.3")
      == ["4/4/0-7 586 0.36625 0.00947 best", "4/8/0-7 1067 0.33344 0.02151 behind"]
    for (ceiling, total) in [("0.3", 2), ("1", 8), ("0.1", 0), ("3e-1", 2)] {
      expect listing(ann, "max_busy_collision_rate={ceiling}").total == total
    }

    // A design's own rate, as it's reported, keeps it.
    rate = ann.get("/designs").json_at("designs.2.busy_collision_rate")
    expect listing(ann, "max_busy_collision_rate={rate}").total == 2

    for ceiling in ["1.5", "-0.1", "NaN", "x", "inf", "1e999", "30%25", ""] {
      reply = ann.get("/designs?max_busy_collision_rate={ceiling}")
      expect reply.status() == 400 and reply.contains("max_busy_collision_rate")
    }
  })
}

fn lone_nodes() -> List<Config> {
  design(1, 2, (1, 1), [1, 2]) + design(1, 2, (0, 0), [1, 2]) + design(1, 2, (200, 200), [1])
}

const lone_summaries: List<Text> = [
  "1/2/0-0 200 0.50000 0.00000 best",
  "1/2/1-1 200 0.50000 0.00000 best",
  "1/2/200-200 0 0.00000 null null",
]

test "each number of nodes has its own best designs" with scenarios {
  scenarios.run(main.main, () => {
    ann = sign_up("ann")
    _ = run_sweep(ann, eight_designs())
    _ = run_sweep(ann, lone_nodes())
    expect summaries(ann) == lone_summaries + eight_summaries
    expect summaries(ann, "max_busy_collision_rate=0") == lone_summaries
    expect ann.get("/designs").json_at("designs.2")
      == `{"nodes":1,"slots_per_frame":2,"backoff_min":200,"backoff_max":200,"frames":100,`
        + `"seeds":1,"finished_seeds":1,"successes":0,"collisions":0,"idle":200,"collision_rate":0,`
        + `"busy_collision_rate":null,"success_rate":0,"margin":null,"verdict":null}`
  })
}

const csv_header = "nodes,slots_per_frame,backoff_min,backoff_max,frames,seeds,finished_seeds,"
  + "successes,collisions,idle,collision_rate,busy_collision_rate,success_rate,margin,verdict\r\n"

test "the CSV file has what the list has, with no paging" with scenarios {
  scenarios.run(main.main, () => {
    ann = sign_up("ann")
    chosen = run_sweep(ann, eight_designs())
    expect ann.get("/designs.csv?max_busy_collision_rate=0.1").body == csv_header

    _ = run_sweep(ann, lone_nodes())
    for query in ["", "sweep={chosen}", "max_busy_collision_rate=0.3"] {
      reply = ann.get("/designs.csv?{query}&offset=1&limit=1")
      expect reply.header("content-disposition").contains("designs.csv")
      expect reply.body.starts_with("{csv_header}")
      expect csv.decode<DesignLine>(reply.body, ',') == listing(ann, query).designs
    }

    expect ann.get("/designs.csv").body.lines()[1] == "1,2,0,0,100,2,2,200,0,200,0,0,0.5,0,best"
    expect ann.get("/designs.csv?max_busy_collision_rate=1.5").status() == 400
    expect sign_up("bob").get("/designs.csv?sweep={chosen}").status() == 404
    expect anonymous().get("/designs.csv").status() == 401
  })
}

test "a design with no finished seed has no counts, comes last and passes any ceiling"
    with scenarios {
  scenarios.run(slow_server.main, () => {
    ann = sign_up("ann")
    for configs in [eight_designs(), lone_nodes()] { _ = submit(ann, configs) }
    wait(1m)
    endless = start_sweep(ann, [config_of(4, 4, (0, 3), frames: 1_000_000_000)])
    wait(1s)

    unfinished = "4/4/0-3 null null null null"
    expect listing(ann).total == 12 and summaries(ann)[11] == unfinished
    expect ann.get("/designs.csv").body.ends_with("\r\n4,4,0,3,1000000000,1,0,,,,,,,,\r\n")
    expect summaries(ann, "max_busy_collision_rate=0") == lone_summaries + [unfinished]

    expect ann.delete("/sweeps/{endless}").status() == 204
    expect listing(ann).total == 11
  })
}

// Finished runs of one design, which have these successes and no collisions.
fn runs_with(window: Int, frames: Int, successes: [Size]) -> List<Run> {
  List.filled_by(successes.size, seed => Run {
    config: config_of(1, 1, (window, window), frames, seed),
    counts: Counts { successes: successes[seed], idle: frames - successes[seed] },
  })
}

fn verdicts(runs: [Run]) -> List<(Int, Verdict?)> {
  compare(runs).map(line => (line.backoff_min, line.verdict))
}

test "a design with one seed is nobody's rival" {
  runs = runs_with(0, 100, [10, 10]) + runs_with(1, 100, [90])
  expect verdicts(runs) == [(1, none), (0, :best)]
}

test "a design is close if it's close to any of the best, and not if it's only close to another" {
  (steady, loose) = each((0, 1), (1, 0))
  best = runs_with(steady, 100, [50, 50]) + runs_with(loose, 100, [49, 51])
  runs =
    best + runs_with(2, 100, [35, 45]) + runs_with(3, 100, [38, 38]) + runs_with(4, 100, [37, 37])
  expect verdicts(runs) == [(0, :best), (1, :best), (2, :close), (3, :close), (4, :behind)]
}

test "of two rates that round to the same float, only the higher is best" {
  runs = runs_with(0, 999_999_997, [499_999_998, 499_999_998])
    + runs_with(1, 999_999_999, [499_999_999, 499_999_999])
  expect compare(runs)[0].success_rate == compare(runs)[1].success_rate
  expect verdicts(runs) == [(1, :best), (0, :behind)]
}
