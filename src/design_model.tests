// Checks the comparison of designs against a slow model, which is written from NOTES.md and shares
// no code with it.
import random
import ./channel { Counts }
import ./configs { config_of, simulated }
import ./configuration { Config }
import ./designs { DesignLine, Verdict }
import ./state { Run }

const seed_count = 5
const t_by_seeds = [0.0, 0.0, 12.7062047, 4.3026527, 3.1824463, 2.7764451]

fn ratio(part: Int, whole: Int) -> F64? {
  if whole > 0 { F64(part) / F64(whole) } else { none }
}

// The line for this configuration's design, with no verdict yet.
fn model_line(config: Config, runs: [Run]) -> DesignLine {
  var seeds = 0, finished = List<Counts>()
  for seed in 0..seed_count {
    repeats = runs.filter(run => run.config == Config { ..config, seed })
    if not repeats.is_empty() { seeds += 1 }
    finished.extend(repeats.filter_map(run => run.counts).first_items(1))
  }

  n = finished.size
  successes = finished.sum(counts => Int(counts.successes))
  collisions = finished.sum(counts => Int(counts.collisions))
  idle = finished.sum(counts => Int(counts.idle))
  rates = finished.map(counts => F64(counts.successes) / F64(counts.total()))
  mean = rates.sum() / F64(n)
  deviation = (rates.sum(rate => (rate - mean).powi(2)) / F64(n - 1)).sqrt()
  DesignLine {
    nodes: config.nodes,
    slots_per_frame: config.slots_per_frame,
    backoff_min: config.backoff_min,
    backoff_max: config.backoff_max,
    frames: config.frames,
    seeds,
    finished_seeds: n,
    successes: if n > 0 { successes } else { none },
    collisions: if n > 0 { collisions } else { none },
    idle: if n > 0 { idle } else { none },
    collision_rate: ratio(collisions, successes + collisions + idle),
    busy_collision_rate: ratio(collisions, successes + collisions),
    success_rate: ratio(successes, successes + collisions + idle),
    margin: if n > 1 { t_by_seeds[n] * deviation / F64(n).sqrt() } else { none },
    verdict: none,
  }
}

fn model_verdict(line: DesignLine, lines: [DesignLine]) -> Verdict? {
  (rate, margin) = (try line.success_rate, try line.margin)
  rivals = lines
    .filter(other => other.nodes == line.nodes)
    .filter_map(other => some((try other.success_rate, try other.margin)))
  if not rivals.any(rival => rival.0 > rate) { return :best }
  best = rivals.filter(rival => not rivals.any(other => other.0 > rival.0))
  if best.any(rival => rate + margin >= rival.0 - rival.1) { :close } else { :behind }
}

fn model(runs: [Run], ceiling: F64?) -> List<DesignLine> {
  configs = Set.of(runs.map(run => Config { ..run.config, seed: 0 })).keys()
  lines = configs
    .map(config => model_line(config, runs))
    .filter(line => (line.busy_collision_rate else 0.0) <= (ceiling else 1.0))
  lines
    .map(line => DesignLine { ..line, verdict: model_verdict(line, lines) })
    .sorted_by(
      line => (
        line.nodes,
        -(line.success_rate else -1.0),
        (line.slots_per_frame, line.backoff_min, line.backoff_max, line.frames),
      )
    )
}

// There are few designs, seeds and frames, so that seeds repeat and rates tie.
fn draw_runs(edit rng: random.Rng) -> List<Run> {
  var runs = List<Run>()
  for _ in 0..rng.below(200) {
    (low, nodes, slots) = (rng.below(2), 1 + rng.below(3), 1 + rng.below(2))
    (high, frames) = (low + rng.below(3), 1 + 9 * rng.below(2))
    config = config_of(nodes, slots, (low, high), frames, seed: rng.below(seed_count))
    runs.push(Run { config, counts: if rng.below(4) > 0 { simulated(config) } else { none } })
  }

  runs
}

test "designs agree with the model" (seed: Int) {
  var rng = random.new(seed)
  runs = draw_runs(edit rng)
  ceilings: List<designs.Ceiling?> = [none, 0.0, 0.2, 0.5, 1.0]
  for ceiling in ceilings {
    (found, expected) =
      (designs.compare(runs, ceiling), model(runs, ceiling.map(rate => F64(rate))))
    expect found.size == expected.size
    for at, line in found {
      expect line == DesignLine { ..expected[at], margin: line.margin }
      match (line.margin, expected[at].margin) {
        (some(margin), some(wanted)) => expect (margin - wanted).abs() <= wanted * 1e-6 + 1e-15
        else => expect line.margin == expected[at].margin
      }
    }
  }
}

test "it makes no difference how often seeds ran, or in what order" (seed: Int) {
  var rng = random.new(seed)
  runs = draw_runs(edit rng)
  var more = copy runs
  for run in runs {
    if rng.below(2) == 0 { more.push(run) }
    if rng.below(2) == 0 { more.push(Run { config: run.config }) }
  }

  rng.shuffle(edit more)
  expect designs.compare(more) == designs.compare(runs)
}
