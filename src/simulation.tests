import sim
import ./configs { config_of, simulated }

// A plain version, which goes slot by slot and counts down a timer for each node.
fn model(config: Config) -> Counts {
  var rng = random.new(config.seed), counts = Counts {}
  var timers = List<Int?>.filled(config.nodes, none)
  for _ in 0..config.frames {
    for edit timer in timers {
      if timer is none { timer = rng.between(config.backoff_min, config.backoff_max) }
    }

    for _ in 0..config.slots_per_frame {
      match timers.count(timer => timer == some(0)) {
        0 => counts.idle += 1
        1 => counts.successes += 1
        else => counts.collisions += 1
      }

      for edit timer in timers {
        timer = if timer is some(left) and left > 0 { some(left - 1) } else { none }
      }
    }
  }

  counts
}

type Few = Int where 1 <= it <= 12
type Wait = Int where 0 <= it <= 20
data Small { nodes: Few, slots: Few, low: Wait, width: Wait, frames: Few, seed: Int }

fn Small.config(self) -> Config {
  config_of(@nodes, @slots, (@low, @low + @width), @frames, @seed)
}

test "it agrees with the slot-by-slot model" (small: Small) {
  expect simulated(small.config()) == model(small.config())
}

test "stopping and going on doesn't change the counts" (small: Small, pauses: List<Wait>) {
  var simulation = Simulation(small.config())
  for frames in pauses { simulation.advance(frames) }
  simulation.advance(small.frames)
  expect simulation.is_finished() and simulation.counts() == simulated(small.config())
}

test "a window of one value leaves nothing to chance" {
  expect simulated(config_of(1, 4, (3, 3), 10)) == Counts { successes: 10, idle: 30 }
  expect simulated(config_of(2, 4, (0, 0), 10)) == Counts { collisions: 10, idle: 30 }
}

test "a backoff that's longer than the frame carries on into the next" {
  expect simulated(config_of(1, 4, (4, 4), 10)) == Counts { successes: 5, idle: 35 }
  expect simulated(config_of(3, 4, (40, 50), 10)) == Counts { idle: 40 }
}

test "every backoff in the window is drawn, including both ends" {
  var rng = random.new(1), waits = List.filled(200, -1)
  draw_backoffs(config_of(200, 10, (3, 6), 1), proof_only(0), edit rng, edit waits)
  expect Set.of(waits) == Set.of([3, 4, 5, 6])
}

test "a long run comes close to what probability predicts" {
  counts = simulated(config_of(10, 16, (0, 15), 20_000))
  slots = F64(counts.total())
  misses = 15.0 / 16.0  // the chance that one node doesn't pick a given slot
  expect (F64(counts.idle) / slots - misses.powi(10)).abs() < 0.003
  expect (F64(counts.successes) / slots - 10.0 / 16.0 * misses.powi(9)).abs() < 0.003
}

// These came from a separate program, with its own xoshiro256**. If they change, then a designer
// can no longer repeat a saved run.
test "a configuration and a seed give the counts that they always have" {
  expect simulated(config_of(10, 16, (0, 15), 1000, seed: 42))
    == Counts { successes: 5604, collisions: 2013, idle: 8383 }
  expect simulated(config_of(10, 16, (0, 15), 1000, seed: 43))
    == Counts { successes: 5700, collisions: 1956, idle: 8344 }
  expect simulated(config_of(30, 8, (2, 40), 500, seed: -7))
    == Counts { successes: 1456, collisions: 1313, idle: 1231 }
}

// The workers share the heap, so a run that used it for every frame would slow all the others.
test "a slice of many frames asks no more of the heap than a slice of one" (small: Small) {
  config = Config { ..small.config(), frames: 100 }
  var short = Simulation(config), long = Simulation(config)
  expect sim.bytes_allocated(() => long.advance(100)) == sim.bytes_allocated(() => short.advance(1))
}
