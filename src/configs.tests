// The configurations that tests use, and the counts that the simulation gives them.
import ./channel { Counts }
import ./configuration { Config }
import ./simulation { Simulation }

pub fn config_of(
  nodes: Int,
  slots: Int,
  window: (Int, Int),
  frames: Int = 100,
  seed: Int = 1,
) -> Config {
  (backoff_min, backoff_max) = window
  Config { nodes, slots_per_frame: slots, backoff_min, backoff_max, frames, seed }
}

// One design, with each of these seeds.
pub fn design(
  nodes: Int,
  slots: Int,
  window: (Int, Int),
  seeds: [Int],
  frames: Int = 100,
) -> List<Config> {
  seeds.map(seed => config_of(nodes, slots, window, frames, seed))
}

// Four nodes, with two frame lengths, four windows and four seeds.
pub fn eight_designs() -> List<Config> {
  [4, 8].flat_map(slots => [0, 3, 4, 7].flat_map(high => design(4, slots, (0, high), [1, 2, 3, 4])))
}

// One design, with the lowest seed and the highest.
pub fn extreme_seeds() -> List<Config> { design(4, 4, (0, 3), [Int.min_value(), Int.max_value()]) }

pub fn small_config(seed: Int, frames: Int = 100) -> Config {
  config_of(5, 8, (0, 7), frames, seed)
}

// Small runs whose seeds count up.
pub fn small_configs(runs: Int, first_seed: Int = 1) -> List<Config> {
  List.filled_by(runs, at => small_config(first_seed + at))
}

// Both nodes send in the same slot of each frame of four, unless it's too late to send at all.
pub fn fixed_config(backoff: Int, seed: Int) -> Config {
  config_of(2, 4, (backoff, backoff), frames: 10, seed: seed)
}

// Each order puts these three differently. In the second every beacon collides, but in few slots.
// In the third nobody sends.
pub fn three_to_order() -> List<Config> {
  [small_config(1), config_of(2, 100, (0, 0), frames: 10, seed: 2), fixed_config(1000, seed: 3)]
}

// The counts of a whole run, simulated without a pause.
pub fn simulated(config: Config) -> Counts {
  var whole = Simulation(config)
  whole.advance(config.frames)
  whole.counts()
}
