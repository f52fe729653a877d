// The seeded simulation of one configuration. It can stop after any frame and go on later.
//
// Saved results have to stay repeatable, so don't change the order of the draws: in each frame, the
// nodes that have no beacon waiting draw one backoff each, from the first node to the last.
import random
import ./channel { Counts }
import ./configuration { Config }

// What one frame passes on to the next. `waits` has, for each node, how many slots after the next
// frame's start it sends. That's negative if it has no beacon waiting.
data Network { rng: random.Rng, waits: List<Int>, counts: Counts }

pub type Simulation {
  pub readonly config: Config,
  pub readonly frames_done: Size,
  network: Network,
}
  claim @frames_done <= @config.frames
  claim @network.counts.total() == @frames_done * @config.slots_per_frame
  claim @network.waits.size == @config.nodes

  // No node is ever left waiting for longer than the window allows.
  claim every wait in @network.waits { -@config.slots_per_frame <= wait <= @config.backoff_max }

  // Where it stopped along the way makes no difference.
  claim @network == replay(@config, @frames_done)

spec fn replay(config: Config, frames: Int) -> Network {
  if frames <= 0 { at_start(config) } else { after_frame(config, replay(config, frames - 1)) }
}

pub proof fn same_config_gives_same_counts(a: Simulation, b: Simulation) {
  require a.config == b.config, a.is_finished(), b.is_finished()
  claim a.counts() == b.counts()
}

pub fn Simulation.new(config: Config) -> Simulation uses nothing {
  claim result.config == config and result.frames_done == 0

  Simulation { config, frames_done: 0, network: at_start(config) }
}

pub fn Simulation.is_finished(self) -> Bool { @frames_done == @config.frames }

pub fn Simulation.counts(self) -> Counts { @network.counts }

// Simulates this many more frames, or as many as are left.
pub fn Simulation.advance(edit self, frames: Size) uses nothing {
  claim @config == old @config
  claim @frames_done == min(old @frames_done + frames, @config.frames)

  for _ in 0..min(frames, @config.frames - @frames_done) {
    @network = after_frame(@config, @network)
    @frames_done += 1
  }
}

fn at_start(config: Config) -> Network {
  Network { rng: random.new(config.seed), waits: List.filled(config.nodes, -1), counts: Counts {} }
}

fn after_frame(config: Config, take network: Network) -> Network {
  slots = config.slots_per_frame
  draw_backoffs(config, edit network.rng, edit network.waits)
  frame = channel.count_frame(slots, network.waits)
  for edit wait in network.waits { wait -= slots }

  network.counts.successes += frame.successes
  network.counts.collisions += frame.collisions
  network.counts.idle += frame.idle
  network
}

// Gives a backoff to each node that has no beacon waiting.
fn draw_backoffs(config: Config, edit rng: random.Rng, edit waits: [Int]) {
  claim every node in 0..waits.size {
    if (old waits)[node] < 0 {
      config.backoff_min <= waits[node] <= config.backoff_max
    } else {
      waits[node] == (old waits)[node]
    }
  }

  // `below` promises the same numbers in later releases of the library, and `between` doesn't.
  choices = config.backoff_max - config.backoff_min + 1
  for edit wait in waits {
    if wait < 0 { wait = config.backoff_min + rng.below(choices) }
  }
}
