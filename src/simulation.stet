// The seeded simulation of one configuration. It can stop after any frame and go on later.
//
// Saved results have to stay repeatable, so don't change the order of the draws: in each frame, the
// nodes that have no beacon waiting draw one backoff each, from the first node to the last.
import random
import ./channel { Counts }
import ./configuration { Config }

pub type Simulation {
  pub readonly config: Config,
  pub readonly frames_done: Size = 0,
  pub readonly counts: Counts = Counts {},
  rng: random.Rng,

  // For each node, how many slots after the next frame's start it sends. That's negative if it has
  // no beacon waiting.
  waits: List<Int>,
}
  claim @frames_done <= @config.frames
  claim @counts.total() == @frames_done * @config.slots_per_frame
  claim @waits.size == @config.nodes

  // No node is ever left waiting for longer than the window allows.
  claim every wait in @waits { -@config.slots_per_frame <= wait <= @config.backoff_max }

pub fn Simulation.new(config: Config) -> Simulation uses nothing {
  claim result.config == config and result.frames_done == 0

  Simulation { config, rng: random.new(config.seed), waits: List.filled(config.nodes, -1) }
}

pub fn Simulation.is_finished(self) -> Bool { @frames_done == @config.frames }

// Simulates this many more frames, or as many as are left.
pub fn Simulation.advance(edit self, frames: Size) uses nothing {
  claim @config == old @config
  claim @frames_done == min(old @frames_done + frames, @config.frames)

  for _ in 0..min(frames, @config.frames - @frames_done) { @run_frame() }
}

fn Simulation.run_frame(edit self) {
  require not @is_finished()
  claim @config == old @config and @frames_done == old @frames_done + 1

  slots = @config.slots_per_frame
  draw_backoffs(@config, edit @rng, edit @waits)
  frame = channel.count_frame(slots, @waits)
  for edit wait in @waits { wait -= slots }

  @frames_done += 1
  @counts = Counts {
    successes: @counts.successes + frame.successes,
    collisions: @counts.collisions + frame.collisions,
    idle: @counts.idle + frame.idle,
  }
}

// Gives a backoff to each node that has no beacon waiting.
fn draw_backoffs(config: Config, edit rng: random.Rng, edit waits: [Int]) {
  claim every node in 0..waits.size {
    if (old waits)[node] < 0 {
      config.backoff_min <= waits[node] <= config.backoff_max
    } else {
      waits[node] == (old waits)[node]
    }
  }

  // `below` promises the same numbers in later releases of the library, and `between` doesn't.
  choices = config.backoff_max - config.backoff_min + 1
  for edit wait in waits {
    if wait < 0 { wait = config.backoff_min + rng.below(choices) }
  }
}
