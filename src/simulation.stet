// The seeded simulation of one configuration. It can stop after any frame and go on later.
//
// Saved results have to stay repeatable, so don't change the order of the draws: in each frame, the
// nodes that have no beacon waiting draw one backoff each, from the first node to the last.
part proofs/simulation

import random
import ./channel { Counts }
import ./configuration { Config }
import ./timeline { Beacon, are_counts_after, beacons_of }

// What one frame passes on to the next. `waits` has, for each node, how many slots after the next
// frame's start it sends. That's negative if it has no beacon waiting.
data Network { rng: random.Rng, waits: List<Int>, counts: Counts }

pub type Simulation {
  pub readonly config: Config,
  pub readonly frames_done: Size,
  network: Network,
}
  claim @frames_done <= @config.frames
  claim @network.counts.total() == @frames_done * @config.slots_per_frame
  claim @network.waits.size == @config.nodes

  // No node is ever left waiting for longer than the window allows.
  claim every wait in @network.waits { -@config.slots_per_frame <= wait <= @config.backoff_max }

  // Its counts are those of the timeline's slots so far, wherever it stopped along the way.
  claim are_counts_after(@config, @frames_done, @network.counts)

  // Its generator and its waits are where the timeline has them.
  claim follows(
    @config,
    beacons_of(@config, @frames_done),
    @frames_done,
    @network.rng,
    @network.waits,
  )

// What a finished simulation came to. No other module can make one.
pub type Outcome { pub readonly config: Config, pub readonly counts: Counts }
  claim timeline.are_counts_of(@config, @counts)
  claim @counts.total() == @config.frames * @config.slots_per_frame

pub proof fn same_config_gives_same_counts(a: Simulation, b: Simulation) {
  require a.config == b.config, a.is_finished(), b.is_finished()
  claim a.counts() == b.counts()
}

pub fn Simulation.new(config: Config) -> Simulation uses nothing {
  claim result.config == config and result.frames_done == 0

  Simulation { config, frames_done: 0, network: at_start(config) }
}

pub fn Simulation.is_finished(self) -> Bool { @frames_done == @config.frames }

pub fn Simulation.counts(self) -> Counts {
  claim are_counts_after(@config, @frames_done, result)

  @network.counts
}

pub fn Simulation.outcome(self) -> Outcome {
  proved require @is_finished()
  claim result.config == @config

  Outcome { config: @config, counts: @network.counts }
}

// Simulates this many more frames, or as many as are left.
pub fn Simulation.advance(edit self, frames: Size) uses nothing {
  claim @config == old @config
  claim @frames_done == min(old @frames_done + frames, @config.frames)

  // The frames share this, since workers that use the heap in every frame slow each other down.
  var senders = List<Int>.filled(@config.slots_per_frame, 0)
  for _ in 0..min(frames, @config.frames - @frames_done) {
    @network = after_frame(@config, proof_only(@frames_done), @network, edit senders)
    @frames_done += 1
  }
}

fn at_start(config: Config) -> Network {
  Network { rng: random.new(config.seed), waits: List.filled(config.nodes, -1), counts: Counts {} }
}

fn after_frame(
  config: Config,
  frame: ProofOnly<Size>,
  take network: Network,
  edit senders: [Int],
) -> Network {
  proved require senders.size == config.slots_per_frame
  proved require are_counts_after(config, frame, network.counts)
  proved require follows(config, beacons_of(config, frame), frame, network.rng, network.waits)
  claim are_counts_after(config, frame + 1, result.counts)
  claim follows(config, beacons_of(config, frame + 1), frame + 1, result.rng, result.waits)
  claim result.counts.total() == network.counts.total() + config.slots_per_frame
  claim if every wait in network.waits { wait <= config.backoff_max } {
    every wait in result.waits { -config.slots_per_frame <= wait <= config.backoff_max }
  }

  slots = config.slots_per_frame
  draw_backoffs(config, frame, edit network.rng, edit network.waits)
  counted = channel.count_frame(slots, network.waits, edit senders)
  proof counts_of_one_more_frame(config, frame, network.rng, network.waits)
  for edit wait in network.waits { wait -= slots }

  network.counts.successes += counted.successes
  network.counts.collisions += counted.collisions
  network.counts.idle += counted.idle
  network
}

// Gives a backoff to each node that has no beacon waiting.
fn draw_backoffs(config: Config, frame: ProofOnly<Size>, edit rng: random.Rng, edit waits: [Int]) {
  proved require follows(config, beacons_of(config, frame), frame, rng, waits)
  claim follows(config, beacons_of(config, frame + 1), frame, rng, waits)
  claim every node in 0..waits.size {
    if (old waits)[node] < 0 {
      config.backoff_min <= waits[node] <= config.backoff_max
    } else {
      waits[node] == (old waits)[node]
    }
  }

  // `below` promises the same numbers in later releases of the library, and `between` doesn't.
  choices = config.backoff_max - config.backoff_min + 1
  spec earlier = beacons_of(config, frame)
  for node, edit wait in waits {
    invariant follows(config, timeline.with_draws(config, earlier, frame, node), frame, rng, waits)

    prove (wait >= 0) == timeline.is_waiting(config, earlier, node, frame)
    if wait < 0 { wait = config.backoff_min + rng.below(choices) }
  }
}
