// What a run means, for claims: every beacon on one line of slots, numbered from the run's start.
// It shares no code with the simulation, which keeps only a countdown for each node.
part proofs/timeline

import random
import ./channel { Counts }
import ./configuration { Config }

// A node drew this backoff as this frame began.
pub spec data Beacon { node: Int, frame: Int, backoff: Int }

pub spec fn start_of(config: Config, frame: Int) -> Int { frame * config.slots_per_frame }

// A beacon is sent exactly its backoff after its frame's start.
pub spec fn slot_of(config: Config, beacon: Beacon) -> Int {
  start_of(config, beacon.frame) + beacon.backoff
}

pub spec fn sends_in(config: Config, beacons: [Beacon], node: Int, slot: Int) -> Bool {
  any beacon in beacons { beacon.node == node and slot_of(config, beacon) == slot }
}

// Whether the node has a beacon that's still unsent as this frame begins.
pub spec fn is_waiting(config: Config, beacons: [Beacon], node: Int, frame: Int) -> Bool {
  any beacon in beacons {
    beacon.node == node and slot_of(config, beacon) >= start_of(config, frame)
  }
}

// How many nodes send in this slot.
pub spec fn senders(config: Config, beacons: [Beacon], slot: Int) -> Int {
  range_list(0, config.nodes).count(node => sends_in(config, beacons, node, slot))
}

// Whether these are the counts of a whole run.
pub spec fn are_counts_of(config: Config, counts: Counts) -> Bool {
  opaque

  are_counts_after(config, config.frames, counts)
}

// Whether these are the counts of all the slots in a run's first frames.
pub spec fn are_counts_after(config: Config, frames: Int, counts: Counts) -> Bool {
  beacons = beacons_of(config, frames)
  slots = range_list(0, start_of(config, frames))
  counts.collisions == slots.count(slot => senders(config, beacons, slot) >= 2)
    and counts.successes == slots.count(slot => senders(config, beacons, slot) == 1)
    and counts.idle == slots.count(slot => senders(config, beacons, slot) == 0)
}

// The beacons that are drawn in a run's first frames, in the order of their draws.
pub spec fn beacons_of(config: Config, frames: Int) -> [Beacon] {
  if frames <= 0 { return [] }
  with_draws(config, beacons_of(config, frames - 1), frames - 1, config.nodes)
}

// As a frame begins, each of the first `nodes` nodes that isn't waiting takes the next backoff.
pub spec fn with_draws(config: Config, earlier: [Beacon], frame: Int, nodes: Int) -> [Beacon] {
  if nodes <= 0 { return earlier }
  node = nodes - 1
  so_far = with_draws(config, earlier, frame, node)
  if is_waiting(config, earlier, node, frame) { return so_far }
  so_far + [Beacon { node, frame, backoff: backoff_number(config, so_far.size) }]
}

// The seed gives one series of backoffs, which all the nodes share.
pub spec fn backoff_number(config: Config, number: Int) -> Int {
  claim config.backoff_min <= result <= config.backoff_max

  draw(config, rng_after(config, number)).0
}

pub spec fn rng_after(config: Config, draws: Int) -> random.Rng {
  if draws <= 0 { random.new(config.seed) } else { draw(config, rng_after(config, draws - 1)).1 }
}

// One of the window's values, which include both of its ends.
fn draw(config: Config, take rng: random.Rng) -> (Int, random.Rng) {
  claim never panics

  offset = rng.below(config.backoff_max - config.backoff_min + 1)
  (config.backoff_min + offset, rng)
}

// No node sends sooner after the start of the frame that it drew in than the window allows, or
// later.
pub proof fn beacons_keep_to_the_window(config: Config, frames: Int) {
  claim every beacon in beacons_of(config, frames) {
    config.backoff_min
      <= slot_of(config, beacon) - start_of(config, beacon.frame)
      <= config.backoff_max
  }
}

// No node falls silent: once a frame has begun, each has a beacon for that frame or a later one.
pub proof fn no_node_falls_silent(config: Config, frame: Int, node: Int) {
  require frame >= 0, 0 <= node < config.nodes
  claim is_waiting(config, beacons_of(config, frame + 1), node, frame)

  draws_leave_none_out(config, beacons_of(config, frame), frame, config.nodes, node)
}

// No node draws again until the frame after the one that it sends in.
pub proof fn one_beacon_at_a_time(config: Config, frames: Int) {
  claim are_one_at_a_time(config, beacons_of(config, frames))

  if frames > 0 {
    one_beacon_at_a_time(config, frames - 1)
    draws_add_one_at_a_time(config, beacons_of(config, frames - 1), frames - 1, config.nodes)
  }
}

spec fn are_one_at_a_time(config: Config, beacons: [Beacon]) -> Bool {
  every at, later in beacons {
    every earlier in beacons[..at] {
      earlier.node != later.node or slot_of(config, earlier) < start_of(config, later.frame)
    }
  }
}
