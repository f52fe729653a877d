// What a designer asks to have simulated.
import json { Json }

pub type Nodes = Int where 1 <= it <= 65_535
pub type Slots = Int where 1 <= it <= 65_535
pub type Backoff = Int where 0 <= it <= 1_000_000_000
pub type Frames = Int where 1 <= it <= 1_000_000_000

// A frame takes a step for each node and each slot. This many take tens of seconds.
const max_steps = 10_000_000_000

pub data Config {
  nodes: Nodes,
  slots_per_frame: Slots,
  backoff_min: Backoff,
  backoff_max: Backoff,
  frames: Frames,
  seed: Int,
}
  where backoff_min <= backoff_max, "backoff_min can't be above backoff_max",
    frames * (nodes + slots_per_frame) <= max_steps,
    "frames times (nodes + slots_per_frame) can't be above 10,000,000,000"

pub Config is Json
