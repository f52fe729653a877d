// What a designer asks to have simulated.
import json { Json }

pub type Nodes = Int where 1 <= it <= 65_535
pub type Slots = Int where 1 <= it <= 65_535
pub type Backoff = Int where 0 <= it <= 1_000_000_000
pub type Frames = Int where 1 <= it <= 1_000_000_000

pub data Config {
  nodes: Nodes,
  slots_per_frame: Slots,
  backoff_min: Backoff,
  backoff_max: Backoff,
  frames: Frames,
  seed: Int,
} where backoff_min <= backoff_max, "backoff_min can't be above backoff_max"

pub Config is Json { is_saved = true }
pub Config is Ordered

// The work is measured in steps, of which a frame takes one for each node and each slot.
pub fn Config.steps_per_frame(self) -> Int { @nodes + @slots_per_frame }

pub fn Config.steps(self) -> Int { @frames * @steps_per_frame() }
