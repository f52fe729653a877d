// Adds up the runs of each design, which is a configuration without its seed.
import ./channel { Counts }
import ./confidence { Sample }
import ./configuration { Backoff, Config, Frames, Nodes, Slots }
import ./rates { Rates }
import ./state { Run }

// Designs are ordered by these fields, from the first to the last.
pub data Design {
  nodes: Nodes,
  slots_per_frame: Slots,
  backoff_min: Backoff,
  backoff_max: Backoff,
  frames: Frames,
}

pub Design is Ordered

fn design_of(config: Config) -> Design {
  Config { nodes, slots_per_frame, backoff_min, backoff_max, frames, seed: _ } = config
  Design { nodes, slots_per_frame, backoff_min, backoff_max, frames }
}

pub fn Design.slots_per_run(self) -> Int { @frames * @slots_per_frame }

// `successes` has a count for each finished seed.
pub type Tally {
  pub readonly design: Design,
  pub readonly seeds: Size = 0,
  pub readonly successes: Sample = Sample {},
  pub readonly collisions: Int = 0,
  pub readonly idle: Int = 0,
}
  claim @successes.sum + @collisions + @idle
    == @successes.size * @design.frames * @design.slots_per_frame

// A seed counts once. Any of its finished runs will do, since they all have the same counts.
pub fn by_design(runs: [Run]) -> List<Tally> {
  var tallies = Map<Design, Tally>(), seen = Set<Config>(), finished = Set<Config>()
  for run in runs {
    invariant every key, found in tallies { found.design == key }

    design = design_of(run.config)
    edit tally = tallies.get_or_insert(design, Tally { design })
    if seen.add(run.config) { tally.seeds += 1 }
    if run.counts is some(counts) and finished.add(run.config) { tally.add_finished_seed(counts) }
  }

  tallies.values()
}

fn Tally.add_finished_seed(edit self, counts: Counts) {
  proved require counts.total() == @design.frames * @design.slots_per_frame

  @successes.add(counts.successes)
  @collisions += counts.collisions
  @idle += counts.idle
}

pub fn Tally.finished_seeds(self) -> Size { @successes.size }

pub fn Tally.slots(self) -> Int { @finished_seeds() * @design.slots_per_run() }

pub fn Tally.rates(self) -> Rates { Rates(@successes.sum, @collisions, @idle) }

// The margin of the success rate, if there are enough finished seeds for one.
pub fn Tally.margin(self) -> F64? { (try @successes.margin()) / F64(@design.slots_per_run()) }
