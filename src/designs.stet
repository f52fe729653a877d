// Puts designs side by side, each over all of its seeds.
part proofs/designs

import csv
import json { Json }
import ./access { Viewer }
import ./chosen
import ./state { Run, State }
import ./tally { Tally }

pub type Verdict = best | close | behind

// One design. It has no counts or rates until a seed has finished, and no margin or verdict until
// two have.
pub data DesignLine {
  nodes: Int,
  slots_per_frame: Int,
  backoff_min: Int,
  backoff_max: Int,
  frames: Int,
  seeds: Int,
  finished_seeds: Int,
  successes: Int?,
  collisions: Int?,
  idle: Int?,
  collision_rate: F64?,
  busy_collision_rate: F64?,
  success_rate: F64?,
  margin: F64?,
  verdict: Verdict?,
}

pub DesignLine is Json { writes_null = true }
pub DesignLine is csv.Csv

spec fn counts_add_up(line: DesignLine) -> Bool {
  if (line.successes, line.collisions, line.idle)
      is (some(successes), some(collisions), some(idle)) {
    successes + collisions + idle == slots_in(line)
  } else {
    line.finished_seeds == 0
  }
}

spec fn slots_in(line: DesignLine) -> Int {
  line.finished_seeds * line.frames * line.slots_per_frame
}

spec fn is_rival(other: DesignLine, line: DesignLine) -> Bool {
  other.nodes == line.nodes and other.margin is not none
}

// Whether a's successes are a greater share of its slots than b's are.
spec fn beats(a: DesignLine, b: DesignLine) -> Bool {
  (a.successes else 0) * slots_in(b) > (b.successes else 0) * slots_in(a)
}

// The highest busy collision rate that a designer will accept.
pub type Ceiling = F64 where 0.0 <= it <= 1.0, "must be a number from 0 to 1"

// The designs of the sweeps that are named, or of all the viewer's sweeps if none is.
pub fn list(state: State, viewer: Viewer, named: [Text], ceiling: Ceiling?) -> List<DesignLine> {
  compare(chosen.map_runs(state, viewer, named, (_, _, run) => run), ceiling)
}

// A design that's above the ceiling is left out, and is nobody's rival.
pub fn compare(runs: [Run], ceiling: Ceiling? = none) -> List<DesignLine> {
  claim every line in result { counts_add_up(line) }
  claim every line in result {
    every other in result {
      if line.verdict == :best and is_rival(other, line) { not beats(other, line) }
    }
  }

  // A design with two finished seeds is judged, and is denied `best` only if a rival beats it.
  claim every line in result {
    (line.margin is not none) == (line.finished_seeds >= 2)
      and (line.verdict is not none) == (line.finished_seeds >= 2)
  }

  claim every line in result {
    if line.verdict is some(:close | :behind) {
      any other in result { is_rival(other, line) and beats(other, line) }
    }
  }

  var tallies = tally.by_design(runs)
  tallies.retain(each => is_within(each, ceiling))
  tallies.sort_with((a, b) => is_listed_before(a, b))
  leaders = leaders_by_nodes(tallies)
  proof only_a_leader_need_be_asked(leaders, tallies)
  lines = tallies.map(each => line_for(each, verdict_on(each, leaders)))
  prove every line in lines {
    if line.verdict is some(:close | :behind) {
      leaders.get(line.nodes) is some(leader)
        and tallies.find(leader.tally) is some(first)
        and is_rival(lines[first], line)
        and beats(lines[first], line)
    }
  }

  lines
}

// Both numbers are rounded to the nearest float, so 3 of 10 slots is exactly at a ceiling of 0.3.
fn is_within(found: Tally, ceiling: Ceiling?) -> Bool {
  (some(rate), some(highest)) = (found.rates().busy_collision_rate, ceiling) else return true
  rate <= highest
}

// The best of some rivals. If several tie, it's the one with the widest margin, since a design
// that's close to any of them is close to that one.
data Leader { tally: Tally, margin: F64 }

fn leaders_by_nodes(tallies: [Tally]) -> Map<Int, Leader> {
  claim are_leaders_of(result, tallies)

  var leaders = Map<Int, Leader>()
  for done, found in tallies {
    invariant are_leaders_of(leaders, tallies[..done])

    margin = found.margin() else continue
    if leaders.get(found.design.nodes) is some(leader) {
      ahead = lead(found, leader.tally)
      if ahead < 0 or (ahead == 0 and margin <= leader.margin) { continue }
      prove every earlier in tallies[..done] {
        if not is_ahead(earlier, leader.tally) { not is_ahead(earlier, found) }
      } by {
        order_carries_over(earlier, leader.tally, found)
      }
    }

    leaders[found.design.nodes] = Leader { tally: found, margin }
  }

  leaders
}

fn verdict_on(found: Tally, leaders: Map<Int, Leader>) -> Verdict? {
  claim (result is not none) == (found.finished_seeds() >= 2)
  claim if result is some(verdict) {
    leaders.get(found.design.nodes) is some(leader)
      and (verdict == :best) == not is_ahead(leader.tally, found)
  }

  margin = try found.margin()
  leader = leaders.get(found.design.nodes) else panic("a design with a margin has a leader")
  ahead = lead(leader.tally, found)
  if ahead <= 0 { return :best }
  gap = F64(ahead) / (F64(leader.tally.slots()) * F64(found.slots()))
  if gap <= margin + leader.margin { :close } else { :behind }
}

// The fewest nodes come first, and then the highest success rate. Designs with none come last.
fn is_listed_before(a: Tally, b: Tally) -> Bool {
  if a.design.nodes != b.design.nodes { return a.design.nodes < b.design.nodes }
  if (a.finished_seeds() == 0) != (b.finished_seeds() == 0) { return b.finished_seeds() == 0 }
  ahead = lead(a, b)
  if ahead != 0 { ahead > 0 } else { a.design < b.design }
}

// How far a's success rate is above b's, times the slots of both. This is exact, where the rates of
// two long designs may round to the same float.
fn lead(a: Tally, b: Tally) -> i128 {
  i128(a.successes.sum) * b.slots() - i128(b.successes.sum) * a.slots()
}

fn line_for(found: Tally, verdict: Verdict?) -> DesignLine {
  has_counts = found.finished_seeds() > 0
  rates = found.rates()
  DesignLine {
    nodes: found.design.nodes,
    slots_per_frame: found.design.slots_per_frame,
    backoff_min: found.design.backoff_min,
    backoff_max: found.design.backoff_max,
    frames: found.design.frames,
    seeds: found.seeds,
    finished_seeds: found.finished_seeds(),
    successes: if has_counts { found.successes.sum } else { none },
    collisions: if has_counts { found.collisions } else { none },
    idle: if has_counts { found.idle } else { none },
    collision_rate: rates.collision_rate,
    busy_collision_rate: rates.busy_collision_rate,
    success_rate: rates.success_rate,
    margin: found.margin(),
    verdict,
  }
}
