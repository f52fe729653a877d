// Why comparing a design with its leader is enough to say whether it's best.
part of designs

spec fn slots_of(found: Tally) -> Int {
  found.successes.size * found.design.frames * found.design.slots_per_frame
}

spec fn is_ahead(a: Tally, b: Tally) -> Bool {
  a.successes.sum * slots_of(b) > b.successes.sum * slots_of(a)
}

// Whether each leader is one of these tallies, and none with a margin is ahead of its leader.
spec fn are_leaders_of(leaders: Map<Int, Leader>, tallies: [Tally]) -> Bool {
  every nodes, leader in leaders {
    leader.tally.design.nodes == nodes
      and leader.tally.successes.size >= 2
      and tallies.has(leader.tally)
  }
    and every found in tallies {
      if found.successes.size >= 2 {
        leaders.get(found.design.nodes) is some(leader) and not is_ahead(found, leader.tally)
      }
    }
}

proof fn order_carries_over(low: Tally, middle: Tally, high: Tally) {
  claim if middle.successes.size > 0 and not is_ahead(low, middle) and not is_ahead(middle, high) {
    not is_ahead(low, high)
  }
}

proof fn only_a_leader_need_be_asked(leaders: Map<Int, Leader>, tallies: [Tally]) {
  require are_leaders_of(leaders, tallies)
  claim every found in tallies {
    every other in tallies {
      if leaders.get(found.design.nodes) is some(leader)
          and not is_ahead(leader.tally, found)
          and other.design.nodes == found.design.nodes
          and other.successes.size >= 2 {
        not is_ahead(other, found)
      }
    }
  }
}
