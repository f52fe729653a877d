// What happens on the shared channel in one frame.
must not panic

pub data Counts { successes: Size = 0, collisions: Size = 0, idle: Size = 0 }

pub fn Counts.total(self) -> Int { @successes + @collisions + @idle }

pub spec fn senders_in(slot: Int, waits: [Int]) -> Int { waits.count(wait => wait == slot) }

// Counts a frame's slots. `waits` has, for each node, how many slots after the frame's start it
// sends. A wait that's longer than the frame sends nothing in it. `senders` is room to work in.
pub fn count_frame(slots: Size, waits: [Int], edit senders: [Int]) -> Counts {
  proved require senders.size == slots
  claim result.collisions == range_list(0, slots).count(slot => senders_in(slot, waits) >= 2)
  claim result.successes == range_list(0, slots).count(slot => senders_in(slot, waits) == 1)
  claim result.idle == range_list(0, slots).count(slot => senders_in(slot, waits) == 0)
  claim result.total() == slots

  // A lone node never collides, and the counts never take more senders than there are nodes.
  claim result.successes + 2 * result.collisions <= waits.size

  senders.fill(0)
  for done, wait in waits {
    invariant every slot in 0..slots { senders[slot] == senders_in(slot, waits[..done]) }
    invariant senders.sum() <= done

    if 0 <= wait < slots { senders[wait] += 1 }
  }

  Counts {
    successes: senders.count(count => count == 1),
    collisions: senders.count(count => count >= 2),
    idle: senders.count(count => count == 0),
  }
}
