// Why counting down each node's wait, a frame at a time, gives the timeline's counts.
part of simulation

// Whether the generator has made just these beacons' draws, and the waits, which count from this
// frame's start, are just those of the beacons that are still unsent.
spec fn follows(
  config: Config,
  beacons: [Beacon],
  frame: Int,
  rng: random.Rng,
  waits: [Int],
) -> Bool {
  start = timeline.start_of(config, frame)
  rng == timeline.rng_after(config, beacons.size)
    and waits.size == config.nodes
    and every beacon in beacons {
      slot = timeline.slot_of(config, beacon)
      0 <= beacon.node < waits.size and (slot < start or waits[beacon.node] == slot - start)
    }
    and every node in 0..waits.size {
      waits[node] < 0 or timeline.sends_in(config, beacons, node, start + waits[node])
    }
}

// A frame's draws can't change who sent in an earlier slot.
proof fn draws_leave_the_past(
  config: Config,
  earlier: [Beacon],
  frame: Int,
  nodes: Int,
  node: Int,
  slot: Int,
) {
  require slot < timeline.start_of(config, frame)
  claim timeline.sends_in(config, timeline.with_draws(config, earlier, frame, nodes), node, slot)
    == timeline.sends_in(config, earlier, node, slot)

  if nodes > 0 {
    draws_leave_the_past(config, earlier, frame, nodes - 1, node, slot)
  }
}

proof fn past_senders_stay(config: Config, frame: Int, slot: Int) {
  require frame >= 0, slot < timeline.start_of(config, frame)
  claim timeline.senders(config, beacons_of(config, frame + 1), slot)
    == timeline.senders(config, beacons_of(config, frame), slot)

  earlier = beacons_of(config, frame)
  later = beacons_of(config, frame + 1)
  prove every node in 0..config.nodes {
    timeline.sends_in(config, later, node, slot) == timeline.sends_in(config, earlier, node, slot)
  } by {
    draws_leave_the_past(config, earlier, frame, config.nodes, node, slot)
  }
}

proof fn waits_give_senders(
  config: Config,
  beacons: [Beacon],
  frame: Int,
  rng: random.Rng,
  waits: [Int],
  offset: Int,
) {
  require follows(config, beacons, frame, rng, waits), offset >= 0
  claim timeline.senders(config, beacons, timeline.start_of(config, frame) + offset)
    == channel.senders_in(offset, waits)
}

// Each count grows by that of the new frame's slots.
proof fn counts_of_one_more_frame(config: Config, frame: Int, rng: random.Rng, waits: [Int]) {
  require frame >= 0, follows(config, beacons_of(config, frame + 1), frame, rng, waits)

  spec earlier = beacons_of(config, frame)
  spec later = beacons_of(config, frame + 1)
  spec start = timeline.start_of(config, frame)
  spec end = timeline.start_of(config, frame + 1)
  spec slots = config.slots_per_frame
  claim range_list(0, end).count(slot => timeline.senders(config, later, slot) >= 2)
    == range_list(0, start).count(slot => timeline.senders(config, earlier, slot) >= 2)
      + range_list(0, slots).count(slot => channel.senders_in(slot, waits) >= 2)
  claim range_list(0, end).count(slot => timeline.senders(config, later, slot) == 1)
    == range_list(0, start).count(slot => timeline.senders(config, earlier, slot) == 1)
      + range_list(0, slots).count(slot => channel.senders_in(slot, waits) == 1)
  claim range_list(0, end).count(slot => timeline.senders(config, later, slot) == 0)
    == range_list(0, start).count(slot => timeline.senders(config, earlier, slot) == 0)
      + range_list(0, slots).count(slot => channel.senders_in(slot, waits) == 0)

  prove every slot in 0..start {
    timeline.senders(config, later, slot) == timeline.senders(config, earlier, slot)
  } by {
    past_senders_stay(config, frame, slot)
  }

  prove every offset in 0..slots {
    timeline.senders(config, later, start + offset) == channel.senders_in(offset, waits)
  } by {
    waits_give_senders(config, later, frame, rng, waits, offset)
  }

  range_list_join(0, start, end)
}
