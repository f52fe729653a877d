// Whatever an earlier frame left in the room mustn't be counted.
fn counts_for(slots: Size, waits: [Int]) -> Counts {
  var senders = List.filled(slots, 1)
  count_frame(slots, waits, edit senders)
}

expect counts_for(4, [0, 2, 2, 2]) == Counts { successes: 1, collisions: 1, idle: 2 }
expect counts_for(2, [0, 0, 1, 1]) == Counts { collisions: 2 }
expect counts_for(3, [2, 3, 3]) == Counts { successes: 1, idle: 2 }
expect counts_for(3, []) == Counts { idle: 3 }
