// The rates that are reported for some slots, whether they're one run's or a whole design's.

// Each is none if there are no slots of the kind that it's over.
pub data Rates { success_rate: F64?, collision_rate: F64?, busy_collision_rate: F64? }

// This doesn't take `Counts`, since a design's sums may be too large for those.
pub fn Rates.new(successes: Int, collisions: Int, idle: Int) -> Rates {
  busy = successes + collisions
  Rates {
    success_rate: ratio(successes, busy + idle),
    collision_rate: ratio(collisions, busy + idle),
    busy_collision_rate: ratio(collisions, busy),
  }
}

fn ratio(part: Int, whole: Int) -> F64? {
  if whole == 0 { none } else { F64(part) / F64(whole) }
}

expect Rates(successes: 3, collisions: 1, idle: 4)
  == Rates { success_rate: 0.375, collision_rate: 0.125, busy_collision_rate: 0.25 }

expect Rates(successes: 0, collisions: 0, idle: 4).busy_collision_rate is none
