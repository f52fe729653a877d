// The real server, except that a slice is one frame and takes time. So runs compete for workers.
import tasks
import ./main as real
import ./simulation { Simulation }

pub const slice_time = 10ms

// How many jobs one designer may have, which is few enough for a test to reach.
pub const max_jobs = 100

// A scene only restarts a server afresh if its function has this name.
pub fn main() { real.serve(slow_slice, max_jobs) }

fn slow_slice(progress: Simulation, _frames: Size) -> Simulation {
  _ = tasks.sleep(slice_time)
  var next = copy progress
  next.advance(1)
  next
}
