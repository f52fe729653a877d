// The real server, with its real slices, except that each step of a run takes as many nanoseconds
// as its seed says. So a test can give any run any cost.
import tasks
import ./main as real
import ./runner
import ./simulation { Simulation }
import ./sweeps

pub fn main() { real.serve(costly_slice, sweeps.default_max_jobs) }

fn costly_slice(progress: Simulation, frames: Size) -> Simulation {
  next = runner.run_slice(progress, frames)
  steps = (next.frames_done - progress.frames_done) * next.config.steps_per_frame()
  _ = tasks.sleep(1us * (steps * next.config.seed / 1000))
  next
}
