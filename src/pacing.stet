// How many frames go in each slice of a run.
//
// Designers take turns by the slice, so each has to last about as long as any other. A step's cost
// varies some thirtyfold with the configuration, and differs between machines, so a slice is sized
// by how long the run's last one took.
import ./configuration { Config }

const slice_time = 5ms

// A slice's time includes any wait for a core that's busy with requests, which would otherwise
// shrink it to nothing. The costliest steps take about 2 ms for this many.
const min_steps = 250_000

pub fn first_frames(config: Config) -> Size {
  claim result >= 1 and result * config.steps_per_frame() <= min_steps

  min_steps / config.steps_per_frame()
}

// The last slice had `frames`, and `took` this long.
pub fn next_frames(config: Config, frames: Size, took: Duration) -> Size {
  // A slice always gets somewhere. At the last one's pace it's never long, unless it's the least.
  claim result >= 1
  claim result * took.micros() <= frames * slice_time.micros()
    or result * config.steps_per_frame() <= min_steps

  // A simulated clock may not have moved at all.
  fitting = frames * slice_time.micros() / max(took.micros(), 1)
  max(fitting, first_frames(config))
}
