fn config_of(nodes: Int, slots_per_frame: Int) -> Config {
  Config { nodes, slots_per_frame, backoff_min: 0, backoff_max: 0, frames: 1_000_000_000, seed: 1 }
}

test "a slice follows its run's pace, whether that slows down or speeds up" {
  config = config_of(4, 4)
  expect next_frames(config, 200_000, 5ms) == 200_000
  expect next_frames(config, 200_000, 20ms) == 50_000
  expect next_frames(config, 50_000, 500us) == 500_000
}

test "a run still advances after a stall, or if the clock stands still" {
  expect next_frames(config_of(4, 4), 200_000, 1h) == 31_250
  expect next_frames(config_of(65_535, 65_535), 5, 1h) == 1
  expect next_frames(config_of(4, 4), 31_250, 0s) > 31_250
}
