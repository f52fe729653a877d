import ./configs { config_of }

const small = config_of(4, 4, (0, 0), frames: 1_000_000_000)
const largest = config_of(65_535, 65_535, (0, 0), frames: 1_000_000_000)

test "a slice follows its run's pace, whether that slows down or speeds up" {
  expect next_frames(small, 200_000, 5ms) == 200_000
  expect next_frames(small, 200_000, 20ms) == 50_000
  expect next_frames(small, 50_000, 500us) == 500_000
}

test "a run still advances after a stall, or if the clock stands still" {
  expect next_frames(small, 200_000, 1h) == 31_250
  expect next_frames(largest, 5, 1h) == 1
  expect next_frames(small, 31_250, 0s) > 31_250
}
