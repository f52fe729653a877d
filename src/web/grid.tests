fn problem_with(grid: Grid) -> Text {
  _ = grid.configs() catch e { return e.public_message() }
  "none"
}

test "every combination is run" {
  grid = Grid { nodes: "4, 9", slots: " 16 ", windows: "0-7 3", frames: "50", seeds: "-1..0" }
  expect grid.configs().all(config => config.slots_per_frame == 16 and config.frames == 50)
  expect grid.configs().map(c => "{c.nodes} {c.backoff_min}-{c.backoff_max} {c.seed}").join(", ")
    == "4 0-7 -1, 4 0-7 0, 4 3-3 -1, 4 3-3 0, 9 0-7 -1, 9 0-7 0, 9 3-3 -1, 9 3-3 0"
}

test "a bad field is refused by its name" {
  bad = each("", " ", "x", "1,500", "1.5", "5..2", "1..", "7-3", "99999999999999999999")
  expect problem_with(Grid { ..example, nodes: bad }).starts_with("Nodes")
  expect problem_with(Grid { ..example, slots: bad }).starts_with("Slots")
  expect problem_with(Grid { ..example, windows: bad }).starts_with("Backoff")
  expect problem_with(Grid { ..example, frames: bad }).starts_with("Frames")
  expect problem_with(Grid { ..example, seeds: bad }).starts_with("Seeds")
}

test "numbers are checked against their limits" {
  expect problem_with(Grid { ..example, nodes: each("0", "65535..65536") }).starts_with("Nodes")
  expect problem_with(Grid { ..example, windows: each("-1", "0-1000000001") })
    .starts_with("Backoff")
  expect Grid { ..example, seeds: "9223372036854775807" }.configs()[0].seed == Int.max_value()
}

test "a sweep has at most 10,000 runs, however many are asked for" {
  expect Grid { ..example, seeds: "1..2500" }.configs().size == 10_000
  seeds = each("1..2501", "-9223372036854775808..9223372036854775807")
  expect problem_with(Grid { ..example, seeds }) == "A sweep can have at most 10000 runs."
}
