// What one frame's draws do, by induction on the nodes.
part of timeline

proof fn draws_leave_none_out(
  config: Config,
  earlier: [Beacon],
  frame: Int,
  nodes: Int,
  node: Int,
) {
  require is_waiting(config, earlier, node, frame) or 0 <= node < nodes
  claim is_waiting(config, with_draws(config, earlier, frame, nodes), node, frame)

  if nodes <= 0 { return }
  if is_waiting(config, earlier, node, frame) or node < nodes - 1 {
    draws_leave_none_out(config, earlier, frame, nodes - 1, node)
  }
}

proof fn draws_add_one_at_a_time(config: Config, earlier: [Beacon], frame: Int, nodes: Int) {
  require are_one_at_a_time(config, earlier)
  claim are_one_at_a_time(config, with_draws(config, earlier, frame, nodes))
  claim every beacon in with_draws(config, earlier, frame, nodes) {
    beacon.node < nodes or earlier.has(beacon)
  }

  if nodes > 0 { draws_add_one_at_a_time(config, earlier, frame, nodes - 1) }
}
