import ./routes

fn side_of(lane: Lane, at: Vec2) -> F32 { (lane.end - lane.start).cross(at - lane.start) }

fn straddles(a: Lane, b: Lane) -> Bool { side_of(a, b.start) * side_of(a, b.end) < -1 }

test "every lane can be reached from the ferry" (seed: u16) {
  plan = lay_out(seed)
  distances = routes.distances_from(plan, streets.berth, List.filled(plan.lanes.size, false))
  expect plan.lanes.size > 120
  expect plan.lanes.all(lane => distances[lane.from] < routes.unreachable)
}

test "lanes only meet at junctions, and only bridges and the pier cross water" (seed: u16) {
  plan = lay_out(seed)
  for lane in plan.lanes {
    expect not plan.lanes.any(other => straddles(lane, other) and straddles(other, lane))
    expect (geography.from_water(lane.point_at(0.5)) > 0) == (lane.kind == :alley)
  }
}

test "there are plenty of plots, and none is on a lane" (seed: u16) {
  plan = lay_out(seed)
  plots = plan.junctions.filter_map(junction => junction.plot)
  expect plots.size > 40
  expect plots.all(plot => plan.lanes.all(lane => lane.distance_to(plot) >= plot_radius))
}
