import ./routes

fn side_of(lane: Lane, at: Vec2) -> F32 { (lane.end - lane.start).cross(at - lane.start) }

fn straddles(a: Lane, b: Lane) -> Bool { side_of(a, b.start) * side_of(a, b.end) < -1 }

test "every lane can be reached from the ferry" (seed: u16) {
  plan = lay_out(seed)
  distances = routes.distances_from(plan, streets.berth, List.filled(plan.lanes.size, false))
  expect plan.lanes.size > 120
  expect plan.lanes.all(lane => distances[lane.from] < routes.unreachable)
}

test "lanes only meet at junctions, and only bridges and the pier cross water" (seed: u16) {
  plan = lay_out(seed)
  for lane in plan.lanes {
    expect not plan.lanes.any(other => straddles(lane, other) and straddles(other, lane))
    expect (geography.from_water(lane.point_at(0.5)) > 0) == (lane.kind == :alley)
  }
}

test "each way has its own number, and the length and heading of its lane" (seed: u16) {
  plan = lay_out(seed)
  ways = plan.junctions.flat_map(junction => junction.exits)
  expect ways.map(way => way.index()).sorted() == List.filled_by(plan.lanes.size * 2, k => k)
  for way in ways {
    chord = plan.junctions[way.to].at - plan.junctions[way.from].at
    expect direction(F32(way.heading).to_radians()).dot(chord.normalize_or_zero()) > 0.9999
    expect 99.9 < F32(way.length) / chord.length() < 112
  }
}

test "there are plenty of plots, and none is on a lane" (seed: u16) {
  plan = lay_out(seed)
  plots = plan.junctions.filter_map(junction => junction.plot)
  expect plots.size > 40
  expect plots.all(plot => plan.lanes.all(lane => lane.distance_to(plot) >= plot_radius))
}
