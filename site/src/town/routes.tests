import shading { vec2 }
import ./streets { Lane }

// A right-angled triangle, whose lanes are 30, 40 and 50 long.
fn triangle() -> Streets {
  corners = [vec2(0, 0), vec2(30, 0), vec2(30, 40)]
  var plan = Streets.new()
  for at in corners { _ = plan.add_junction(at) }
  for (from, to) in [(0, 1), (1, 2), (0, 2)] {
    plan.add_lane(Lane { kind: :alley, from, to, start: corners[from], end: corners[to], width: 9 })
  }

  plan
}

test "the shortest walk goes round a closed lane, or can't be made" {
  expect distances_from(triangle(), 0, [false, false, false]) == [0, 3000, 5000]
  expect distances_from(triangle(), 0, [false, false, true]) == [0, 3000, 7000]
  expect distances_from(triangle(), 0, [false, true, true]) == [0, 3000, unreachable]
}
