// Signs and barriers. They're drawn over everything, and stay bright at night.
import graphics { Fragment }
import shading { Quad, Rgb, Rgba, Vec2, smoothstep, srgb, vec2, white }
import ../town/streets { Lane, Streets }
import ../town/town { Sign, Town }
import ./light { Light }
import ./palette
import ./shapes { seen_from, to_box, zigzag }

const ink = srgb(0x14151f)
const barrier_red = srgb(0xe5372f)

// A sign is an arrow in its workplace's color, which hangs over the mouth of its lane.
pub data Arrow { at: Vec2, pointing: Vec2, color: Rgb }

pub fn Arrow.of(sign: Sign, plan: Streets) -> Arrow {
  post = plan.junctions[sign.way.from].at
  pointing = (plan.point_on(sign.way, 0.35) - post).normalize_or_zero()
  Arrow { at: post + pointing * 12, pointing, color: srgb(palette.of_workplace(sign.workplace)) }
}

pub fn Arrow.quad(self) -> Quad { Quad.square(@at, 28) }

pub fn Arrow.color_at(self, pixel: Fragment, light: Light) -> Rgba {
  // A sign shrinks as the viewer comes close, so that it doesn't hide the people who are reading
  // it.
  offset = (pixel.position_2d() - @at) * (1 + light.detail(1) * 0.9)
  at = seen_from(offset, @pointing)
  board = to_arrow(at)
  post = (at + vec2(11, 0)).length()
  paint = ink
    .mix(white, light.cover(board - 1.2))
    .mix(@color, light.cover(board))
    .mix(ink, light.cover(post - 2))
  shadow = smoothstep(4, 0, to_arrow(seen_from(offset - light.shadow * 3, @pointing))) * 0.45
  (paint * light.on_people()).with_alpha(max(light.cover(board - 2.4), shadow))
}

fn to_arrow(at: Vec2) -> F32 {
  max(to_box(at, vec2(15, 5.2)), (at.x + at.y.abs() - 15) * 0.707)
}

// A closed lane has a striped bar across each end.
pub data Barrier { at: Vec2, across: Vec2, reach: F32 }

fn barriers_on(lane: Lane) -> List<Barrier> {
  ends: [F32; 2] = [0.26, 0.74]
  ends.map(progress => Barrier {
    at: lane.point_at(progress),
    across: lane.direction_at(progress).perpendicular(),
    reach: lane.width / 2 + 3,
  })
}

pub fn barriers(town: Town) -> List<Barrier> {
  var found = List<Barrier>()
  for id, lane in town.streets.lanes {
    if town.closed[id] { found.append(barriers_on(lane)) }
  }

  found
}

pub fn Barrier.quad(self) -> Quad { Quad.square(@at, @reach + 8) }

pub fn Barrier.color_at(self, pixel: Fragment, light: Light) -> Rgba {
  at = seen_from(pixel.position_2d() - @at, @across)
  bar = to_box(at, vec2(@reach, 3))
  stripes = barrier_red.mix(white, light.cover((0.58 - zigzag((at.x + at.y * 0.6) / 11)) * 5.5))
  (ink.mix(stripes, light.cover(bar)) * light.on_people()).with_alpha(
    max(light.cover(bar - 1), smoothstep(5, 0, bar) * 0.4)
  )
}
