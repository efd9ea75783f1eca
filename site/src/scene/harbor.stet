// Gulls and moored boats. They have no state, since the time alone says where each one is.
import graphics { Fragment }
import shading { Quad, Rgba, Vec2, direction, random, sin, smoothstep, srgb, vec2, white }
import ../town/geography
import ./light { Light }
import ./shapes { seen_from, to_segment, zigzag }

const varnish = srgb(0x8a6a48)
const blue_paint = srgb(0x2f5f8f)
const cream_paint = srgb(0xe8dfc8)

// `beat` runs from -1 to 1 as its wings go down and up.
pub data Gull { at: Vec2, heading: Vec2, beat: F32 }

// They wheel over the ferry's berth, and a few of them over the town.
pub fn gulls(seconds: F32) -> List<Gull> {
  List.filled_by(16, k => {
    (at, next) = (flight(k, seconds), flight(k, seconds + 0.1))
    is_flapping = smoothstep(0, 0.5, sin(seconds * 0.6 + F32(k) * 2))
    Gull {
      at,
      heading: (next - at).normalize_or_zero(),
      beat: sin(seconds * 8 + F32(k)) * is_flapping,
    }
  })
}

fn flight(k: Int, seconds: F32) -> Vec2 {
  center = geography.berth + vec2(random(k).powi(4) * 1200 - 30, random(k + 50) * 260 - 130)
  angle = seconds * (0.22 + random(k + 100) * 0.2) * (if k % 3 == 0 { -1 } else { 1 }) + F32(k)
  center + direction(angle) * (55 + random(k + 150) * 50) + direction(angle * 0.37) * 45
}

pub fn Gull.quad(self) -> Quad { Quad.square(@at, 10) }

// They roost at night, so they fade with the light.
pub fn Gull.color_at(self, pixel: Fragment, light: Light) -> Rgba {
  seen = seen_from(pixel.position_2d() - @at, @heading)
  at = vec2(seen.x, seen.y.abs())
  (wrist, tip) = (vec2(1.4, 3.2 + @beat * 0.5), vec2(-1.2 + @beat * 0.8, 6.8 + @beat * 1.4))
  wing = min(to_segment(at, Vec2.zero(), wrist), to_segment(at, wrist, tip)) - 1.1 + at.y * 0.1
  body = to_segment(at, vec2(-2.4, 0), vec2(2, 0)) - 0.8
  feathers = white * (0.9 - smoothstep(5, 6.5, at.y) * 0.75)
  (feathers * light.on_ground()).with_alpha(light.cover(min(wing, body)) * (1 - light.night))
}

pub data Boat { at: Vec2, heading: Vec2, luck: F32 }

// They lie along the sea wall on both sides of the pier, and swing a little on their ropes.
pub fn boats(seconds: F32) -> List<Boat> {
  List.filled_by(22, k => {
    y = geography.quay.y
      + (42 + F32(k / 2) * 29 + random(k) * 15) * (if k % 2 == 0 { -1 } else { 1 })
    wall = vec2(-geography.from_sea(vec2(0, y)), y)
    heading = direction(random(k + 30) * 0.7 - 0.35 + sin(seconds * 0.5 + F32(k) * 2) * 0.08)
    Boat { at: wall - heading * (17 + random(k + 60) * 7), heading, luck: random(k + 90) }
  })
}

pub fn Boat.quad(self) -> Quad { Quad.square(@at, 20) }

pub fn Boat.color_at(self, pixel: Fragment, light: Light) -> Rgba {
  offset = pixel.position_2d() - @at
  hull = @to_hull(offset)
  thwarts = smoothstep(0.3, 0.2, zigzag(offset.dot(@heading) / 6.5))
  paint = if @luck < 0.4 { blue_paint } else { cream_paint }
  wood = paint.mix(varnish * (0.45 + thwarts * 0.8), light.cover(hull + 1.1))
  shadow = smoothstep(1.5, -1, @to_hull(offset - light.shadow * 2)) * 0.4
  (wood * light.on_ground() * light.cover(hull)).with_alpha(max(light.cover(hull), shadow))
}

fn Boat.to_hull(self, offset: Vec2) -> F32 {
  at = seen_from(offset, @heading)
  half_length = 9 + @luck * 4
  max(at.y.abs() - 4.4 * (1 - (at.x / half_length).powi(2)), -at.x - half_length * 0.75)
}
