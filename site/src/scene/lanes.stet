// The lanes, with their curbs and cobbles, and the wear that shows on them.
import graphics { Fragment, Texture }
import math { pi }
import shading {
  Quad, Rgb, Rgba, Vec2, exp, floor, mix, noise, rgba, sin, smoothstep, sqrt, srgb, vec2,
}
import ../pavement { Wear }
import ../town/geography
import ../town/streets { Lane, LaneId, Streets }
import ./light { Light }
import ./palette
import ./shapes { scatter, to_segment, zigzag }

const curb = srgb(0xb5ab98)
const cobble = srgb(0x4f5566)
const dust = srgb(0x7d8496)
const planks = srgb(0x6e5a48)
const useful_gold = srgb(palette.gold)
const detour_rose = srgb(palette.rose)

const curb_width: F32 = 2.2
const cobble_size = vec2(2.7, 2.1)

// One straight piece of a lane. The two `aside`s point across it, and shrink to nothing at a
// junction, so that the gold and the rose run side by side and then meet.
pub data Piece {
  lane: LaneId,
  start: Vec2,
  end: Vec2,
  start_aside: Vec2,
  end_aside: Vec2,
  radius: F32,
}

pub fn pieces_of(plan: Streets) -> List<Piece> {
  var pieces = List<Piece>()
  for id, lane in plan.lanes {
    for k in 0..streets.pieces_per_lane {
      pieces.push(Piece {
        lane: id,
        start: lane.joint(k),
        end: lane.joint(k + 1),
        start_aside: aside_at(lane, k),
        end_aside: aside_at(lane, k + 1),
        radius: lane.width / 2,
      })
    }
  }

  pieces
}

fn aside_at(lane: Lane, joint: Int) -> Vec2 {
  progress = F32(joint) / streets.pieces_per_lane
  lane.direction_at(progress).perpendicular() * min(sin(progress * pi) * 1.6, 1)
}

pub fn Piece.quad(self, margin: F32) -> Quad { Quad.stroke(@start, @end, @radius + margin) }

fn Piece.distance_to(self, at: Vec2) -> F32 { to_segment(at, @start, @end) - @radius }

// ## The record of wear

// How far the glow of a worn lane reaches at night.
pub const glow_reach: F32 = 16

// The first few hundred crossings widen a track the most.
fn track_radius(crossings: F32) -> F32 { 6.2 * sqrt(crossings / (crossings + 1100)) }

// The wear at a point, as gold in red, rose in green and the rest in blue. Each is over a half
// inside its track, and tails off beyond it.
pub fn Piece.wear_at(self, at: Vec2, wear: Wear) -> Rgba {
  (gold, rose) = (track_radius(wear.gold), track_radius(wear.rose))
  fit = min(1, @radius * 0.8 / max(gold + rose, 0.01))
  rgba(
    @track(at, -rose * fit, gold * fit),
    @track(at, gold * fit, rose * fit),
    smoothstep(0, -@radius, @distance_to(at)) * wear.neither / (wear.neither + 250),
    1,
  )
}

fn Piece.track(self, at: Vec2, offset: F32, radius: F32) -> F32 {
  outside = to_segment(at, @start + @start_aside * offset, @end + @end_aside * offset) - radius
  halo = exp(-max(outside, 0) / 5) * smoothstep(glow_reach, 4, outside) * radius / 6
  smoothstep(1.6, -1.6, outside) * smoothstep(0.3, 1.7, radius) * 0.8 + halo * 0.2
}

// The light that the tracks give off after dark.
pub fn glow_at(at: Vec2, record: Texture) -> Rgb {
  worn = record.sample(at / geography.extent)
  useful_gold * worn.r + detour_rose * worn.g
}

// ## Stones

// The shadow that a bridge or the pier throws on the water.
pub fn Piece.shadow_at(self, at: Vec2, light: Light) -> F32 {
  // Both are straight, so a point that's in line with any one piece is on the deck.
  is_on_deck = (@end - @start).normalize_or_zero().cross(at - @start).abs() < @radius + curb_width
  if is_on_deck or geography.from_water(at) > 0 { return 0 }
  smoothstep(curb_width + 1, curb_width - 1, @distance_to(at - light.shadow * 5))
}

pub fn Piece.curb_at(self, pixel: Fragment, light: Light) -> Rgba? {
  at = pixel.position_2d()
  cover = light.cover(@distance_to(at) - curb_width)
  if cover == 0 { return none }
  color = if @lane == 0 and geography.from_water(at) < 0 { planks * 0.5 } else { curb }
  (color * (0.85 + noise(at * 0.5) * 0.25)).with_alpha(cover)
}

pub fn Piece.paving_at(self, pixel: Fragment, light: Light, record: Texture) -> Rgba? {
  at = pixel.position_2d()
  cover = light.cover(@distance_to(at))
  if cover == 0 { return none }
  is_boarded = @lane == 0 and geography.from_water(at) < 0
  color = if is_boarded { boards_at(at, light, record) } else { cobbles_at(at, light, record) }
  color.with_alpha(cover)
}

// From close up, it's single stones that have been polished gold or rose.
fn cobbles_at(at: Vec2, light: Light, record: Texture) -> Rgb {
  wavy = at + vec2(sin(at.y * 0.21), sin(at.x * 0.17)) * 1.1
  row = wavy.y / cobble_size.y
  column = wavy.x / cobble_size.x + floor(row) * 0.43
  luck = scatter(vec2(floor(row), floor(column)))
  detail = light.detail(cobble_size.y)
  to_middle = vec2(floor(column) + 0.5 - column, floor(row) + 0.5 - row) * cobble_size
  worn = record.sample((at + to_middle * detail) / geography.extent)
  threshold = mix(0.5, 0.25 + luck * 0.5, detail)
  stone = polished(cobble, worn, threshold) * (1 + (luck - 0.5) * (0.1 + detail * 0.2))
  stone * (1 - smoothstep(0.3, 0.05, min(zigzag(row), zigzag(column) * 1.3)) * 0.3 * detail)
}

fn boards_at(at: Vec2, light: Light, record: Texture) -> Rgb {
  board = at.x / 3.4
  wood = planks.mix(useful_gold, record.sample(at / geography.extent).r * 0.6)
  seam = smoothstep(0.3, 0.05, zigzag(board)) * 0.4 * light.detail(3.4)
  wood * (0.85 + scatter(vec2(floor(board), 0)) * 0.3 - seam)
}

fn polished(stone: Rgb, worn: Rgba, threshold: F32) -> Rgb {
  stone
    .mix(dust, worn.b * 0.7)
    .mix(useful_gold, smoothstep(-0.3, 0.4, worn.r - threshold) * 0.62)
    .mix(detour_rose, smoothstep(-0.3, 0.4, worn.g - threshold) * 0.62)
}
