// The lie of the land, which is the same for every town. The lanes are laid out from these formulas
// and the shaders draw from them too, so the two always agree on where the water is.
import shading { Vec2, abs, cos, direction, saturate, sin, sqrt, vec2 }

// The map runs from (0, 0) in the north-west to here. A lane is about 100 long and 20 wide.
pub const extent = vec2(1700, 1000)

// The two ends of the pier.
pub const berth = vec2(200, 520)
pub const quay = vec2(345, 520)

const river_mouth = vec2(400, 1010)
const upstream = direction(-0.7)
pub const river_half_width: F32 = 23

fn meander(along: F32) -> F32 { sin(along / 135 + 0.6) * 62 + sin(along / 61) * 9 }
fn meander_slope(along: F32) -> F32 { cos(along / 135 + 0.6) * 0.459 + cos(along / 61) * 0.148 }

// The middle of the river, this far up its valley.
pub fn river_at(along: F32) -> Vec2 { river_mouth + vec2(along, meander(along)).rotate(upstream) }

fn from_river(at: Vec2) -> F32 {
  (along, across) = ((at - river_mouth).dot(upstream), upstream.cross(at - river_mouth))
  slope = meander_slope(along)
  abs(across - meander(along)) / sqrt(1 + slope * slope) - river_half_width
}

pub fn from_sea(at: Vec2) -> F32 { at.x - 292 - sin(at.y / 125 - 2.7) * 20 - sin(at.y / 47) * 5 }

// Roughly how far it is to the nearest water, which is negative in the water.
pub fn from_water(at: Vec2) -> F32 {
  (sea, river) = (from_sea(at), from_river(at))
  rounding = saturate(1 - abs(sea - river) / 70)
  min(sea, river) - rounding * rounding * 17
}

// Roughly how far it is to the open country, which is negative out there.
pub fn from_country(at: Vec2) -> F32 {
  offset = (at - vec2(880, 500)) / vec2(785, 455)
  squared = offset * offset
  (1 - sqrt(squared.length())) * 455
}
