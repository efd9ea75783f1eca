// Distances to simple shapes, which are negative inside them, and other sums that shaders share.
import shading { Vec2, fract, saturate, vec2 }

pub fn to_segment(at: Vec2, start: Vec2, end: Vec2) -> F32 {
  along = saturate((at - start).dot(end - start) / max((end - start).length_squared(), 0.0001))
  (at - start.mix(end, along)).length()
}

// A rectangle around the origin, which reaches `half` each way.
pub fn to_box(at: Vec2, half: Vec2) -> F32 {
  beyond = at.abs() - half
  beyond.max(Vec2.zero()).length() + min(max(beyond.x, beyond.y), 0)
}

// A point as it's seen by something that faces along the unit vector `forward`.
pub fn seen_from(offset: Vec2, forward: Vec2) -> Vec2 {
  vec2(offset.dot(forward), forward.cross(offset))
}

// A number from 0 to 1 that looks random, for a cell of a grid.
pub fn scatter(cell: Vec2) -> F32 {
  shading.random(cell.x.to_int_clamped(-9999, 9999) * 7919 + cell.y.to_int_clamped(-9999, 9999))
}

// Goes from 0 at each whole number to 1 halfway between them.
pub fn zigzag(x: F32) -> F32 { 1 - (fract(x) * 2 - 1).abs() }
