// Roofs, and the shadows that they throw.
import graphics { Fragment }
import shading { Quad, Rgb, Rgba, Vec2, fract, noise, saturate, sign, smoothstep, srgb, vec2 }
import ./light { Light }
import ./shapes { seen_from, to_box, zigzag }

const terracotta = srgb(0x9c6a56)
const old_tile = srgb(0x75554b)
const sunbaked = srgb(0xad9076)
const slate = srgb(0x62707c)
const soot = srgb(0x2b2627)
const plaster = srgb(0xd8cbb4)

// `along` is the direction of the house's front, and `luck` is a random number from 0 to 1.
pub data House { at: Vec2, along: Vec2, half: Vec2, height: F32, luck: F32 }

pub fn House.corners(self) -> [Vec2; 4] {
  (across, back) = (@along * @half.x, @along.perpendicular() * @half.y)
  [@at + across + back, @at + across - back, @at - across + back, @at - across - back]
}

pub fn House.distance_to(self, at: Vec2) -> F32 { to_box(seen_from(at - @at, @along), @half) }

pub fn House.quad(self) -> Quad {
  Quad { center: @at, across: @along * (@half.x + 2), down: @along.perpendicular() * (@half.y + 2) }
}

pub fn House.color_at(self, pixel: Fragment, light: Light) -> Rgba? {
  outside = @distance_to(pixel.position_2d())
  if outside > light.pixel { return none }

  // The ridge runs the long way, so from here on x is along the ridge and y is down the slope.
  (ridge, half) = if @half.x > @half.y {
    (@along, @half)
  } else {
    (@along.perpendicular(), vec2(@half.y, @half.x))
  }

  at = seen_from(pixel.position_2d() - @at, ridge)
  to_eaves = half - at.abs()
  hip = if fract(@luck * 7) < 0.4 { light.cover(to_eaves.x - to_eaves.y) } else { 0 }
  slope = vec2(0, saturate(at.y / light.pixel + 0.5) * 2 - 1).mix(vec2(sign(at.x), 0), hip)
  courses =
    smoothstep(0.5, 0, zigzag((if hip > 0.5 { at.x } else { at.y }) / 1.7)) * light.detail(1.7)
  weathering = 0.82 + noise(at * vec2(0.55, 0.2) + @luck * 90) * 0.3 - courses * 0.25
  eaves = 1 - 0.45 * light.cover(-outside - 0.55)
  roof = @tiles() * (weathering * eaves) * light.on_slope(slope.rotate(ridge) * 0.55)
  @with_fittings(roof, at / half, half, light).with_alpha(light.cover(outside))
}

fn House.tiles(self) -> Rgb {
  if @luck < 0.13 { return slate }
  old_tile.mix(terracotta, smoothstep(0.13, 0.6, @luck)).mix(sunbaked, smoothstep(0.65, 1, @luck))
}

// A chimney, and a skylight that may be lit at night. `spot` runs from -1 to 1 across the roof.
fn House.with_fittings(self, roof: Rgb, spot: Vec2, half: Vec2, light: Light) -> Rgb {
  chimney = to_box((spot - vec2(fract(@luck * 31) * 1.2 - 0.6, 0.22)) * half, vec2(1.1, 0.9))
  skylight = to_box((spot - vec2(fract(@luck * 57) - 0.5, -0.55)) * half, vec2(0.9, 0.7))
  is_lit = smoothstep(0.55, 0.6, fract(@luck * 13)) * light.night
  glass = slate * light.sky + light.lamp() * (is_lit * 1.5)
  roof
    .mix(plaster * light.on_ground(0.7), light.cover(chimney) * 0.8)
    .mix(soot * light.sky, light.cover(chimney + 0.5))
    .mix(glass, light.cover(skylight))
}

pub fn House.shadow_quad(self, light: Light) -> Quad {
  Quad.stroke(@at, @at + light.shadow * @height, @half.length() + 2)
}

// The shadow is the house's outline, slid away from the sun.
pub fn House.shadow_at(self, at: Vec2, light: Light) -> F32 {
  var outside: F32 = 99
  for k in 0..5 {
    outside = min(outside, @distance_to(at - light.shadow * (@height * F32(k) / 4)))
  }

  smoothstep(1.2, -0.6, outside)
}
