// Trees, which sway a little in the wind.
import graphics { Fragment }
import shading { Quad, Rgba, Vec2, noise, sin, smoothstep, srgb, vec2 }
import ./light { Light }

const dark_leaves = srgb(0x35593f)
const pale_leaves = srgb(0x6b8a4a)

// `luck` is a random number from 0 to 1.
pub data Tree { at: Vec2, radius: F32, luck: F32 }

pub fn Tree.quad(self) -> Quad { Quad.square(@at, @radius + 3) }

pub fn Tree.color_at(self, pixel: Fragment, light: Light) -> Rgba? {
  sway = vec2(sin(light.seconds * 1.1 + @at.x * 0.02 + @luck * 3) * 0.5, 0)
  at = pixel.position_2d() - @at - sway
  clumps = noise(at * 0.42 + @luck * 70)
  outside = at.length() - @radius * (0.78 + clumps * 0.3)
  if outside > light.pixel { return none }
  leaves = dark_leaves.mix(pale_leaves, @luck * 0.8)
    * (0.7 + clumps * 0.45 + (noise(at * 1.5) - 0.5) * 0.4 * light.detail(1.5))
  (leaves * light.on_slope(at / @radius * 0.9)).with_alpha(light.cover(outside))
}

pub fn Tree.shadow_quad(self, light: Light) -> Quad {
  Quad.square(@at + light.shadow * (@radius * 0.6), @radius + 2)
}

pub fn Tree.shadow_at(self, at: Vec2, light: Light) -> F32 {
  smoothstep(1.5, -2, (at - @at - light.shadow * (@radius * 0.6)).length() - @radius) * 0.9
}
