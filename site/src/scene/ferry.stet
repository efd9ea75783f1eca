// The ferry, which comes in at dawn, lies at the pier all day, and backs out at dusk.
import graphics { Fragment }
import shading { Quad, Rgb, Rgba, Vec2, noise, saturate, smoothstep, srgb, vec2 }
import ../timetable { day_length, ferry_docks, last_bell }
import ../town/geography
import ./light { Light }
import ./shapes { scatter, to_box, zigzag }

const paint = srgb(0xece6d8)
const boot_top = srgb(0x1b2436)
const deck = srgb(0x9a7c58)
const funnel_red = srgb(0xc8402f)
const lifeboat_orange = srgb(0xe8892f)
const foam = srgb(0xdff2ea)

const mooring = geography.berth - vec2(100, 0)

// It's this far out to sea in the middle of the night.
const offing: F32 = 620

// `speed` runs from -1, going astern, to 1.
pub data Ferry { at: Vec2, speed: F32 }

// `clock` is the time of day, in ticks.
pub fn Ferry.at_time(clock: F32) -> Ferry {
  midnight = F32(last_bell + day_length) / 2
  crossing = F32(day_length + ferry_docks) - midnight
  (out, heading): (F32, F32) = if clock > midnight {
    ((day_length + ferry_docks - clock) / crossing, 1)
  } else if clock > last_bell {
    ((clock - last_bell) / (midnight - last_bell), -1)
  } else {
    (saturate((ferry_docks - clock) / crossing), 1)
  }

  Ferry { at: mooring - vec2(out * out * offing, 0), speed: out * heading }
}

// This many of the queue fit on the open deck. The rest are still in the saloon.
pub const deck_capacity = 330

// Where someone stands on deck, with this many ahead of them. `aside` runs from -1 to 1.
pub fn Ferry.deck_spot(self, ahead: Int, aside: F32) -> Vec2 {
  forward = 84 - F32(ahead) * 102 / deck_capacity
  @at + vec2(forward, aside * (half_beam(forward) + 1))
}

// The hull narrows toward a blunt bow and a rounder stern.
fn half_beam(forward: F32) -> F32 {
  35 - (forward / 88).powi(4) * (if forward > 0 { 15 } else { 11 })
}

fn to_hull(at: Vec2) -> F32 {
  to_box(at, vec2(80, half_beam(min(at.x.abs(), 90) * at.x.sign()) - 8)) - 8
}

pub fn Ferry.quad(self) -> Quad {
  Quad { center: @at, across: vec2(300, 0), down: vec2(0, 90) }
}

pub fn Ferry.color_at(self, pixel: Fragment, light: Light) -> Rgba {
  at = pixel.position_2d() - @at
  hull = to_hull(at)
  shadow = smoothstep(3, -2, to_hull(at - light.shadow * 7)) * 0.5
  wash = @wash_at(at, hull, light)
  sea = (foam * light.on_ground() * (wash / max(wash + shadow, 0.001))).with_alpha(
    max(wash, shadow)
  )
  if hull > light.pixel { return sea }
  sea.mix(topsides(at, hull, light).opaque(), light.cover(hull))
}

// Foam clings to the hull, and spreads out behind it in a wedge.
fn Ferry.wash_at(self, at: Vec2, hull: F32, light: Light) -> F32 {
  behind = -at.x * @speed.sign() - 40
  wedge = smoothstep(6, -14, at.y.abs() - 32 - behind * 0.2) * smoothstep(0, 30, behind)
    * smoothstep(250, 40, behind)
  froth = noise((at + @at) * vec2(0.08, 0.22) + light.seconds * 0.5)
  saturate(smoothstep(3 + @speed.abs() * 12, 0, hull) * 0.5 + wedge * @speed.abs() * 1.4) * froth
}

fn topsides(at: Vec2, hull: F32, light: Light) -> Rgb {
  saloon = to_box(at - vec2(-46, 0), vec2(26, 19)) - 6
  in_sun = smoothstep(-1, 1, to_box(at - vec2(-46, 0) - light.shadow * 6, vec2(26, 19)) - 6)
  boards = deck * (0.88 + scatter(vec2(0, (at.y / 3).floor())) * 0.24)
  rail = boot_top.mix(paint, light.cover(hull + 1.4))
  lamps = light.lamp() * (light.night * (0.25 + smoothstep(14, 0, saloon)))
  bulbs = light.cover(vec2(zigzag(at.x / 11) * 5.5, hull + 2.8).length() - 1) * light.night
  (rail.mix(boards, light.cover(hull + 4.2)) * (light.on_ground(in_sun) + lamps)).mix(
    saloon_roof(at - vec2(-46, 0), saloon, light),
    light.cover(saloon),
  ) + light.lamp() * (bulbs * 3)
}

// A white roof with a row of windows round it, a lifeboat on each side, and the funnel.
fn saloon_roof(at: Vec2, outside: F32, light: Light) -> Rgb {
  windows =
    light.cover((outside + 2.4).abs() - 0.9) * smoothstep(0.2, 0.4, zigzag((at.x + at.y) / 6))
  lifeboat = to_box(vec2(at.x + 4, at.y.abs() - 15), vec2(8, 0.2)) - 2.8
  funnel = to_box(at + vec2(3, 0), vec2(4, 0)) - 7
  in_sun = smoothstep(-1, 1, to_box(at + vec2(3, 0) - light.shadow * 6, vec2(5, 0)) - 7)
  roof = (paint * 0.8).mix(lifeboat_orange, light.cover(lifeboat))
    * light.on_slope(vec2(0, at.y * 0.012))
  stack = funnel_red.mix(boot_top * 0.4, light.cover(funnel + 2.8)) * light.on_slope(at * 0.05)
  (roof * (0.6 + 0.4 * in_sun))
    .mix(stack, light.cover(funnel))
    .mix(boot_top * light.sky + light.lamp() * (light.night * 2), windows)
}

test "the ferry lies at the pier for as long as anyone is walking, and never jumps" {
  for tick in 0..day_length {
    (now, next) = (Ferry.at_time(F32(tick)), Ferry.at_time(F32((tick + 1) % day_length)))
    expect (now.at == mooring) == (ferry_docks <= tick <= last_bell)
    expect (next.at - now.at).length() < 9
  }
}
