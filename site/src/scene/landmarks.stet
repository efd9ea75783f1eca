// The five workplaces. Each has its own color and its own roof, in a round yard whose rim fills up
// as its people arrive.
import graphics { Fragment }
import math { pi, tau }
import shading {
  Quad, Rgb, Rgba, Vec2, direction, fract, noise, sign, smoothstep, srgb, vec2, white,
}
import ../town/layout
import ../town/town { Workplace }
import ../world { World }
import ./light { Light }
import ./palette
import ./shapes { seen_from, to_box, to_segment, zigzag }

const flagstones = srgb(0xcfc4ae)
const ink = srgb(0x1d2030)

// `attendance` is the share of its people who have arrived.
pub data Landmark { workplace: Workplace, at: Vec2, door: Vec2, color: Rgb, attendance: F32 }

pub fn Landmark.of(workplace: Workplace, world: World) -> Landmark {
  town = world.town
  (arrived, staff) = world.crowd.attendance(workplace)
  Landmark {
    workplace,
    at: town.plot_of(workplace),
    door: town.streets.junctions[town.door_of(workplace)].at,
    color: srgb(palette.of_workplace(workplace)),
    attendance: F32(arrived) / F32(max(staff, 1)),
  }
}

// How far a point is from the yard, or from the path to its door.
pub fn Landmark.distance_to(self, at: Vec2) -> F32 {
  min((at - @at).length() - layout.plot_radius, to_segment(at, @at, @door) - 6)
}

pub fn Landmark.quad(self) -> Quad { Quad.square(@at, 64) }

// The yard is drawn before the lanes, so that its path ends at the curb.
pub fn Landmark.yard_at(self, pixel: Fragment, light: Light) -> Rgba {
  at = pixel.position_2d()
  courses = smoothstep(0.25, 0, zigzag((at - @at).length() / 3.6)) * light.detail(3.6)
  stone = flagstones * (0.75 + noise(at * 0.5) * 0.2 - courses * 0.2)
  stone.with_alpha(light.cover(@distance_to(at)))
}

pub fn Landmark.color_at(self, pixel: Fragment, light: Light) -> Rgba {
  offset = pixel.position_2d() - @at
  facing = (@door - @at).normalize_or_zero()
  roof = @roof_at(seen_from(offset, facing), light)
  lit = @color.mix(white, roof.trim)
    * (light.on_slope(roof.slope.rotate(facing)) * 0.8 + light.night * 0.4)
  building = lit.mix(ink * light.sky, light.cover(-roof.outside - 0.7) * 0.7 + roof.soot * 0.8)
  shadow =
    smoothstep(2, -2, @roof_at(seen_from(offset - light.shadow * 6, facing), light).outside) * 0.45

  rim = light.cover((offset.length() - layout.plot_radius + 1).abs() - 2.2)
  turn = fract(offset.x.atan2(-offset.y) / tau)
  gauge = ink.mix(@color * 1.1, light.cover((turn - @attendance) * 200 + light.pixel / 2))
  ink.mix(gauge, rim).with_alpha(max(shadow, rim)).mix(building.opaque(), light.cover(roof.outside))
}

// One point of a roof: how far outside the eaves it is, which way it falls, and how much of it is
// white trim or black soot.
data Roof { outside: F32, slope: Vec2, trim: F32 = 0, soot: F32 = 0 }

// `at` is measured from the middle of the building, with x toward its door.
fn Landmark.roof_at(self, at: Vec2, light: Light) -> Roof {
  match @workplace {
    :bakery => bakery(at, light)
    :observatory => observatory(at, light)
    :glasshouse => glasshouse(at, light)
    :foundry => foundry(at, light)
    :library => library(at, light)
  }
}

fn hipped(at: Vec2, half: Vec2) -> Roof {
  to_eaves = half - at.abs()
  slope = if to_eaves.x < to_eaves.y { vec2(sign(at.x), 0) } else { vec2(0, sign(at.y)) }
  Roof { outside: to_box(at, half), slope: slope * 0.55 }
}

fn dome(at: Vec2, radius: F32) -> Roof {
  Roof { outside: at.length() - radius, slope: at / radius }
}

fn Roof.over(self, lower: Roof) -> Roof {
  if @outside < 0 or @outside < lower.outside { self } else { lower }
}

// A striped awning in front, and a round oven behind.
fn bakery(at: Vec2, light: Light) -> Roof {
  stripes = light.cover((zigzag(at.y / 6) - 0.5) * 3)
  awning = Roof {
    outside: to_box(at - vec2(14, 0), vec2(6, 15)),
    slope: vec2(0.3, 0),
    trim: stripes,
  }

  oven = Roof { ..dome(at + vec2(16, 0), 9), soot: light.cover((at + vec2(18, 0)).length() - 2.4) }
  hipped(at + vec2(1, 0), vec2(12, 20)).over(oven).over(awning)
}

// A dome whose slit turns slowly to follow the stars.
fn observatory(at: Vec2, light: Light) -> Roof {
  slit = to_box(at.rotate(direction(light.seconds * 0.1)) - vec2(7, 0), vec2(10, 2.2))
  cupola = Roof { ..dome(at, 17), trim: light.cover(slit - 1) * 0.7, soot: light.cover(slit) }
  cupola.over(hipped(at, vec2(8, 25))).over(hipped(at, vec2(24, 6)))
}

// Panes of glass between white bars.
fn glasshouse(at: Vec2, light: Light) -> Roof {
  bars = light.cover(min(zigzag(at.x / 6), zigzag(at.y / 6)) * 3 - 0.35)
  ribs = light.cover(zigzag(at.y.atan2(at.x) * 6 / pi) * at.length() * 0.26 - 0.35)
  Roof { ..dome(at, 15), trim: 0.1 + ribs * 0.8 }.over(Roof {
    ..hipped(at, vec2(12, 25)),
    trim: bars * 0.8,
  })
}

// A sawtooth roof, and two chimneys.
fn foundry(at: Vec2, light: Light) -> Roof {
  tooth = fract(at.x / 9 + 0.5)
  sheds = Roof {
    outside: to_box(at - vec2(2, 0), vec2(16, 19)),
    slope: vec2(if tooth < 0.7 { 0.35 } else { -0.8 }, 0),
    soot: light.cover((0.78 - tooth) * 9) * 0.6,
  }

  from_flue = vec2(at.x + 17, at.y.abs() - 9)
  Roof { ..dome(from_flue, 5.5), soot: 0.35 + light.cover(from_flue.length() - 3) * 0.8 }.over(
    sheds
  )
}

// Four wings round a white lantern.
fn library(at: Vec2, light: Light) -> Roof {
  lantern = Roof { ..dome(at, 8), trim: 0.85 - light.cover(at.length() - 2) * 0.85 }
  lantern.over(hipped(at, vec2(24, 9))).over(hipped(at, vec2(11, 24)))
}
