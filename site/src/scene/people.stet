// How people look from above: dots from far off, and hats, coats and suitcases from close up.
import graphics { Fragment }
import shading { Quad, Rgb, Rgba, Vec2, mix, saturate, sin, smoothstep, srgb, vec2, white }
import ../people/walker { Walker }
import ../people/wayfinding { Reason }
import ../town/town { Workplace }
import ../world { World }
import ./figures { Figure }
import ./light { Light }
import ./palette { Lens, Steering }
import ./shapes { seen_from, to_box, to_segment }

const workplace_colors: List<Rgb> = Workplace.all.map(place => srgb(palette.of_workplace(place)))
const steering_colors: List<Rgb> = Steering.all.map(steering => srgb(steering.color))

const ink = srgb(0x14151f)
const black_hair = srgb(0x2a1f1c)
const fair_hair = srgb(0xc99a5a)
const leather = srgb(0x8a4f2a)

// `swing` runs from -1 to 1 as their arms and legs swing. Someone whose hat would match their coat
// goes bareheaded.
pub data Person {
  at: Vec2,
  facing: Vec2,
  swing: F32,
  presence: F32,
  coat: Rgb,
  hat: Rgb,
  hair: Rgb,
  has_suitcase: Bool,
}

pub fn visible(crowd: [Figure], world: World, lens: Lens) -> List<Person> {
  var people = List<Person>()
  for id, figure in crowd {
    if figure.presence == 0 { continue }
    walker = world.crowd.walkers[id]
    is_aboard = id >= world.crowd.roll.ashore
    (coat, hat) =
      clothes_of(walker, if is_aboard { walker.first_reason() } else { walker.reason }, lens)
    people.push(Person {
      at: figure.at,
      facing: figure.facing,
      swing: sin(figure.stride),
      presence: figure.presence,
      coat,
      hat,
      hair: black_hair.mix(fair_hair, shading.random(id * 3).powi(2)),
      has_suitcase: world.crowd.is_first_morning_of(id),
    })
  }

  people
}

// Someone who is sure of the way wears their workplace's color all over. Anyone else is pale, and
// only their hat tells the viewer where they're bound.
fn clothes_of(walker: Walker, reason: Reason, lens: Lens) -> (Rgb, Rgb) {
  steering = palette.steering_of(reason)
  color = match lens {
    :workplace => workplace_colors[Int(walker.nature.workplace)]
    :steering => steering_colors[Int(steering)]
  }

  if lens == :steering or steering == :memory { (color, color) } else { (white * 0.9, color) }
}

// From far off, people are drawn larger than life, so that they can still be seen.
fn stature(light: Light) -> F32 { mix(1.2, 0.8, light.detail(1)) }

pub fn Person.quad(self, light: Light) -> Quad {
  Quad.square(@at, 5 * stature(light) + light.pixel)
}

pub fn Person.color_at(self, pixel: Fragment, light: Light) -> Rgba? {
  offset = (pixel.position_2d() - @at) / stature(light)
  at = seen_from(offset, @facing)
  detail = light.detail(1.7)
  (head, body) = (at.length() - 1.25, mix(at.length() - 2.3, @to_body(at), detail))
  luggage = if @has_suitcase {
    to_box(at - vec2(@swing * 0.5, 3), vec2(1.1, 0.4)) + 3 - detail * 3.1
  } else {
    9
  }

  feet = to_segment(at, vec2(@swing * 2, 0.8), vec2(-@swing * 2, -0.8)) - 0.6 * detail
  outline = min(min(body, luggage) - 0.3 - light.pixel * 0.35, feet)
  shadow = smoothstep(3.2, 0.5, (offset - light.shadow * 1.1).length()) * 0.4
  cover = max(light.cover(outline), shadow)
  if cover == 0 { return none }

  brim = smoothstep(0.25, 0.05, head.abs()) * detail
  crown = if @hat == @coat { @hat.mix(@hair, detail) } else { @hat }
  sunny = 1 - offset.dot(light.shadow.normalize_or_zero()) * 0.1 * detail
  color = ink
    .mix(leather, light.cover(luggage))
    .mix(@coat, light.cover(body))
    .mix(crown, light.cover(head - 0.35 * (1 - detail)))
    .mix(ink, brim * 0.6)
  (color * light.on_people() * sunny).with_alpha(cover * saturate(@presence * 2))
}

// The shoulders twist with each step, and an arm swings from each.
fn Person.to_body(self, at: Vec2) -> F32 {
  shoulder = vec2(-@swing * 0.3, 1.4)
  hand = vec2(-@swing * 1.5, 2.1)
  arms = min(to_segment(at, shoulder, hand), to_segment(at, -shoulder, -hand)) - 0.5
  min(to_segment(at, shoulder, -shoulder) - 1.15, arms)
}

// ## Who is following whom

pub data Thread { follower: Vec2, guide: Vec2 }

pub fn threads(crowd: [Figure], world: World) -> List<Thread> {
  var found = List<Thread>()
  for id, walker in world.crowd.walkers {
    guide = walker.guide() else continue
    if world.crowd.roll.is_walking(id) and world.crowd.roll.is_walking(guide) {
      found.push(Thread { follower: crowd[id].at, guide: crowd[guide].at })
    }
  }

  found
}

pub fn Thread.quad(self, light: Light) -> Quad { Quad.stroke(@follower, @guide, 1 + light.pixel) }

// A thread brightens toward the guide, and thins away to nothing when it's stretched.
pub fn Thread.color_at(self, pixel: Fragment, light: Light) -> Rgba {
  on_line = light.cover(to_segment(pixel.position_2d(), @follower, @guide) - 0.16)
  slack = smoothstep(75, 40, (@guide - @follower).length())
  light.on_people().with_alpha(on_line * slack * (0.25 + pixel.uv.x * 0.45))
}
