// Where each person is seen to be. The rules put people on the middle line of a lane, a tick at a
// time. These figures spread across it and glide after them, and have no effect on anything.
import shading { Vec2, direction, exp, mix, random, sin, vec2 }
import ../people/walker { Walker }
import ../town/geography
import ../world { World }
import ./ferry { Ferry }

// `aside` runs from -1 at the left of the lane to 1 at the right, `stride` is the angle that their
// legs have swung through, and `presence` fades from 1 to 0 as they go indoors or go home.
pub data Figure { at: Vec2, facing: Vec2 = vec2(1, 0), aside: F32, stride: F32, presence: F32 = 0 }

pub fn line_up(count: Size) -> List<Figure> {
  List.filled_by(count, id => Figure { at: geography.berth, aside: own_side(id), stride: F32(id) })
}

fn own_side(id: Int) -> F32 { random(id) * 1.6 - 0.8 }

// Moves every figure on by this many ticks, which needn't be a whole number.
pub fn follow(edit figures: [Figure], world: World, boat: Ferry, ticks: F32) {
  (quick, slow) = (1 - exp(-ticks * 0.3), 1 - exp(-ticks * 0.06))
  for id, status in world.crowd.roll.statuses {
    walker = world.crowd.walkers[id]

    // A follower falls in behind their guide, which draws a crowd out into strings.
    side = if walker.guide() is some(guide) {
      figures[guide].aside * 0.8 + own_side(id) * 0.3
    } else {
      own_side(id)
    }

    edit figure = figures[id]
    match status {
      :aboard => figure.queue_on(boat, id, id - world.crowd.roll.ashore, quick)
      :walking => {
        figure.aside = mix(figure.aside, side, slow)
        figure.glide_to(place_of(walker, id, figure.aside, world), quick)
        if walker.pace() == 0 { figure.look_about(ticks) }
        figure.presence = 1
      }
      :arrived => figure.leave_toward(world.town.plot_of(walker.nature.workplace), ticks)
      :gone_home => figure.leave_toward(figure.at + figure.facing * 20, ticks)
    }
  }
}

// People who have stopped at a junction stand about in a knot, and not on one line.
fn place_of(walker: Walker, id: Int, aside: F32, world: World) -> Vec2 {
  progress = min(F32(walker.along) / F32(walker.way.length), 1)
  knot = direction(F32(id)) * (random(-id) * 6 * max(1 - progress * 4, 0))
  world.town.streets.point_on(walker.way, progress, aside: aside) + knot
}

// People stand still on deck while the ferry moves, and shuffle forward once it has docked.
fn Figure.queue_on(edit self, boat: Ferry, id: Int, ahead: Int, share: F32) {
  spot = boat.deck_spot(min(ahead, ferry.deck_capacity), own_side(id))
  if @presence > 0 and boat.speed == 0 { @glide_to(spot, share) } else { @at = spot }
  @facing = vec2(1, 0)
  @presence = if ahead < ferry.deck_capacity { 1 } else { 0 }
}

fn Figure.glide_to(edit self, goal: Vec2, share: F32) {
  step = (goal - @at) * share
  @at += step
  @stride += step.length() * 0.32
  @facing = (@facing + step * 0.4).normalize() else @facing
}

fn Figure.look_about(edit self, ticks: F32) {
  @facing = @facing.rotate(direction(sin(@stride * 9) * ticks * 0.2))
}

fn Figure.leave_toward(edit self, goal: Vec2, ticks: F32) {
  if @presence == 0 { return }
  @glide_to(goal, 1 - exp(-ticks * 0.035))
  @presence = max(@presence - ticks / 30, 0)
}
