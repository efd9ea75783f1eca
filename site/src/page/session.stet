// One visit to the world: its clock, the camera, and whatever the viewer is doing.
import shading { Vec2 }
import ../scene/ferry { Ferry }
import ../scene/figures { Figure }
import ../scene/palette { Lens }
import ../scene/scene { Shot }
import ../timetable
import ../world { World }
import ./camera { Camera }

// The page opens with the crowd already pouring up the pier.
const opening_tick = 330

// Once the streets are empty, the rest of the day passes this many times faster.
const empty_streets_haste: F32 = 4

// `unspent` is the part of a tick that has passed since the world's last step.
pub type Session {
  pub readonly world: World,
  pub readonly figures: List<Figure>,
  pub readonly camera: Camera,
  unspent: F32 = 0,
  seconds: F32 = 0,
}

pub fn Session.new(seed: Int, window: Vec2) -> Session {
  var world = World.new(seed)
  for _ in 0..opening_tick { world.step() }
  var crowd = figures.line_up(world.crowd.walkers.size)
  figures.follow(edit crowd, world, Ferry.at_time(opening_tick), opening_tick)
  Session { world, figures: crowd, camera: Camera.new(window) }
}

pub fn Session.resize(edit self, window: Vec2) { @camera.resize(window) }

// Lets some real time pass. At a speed of 1, so does the same amount in the town.
pub fn Session.advance(edit self, seconds: F32, speed: F32) {
  @seconds += seconds
  ticks = seconds * speed * @haste() * timetable.ticks_per_second
  @unspent += ticks
  while @unspent >= 1 {
    @world.step()
    @unspent -= 1
  }

  figures.follow(edit @figures, @world, Ferry.at_time(@clock()), ticks)
}

fn Session.clock(self) -> F32 { F32(@world.tick) + @unspent }

fn Session.haste(self) -> F32 {
  is_daytime = timetable.ferry_is_empty < @world.tick < timetable.last_bell
  if is_daytime and @world.crowd.roll.walking == 0 { empty_streets_haste } else { 1 }
}

pub fn Session.shot(self, lens: Lens) -> Shot {
  Shot { view: @camera.view(), clock: @clock(), seconds: @seconds, lens }
}
