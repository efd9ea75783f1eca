// One visit to the world: its clock, the camera, and whatever the viewer is doing.
import shading { Vec2 }
import extra/gestures { Motion }
import ../people/crowd { Percent }
import ../scene/ferry { Ferry }
import ../scene/figures { Figure }
import ../scene/overlay { Overlay }
import ../scene/palette { Lens }
import ../scene/scene { Shot }
import ../timetable
import ../world { World }
import ./acquaintance
import ./camera { Camera }
import ./hand { Target, Tool }

// The page opens with the crowd already pouring up the pier.
const opening_tick = 480

// Once the streets are empty, the rest of the day passes this many times faster.
const empty_streets_haste: F32 = 4

// A click counts if it's within this many pixels of a lane.
const slack_pixels: F32 = 7

// Points are in the window's pixels. `look` is a turn of the wheel or an arrow key.
pub type Input =
  | point(Vec2)
  | leave
  | press
  | drag(Motion)
  | lift(is_click: Bool)
  | look(Motion)
  | take_up(Tool)
  | look_away

// The camera tracks the `watched` passenger until the viewer moves it away.
// `held` is what was under the pointer when it was pressed, and it's carried once it's been
// dragged. `unspent` is the part of a tick that has passed since the world's last step.
pub type Session {
  pub readonly world: World,
  pub readonly figures: List<Figure>,
  pub readonly camera: Camera,
  pub readonly tool: Tool = :barrier,
  pub readonly watched: Size? = none,
  is_tracking: Bool = false,
  pointer: Vec2? = none,
  held: Target? = none,
  is_carrying: Bool = false,
  unspent: F32 = 0,
  seconds: F32 = 0,
}

pub fn Session.new(seed: Int, window: Vec2) -> Session {
  var world = World.new(seed)
  for _ in 0..opening_tick { world.step() }
  var crowd = figures.line_up(world.crowd.walkers.size)
  figures.follow(edit crowd, world, Ferry.at_time(opening_tick), opening_tick)
  Session { world, figures: crowd, camera: Camera.new(window) }
}

pub fn Session.resize(edit self, window: Vec2) { @camera.resize(window) }

pub fn Session.set_turnover(edit self, share: Percent) { @world.turnover = share }

// ## Time

// Lets some real time pass. At a speed of 1, so does the same amount in the town.
pub fn Session.advance(edit self, seconds: F32, speed: F32) {
  @seconds += seconds
  ticks = seconds * speed * @haste() * timetable.ticks_per_second
  @unspent += ticks
  while @unspent >= 1 {
    @world.step()
    @unspent -= 1
  }

  figures.follow(edit @figures, @world, Ferry.at_time(@clock()), ticks)
  if @is_tracking and @watched is some(id) {
    @camera.drift_toward(@figures[id].at, min(seconds * 3, 1))
  }
}

fn Session.clock(self) -> F32 { F32(@world.tick) + @unspent }

fn Session.haste(self) -> F32 {
  is_daytime = timetable.ferry_is_empty < @world.tick < timetable.last_bell
  if is_daytime and @world.crowd.roll.walking == 0 { empty_streets_haste } else { 1 }
}

// ## The pointer

pub fn Session.receive(edit self, input: Input) {
  match input {
    :point(at) => @pointer = at
    :leave => (@pointer, @held, @is_carrying) = (none, none, false)
    :press => @held = @target()
    :drag(motion) => @drag(motion)
    :lift(is_click) => @lift(is_click)
    :look(motion) => @look(motion)
    :take_up(tool) => @tool = tool
    :look_away => @watched = none
  }
}

// A zoom keeps the watched passenger in the middle, and an arrow key leaves them.
fn Session.look(edit self, motion: Motion) {
  if motion.dx != 0.0 or motion.dy != 0.0 { @is_tracking = false }
  @camera.follow(motion)
}

// One finger carries whatever it picked up. Any other drag or pinch moves the camera.
fn Session.drag(edit self, motion: Motion) {
  @is_carrying = motion.pointer_count == 1 and @held?.can_be_carried() == true
  if @is_carrying { return }
  (@held, @is_tracking) = (none, false)
  @camera.follow(motion)
}

fn Session.lift(edit self, is_click: Bool) {
  was_carrying = replace(edit @is_carrying, false)
  held = @held.take() else return
  if is_click and held is :person(id) {
    (@watched, @is_tracking) = (id, true)
  } else if is_click {
    held.click(edit @world.town)
  } else if was_carrying and @pointer is some(at) {
    held.drop_at(@camera.to_map(at), edit @world.town)
  }
}

// What the viewer is holding, or else what they're pointing at.
pub fn Session.target(self) -> Target? {
  if @held is some(held) { return held }
  slack = slack_pixels * @camera.units_per_pixel()
  hand.target_at(@camera.to_map(try @pointer), slack, @tool, @world.town, @figures)
}

// ## Drawing

fn Session.overlay(self) -> Overlay {
  var marks = Overlay {}
  if @watched is some(id) { acquaintance.show(id, @world, @figures, edit marks) }
  if @target() is some(target) and @pointer is some(at) {
    if @is_carrying {
      target.show_carried(@camera.to_map(at), @world, edit marks)
    } else {
      target.show_pointed_at(@world.town, @figures, edit marks)
    }
  }

  marks
}

pub fn Session.shot(self, lens: Lens) -> Shot {
  Shot { view: @camera.view(), clock: @clock(), seconds: @seconds, lens, overlay: @overlay() }
}
