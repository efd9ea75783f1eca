// One visit to the world: its clock, the camera, and whatever the viewer is doing.
import shading { Vec2, vec2 }
import extra/gestures { Motion }
import ../people/crowd { Percent }
import ../people/sources { Passenger, Source }
import ../scene/ferry { Ferry }
import ../scene/figures { Figure }
import ../scene/overlay { Overlay }
import ../scene/palette { Lens }
import ../scene/scene { Shot }
import ../timetable
import ../world { World }
import ./camera { Camera }
import ./card { Card }
import ./clearing { Cover }
import ./cross { Cross }
import ./grip { Grip }
import ./reach { Reach, Target, Tool }

// The page opens with the crowd already pouring up the pier.
const opening_tick = 480

// Once the streets are empty, the rest of the day passes this many times faster.
const empty_streets_haste: F32 = 4

// A click counts if it's within this many pixels of a lane, and a drop this near to where it was
// picked up is at the same point.
const slack_pixels: F32 = 7

// Points are in the window's pixels. `look` is a turn of the wheel, and `steer` is an arrow key or
// a zoom key. `look_away` closes whichever card is open.
pub type Input =
  | point(Vec2)
  | leave
  | press
  | drag(Motion)
  | lift(is_click: Bool)
  | look(Motion)
  | steer(Motion)
  | toggle_cross
  | hide_cross
  | click_at_cross
  | grab
  | put_back
  | take_up(Tool)
  | toggle_changes
  | trace(Source)
  | meet(Passenger)
  | look_away
  | ring_bell

// What moving the pointer does while it's down. After Escape it does nothing until it's let go.
type Drag = free | carrying | backed_out

// `held` is what was under the pointer when it was
// pressed. The `cross` takes the pointer's place while it shows. `unspent` is the part of a tick
// that has passed since the world's last step.
pub type Session {
  pub readonly world: World,
  pub readonly figures: List<Figure>,
  pub readonly camera: Camera,
  pub readonly tool: Tool = :barrier,
  pub readonly card: Card = :closed,
  pub readonly cross: Cross? = none,
  pointer: Vec2? = none,
  held: Reach? = none,
  dragging: Drag = :free,
  unspent: F32 = 0,
  seconds: F32 = 0,
}

pub fn Session.new(seed: Int, window: Vec2) -> Session {
  var world = World.new(seed)
  for _ in 0..opening_tick { world.step() }
  var crowd = figures.line_up(world.crowd.walkers.size)
  figures.follow(edit crowd, world, Ferry.at_time(opening_tick), opening_tick)
  Session { world, figures: crowd, camera: Camera.new(window) }
}

pub fn Session.resize(edit self, window: Vec2) {
  @camera.resize(window)
  if edit @cross is some(cross) { cross.keep_within(window) }
}

pub fn Session.set_turnover(edit self, share: Percent) { @world.turnover = share }

// ## Time

// Lets some real time pass. At a speed of 1, so does the same amount in the town. The `panels` are
// those that a followed passenger is kept clear of.
pub fn Session.advance(edit self, seconds: F32, speed: F32, panels: [Cover] = []) {
  @seconds += seconds
  ticks = seconds * speed * @haste() * timetable.ticks_per_second
  @unspent += ticks
  while @unspent >= 1 {
    @world.step()
    @unspent -= 1
    if @world.tick == 0 { @card.follow_afresh() }  // Everyone is back on the ferry.
  }

  figures.follow(edit @figures, @world, Ferry.at_time(@clock()), ticks)
  @move_camera(seconds, panels)
}

fn Session.move_camera(edit self, seconds: F32, panels: [Cover]) {
  // The map doesn't slide from under something that's in hand.
  if @held?.to_carry is not none or @cross?.carried is not none { return @card.follow_afresh() }

  @camera.make_room(@card.topic() is not none, seconds)
  match edit @card {
    :passenger(seat, some(following)) =>
      following.advance(seconds, @figures[seat].at, panels, edit @camera)
    :passenger(_, none) => {}  // The map stays where the viewer left it, even past its edge.
    :closed | :reading(_, _) => @camera.ease_back(seconds)
  }
}

fn Session.clock(self) -> F32 { F32(@world.tick) + @unspent }

fn Session.haste(self) -> F32 {
  is_daytime = timetable.ferry_is_empty < @world.tick < timetable.last_bell
  if is_daytime and @world.crowd.roll.walking == 0 { empty_streets_haste } else { 1 }
}

// Figures glide on as they fade, and would stay in the lanes during a pause, so they go at once.
// Those who are still aboard are back on deck by the next frame.
fn Session.ring_bell(edit self) {
  if @world.is_night() { return }
  @world.ring_bell()
  for edit figure in @figures { figure.presence = 0 }
}

// ## The pointer and the cross

pub fn Session.receive(edit self, input: Input) {
  // With no cross, X and G do nothing.
  claim if old @cross is none and input is :click_at_cross | :grab { identical(self, old self) }

  // Only a click or a drop changes the town, so whatever is let go of in any other way is unmoved.
  claim input is :lift(_) | :click_at_cross | :grab | :ring_bell or identical(@world, old @world)
  claim if input == :ring_bell { identical(@world.town, old @world.town) }
  claim if input == :grab and old @cross?.carried is none { identical(@world, old @world) }
  claim if input is :put_back | :toggle_cross | :hide_cross | :point(_) { @cross?.carried is none }

  // After Escape the pointer holds nothing until it's pressed again, and letting go does nothing.
  claim if input == :put_back or (old @held is none and input != :press) { @held is none }
  claim if input is :lift(_) and old @held is none { identical(@world, old @world) }

  // The bell ends the morning, and leaves the tool, the cross, what's carried and any card or
  // trace.
  claim if input == :ring_bell {
    @world.tick >= timetable.last_bell
      and identical(self, Session { ..old self, world: @world, figures: @figures })
  }

  // With Meet people or Read lanes in hand, no click changes the town, and nothing closes a lane.
  claim if old @tool is :spyglass | :reader {
    @world.town.closed == old @world.town.closed
      and (input is not :lift(true) | :click_at_cross or identical(@world, old @world))
  }

  match input {
    :point(at) => (@pointer, @cross) = (at, none)
    :leave => (@pointer, @held, @dragging) = (none, none, :free)
    :press => @held = @reach()
    :drag(motion) => @drag(motion)
    :lift(is_click) => @lift(is_click)
    :look(motion) => @look(motion)
    :steer(motion) => @steer(motion)
    :toggle_cross => @toggle_cross()
    :hide_cross => @cross = none
    :click_at_cross => @click_at_cross()
    :grab => @grab()
    :put_back => @put_back()
    :take_up(tool) => @take_up(tool)
    :toggle_changes => @card.toggle_changes()
    :trace(source) => @card.toggle_trace(source)
    :meet(who) => if @world.crowd.still_comes(who) { @card.watch(who.seat) }
    :look_away => @card = :closed
    :ring_bell => @ring_bell()
  }
}

// A zoom keeps the watched passenger in the middle, and an arrow key leaves them.
fn Session.look(edit self, motion: Motion) {
  if motion.dx != 0.0 or motion.dy != 0.0 { @card.stop_following() }
  @camera.obey(motion)
}

// One finger carries whatever it picked up. Any other drag or pinch moves the camera.
fn Session.drag(edit self, motion: Motion) {
  if motion.pointer_count == 1 {
    if @held?.to_carry is not none { @dragging = :carrying }
    if @dragging != :free { return }
  }

  (@held, @dragging) = (none, :free)
  @card.stop_following()
  @camera.obey(motion)
}

fn Session.lift(edit self, is_click: Bool) {
  was_carrying = replace(edit @dragging, :free) == :carrying
  held = @held.take() else return
  if is_click {
    @click(held.to_click else return)
  } else if was_carrying and held.to_carry is some(grip) and @pointer is some(at) {
    @world.town.put_down(grip.drop_at(@camera.to_map(at), @slack()))
  }
}

// In the middle of a click, it goes to whatever is there for the new tool.
fn Session.take_up(edit self, tool: Tool) {
  if replace(edit @tool, tool) != tool and @dragging == :free and @held.take() is not none {
    @held = @reach()
  }
}

fn Session.put_back(edit self) {
  if @held.take() is not none { @dragging = :backed_out }
  if edit @cross is some(cross) { cross.carried = none }
}

fn Session.click(edit self, target: Target) {
  match target {
    :person(id) => @card.watch(id)
    :lane(id) if @tool == :reader => @card.read(:lane(id))
    :lane(id) if @tool == :barrier => @world.town.toggle_lane(id)
    :fixture(:sign(index)) if @tool == :barrier => @world.town.turn_sign(index)
    else => {}
  }
}

// The pointer lets go of whatever it held, since the cross takes its place.
fn Session.toggle_cross(edit self) {
  (@held, @dragging) = (none, :free)
  @cross = if @cross is none { Cross { at: @camera.window / 2 } } else { none }
}

// While the cross shows, the arrow keys move it, and a zoom keeps the same place under it.
fn Session.steer(edit self, motion: Motion) {
  edit cross = @cross else return @look(motion)

  // An arrow key's motion is the map's, which goes against the arrow.
  if vec2(F32(-motion.dx), F32(-motion.dy)).normalize() is some(direction) {
    cross.step_toward(direction, edit @camera)
    @card.stop_following()
  } else {
    cross.zoom(motion, edit @camera)
  }
}

// As with the pointer, there's no clicking in the middle of a drag.
fn Session.click_at_cross(edit self) {
  cross = @cross else return
  if cross.carried is none and @reach().to_click is some(target) { @click(target) }
}

fn Session.grab(edit self) {
  (grip, slack) = (@reach().to_carry, @slack())
  edit cross = @cross else return
  if cross.carried.take() is some(carried) {
    @world.town.put_down(carried.drop_at(@camera.to_map(cross.at), slack))
  } else {
    cross.carried = grip
  }
}

// The point of the window that the viewer is pointing at.
fn Session.aim(self) -> Vec2? {
  if @cross is some(cross) { cross.at } else { @pointer }
}

fn Session.slack(self) -> F32 { slack_pixels * @camera.units_per_pixel() }

fn Session.carried(self) -> Grip? {
  if @dragging == :carrying { @held?.to_carry } else { @cross?.carried }
}

// What the viewer is holding, or else what they're pointing at.
pub fn Session.reach(self) -> Reach {
  if @carried() is some(grip) { return Reach { to_carry: grip } }
  if @held is some(held) { return held }
  at = @camera.to_map(@aim() else return Reach {})
  Reach.at(at, @slack(), @tool, @world.town, @figures)
}

// ## Drawing

fn Session.overlay(self) -> Overlay {
  var marks = Overlay {}
  @card.show(@world, @figures, edit marks)
  if @carried() is some(carried) and @aim() is some(at) {
    grip.show(carried.drop_at(@camera.to_map(at), @slack()), @world, edit marks)
  } else {
    @reach().show(@world.town, @figures, edit marks)
  }

  marks
}

pub fn Session.shot(self, lens: Lens) -> Shot {
  Shot { view: @camera.view(), clock: @clock(), seconds: @seconds, lens, overlay: @overlay() }
}
