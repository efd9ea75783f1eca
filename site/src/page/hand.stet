// Where the viewer is pointing, by the pointer or by the cross, and what they have in hand.
import shading { Vec2, vec2 }
import extra/gestures { Motion }
import ../town/town { Drop }
import ./camera { Camera }
import ./cross { Cross }
import ./grip { Grip }
import ./reach { Reach, Target }

// A click counts if it's within this many pixels of a lane, and a drop this near to where it was
// picked up is at the same point.
const slack_pixels: F32 = 7

// `pressing` is a press that may still be a click, and has what was under it. Once Escape has
// `backed_out` of a press, the pointer does nothing until it's let go.
pub type Hold = nothing | pressing(Reach) | carrying(Grip) | backed_out

// What letting go of the pointer, or pressing X or G, comes to.
pub type Act = click(Target) | put_down(Drop)

// `pointer` is in the window's pixels. While the `cross` shows it takes the pointer's place, and
// the `hold` is the cross's.
pub type Hand {
  pointer: Vec2? = none,
  pub readonly cross: Cross? = none,
  pub readonly hold: Hold = :nothing,
}

pub fn Hand.new() -> Hand { Hand {} }

pub spec fn Hand.holds_by_pointer(self) -> Bool {
  @cross is none and @hold is :pressing(_) | :carrying(_)
}

pub spec fn Hand.carries_by_cross(self) -> Bool { @cross is not none and @hold is :carrying(_) }

// This much of the map is near enough, at the camera's zoom.
pub fn slack(camera: Camera) -> F32 { slack_pixels * camera.units_per_pixel() }

// The point of the map that the viewer is pointing at.
pub fn Hand.aim(self, camera: Camera) -> Vec2? {
  camera.to_map(if @cross is some(cross) { cross.at } else { try @pointer })
}

// Whatever is pressed or carried.
pub fn Hand.held(self) -> Reach? {
  match @hold {
    :pressing(reach) => reach
    :carrying(grip) => Reach { to_carry: grip }
    :nothing | :backed_out => none
  }
}

// What letting go here would do with the thing that's being carried.
pub fn Hand.drop(self, camera: Camera) -> Drop? {
  :carrying(grip) = @hold else return none
  grip.drop_at(try @aim(camera), slack(camera))
}

fn Hand.let_go(edit self, camera: Camera) -> Act? {
  drop = @drop(camera)
  @hold = :nothing
  :put_down(try drop)
}

// Escape puts back whatever is in hand.
pub fn Hand.put_back(edit self) {
  if @held() is not none {
    @hold = if @cross is none { :backed_out } else { :nothing }
  }
}

// ## The pointer

pub fn Hand.point(edit self, at: Vec2) {
  @hide_cross()
  @pointer = at
}

pub fn Hand.leave(edit self) {
  @pointer = none
  if @cross is none { @hold = :nothing }
}

pub fn Hand.press(edit self, reach: Reach) {
  if @cross is none and @hold is not :carrying(_) { @hold = :pressing(reach) }
}

// One finger carries whatever it picked up. Returns true for any other drag or pinch, which is for
// the camera.
pub fn Hand.drag(edit self, motion: Motion) -> Bool {
  if @cross is not none { return true }
  if motion.pointer_count == 1 {
    if @held()?.to_carry is some(grip) { @hold = :carrying(grip) }
    if @hold is :carrying(_) | :backed_out { return false }
  }

  @hold = :nothing
  true
}

pub fn Hand.lift(edit self, is_click: Bool, camera: Camera) -> Act? {
  if @cross is not none { return none }
  if not is_click { return @let_go(camera) }
  :pressing(reach) = replace(edit @hold, :nothing) else return none
  :click(try reach.to_click)
}

// ## The cross

// Nothing is handed over between the pointer and the cross.
pub fn Hand.toggle_cross(edit self, window: Vec2) {
  @cross = if @cross is none { Cross { at: window / 2 } } else { none }
  @hold = :nothing
}

pub fn Hand.hide_cross(edit self) {
  if @cross is not none { (@cross, @hold) = (none, :nothing) }
}

pub fn Hand.resize(edit self, window: Vec2) {
  if edit @cross is some(cross) { cross.keep_within(window) }
}

// While the cross shows, the arrow keys move it, and a zoom keeps the same place under it.
pub fn Hand.steer(edit self, motion: Motion, edit camera: Camera) {
  is_carrying = @hold is :carrying(_)
  edit cross = @cross else return camera.obey(motion)

  // An arrow key's motion is the map's, which goes against the arrow.
  if vec2(F32(-motion.dx), F32(-motion.dy)).normalize() is some(direction) {
    cross.step_toward(direction, edit camera)
  } else {
    cross.zoom(motion, is_carrying, edit camera)
  }
}

// As with the pointer, there's no clicking in the middle of a drag.
pub fn Hand.click_at_cross(self, reach: Reach) -> Act? {
  if @cross is none or @hold is :carrying(_) { return none }
  :click(try reach.to_click)
}

// The cross puts down what it's carrying, or else picks up what's in reach.
pub fn Hand.grab(edit self, reach: Reach, camera: Camera) -> Act? {
  if @cross is none { return none }
  if @hold is :carrying(_) { return @let_go(camera) }
  @hold = :carrying(try reach.to_carry)
  none
}
