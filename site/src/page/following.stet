// How the camera follows a passenger, and keeps them clear of whatever is laid over the map.
import shading { Vec2 }
import extra/gestures { Motion }
import ../scene/figures { Figure }
import ./acquaintance
import ./camera { Camera, easing }
import ./clearing { Cover }

// The camera takes this long to bring a passenger out from under the panels, and from then on keeps
// the ring round them this many pixels clear.
const glide_seconds: F32 = 0.3
const clear_pixels: F32 = 32

// The camera has `glide_left` seconds to get them clear.
pub type Following { glide_left: F32 }

pub fn Following.new() -> Following { Following { glide_left: glide_seconds } }

// Moves the camera after a passenger who is at this point of the map.
pub fn Following.advance(edit self, seconds: F32, at: Vec2, panels: [Cover], edit camera: Camera) {
  camera.ease_back(seconds)
  drift_toward(at, panels, easing(seconds), edit camera)
  uncover(at, panels, if seconds < @glide_left { seconds / @glide_left } else { 1 }, edit camera)
  @glide_left = max(@glide_left - seconds, 0)
}

// Moves this share of the way to having them in the middle, as far as the map's edges allow. If the
// middle is crowded by the panels, it makes for the nearest open space.
fn drift_toward(at: Vec2, panels: [Cover], share: F32, edit camera: Camera) {
  window = camera.window
  middle = clearing.nearest(window / 2, min(window.x, window.y) / 4, window, panels)
  camera.obey(toward(middle, camera.to_window(at), share))
}

// Moves this share of the way to having them clear, even past the map's edges.
fn uncover(at: Vec2, panels: [Cover], share: F32, edit camera: Camera) {
  pixel = camera.to_window(at)
  clear = clearing.nearest(pixel, elbow_room(camera), camera.window, panels)
  if clear != pixel { camera.obey_past_edges(toward(clear, pixel, share)) }
}

fn toward(goal: Vec2, from: Vec2, share: F32) -> Motion {
  (to, shift) = (goal.to_f64(), ((goal - from) * share).to_f64())
  Motion { x: to.x, y: to.y, dx: shift.x, dy: shift.y }
}

// Whether this is over a followed passenger, or is about to be.
pub fn is_in_the_way(cover: Cover, figure: Figure, camera: Camera) -> Bool {
  figure.presence > 0 and cover.is_near(camera.to_window(figure.at), elbow_room(camera))
}

// How many pixels to keep clear round them.
fn elbow_room(camera: Camera) -> F32 {
  acquaintance.ring_radius / camera.units_per_pixel() + clear_pixels
}
