// Which part of the map the window shows.
import shading { Camera2d, Vec2, vec2 }
import extra/gestures { Motion }
import extra/zoomable/zoom { Extent, Zoom }
import ../town/geography

// The camera roams over the map, and a strip below it that the toolbar can cover.
const picture = geography.extent + vec2(0, 60)
const closest = 12.0

// `window` is in the page's pixels. The map is framed as if the `covered` share of its height, at
// the bottom, weren't there. It has slid `overshoot` pixels past its edges, to keep someone in
// view.
pub type Camera {
  pub readonly window: Vec2,
  zoom: Zoom,
  covered: F32 = 0,
  overshoot: Vec2 = Vec2.zero(),
}

// A tall window starts close to the harbor, since the whole town would be tiny in it.
pub fn Camera.new(window: Vec2) -> Camera {
  scale = if window.x < window.y { F64(window.y / window.x) * 1.3 } else { 1.0 }
  Camera { window, zoom: Zoom.new(scale, x: if scale > 1.0 { 0.24 } else { 0.5 }) }
}

pub fn Camera.resize(edit self, window: Vec2) { @window = window }

// Slides the town toward being framed above this share of the window's height.
pub fn Camera.make_room(edit self, share: F32, seconds: F32) {
  @covered = share.clamp(@covered - seconds * 2, @covered + seconds * 2)
}

fn Camera.extents(self) -> (Extent, Extent) {
  fitted = picture * min(@window.x / picture.x, @window.y / picture.y)
  height = @window.y * (1 - @covered)
  (Extent.new(F64(@window.x), F64(fitted.x)), Extent.new(F64(height), F64(fitted.y)))
}

// The map can be brought back from past its edges, but not taken farther.
pub fn Camera.obey(edit self, motion: Motion) {
  (least, most) = (@overshoot.min(Vec2.zero()), @overshoot.max(Vec2.zero()))
  @obey_past_edges(motion)
  @overshoot = @overshoot.max(least).min(most)
}

pub fn Camera.obey_past_edges(edit self, motion: Motion) {
  (across, down) = @extents()
  goal = vec2(F32(motion.x), F32(motion.y))
  moved = @to_map(goal - vec2(F32(motion.dx), F32(motion.dy)))
  slid = replace(edit @overshoot, Vec2.zero()).to_f64()
  whole = Motion { ..motion, dx: motion.dx + slid.x, dy: motion.dy + slid.y }
  @zoom.follow(whole, across, down, closest)
  @overshoot = goal - @to_window(moved)
}

// When the camera moves by itself, it goes this share of the way in so many seconds.
pub fn easing(seconds: F32) -> F32 { min(seconds * 3, 1) }

// Moves back toward being within the map's edges.
pub fn Camera.ease_back(edit self, seconds: F32) {
  @overshoot = if @overshoot.length() < 0.5 {
    Vec2.zero()
  } else {
    @overshoot * (1 - easing(seconds))
  }
}

// The point of the map that's under a pixel of the window.
pub fn Camera.to_map(self, pixel: Vec2) -> Vec2 {
  (across, down) = @extents()
  x = zoom.point_at(F64(pixel.x - @overshoot.x), @zoom.x, @zoom.scale, across)
  y = zoom.point_at(F64(pixel.y - @overshoot.y), @zoom.y, @zoom.scale, down)
  vec2(F32(x), F32(y)) * picture
}

pub fn Camera.view(self) -> Camera2d {
  top_left = @to_map(Vec2.zero())
  Camera2d { top_left, size: @to_map(@window) - top_left }
}

pub fn Camera.units_per_pixel(self) -> F32 { @view().size.x / @window.x }

pub fn Camera.to_window(self, at: Vec2) -> Vec2 {
  view = @view()
  (at - view.top_left) / view.size * @window
}
