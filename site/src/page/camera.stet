// Which part of the map the window shows.
import shading { Camera2d, Vec2, vec2 }
import extra/gestures { Motion }
import extra/zoomable/zoom { Extent, Zoom }
import ../town/geography

// The camera roams over the map, and a strip below it that the toolbar can cover.
const picture = geography.extent + vec2(0, 60)
const closest = 12.0

// In a tall window that's no wider than this, style.css lays a card across the lower part.
const widest_stacked: F32 = 768
const card_cover: F32 = 0.4

// `window` is in the page's pixels. The map is framed as if the `covered` share of its height, at
// the bottom, weren't there.
pub type Camera { pub readonly window: Vec2, zoom: Zoom, covered: F32 = 0 }

// A tall window starts close to the harbor, since the whole town would be tiny in it.
pub fn Camera.new(window: Vec2) -> Camera {
  scale = if window.x < window.y { F64(window.y / window.x) * 1.3 } else { 1.0 }
  Camera { window, zoom: Zoom.new(scale, x: if scale > 1.0 { 0.24 } else { 0.5 }) }
}

pub fn Camera.resize(edit self, window: Vec2) { @window = window }

// Slides the town out from under a card that's being read, and back once that's closed.
pub fn Camera.make_room(edit self, has_card: Bool, seconds: F32) {
  is_stacked = has_card and @window.x <= min(@window.y, widest_stacked)
  @covered = if is_stacked {
    min(@covered + seconds * 2, card_cover)
  } else {
    max(@covered - seconds * 2, 0)
  }
}

fn Camera.extents(self) -> (Extent, Extent) {
  fitted = picture * min(@window.x / picture.x, @window.y / picture.y)
  height = @window.y * (1 - @covered)
  (Extent.new(F64(@window.x), F64(fitted.x)), Extent.new(F64(height), F64(fitted.y)))
}

pub fn Camera.follow(edit self, motion: Motion) {
  (across, down) = @extents()
  @zoom.follow(motion, across, down, closest)
}

// Moves this share of the way to having a point in the middle, as far as the map's edges allow.
pub fn Camera.drift_toward(edit self, at: Vec2, share: F32) {
  middle = (@window / 2).to_f64()
  shift = (middle - @to_window(at).to_f64()) * F64(share)
  @follow(Motion { x: middle.x, y: middle.y, dx: shift.x, dy: shift.y })
}

// The point of the map that's under a pixel of the window.
pub fn Camera.to_map(self, pixel: Vec2) -> Vec2 {
  (across, down) = @extents()
  x = zoom.point_at(F64(pixel.x), @zoom.x, @zoom.scale, across)
  y = zoom.point_at(F64(pixel.y), @zoom.y, @zoom.scale, down)
  vec2(F32(x), F32(y)) * picture
}

pub fn Camera.view(self) -> Camera2d {
  top_left = @to_map(Vec2.zero())
  Camera2d { top_left, size: @to_map(@window) - top_left }
}

pub fn Camera.units_per_pixel(self) -> F32 { @view().size.x / @window.x }

pub fn Camera.to_window(self, at: Vec2) -> Vec2 {
  view = @view()
  (at - view.top_left) / view.size * @window
}
