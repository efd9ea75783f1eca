// The cross that stands for the pointer, for a viewer who plays by the keys.
import shading { Vec2, vec2 }
import extra/gestures { Motion }
import ./camera { Camera }

// An arrow key moves it this many pixels, which is too few to step over a lane at any zoom.
const step: F32 = 10

// The map follows once the cross is within this share of the window from an edge.
const margin: F32 = 0.2

// `at` is in the window's pixels.
pub data Cross { at: Vec2 }

// Takes a step over the map. Near an edge the map moves instead, for as long as it can.
pub fn Cross.step_toward(edit self, direction: Vec2, edit camera: Camera) {
  stride = direction * step
  goal = camera.to_map(@at + stride)
  outward = ((@at + stride) / camera.window - 0.5).dot(direction)
  if outward > 0.5 - margin {
    camera.obey(Motion { x: F64(@at.x), y: F64(@at.y), dx: F64(-stride.x), dy: F64(-stride.y) })
  }

  @at = camera.to_window(goal)
  @keep_within(camera.window)
}

// Zooms about the cross. If the map's edges make it slip, whatever is carried goes with the map.
pub fn Cross.zoom(edit self, motion: Motion, is_carrying: Bool, edit camera: Camera) {
  place = camera.to_map(@at)
  camera.obey(Motion { ..motion, x: F64(@at.x), y: F64(@at.y) })
  if not is_carrying { return }
  @at = camera.to_window(place)
  @keep_within(camera.window)
}

pub fn Cross.keep_within(edit self, window: Vec2) { @at = @at.max(vec2(0, 0)).min(window) }
