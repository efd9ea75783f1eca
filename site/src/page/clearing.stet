// The part of the window that nothing is laid over. Everything here is in the page's pixels.
import shading { Vec2, vec2 }

// The corners of something that's over the map, such as a panel.
pub data Cover { low: Vec2, high: Vec2 }

pub fn Cover.is_near(self, at: Vec2, margin: F32) -> Bool {
  @low.x - margin < at.x < @high.x + margin and @low.y - margin < at.y < @high.y + margin
}

// The nearest point that's `margin` from every cover, and from the window's edges. If the window
// has no such point it makes do with less.
pub fn nearest(at: Vec2, margin: F32, window: Vec2, covers: [Cover]) -> Vec2 {
  if margin < 1 { return at }

  // Each of its coordinates is either as it was, or at the limit that something sets.
  var limits: List<Vec2> = [at, vec2(margin, margin), window - margin]
  for cover in covers { limits.extend([cover.low - margin, cover.high + margin]) }
  spots = limits.flat_map(across => limits.map(down => vec2(across.x, down.y))).filter(spot => {
    margin <= spot.x <= window.x - margin
      and margin <= spot.y <= window.y - margin
      and not covers.any(cover => cover.is_near(spot, margin))
  })

  spots.min_by(spot => (spot - at).length()) else nearest(at, margin * 0.8, window, covers)
}
