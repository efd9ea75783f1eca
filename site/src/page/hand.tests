// Puts the cross at any pixel, where the arrow keys only get to within half a step.
pub fn set_cross(edit hand: Hand, pixel: Vec2) { hand.cross = Cross { at: pixel } }
