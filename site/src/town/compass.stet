// Directions in whole degrees, so that the rules which compare them can be proved.
import shading { Vec2 }

// 0 is east, and 90 is south, since y runs down.
pub type Heading = Int where 0 <= it < 360
pub type Angle = Int where 0 <= it <= 180

// How far someone facing one way would have to turn to face the other.
pub fn angle_between(a: Heading, b: Heading) -> Angle {
  claim turned(a, result) == b or turned(b, result) == a

  apart = (a - b).abs()
  min(apart, 360 - apart)
}

pub fn turned(heading: Heading, degrees: Int) -> Heading { (heading + degrees).floor_mod(360) }

pub fn heading_of(direction: Vec2) -> Heading {
  turned(0, direction.y.atan2(direction.x).to_degrees().round().to_int_clamped(-180, 180))
}

test angle_between {
  10, 350 => 20
  350, 10 => 20
  90, 270 => 180
  45, 45  => 0
}

test heading_of {
  shading.vec2(3, 0)  => 0
  shading.vec2(0, 2)  => 90
  shading.vec2(-1, 0) => 180
  shading.vec2(1, -1) => 315
}
