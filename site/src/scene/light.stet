// The light at one moment of the day. Everything is colored by it, so that it all looks like one
// place.
import math { pi }
import shading { Rgb, Vec2, direction, mix, rgb, saturate, sin, smoothstep }
import ../timetable

// `seconds` runs on in real time, for waves and flags. `pixel` is a pixel's width on the map.
// `shadow` is where the shadow of something one unit high falls. `night` runs from 0 to 1.
pub data Light { seconds: F32, pixel: F32, sun: Rgb, sky: Rgb, shadow: Vec2, night: F32 }

// `clock` is the time of day, in ticks.
pub fn Light.at(clock: F32, seconds: F32, pixel: F32) -> Light {
  progress = saturate(clock / timetable.last_bell)
  height = sin(progress * pi)
  night = max(
    smoothstep(170, -40, clock) * 0.85,
    smoothstep(-170, 60, clock - timetable.last_bell)
      * (1 - 0.25 * smoothstep(-90, 0, clock - timetable.day_length)),
  )
  sun = rgb(1.35, 0.72, 0.34).mix(rgb(0.86, 0.76, 0.58), smoothstep(0.1, 0.85, height))
  Light {
    seconds,
    pixel,
    sun: sun * smoothstep(0.7, 0, night),
    sky: rgb(0.3, 0.36, 0.55)
      .mix(rgb(0.36, 0.43, 0.58), height)
      .mix(rgb(0.035, 0.055, 0.14), night),
    shadow: direction(pi + 0.25 + progress * 2.6) * mix(1.7, 0.6, height),
    night,
  }
}

// The light on level ground, when `exposure` of the sun reaches it.
pub fn Light.on_ground(self, exposure: F32 = 1) -> Rgb { @sky + @sun * exposure }

// People are lit more evenly than the ground is, so that their colors can always be told apart.
pub fn Light.on_people(self) -> Rgb { @on_ground().mix(rgb(1.1, 1.05, 1), 0.6) }

// How much of a pixel a shape covers, given the distance to its edge, which is negative inside it.
pub fn Light.cover(self, distance: F32) -> F32 { saturate(0.5 - distance / @pixel) }

// Fades a pattern of this size out as it becomes too fine to draw.
pub fn Light.detail(self, size: F32) -> F32 { smoothstep(1.5, 4.5, size / @pixel) }
