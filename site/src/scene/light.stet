// The light at one moment of the day. Everything is colored by it, so that it all looks like one
// place.
import math { pi }
import shading { Rgb, Vec2, direction, mix, rgb, saturate, sin, smoothstep, sqrt }
import ../timetable

// `seconds` runs on in real time, for waves and flags. `pixel` is a pixel's width on the map.
// `shadow` is where the shadow of something one unit high falls. `night` runs from 0 to 1.
pub data Light { seconds: F32, pixel: F32, sun: Rgb, sky: Rgb, shadow: Vec2, night: F32 }

const moon = rgb(0.035, 0.06, 0.13)

// `clock` is the time of day, in ticks.
pub fn Light.at(clock: F32, seconds: F32, pixel: F32) -> Light {
  // The moon goes back the way that the sun came, so that shadows never jump.
  evening = smoothstep(timetable.last_bell + 60, timetable.day_length, clock)
  progress = saturate(clock / timetable.last_bell) - evening
  height = sin(progress * pi)
  night = max(smoothstep(170, 0, clock), smoothstep(-170, 60, clock - timetable.last_bell))
  sun = rgb(1.35, 0.72, 0.34).mix(rgb(0.86, 0.76, 0.58), smoothstep(0.1, 0.85, height))
  Light {
    seconds,
    pixel,
    sun: sun * smoothstep(0.7, 0, night) + moon * night,
    sky: rgb(0.3, 0.36, 0.55).mix(rgb(0.36, 0.43, 0.58), height).mix(rgb(0.045, 0.07, 0.18), night),
    shadow: direction(pi + 0.25 + progress * 2.6) * mix(2, 0.75, height),
    night,
  }
}

// Daylight is turned down to about dusk, so that a trace stands out as well as it does at night.
pub fn Light.dimmed(self) -> Light {
  share = mix(0.3, 1, @night)
  Light { ..self, sun: @sun * share, sky: @sky * share }
}

// The light on level ground, when `exposure` of the sun reaches it.
pub fn Light.on_ground(self, exposure: F32 = 1) -> Rgb { @sky + @sun * exposure }

// The light on a surface that falls away by `slope` for each unit across it.
pub fn Light.on_slope(self, slope: Vec2) -> Rgb {
  @on_ground(max(1 - slope.dot(@shadow), 0) / sqrt(1 + slope.length_squared()))
}

pub fn Light.lamp(self) -> Rgb { rgb(1, 0.56, 0.2) }

// People are lit more evenly than the ground is, so that their colors can always be told apart.
pub fn Light.on_people(self) -> Rgb { @on_ground().mix(rgb(1.1, 1.05, 1), 0.6) }

// How much of a pixel a shape covers, given the distance to its edge, which is negative inside it.
pub fn Light.cover(self, distance: F32) -> F32 { saturate(0.5 - distance / @pixel) }

// Fades a pattern of this size out as it becomes too fine to draw.
pub fn Light.detail(self, size: F32) -> F32 { smoothstep(1.5, 4.5, size / @pixel) }
