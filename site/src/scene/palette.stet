// The colors that mean something. The page's legend takes its own from here too.
import shading { white }
import ../people/wayfinding { Reason }
import ../town/town { Workplace }

pub const gold: u32 = 0xe6bd6a
pub const rose: u32 = 0xdb5fb4

// It marks whatever the viewer is pointing at, reading or watching.
pub const highlight = (white * 1.4).opaque()

pub table of_workplace(workplace: Workplace) -> u32 {
  :bakery      => 0xff6347
  :observatory => 0x9d8cff
  :glasshouse  => 0x4fe07a
  :foundry     => 0xffd21f
  :library     => 0x2fcfff
}

// What someone is steering by, as the viewer is told it.
pub table Steering | label: Str       | color: u32 {
  memory           | "From memory"    | 0xffb01f
  guide            | "Behind a guide" | 0x38c8ff
  sign             | "By a sign"      | 0x5fe88a
  guesswork        | "Guessing"       | 0xffffff
  homeward         | "Giving up"      | 0xff4d5e
  waiting          | "At a barrier"   | 0xb79cff
}

pub table steering_of(reason: Reason) -> Steering {
  :habit or :experiment => :memory
  :guide(_)             => :guide
  :sign                 => :sign
  :guess                => :guesswork
  :homeward             => :homeward
  :waiting              => :waiting
}

// What the color of a coat shows.
pub table Lens | label: Str {
  workplace    | "Workplace"
  steering     | "Wayfinding"
}
