// When things happen, in ticks since the ferry came into sight.

pub const ticks_per_second = 30

pub const ferry_docks = 120
pub const ferry_is_empty = 800
pub const last_bell = 2100
pub const day_length = 2400

// How many passengers should be ashore by now.
pub fn due_ashore(tick: Int, passengers: Size) -> Int {
  passengers * (tick.clamp(ferry_docks, ferry_is_empty) - ferry_docks)
    / (ferry_is_empty - ferry_docks)
}

test due_ashore {
  0, 100    => 0
  460, 100  => 50
  800, 100  => 100
  2000, 100 => 100
}
