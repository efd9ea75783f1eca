// Turns real time into the town's ticks, and moves the crowd's figures along with them.
import ../scene/ferry { Ferry }
import ../scene/figures { Figure }
import ../timetable
import ../world { World }

// Once the streets are empty, the rest of the day passes this many times faster.
const empty_streets_haste: F32 = 4

// `seconds` is real time, which goes on in a pause. `unspent` is the part of a tick that has passed
// since the world's last step.
pub type TownClock { pub readonly seconds: F32 = 0, unspent: F32 = 0 }

pub fn TownClock.new() -> TownClock { TownClock {} }

// Lets some real time pass. At a speed of 1, so does the same amount in the town.
pub fn TownClock.advance(
  edit self,
  seconds: F32,
  speed: F32,
  edit world: World,
  edit crowd: List<Figure>,
) {
  @seconds += seconds
  ticks = seconds * speed * haste(world) * timetable.ticks_per_second
  @unspent += ticks
  while @unspent >= 1 {
    world.step()
    @unspent -= 1
  }

  figures.follow(edit crowd, world, Ferry.at_time(@time_of_day(world)), ticks)
}

// It's in ticks, including a part of one.
pub fn TownClock.time_of_day(self, world: World) -> F32 { F32(world.tick) + @unspent }

fn haste(world: World) -> F32 {
  is_daytime = timetable.ferry_is_empty < world.tick < timetable.last_bell
  if is_daytime and world.crowd.roll.walking == 0 { empty_streets_haste } else { 1 }
}
