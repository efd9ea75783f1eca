// What one tick may do to one passenger, as someone who compared them before and after would put
// it. Nothing here runs. crowd.stet proves these rules of every tick.
import ../town/streets { JunctionId }
import ../town/town { Town }
import ./roll { Status }
import ./walker { Walker }

// `was` and `now` are what the roll says of them before and after the tick.
pub spec fn is_lawful(before: Walker, was: Status, after: Walker, now: Status, town: Town) -> Bool {
  if was != :walking { return now == was and identical(after, before) }
  walks_on(before, after, town) and learns_only_on_foot(before, after)
}

// This tick's stride brings them to the end of their lane, or they're there already.
pub spec fn finishes_lane(walker: Walker) -> Bool {
  walker.along + walker.pace() >= walker.way.length
}

// Nobody jumps, and nobody sets off down a closed lane. They go one pace farther, or else they
// finish their lane and enter an open one that starts where it ended.
pub spec fn walks_on(before: Walker, after: Walker, town: Town) -> Bool {
  (after.way == before.way and after.along == before.along + before.pace())
    or (finishes_lane(before) and town.is_open_from(before.way.to, after.way) and after.along == 0)
}

// A junction only counts as reached once its walker has come to the end of a lane that touches it.
pub spec fn learns_only_on_foot(before: Walker, after: Walker) -> Bool {
  every junction: JunctionId {
    not after.memory.reached.has(junction)
      or before.memory.reached.has(junction)
      or ((junction == before.way.from or junction == before.way.to) and finishes_lane(before))
  }
}

// Every walk starts from the ferry's end of an open lane, with nothing learned on the way over.
pub spec fn steps_ashore(before: Walker, after: Walker, town: Town) -> Bool {
  town.is_open_from(streets.berth, after.way)
    and after.along == 0
    and after.memory.trail.is_empty()
    and identical(after.memory.reached, before.memory.reached)
    and identical(after.memory.turns, before.memory.turns)
}
