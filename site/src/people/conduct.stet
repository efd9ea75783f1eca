// What one tick may do to one passenger, as someone who compared them before and after would put
// it. Nothing here runs. crowd.stet proves these rules of every tick.
import ../town/compass { angle_between }
import ../town/streets { JunctionId }
import ../town/town { Town }
import ./crowd { bearing_of, ferry_from }
import ./guides { about_right, brisk }
import ./roll { Status }
import ./walker { Walker }
import ./wayfinding { is_as_good_a_way_home }

// `was` and `now` are what the roll says of them before and after the tick.
pub spec fn is_lawful(before: Walker, was: Status, after: Walker, now: Status, town: Town) -> Bool {
  if was != :walking { return now == was and identical(after, before) }
  after.nature == before.nature
    and walks_on(before, after, town)
    and keeps_out_of_closed_lanes(before, after, town)
    and now == status_after(before, town)
    and is_said_to_wait(after, now)
    and waits_only_when_barred(after, now, town)
    and counts_lanes_since_a_barrier(before, after, now, town)
    and makes_for_the_ferry(before, after, now, town)
    and loses_patience(before, after, now, town)
    and learns_of_a_move_at_a_door(before, after, town)
    and doubts_odd_turns(before, after, town)
    and learns_only_on_foot(before, after, town)
    and learns_only_at_work(before, after, now)
    and learns_from_arriving(before, after, now)
}

// This tick's stride brings them to the end of their lane, or they're there already.
pub spec fn finishes_lane(walker: Walker) -> Bool {
  walker.along + walker.pace() >= walker.way.length
}

// Their lane has been closed before they took a step in it.
pub spec fn is_shut_out(walker: Walker, town: Town) -> Bool {
  walker.along == 0 and town.closed.get(walker.way.lane) == true
}

pub spec fn takes_last_step(walker: Walker, town: Town) -> Bool {
  walker.along < walker.way.length and finishes_lane(walker) and not is_shut_out(walker, town)
}

// The junction that this tick finds them at, if any.
pub spec fn junction_met(walker: Walker, town: Town) -> JunctionId? {
  if is_shut_out(walker, town) { return walker.way.from }
  if finishes_lane(walker) { walker.way.to } else { none }
}

// Nobody jumps. They enter an open lane from the junction that they're at, or stay at the mouth of
// one that they're shut out of, or go one pace farther.
pub spec fn walks_on(before: Walker, after: Walker, town: Town) -> Bool {
  if junction_met(before, town) is some(here) and town.is_open_from(here, after.way) {
    if after.along == 0 { return true }
  }

  if is_shut_out(before, town) {
    return after.way == before.way.reversed() and after.along == after.way.length
  }

  after.way == before.way and after.along == before.along + before.pace()
}

// Anyone who is partway down a closed lane was in it already, and not just standing at its mouth.
pub spec fn keeps_out_of_closed_lanes(before: Walker, after: Walker, town: Town) -> Bool {
  is_inside = 0 < after.along < after.way.length and town.closed.get(after.way.lane) == true
  not is_inside or (before.way == after.way and before.along > 0)
}

// They arrive just when they come to their own door. They go home just when they've run out of
// patience and come to the ferry. Anywhere else, they still count as walking.
pub spec fn status_after(walker: Walker, town: Town) -> Status {
  here = junction_met(walker, town) else return :walking
  if here == town.door_of(walker.nature.workplace) { return :arrived }
  if here == streets.berth and walker.ticks_left <= 1 { :gone_home } else { :walking }
}

// Whoever is left standing at a junction is shown as waiting, and not as going anywhere.
pub spec fn is_said_to_wait(walker: Walker, now: Status) -> Bool {
  now != :walking or not walker.is_at_junction() or walker.reason == :waiting
}

// Nobody is left standing at a junction that has an open lane, whether or not they've given up.
pub spec fn waits_only_when_barred(walker: Walker, now: Status, town: Town) -> Bool {
  if now != :walking or not walker.is_at_junction() { return true }
  junction = town.streets.junctions.get(walker.way.to) else return true
  every exit in junction.exits { town.closed.get(exit.lane) == true }
}

// Someone who has given up starts counting lanes when they find their way back barred. From then on
// each lane that they finish is counted, until a notice gives them fresh heart.
pub spec fn counts_lanes_since_a_barrier(
  before: Walker,
  after: Walker,
  now: Status,
  town: Town,
) -> Bool {
  here = junction_met(before, town) else return after.since_barrier == before.since_barrier
  if now != :walking { return true }
  if here == before.expected_door and not after.has_given_up() {
    return after.since_barrier is none
  }

  if here != before.expected_door and before.since_barrier is some(used) {
    return after.since_barrier
      == if takes_last_step(before, town) { used + [before.way.lane] } else { used }
  }

  junction = town.streets.junctions.get(here) else return true
  can_go_back = after.memory.way_back() is some(back)
    and junction.exits.has(back)
    and town.closed.get(back.lane) == false
  if after.has_given_up() and not can_go_back {
    after.since_barrier?.size == 0
  } else {
    after.since_barrier is none
  }
}

// Someone who has given up leaves a junction at a run. They go back the way that they came, or once
// that has been barred, by a lane that no open one is better than.
pub spec fn makes_for_the_ferry(before: Walker, after: Walker, now: Status, town: Town) -> Bool {
  here = junction_met(before, town) else return true
  if now != :walking or not after.has_given_up() or after.is_at_junction() { return true }
  if after.reason != :homeward or after.pause > 0 { return false }
  used = after.since_barrier else return after.memory.way_back() == after.way
  junction = town.streets.junctions.get(here) else return true
  every exit in junction.exits {
    town.closed.get(exit.lane) == true
      or is_as_good_a_way_home(after.way, exit, ferry_from(here, town), used)
  }
}

// Patience runs out a tick at a time. Only the notice on the old door gives them fresh heart.
pub spec fn loses_patience(before: Walker, after: Walker, now: Status, town: Town) -> Bool {
  finds_notice = now == :walking and junction_met(before, town) == before.expected_door
  after.ticks_left == if finds_notice { before.nature.patience } else { before.ticks_left - 1 }
}

// They go on expecting the same door until they come to it and read its notice, or come upon the
// real one.
pub spec fn learns_of_a_move_at_a_door(before: Walker, after: Walker, town: Town) -> Bool {
  (here, door) = (junction_met(before, town), town.door_of(before.nature.workplace))
  after.expected_door == before.expected_door
    or (after.expected_door == door and (here == before.expected_door or here == door))
}

// A guide is always brisk. Nobody takes up with one who is heading the wrong way, and each wrong
// turn behind the same guide adds to the doubt that the follower already had, which has a limit.
pub spec fn doubts_odd_turns(before: Walker, after: Walker, town: Town) -> Bool {
  if after.reason == before.reason and (after.way == before.way or after.is_at_junction()) {
    return true
  }

  here = junction_met(before, town) else return false
  :guide(guide) = after.reason else return true
  off_course = angle_between(after.way.heading, bearing_of(after, here, town))
  if off_course <= about_right { return guide.pace >= brisk and guide.doubt == 0 }
  :guide(earlier) = before.reason else return false
  guide.pace >= brisk
    and guide.id == earlier.id
    and guide.doubt == earlier.doubt + off_course - about_right
}

// A lane joins their trail, and its ends count as reached, just when they take its last step.
pub spec fn learns_only_on_foot(before: Walker, after: Walker, town: Town) -> Bool {
  way = before.way
  is_last_step = takes_last_step(before, town)
  after.memory.trail
      == (if is_last_step { before.memory.trail + [way] } else { before.memory.trail })
    and every junction: JunctionId {
      after.memory.reached.has(junction)
        == (before.memory.reached.has(junction)
          or (is_last_step and (junction == way.from or junction == way.to)))
    }
}

// Only a walk that ends at work teaches any turnings. They're ones that were taken on that walk,
// at most four are at new junctions, and no junction is forgotten.
pub spec fn learns_only_at_work(before: Walker, after: Walker, now: Status) -> Bool {
  (known, learned) = (before.memory.turns, after.memory.turns)
  if now != :arrived { return identical(learned, known) }
  learned.size <= known.size + 4
    and (every junction, _ in known { learned.has(junction) })
    and every junction, way in learned { known.get(junction) == way or after.memory.trail.has(way) }
}

// Whoever gets to work learns four new junctions or becomes a regular, unless they experimented.
pub spec fn learns_from_arriving(before: Walker, after: Walker, now: Status) -> Bool {
  if before.has_experimented { return true }
  if now != :arrived {
    return not after.has_experimented or after.reason == :experiment
  }

  after.memory.knows_the_way or after.memory.turns.size == before.memory.turns.size + 4
}

// Every walk starts from the ferry's end of an open lane, with nothing learned on the way over.
pub spec fn steps_ashore(before: Walker, after: Walker, town: Town) -> Bool {
  town.is_open_from(streets.berth, after.way)
    and after.along == 0
    and after.nature == before.nature
    and after.expected_door == before.expected_door
    and after.ticks_left == before.nature.patience
    and not after.has_experimented
    and after.since_barrier is none
    and after.memory.trail.is_empty()
    and identical(after.memory.reached, before.memory.reached)
    and identical(after.memory.turns, before.memory.turns)
}

// Someone who has never been to the town.
pub spec fn is_newcomer(walker: Walker) -> Bool {
  walker.mornings == 0
    and walker.memory.reached.size == 0
    and walker.memory.turns.size == 0
    and not walker.memory.knows_the_way
}
