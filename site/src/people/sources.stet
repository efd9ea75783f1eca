// Where each passenger got the idea of each lane that they take. This is kept beside the walkers
// and not in them, so nobody can steer by it.
import ../town/changes { Change }
import ../town/streets { JunctionId, Way }
import ../town/town { Sign, Town, Workplace }
import ./walker { Nature, Walker }
import ./wayfinding { Reason }

// One passenger on one morning. `changes_before` counts those that were made before they landed.
pub data Passenger { seat: Size, nature: Nature, morning: Int, changes_before: Size }

// A source holds all that's told of it, so it outlives its barrier, sign or passenger, and is gone
// once nothing comes from it. A `first_sign` is one that the viewer hadn't touched.
pub type Source = passenger(Passenger) | change(Change) | first_sign(index: Size, at: JunctionId)

// Sorts the older first. People land in the order of their seats.
pub fn Source.seniority(self) -> (Int, Int, Int) {
  match self {
    :first_sign(index, _) => (0, 0, index)
    :change(change) => (change.number, 0, 0)
    :passenger(who) => (who.changes_before, who.morning, who.seat)
  }
}

// The source that a turning was learned with, and how many changes the town had had by then.
pub data Lesson { source: Source, changes_before: Size }

// One passenger's sources. `current` is for the lane that they're in, and `crossings` is for the
// last lane that they've finished from each junction this morning. `first_morning` is the first on
// which the seat was theirs, whether or not they landed.
pub type Lineage {
  pub readonly own: Passenger,
  pub readonly first_morning: Int,
  pub readonly current: Source,
  pub readonly turned_aside_by: Change? = none,
  pub readonly crossings: Map<JunctionId, Source> = Map(),
  pub readonly lessons: Map<JunctionId, Lesson> = Map(),
}

// Their morning is 0 until they first land.
pub fn Lineage.new(seat: Size, nature: Nature, first_morning: Int) -> Lineage {
  own = Passenger { seat, nature, morning: 0, changes_before: 0 }
  Lineage { own, first_morning, current: :passenger(own) }
}

pub fn Lineage.step_ashore(edit self, morning: Int, reason: Reason, town: Town) {
  @own = Passenger { ..@own, morning, changes_before: town.changes.count }
  @turned_aside_by = none
  @crossings.clear()
  @set_off(streets.berth, reason, none, town)
}

// The walker has just chosen a lane from `here`, or found that there's none. `followed` is their
// guide's source for the same lane, if they're behind one.
pub fn Lineage.turn(
  edit self,
  here: JunctionId,
  found_notice: Bool,
  walker: Walker,
  followed: Source?,
  town: Town,
) {
  if found_notice {
    @turned_aside_by = town.changes.last_to(:workplace(@own.nature.workplace))
  }

  if walker.memory.turns.get(here) is some(remembered) and town.closed[remembered.lane] {
    @turned_aside_by = town.changes.last_to(:lane(remembered.lane))
  }

  if not walker.is_at_junction() { @set_off(here, walker.reason, followed, town) }
}

fn Lineage.set_off(edit self, from: JunctionId, reason: Reason, followed: Source?, town: Town) {
  @current = if reason == :habit {
    @remembered_at(from, town)
  } else if @turned_aside_by is some(change) {
    :change(change)
  } else if reason == :sign {
    sign_at(from, town)
  } else {
    followed else :passenger(@own)
  }
}

// A move takes over every turning that was learned before it.
fn Lineage.remembered_at(self, junction: JunctionId, town: Town) -> Source {
  lesson = @lessons[junction]
  if town.changes.last_to(:workplace(@own.nature.workplace)) is some(move)
      and move.number > lesson.changes_before {
    return :change(move)
  }

  lesson.source
}

// No junction has two signs.
fn sign_at(junction: JunctionId, town: Town) -> Source {
  index = town.signs.find_where(sign => sign.way.from == junction) else panic("they read a sign")
  change = town.changes.last_to(:sign(index)) else return :first_sign(index, junction)
  :change(change)
}

pub fn Lineage.cross(edit self, way: Way) { @crossings[way.from] = @current }

// Circles are left out of what's learned, so each way is the last that they took from its junction.
pub fn Lineage.learn(edit self, ways: [Way], town: Town) {
  claim identical(self, Lineage { ..old self, lessons: @lessons })
  claim every junction, lesson in @lessons {
    (old @lessons).get(junction) == lesson or @crossings.get(junction) == lesson.source
  }

  for way in ways {
    @lessons[way.from] = Lesson { source: @crossings[way.from], changes_before: town.changes.count }
  }
}

// ## What a tick may do to someone's sources, which crowd.stet proves of every walker's share of one

// They've just set off down this way. `everyone` has the sources as they were before that.
pub spec fn Lineage.has_source_by_the_rules(
  self,
  way: Way,
  reason: Reason,
  everyone: [Lineage],
  town: Town,
) -> Bool {
  if reason == :habit {
    lesson = @lessons.get(way.from) else return false
    move =
      town.changes.last_to(:workplace(@own.nature.workplace)) else return @current == lesson.source
    return @current
      == if move.number > lesson.changes_before { :change(move) } else { lesson.source }
  }

  if @turned_aside_by is some(change) { return @current == :change(change) }
  match reason {
    :sign => any index, sign in town.signs {
      sign.way.from == way.from
        and if town.changes.last_to(:sign(index)) is some(change) {
          @current == :change(change)
        } else {
          @current == :first_sign(index, way.from)
        }
    }
    :guide(guide) => everyone.get(guide.id)?.current == @current
    else => @current == :passenger(@own)
  }
}

// They note only their own source for the way that they were on, and remember only what they noted.
pub spec fn Lineage.keeps_to_its_own(self, before: Lineage, was_on: Way) -> Bool {
  @own == before.own
    and (every junction, source in @crossings {
      before.crossings.get(junction) == source
        or (junction == was_on.from and source == before.current)
    })
    and every junction, lesson in @lessons {
      before.lessons.get(junction) == lesson or @crossings.get(junction) == lesson.source
    }
}
