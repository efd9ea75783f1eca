// Where each passenger got the idea of each lane that they take. This is kept beside the walkers
// and not in them, so nobody can steer by it.
import ../town/changes { Change }
import ../town/streets { JunctionId, Way }
import ../town/town { Sign, Town, Workplace }
import ./walker { Nature }
import ./wayfinding { Reason }

// One passenger on one morning. `changes_before` counts those that were made before they landed.
pub data Passenger { seat: Size, nature: Nature, morning: Int, changes_before: Size }

// A source holds all that's told of it, so it outlives its barrier, sign or passenger, and is gone
// once nothing comes from it. A `first_sign` is one that the viewer hadn't touched.
pub type Source = passenger(Passenger) | change(Change) | first_sign(index: Size, at: JunctionId)

// Sorts the older first. People land in the order of their seats.
pub fn Source.seniority(self) -> (Int, Int, Int) {
  match self {
    :first_sign(index, _) => (0, 0, index)
    :change(change) => (change.number, 0, 0)
    :passenger(who) => (who.changes_before, who.morning, who.seat)
  }
}

// The source that a turning was learned with, and how many changes the town had had by then.
pub data Lesson { source: Source, changes_before: Size }

// One passenger's sources. `current` is for the lane that they're in, and `crossings` is for the
// last lane that they've finished from each junction this morning.
pub type Lineage {
  pub readonly own: Passenger,
  pub readonly current: Source,
  pub readonly turned_aside_by: Change? = none,
  pub readonly crossings: Map<JunctionId, Source> = Map(),
  pub readonly lessons: Map<JunctionId, Lesson> = Map(),
}

// Their morning is 0 until they first land.
pub fn Lineage.new(seat: Size, nature: Nature) -> Lineage {
  own = Passenger { seat, nature, morning: 0, changes_before: 0 }
  Lineage { own, current: :passenger(own) }
}

pub fn Lineage.step_ashore(edit self, morning: Int, reason: Reason, town: Town) {
  @own = Passenger { ..@own, morning, changes_before: town.changes.count }
  @turned_aside_by = none
  @crossings.clear()
  @set_off(streets.berth, reason, none, town)
}

// `followed` is their guide's source for the same lane, if they're behind one.
pub fn Lineage.set_off(edit self, from: JunctionId, reason: Reason, followed: Source?, town: Town) {
  @current = if reason == :habit {
    @remembered_at(from, town)
  } else if @turned_aside_by is some(change) {
    :change(change)
  } else if reason == :sign {
    sign_at(from, town)
  } else {
    followed else :passenger(@own)
  }
}

// A move takes over every turning that was learned before it.
pub fn Lineage.remembered_at(self, junction: JunctionId, town: Town) -> Source {
  lesson = @lessons[junction]
  if town.changes.last_to(:workplace(@own.nature.workplace)) is some(move)
      and move.number > lesson.changes_before {
    return :change(move)
  }

  lesson.source
}

// No junction has two signs.
fn sign_at(junction: JunctionId, town: Town) -> Source {
  index = town.signs.find_where(sign => sign.way.from == junction) else panic("they read a sign")
  change = town.changes.last_to(:sign(index)) else return :first_sign(index, junction)
  :change(change)
}

pub fn Lineage.find_closed(edit self, remembered: Way, town: Town) {
  @turned_aside_by = town.changes.last_to(:lane(remembered.lane))
}

pub fn Lineage.read_notice(edit self, town: Town) {
  @turned_aside_by = town.changes.last_to(:workplace(@own.nature.workplace))
}

pub fn Lineage.cross(edit self, way: Way) { @crossings[way.from] = @current }

// Circles are left out of what's learned, so each way is the last that they took from its junction.
pub fn Lineage.learn(edit self, ways: [Way], town: Town) {
  for way in ways {
    @lessons[way.from] = Lesson { source: @crossings[way.from], changes_before: town.changes.count }
  }
}
