// What one person knows of the town: which turn to take at each of the junctions they remember.
import ../town/streets { JunctionId, LaneId, Way }

// A morning's walk fixes no more than this many new junctions in the mind.
pub const lessons_per_morning = 4

// `trail` is the ways that they've walked to the end of this morning. `usual_route` is the route
// that they last learned from, and `knows_the_way` is true if they learned all of it.
pub type Memory {
  pub readonly reached: Set<JunctionId> = Set(),
  pub readonly turns: Map<JunctionId, Way> = Map(),
  pub readonly trail: List<Way> = [],
  pub readonly knows_the_way: Bool = false,
  usual_route: List<Way>? = none,
}
  // People remember only junctions that they have reached, and only lanes that they have walked to
  // the end of.
  claim every junction, way in @turns {
    way.from == junction and @reached.has(junction) and @reached.has(way.to)
  }
  claim every way in @trail { @reached.has(way.from) and @reached.has(way.to) }

pub fn Memory.new() -> Memory {
  claim result.reached.size == 0

  Memory {}
}

pub fn Memory.start_morning(edit self) {
  claim identical(@reached, old @reached) and identical(@turns, old @turns)

  @trail.clear()
}

// Records a way that has just been walked from end to end. Nothing else adds to `reached`.
pub fn Memory.walked(edit self, way: Way) {
  claim every junction: JunctionId {
    @reached.has(junction)
      == ((old @reached).has(junction) or junction == way.from or junction == way.to)
  }

  @reached.add(way.from)
  @reached.add(way.to)
  @trail.push(way)
}

// How often they've been along a lane this morning, in either direction.
pub fn Memory.times_along(self, lane: LaneId) -> Int { @trail.count(way => way.lane == lane) }

// The next step back toward the ferry, by the way that they came.
pub fn Memory.way_back(self) -> Way? { without_loops(@trail).last().map(way => way.reversed()) }

// After a barrier or a move, the old route is no longer one to measure others against.
pub fn Memory.expect_change(edit self) {
  claim identical(@reached, old @reached)

  @usual_route = none
  @knows_the_way = false
}

// They may remember turnings from routes that they've given up, and a barrier there changes
// nothing.
pub fn Memory.find_closed(edit self, way: Way) {
  if @usual_route is some(usual) and usual.has(way) { @expect_change() }
}

// Learns from a walk that ended at work. What's learned is the way that they really came, detours
// and all, except that an experiment is dropped if it turned out longer than the usual route.
// Returns the turnings that were learned, whether for the first time or again.
pub fn Memory.learn(edit self, was_experiment: Bool) -> ignorable List<Way> {
  claim identical(@reached, old @reached) and @trail == old @trail
  claim @turns.size <= old @turns.size + lessons_per_morning
  claim every junction, _ in old @turns { @turns.has(junction) }
  claim every junction, way in @turns { (old @turns).get(junction) == way or @trail.has(way) }

  // A walk that wasn't an experiment teaches all of its junctions, or else a full morning's worth.
  claim was_experiment
    or @turns.size == old @turns.size + lessons_per_morning
    or (@knows_the_way and every way in without_loops(@trail) { @turns.has(way.from) })

  route = without_loops(@trail)
  if was_experiment and @usual_route is some(usual) and length_of(route) > length_of(usual) {
    return []
  }

  var lessons = 0, learned = List<Way>()
  for index, way in route {
    invariant lessons <= lessons_per_morning and @turns.size == old @turns.size + lessons
    invariant lessons == lessons_per_morning
      or every done in route[..index] { @turns.has(done.from) }

    if not @turns.has(way.from) {
      if lessons == lessons_per_morning { continue }
      lessons += 1
    }

    @turns[way.from] = way
    learned.push(way)
  }

  @knows_the_way = route.all(way => @turns.has(way.from))
  @usual_route = route
  learned
}

fn length_of(route: [Way]) -> Int { route.sum(way => way.length) }

// Anyone can tell when they've come round in a circle, so those stretches are cut out.
fn without_loops(trail: [Way]) -> List<Way> {
  claim every way in result { trail.has(way) }

  var route = List<Way>()
  for way in trail {
    route.push(way)
    if route.find_where(earlier => earlier.from == way.to) is some(start) { route.truncate(start) }
  }

  route
}
