// All of the ferry's passengers, and how they come across each other and the town.
import random { Rng }
import ../pavement { Pavement, mark_of }
import ../town/compass { Heading }
import ../town/streets { JunctionId, Way }
import ../town/town { Town, Workplace }
import ./conduct
import ./roll { Roll }
import ./sources { Lineage, Passenger }
import ./walker { Nature, Walker }
import ./wayfinding { Corner, Passer, Reason }

part appearances

// From a corner, one can make out this many people in each lane, and see this many steps along it.
const faces_per_lane = 4
const sight = 5500

// A workplace can be seen over the roofs from this far, which corrects anyone's sense of direction.
const landmark_range: F32 = 170

pub type Percent = Int where 0 <= it <= 100

// A passenger's id is their place in `walkers`, `lineages` and the roll. `departures` has the last
// few people to have set off down each way.
pub type Crowd {
  pub readonly walkers: List<Walker>,
  pub readonly lineages: List<Lineage>,
  pub readonly roll: Roll,
  departures: List<List<Size>>,
  rng: Rng,
}
  claim @walkers.size == @roll.statuses.size and @walkers.size == @lineages.size

pub fn Crowd.new(town: Town, passengers: Size, seed: Int) -> Crowd {
  claim result.walkers.size == passengers and result.roll.ashore == 0
  claim every walker in result.walkers { conduct.is_newcomer(walker) }

  var rng = random.new(seed)
  walkers = List.filled_by(passengers, _ => newcomer(town, edit rng))
  departures = List.filled(town.streets.lanes.size * 2, List<Size>())
  lineages = List.filled_by(passengers, id => Lineage.new(id, walkers[id].nature, 1))
  Crowd { walkers, lineages, roll: Roll.new(passengers), departures, rng }
}

fn newcomer(town: Town, edit rng: Rng) -> Walker {
  nature = Nature.random(edit rng)
  Walker.new(nature, town.door_of(nature.workplace), town.streets.gangway())
}

// Fills the next morning's ferry. Some seats go to newcomers, and so do half of the seats of those
// who didn't get to work.
pub fn Crowd.board(edit self, town: Town, turnover: Percent, morning: Int) {
  proved require @roll.walking == 0  // The old roll is dropped, so nobody may still be out.
  claim @walkers.size == old @walkers.size and @roll.ashore == 0

  // Nobody inherits a memory with a seat, and nobody learns or forgets anything overnight.
  claim every id, before in old @walkers {
    conduct.is_newcomer(@walkers[id]) or (turnover < 100 and identical(@walkers[id], before))
  }

  // Nor does anybody inherit a source.
  claim every id, before in old @walkers {
    (identical(@walkers[id], before) and identical(@lineages[id], (old @lineages)[id]))
      or identical(@lineages[id], Lineage.new(id, @walkers[id].nature, morning))
  }

  claim every id, before in old @walkers {
    turnover > 0
      or (old @roll.statuses)[id] is :gone_home | :aboard
      or identical(@walkers[id], before)
  }

  for id in 0..@walkers.size {
    is_discouraged = @roll.statuses[id] != :arrived and @rng.chance(0.5)
    if is_discouraged or @rng.below(100) < turnover {
      @walkers[id] = newcomer(town, edit @rng)
      @lineages[id] = Lineage.new(id, @walkers[id].nature, morning)
    }
  }

  @roll = Roll.new(@walkers.size)
}

// Lets people off the ferry until this many are ashore.
pub fn Crowd.land(edit self, town: Town, due: Int, morning: Int) {
  claim @walkers.size == old @walkers.size
  claim @roll.ashore == max(old @roll.ashore, min(due, @walkers.size))
  claim every id in 0..@walkers.size {
    if old @roll.ashore <= id < @roll.ashore {
      @roll.is_walking(id) and conduct.steps_ashore((old @walkers)[id], @walkers[id], town)
    } else {
      @is_as_in(old self, id)
    }
  }

  for _ in @roll.ashore..due {
    id = @roll.land_next() else return
    @walkers[id].step_ashore(town.streets.gangway())
    @lineages[id].step_ashore(morning, @walkers[id].reason, town)
  }
}

// At the bell, early or not, whoever is still out goes home. Anyone still aboard stays there, and
// sails.
pub fn Crowd.send_walkers_home(edit self) {
  claim @roll.walking == 0 and @roll.ashore == old @roll.ashore
  claim @roll.arrived == old @roll.arrived and identical(@walkers, old @walkers)
  claim every id, was in old @roll.statuses {
    @roll.statuses[id] == if was == :walking { :gone_home } else { was }
  }

  for id in 0..@walkers.size { @roll.send_home(id) }
}

// A walker's mornings are counted as they step ashore.
pub fn Crowd.is_first_morning_of(self, id: Size) -> Bool {
  @walkers[id].mornings == if id < @roll.ashore { 1 } else { 0 }
}

// Whether a passenger of some morning still has their seat.
pub fn Crowd.still_comes(self, who: Passenger) -> Bool {
  @lineages[who.seat].first_morning <= who.morning
}

// How many of a workplace's people have arrived, and how many it has in all.
pub fn Crowd.attendance(self, workplace: Workplace) -> (Int, Int) {
  claim result.0 == range_list(0, @walkers.size).count(id => {
    @walkers[id].nature.workplace == workplace and @roll.statuses[id] == :arrived
  })

  claim result.1 == @walkers.count(walker => walker.nature.workplace == workplace)

  var arrived = 0, staff = 0
  for id, walker in @walkers {
    if walker.nature.workplace != workplace { continue }
    staff += 1
    if @roll.statuses[id] == :arrived { arrived += 1 }
  }

  (arrived, staff)
}

// Everyone who is walking takes one stride.
pub fn Crowd.step(edit self, town: Town, edit paving: Pavement) {
  claim @walkers.size == old @walkers.size and @roll.ashore == old @roll.ashore
  claim every id in 0..@walkers.size { @follows_from(old self, id, town) }

  for id in 0..@roll.ashore {
    // Those whose turn hasn't come are untouched, and those who have had theirs kept the rules.
    invariant every later in id..@walkers.size { @is_as_in(old self, later) }
    invariant every done in 0..id { @follows_from(old self, done, town) }

    if @roll.is_walking(id) { @advance(id, town, edit paving) }
  }
}

// One tick has taken this passenger lawfully from where they were in the earlier crowd.
pub spec fn Crowd.follows_from(self, earlier: Crowd, id: Size, town: Town) -> Bool {
  id < earlier.walkers.size
    and id < @walkers.size
    and conduct.is_lawful(
      earlier.walkers[id],
      earlier.roll.statuses[id],
      @walkers[id],
      @roll.statuses[id],
      town,
    )
}

pub spec fn Crowd.is_as_in(self, earlier: Crowd, id: Size) -> Bool {
  id < earlier.walkers.size
    and id < @walkers.size
    and identical(@walkers[id], earlier.walkers[id])
    and @roll.statuses[id] == earlier.roll.statuses[id]
}

spec fn Crowd.differs_only_in(self, earlier: Crowd, id: Size) -> Bool {
  @walkers.size == earlier.walkers.size
    and @roll.ashore == earlier.roll.ashore
    and every other in 0..@walkers.size { other == id or @is_as_in(earlier, other) }
}

// They become the latest to have set off that way, in place of the earliest if there's no room.
spec fn joins_departures(id: Size, way: Way, before: [List<Size>], after: [List<Size>]) -> Bool {
  after.size == before.size and every index, earlier in before {
    kept = earlier[if earlier.size == faces_per_lane { 1 } else { 0 }..]
    if index == way.index() { after[index] == kept + [id] } else { after[index] == earlier }
  }
}

// If the walker has a guide, that's someone who is walking the same way, at the pace that was seen.
spec fn Crowd.has_guide_of(self, walker: Walker) -> Bool {
  :guide(guide) = walker.reason else return true
  @is_there(Passer { id: guide.id, way: walker.way, pace: guide.pace })
}

spec fn Crowd.is_there(self, passer: Passer) -> Bool {
  other = @walkers.get(passer.id) else return false
  @roll.statuses[passer.id] == :walking and other.way == passer.way and other.pace() == passer.pace
}

// One walker's share of a tick. They walk first, and only then is it recorded.
fn Crowd.advance(edit self, id: Size, town: Town, edit paving: Pavement) {
  proved require id < @walkers.size and @roll.is_walking(id)
  claim @differs_only_in(old self, id) and @follows_from(old self, id, town)

  // Whoever sets off can be seen to, wherever they're going, and their guide is really there.
  claim if @walkers[id].way != (old @walkers)[id].way and not @walkers[id].is_at_junction() {
    joins_departures(id, @walkers[id].way, old @departures, @departures)
      and @has_guide_of(@walkers[id])
  }

  // A source passes from one person to another only by being followed down that lane.
  claim every other in 0..@lineages.size {
    other == id or identical(@lineages[other], (old @lineages)[other])
  }

  claim @lineages[id].keeps_to_its_own((old @lineages)[id], (old @walkers)[id].way)
  claim if conduct.junction_met((old @walkers)[id], town) is not none
      and not @walkers[id].is_at_junction() {
    @lineages[id].has_source_by_the_rules(
      @walkers[id].way,
      @walkers[id].reason,
      old @lineages,
      town,
    )
  } else {
    @lineages[id].current == (old @lineages)[id].current
  }

  if @walk(id, town) is some(visit) { @record(id, visit, town, edit paving) }
}

// A tick found a walker at the junction where `way` ends, and `reason` is the one that they came
// with. They've just crossed that lane, unless they were already waiting there or were shut out of
// it.
data Visit { way: Way, reason: Reason, has_crossed: Bool, outcome: Outcome }

// Someone who stays out has chosen their next lane, or found that there's none.
type Outcome = arrived(learned: List<Way>) | went_home | stayed_out(found_notice: Bool)

// All that a walker does on one tick, which takes no account of sources or the pavement. Returns
// none if they're still on their way down a lane.
fn Crowd.walk(edit self, id: Size, town: Town) -> Visit? {
  claim identical(@lineages, old @lineages)

  has_crossed = @stride(id, town)
  if not @walkers[id].is_at_junction() { return none }
  (way, reason) = (@walkers[id].way, @walkers[id].reason)
  Visit { way, reason, has_crossed, outcome: @meet_junction(id, town) }
}

// Returns true if that brought them to the end of their lane.
fn Crowd.stride(edit self, id: Size, town: Town) -> Bool {
  edit walker = @walkers[id]
  if walker.along == 0 and town.closed[walker.way.lane] { walker.step_back() }
  walker.stride()
}

fn Crowd.meet_junction(edit self, id: Size, town: Town) -> Outcome {
  claim identical(@lineages, old @lineages)

  edit walker = @walkers[id]
  (here, door) = (walker.way.to, town.door_of(walker.nature.workplace))
  if here == door {
    @roll.arrive(id)
    return :arrived(walker.arrive())
  }

  if here == streets.berth and walker.has_given_up() {
    @roll.send_home(id)
    return :went_home
  }

  found_notice = here == walker.expected_door
  if found_notice { walker.read_notice(door) }
  @turn(id, town)
  :stayed_out(found_notice)
}

// Brings the pavement and the walker's sources up to date with what they've just done.
fn Crowd.record(edit self, id: Size, visit: Visit, town: Town, edit paving: Pavement) {
  walker = @walkers[id]
  if visit.has_crossed {
    workplace = walker.nature.workplace
    mark = mark_of(town.is_useful(visit.way, workplace), visit.reason)
    paving.tread(visit.way, mark, workplace, @lineages[id].current)
    @lineages[id].cross(visit.way)
  }

  match visit.outcome {
    :arrived(learned) => @lineages[id].learn(learned, town)
    :went_home => {}
    :stayed_out(found_notice) => {
      followed = walker.guide().map(guide => @lineages[guide].current)
      @lineages[id].turn(visit.way.to, found_notice, walker, followed, town)
    }
  }
}

fn Crowd.turn(edit self, id: Size, town: Town) {
  claim if @walkers[id].way != (old @walkers)[id].way { @has_guide_of(@walkers[id]) }
  claim @walkers[id].has_chosen((old @walkers)[id], (old self).corner_of((old @walkers)[id], town))

  corner = @corner_of(@walkers[id], town)
  @walkers[id].turn(corner, edit @rng)
  if @walkers[id].is_at_junction() { return }
  edit latest = @departures[@walkers[id].way.index()]
  if latest.size == faces_per_lane { latest.remove(0) }
  latest.push(id)
}

// All that a walker can see from the junction that they've come to.
fn Crowd.corner_of(self, walker: Walker, town: Town) -> Corner {
  claim every way in result.exits { town.is_open_from(walker.way.to, way) }
  claim result.passers == @in_sight(result.exits)
  claim every passer in result.passers { @is_there(passer) }

  // A follower sees which way their guide has gone from this junction, however far ahead they are.
  claim if walker.guide() is some(id)
      and @roll.is_walking(id)
      and @walkers[id].way.from == walker.way.to {
    result.guide == Passer { id, way: @walkers[id].way, pace: @walkers[id].pace() }
  } else {
    result.guide is none
  }

  junction = walker.way.to
  exits = town.open_exits(junction)
  Corner {
    junction,
    bearing: bearing_of(walker, junction, town),
    ferry: ferry_from(junction, town),
    sign: town.signposted(junction, walker.nature.workplace),
    passers: exits.flat_map(way => @passers_on(way)),
    guide: if walker.guide() is some(guide) { @leaving(junction, guide) } else { none },
    exits,
  }
}

spec fn Crowd.in_sight(self, exits: [Way]) -> [Passer] { exits.flat_map(way => @in_sight_on(way)) }

// Of the last few people to set off down a way, those who are still on it and near enough to see.
spec fn Crowd.in_sight_on(self, way: Way) -> [Passer] {
  latest = @departures.get(way.index()) else return []
  latest.flat_map(id => @sighting(id, way))
}

spec fn Crowd.sighting(self, id: Size, way: Way) -> [Passer] {
  other = @walkers.get(id) else return []
  if @roll.statuses[id] != :walking or other.way != way or other.along >= sight { return [] }
  [Passer { id, way, pace: other.pace() }]
}

fn Crowd.passers_on(self, way: Way) -> List<Passer> {
  claim result == @in_sight_on(way)

  @departures[way.index()].filter_map(id => {
    other = @walkers[id]
    if other.way == way and other.along < sight { @leaving(way.from, id) } else { none }
  })
}

// How someone looks, if they're walking away from this junction.
fn Crowd.leaving(self, junction: JunctionId, id: Size) -> Passer? {
  if not @roll.is_walking(id) or @walkers[id].way.from != junction { return none }
  @walkers[id].as_seen(id)
}

// Anyone can tell which way the ferry lies, whatever their sense of direction.
pub fn ferry_from(junction: JunctionId, town: Town) -> Heading {
  junctions = town.streets.junctions
  compass.heading_of(junctions[streets.berth].at - junctions[junction].at)
}

// A walker's rough idea of which way work lies from a junction.
pub fn bearing_of(walker: Walker, junction: JunctionId, town: Town) -> Heading {
  junctions = town.streets.junctions
  toward = junctions[walker.expected_door].at - junctions[junction].at
  skew = if toward.length() < landmark_range { 0 } else { walker.nature.skew }
  compass.turned(compass.heading_of(toward), skew)
}

// Nobody senses a move. Their bearing is the same in the same streets, wherever the workplaces are.
pub proof fn moves_are_not_sensed(walker: Walker, junction: JunctionId, town: Town, moved: Town) {
  require identical(town.streets, moved.streets)
  claim bearing_of(walker, junction, town) == bearing_of(walker, junction, moved)
}
