// The town as it stands today: its streets, and everything in them that the viewer can change.
import shading { Vec2, vec2 }
import ./changes { ChangeLog }
import ./layout
import ./routes
import ./streets { JunctionId, LaneId, Streets, Way }

// `site` is roughly where each workplace stands in a new town.
pub table Workplace | title: Str    | site: Vec2 {
  bakery            | "Bakery"      | vec2(470, 140)
  observatory       | "Observatory" | vec2(1050, 130)
  glasshouse        | "Glasshouse"  | vec2(1520, 420)
  foundry           | "Foundry"     | vec2(1300, 800)
  library           | "Library"     | vec2(850, 760)
}

// A sign stands at the start of `way`, and says that it leads to the workplace. It may be wrong.
pub data Sign { workplace: Workplace, way: Way }

// Something that the viewer can carry to another place. A sign is known by its place in `signs`.
pub type Fixture = sign(Size) | workplace(Workplace)

// `from_doors` has true distances to each junction, and the approaches have them to each way.
// They're worked out again after each change.
pub type Town {
  pub readonly streets: Streets,
  pub readonly closed: List<Bool>,
  pub readonly signs: List<Sign> = [],
  pub readonly changes: ChangeLog = ChangeLog.new(),
  doors: List<JunctionId> = [],
  from_doors: List<List<Int>> = [],
  berth_approaches: List<Int> = [],
  door_approaches: List<List<Int>> = [],
}
  // The pier is always open, so everyone can get off the ferry and back to it.
  claim streets.has_pier(@streets) and @closed.size == @streets.lanes.size
  claim every id, lane in @streets.lanes { lane.kind != :pier or not @closed[id] }

// The page offers the towns whose seeds are from 1 to this, and a test visits every one.
pub const town_count = 300

pub fn Town.new(seed: Int) -> Town {
  plan = layout.lay_out(seed)
  var town = Town { closed: List.filled(plan.lanes.size, false), streets: plan }
  for workplace in Workplace.all {
    town.doors.push(town.free_plot_near(workplace.site, workplace) else panic("no plot is free"))
  }

  town.survey()
  for workplace in Workplace.all { town.put_up_signs(workplace) }
  town
}

fn Town.survey(edit self) {
  @from_doors = @doors.map(door => routes.distances_from(@streets, door, @closed))
  @berth_approaches = routes.approaches_from(@streets, streets.berth, @closed)
  @door_approaches = @doors.map(door => routes.approaches_from(@streets, door, @closed))
}

// ## Lanes

// A way that starts at this junction, and runs the length of a lane that's open.
pub spec fn Town.is_open_from(self, junction: JunctionId, way: Way) -> Bool {
  way.from == junction
    and streets.runs_along(way, @streets.lanes)
    and @closed.get(way.lane) == false
}

pub fn Town.open_exits(self, junction: JunctionId) -> List<Way> {
  claim every way in result { @is_open_from(junction, way) }
  claim every way in @streets.junctions[junction].exits { @closed[way.lane] or result.has(way) }

  @streets.junctions[junction].exits.filter(way => not @closed[way.lane])
}

// Closes an open lane, or opens a closed one. The pier always stays open.
pub fn Town.toggle_lane(edit self, lane: LaneId) {
  claim every id, is_closed in old @closed {
    (@closed[id] != is_closed) == (id == lane and @streets.lanes[id].kind != :pier)
  }

  claim @changes.count == old @changes.count + if @closed == old @closed { 0 } else { 1 }

  if @streets.lanes[lane].kind == :pier { return }
  @closed[lane] = not @closed[lane]
  @changes.record(if @closed[lane] { :closed(lane) } else { :opened(lane) })
  @survey()
}

// Whether this way is part of a walk from the ferry to the workplace that's within an eighth of the
// shortest, and has no U-turn.
pub fn Town.is_useful(self, way: Way, workplace: Workplace) -> Bool {
  shortest = @from_doors[Int(workplace)][streets.berth]
  onward = @door_approaches[Int(workplace)][way.reversed().index()]
  by_this_way = @berth_approaches[way.index()] + way.length + onward
  shortest < routes.unreachable and by_this_way <= shortest + shortest / 8
}

// The first way of the shortest walk from here to the workplace, if there is such a walk.
pub fn Town.best_exit(self, junction: JunctionId, workplace: Workplace) -> Way? {
  to_work = @from_doors[Int(workplace)]
  @open_exits(junction).first_where(way => way.length + to_work[way.to] == to_work[junction])
}

// ## Workplaces

pub fn Town.door_of(self, workplace: Workplace) -> JunctionId { @doors[Int(workplace)] }

// The middle of the workplace's building.
pub fn Town.plot_of(self, workplace: Workplace) -> Vec2 {
  @streets.junctions[@door_of(workplace)].plot else panic("a door is always beside a plot")
}

pub fn Town.is_in_yard(self, at: Vec2, workplace: Workplace) -> Bool {
  (@plot_of(workplace) - at).length() < layout.plot_radius
}

// The door of the nearest plot that no other workplace is in the way of.
pub fn Town.free_plot_near(self, at: Vec2, workplace: Workplace) -> JunctionId? {
  var nearest: JunctionId? = none, distance = F32.infinity()
  for id, junction in @streets.junctions {
    plot = junction.plot else continue
    if (plot - at).length() >= distance or @is_built_on(plot, workplace) { continue }
    (nearest, distance) = (id, (plot - at).length())
  }

  nearest
}

fn Town.is_built_on(self, plot: Vec2, mover: Workplace) -> Bool {
  Workplace.all[..@doors.size].any(other => {
    other != mover and (@plot_of(other) - plot).length() < layout.plot_radius * 2.4
  })
}

// Its signs aren't corrected.
fn Town.relocate(edit self, workplace: Workplace, door: JunctionId) {
  if door == @door_of(workplace) { return }
  @doors[Int(workplace)] = door
  @changes.record(:moved(workplace))
  @survey()
}

// ## Signs

// Each workplace starts with two signs, a third and two thirds of the way there.
fn Town.put_up_signs(edit self, workplace: Workplace) {
  var route = List<Way>(), here = streets.berth
  while @best_exit(here, workplace) is some(way) {
    route.push(way)
    here = way.to
  }

  for thirds in 1..=2 {
    near = @streets.junctions[route[route.size * thirds / 3].from].at
    if @free_junction_near(near, none) is some(junction) {
      @signs.push(@true_sign(workplace, junction))
    }
  }
}

// The nearest junction that hasn't got a sign, apart from the one that's being moved.
fn Town.free_junction_near(self, at: Vec2, moved: Size?) -> JunctionId? {
  var nearest: JunctionId? = none, distance = F32.infinity()
  for id, junction in @streets.junctions {
    standing = @signs.find_where(sign => sign.way.from == id)
    is_free = id != streets.berth and (standing is none or standing == moved)
    if not is_free or junction.exits.is_empty() or (junction.at - at).length() >= distance {
      continue
    }

    (nearest, distance) = (id, (junction.at - at).length())
  }

  nearest
}

// It points the shortest way, or down any lane if there's no way at all.
fn Town.true_sign(self, workplace: Workplace, junction: JunctionId) -> Sign {
  Sign {
    workplace,
    way: @best_exit(junction, workplace) else @streets.junctions[junction].exits[0],
  }
}

// How a sign would stand at this junction. One that's there already is only turned if it lies.
pub fn Town.sign_placed_at(self, index: Size, junction: JunctionId) -> Sign {
  sign = @signs[index]
  if sign.way.from == junction and not @lies(sign) {
    sign
  } else {
    @true_sign(sign.workplace, junction)
  }
}

// Another of its junction's lanes is a shorter way to its workplace.
fn Town.lies(self, sign: Sign) -> Bool {
  (way, to_work) = (sign.way, @from_doors[Int(sign.workplace)])
  @best_exit(way.from, sign.workplace) is not none
    and (@closed[way.lane] or way.length + to_work[way.to] > to_work[way.from])
}

fn Town.move_sign(edit self, index: Size, junction: JunctionId) {
  sign = @sign_placed_at(index, junction)
  if sign == @signs[index] { return }
  @signs[index] = sign
  @changes.record(:placed_sign(index, junction))
}

// Turns a sign to point down the next lane of its junction.
pub fn Town.turn_sign(edit self, index: Size) {
  way = @signs[index].way
  exits = @streets.junctions[way.from].exits
  current = exits.find(way) else panic("a sign points down one of its junction's lanes")
  if exits.size == 1 { return }
  @signs[index].way = exits[(current + 1) % exits.size]
  @changes.record(:turned_sign(index, way.from))
}

// The way that a sign at this junction gives for the workplace.
pub fn Town.signposted(self, junction: JunctionId, workplace: Workplace) -> Way? {
  @signs.first_where(sign => sign.way.from == junction and sign.workplace == workplace)?.way
}

// ## Putting down a sign or a workplace

// It's let go `at` this point of the map, which `is_in_place` if that's where it was picked up.
pub data Drop { fixture: Fixture, at: Vec2, is_in_place: Bool = false }

// The junction that gets the sign, or the workplace's door. The nearest free one won't always do,
// since from far off a sign can be picked up over another junction, and another plot can overlap a
// yard.
pub fn Town.landing(self, drop: Drop) -> JunctionId? {
  match drop.fixture {
    :sign(index) if drop.is_in_place => @signs[index].way.from
    :sign(index) => @free_junction_near(drop.at, index)
    :workplace(place) if drop.is_in_place or @is_in_yard(drop.at, place) => @door_of(place)
    :workplace(place) => @free_plot_near(drop.at, place)
  }
}

pub fn Town.put_down(edit self, drop: Drop) {
  // A drop that alters nothing isn't a change.
  claim @changes.count
    == old @changes.count + if @doors == old @doors and @signs == old @signs { 0 } else { 1 }

  // A workplace that's let go anywhere in its own yard stays, even if another plot is nearer.
  claim if drop.fixture is :workplace(place)
      and ((old self).plot_of(place) - drop.at).length() < layout.plot_radius {
    identical(self, old self)
  }

  junction = @landing(drop) else return
  match drop.fixture {
    :sign(index) => @move_sign(index, junction)
    :workplace(place) => @relocate(place, junction)
  }
}
