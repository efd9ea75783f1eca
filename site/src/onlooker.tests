// An onlooker watches every tick of a world, keeps their own notes on each passenger, and checks
// what they see against README.md. The figures here are written out, so as not to share a slip with
// the code.
import random
import shading { vec2 }
import ./census { Crossings }
import ./pavement { Wear }
import ./people/crowd { bearing_of }
import ./people/roll { Status }
import ./people/sources { Passenger, Source }
import ./people/walker { Walker }
import ./people/wayfinding { Reason }
import ./timetable
import ./town/changes { Change }
import ./town/compass { angle_between }
import ./town/streets { JunctionId, Way }
import ./town/town { Sign, Town, Workplace, drop_sign, drop_workplace }
import ./world { World }

// The things that an onlooker may see happen.
type Event =
  | habit
  | sign
  | guess
  | good_turn
  | odd_turn
  | second_odd_turn
  | experiment_kept
  | experiment_dropped
  | notice
  | shut_out
  | turned_away
  | home_another_way
  | wait_at_barrier
  | home_by_ferry
  | home_at_bell
  | new_face
  | closing_recalled
  | move_recalled
  | sign_recalled
  | passenger_recalled
  | turned_aside_at_sign
  | turned_aside_behind_guide
  | change_handed_on

// `next_along` is how far down `way` the next tick should take them. `stood_at` and `turns` go back
// to their first morning, and `walk` is the ways that they've finished on this one. `barred_after`
// is how many of those they had finished when a barrier blocked their way home. `source`,
// `walk_sources` and `turn_sources` have the sources of `way`, `walk` and `turns`.
data Notes {
  status: Status = :aboard,
  way: Way,
  along: Int = 0,
  next_along: Int = 0,
  reason: Reason = :guess,
  expected_door: JunctionId,
  walk: List<Way> = [],
  stood_at: Set<JunctionId> = Set(),
  turns: Map<JunctionId, Way> = Map(),
  usual_route: List<Way>? = none,
  is_regular: Bool = false,
  has_experimented: Bool = false,
  barred_after: Size? = none,
  themself: Source? = none,
  turned_aside_by: Source? = none,
  source: Source? = none,
  walk_sources: List<Source> = [],
  turn_sources: Map<JunctionId, Source> = Map(),
}

// One lane that someone has walked to the end of. `wear` is the mark that it left.
data Crossing { lane: Size, workplace: Workplace, wear: Wear, source: Source }

// `wear` is as it was at the start of the morning, before `crossings`. `changes` has every one that
// the viewer has made. `was_rung` is true from an early bell until the next morning.
type Onlooker {
  notes: List<Notes>,
  wear: List<Wear>,
  crossings: List<Crossing> = [],
  changes: List<Change> = [],
  seen: Set<Event> = Set(),
  was_rung: Bool = false,
}

fn notes_on(walker: Walker) -> Notes {
  Notes { way: walker.way, expected_door: walker.expected_door }
}

fn Onlooker.new(world: World) -> Onlooker {
  Onlooker { notes: world.crowd.walkers.map(notes_on), wear: world.pavement.lanes }
}

fn Onlooker.see_changes(edit self, world: World) {
  for change in world.town.changes.latest {
    if change.number <= @changes.size { continue }
    @changes.push(change)
    for id, walker in world.crowd.walkers {
      if change.deed != :moved(walker.nature.workplace) { continue }
      for junction in @notes[id].turns.keys() {
        @notes[id].turn_sources[junction] = :change(change)
      }
    }
  }
}

fn Onlooker.watch(edit self, world: World) {
  roll = world.crowd.roll
  for id, walker in world.crowd.walkers {
    guides_source = if walker.guide() is some(guide) { copy @notes[guide].source } else { none }
    edit notes = @notes[id]
    status = roll.statuses[id]
    if world.tick == 0 {
      expect notes.status is :arrived | :gone_home or (@was_rung and notes.status == :aboard)
      expect status == :aboard
      if walker.mornings == 0 {
        notes = notes_on(walker)
        @seen.add(:new_face)
      }
    } else if @was_rung {
      expect status == if notes.status == :walking { :gone_home } else { notes.status }
      expect (walker.way, walker.along) == (notes.way, notes.along)
    } else if notes.status == :aboard and status != :aboard {
      notes.see_landing(walker, world.town)
      notes.see_first_source(id, walker, world.morning, @changes.size)
    } else if notes.status == :walking {
      notes.see_tick(walker, status, world, @changes, edit @crossings, edit @seen)
      if walker.way != notes.way {
        notes.source = notes.source_for(walker, guides_source, world.town, @changes, edit @seen)
      }
    } else {
      expect status == notes.status
    }

    expect walker.memory.reached == notes.stood_at and walker.memory.turns == notes.turns
    expect walker.memory.knows_the_way == notes.is_regular
    expect status != :walking or notes.source == world.crowd.lineages[id].current
    (notes.status, notes.way, notes.reason) = (status, walker.way, walker.reason)
    (notes.along, notes.next_along) = (walker.along, walker.along + walker.pace())
  }

  expect roll.ashore == @notes.count(notes => notes.status != :aboard)
  if world.tick == timetable.last_bell { @see_evening(world) }
  if world.tick == 0 {
    (@wear, @crossings, @was_rung) = (world.pavement.lanes, [], false)
  }
}

fn Onlooker.see_ringing(edit self, world: World) {
  @was_rung = true
  @watch(world)
}

fn Onlooker.see_evening(self, world: World) {
  morning = world.history.last() else panic("a morning has ended")
  expect morning.arrived == @notes.count(notes => notes.status == :arrived)
  expect morning.never_landed == @notes.count(notes => notes.status == :aboard)
  expect morning.gone_home == @notes.count(notes => notes.status is :gone_home | :aboard)
  expect @was_rung or morning.never_landed == 0
  expect morning.arrived + morning.gone_home == @notes.size
  expect morning.regulars == @notes.count(notes => notes.is_regular)

  var wear = copy @wear
  for crossing in @crossings { wear[crossing.lane] += crossing.wear }
  expect world.pavement.lanes == wear

  counted = world.pavement.census()
  check_traffic(counted.town, @crossings)
  for lane, traffic in counted.lanes {
    check_traffic(traffic, @crossings.filter(crossing => crossing.lane == lane))
  }
}

fn check_traffic(traffic: census.Traffic, crossings: [Crossing]) {
  expect traffic.by_workplace == Workplace.all.map(workplace => {
    marks = crossings.filter(it => it.workplace == workplace).map(it => it.wear)
    Crossings {
      gold: marks.count(mark => mark.gold > 0),
      rose: marks.count(mark => mark.rose > 0),
      neither: marks.count(mark => mark.neither > 0),
    }
  })

  var by_source = Map<Source, Size>()
  for crossing in crossings {
    if crossing.wear.rose > 0 { by_source.get_or_insert(crossing.source, 0) += 1 }
  }

  expect traffic.by_source == by_source
}

fn Notes.see_landing(edit self, walker: Walker, town: Town) {
  expect walker.way.from == 0 and town.streets.lanes[walker.way.lane].kind == :pier
  expect walker.along == walker.pace() and not town.closed[walker.way.lane]
  (@walk, @has_experimented, @barred_after) = ([], false, none)
}

fn Notes.see_tick(
  edit self,
  walker: Walker,
  status: Status,
  world: World,
  made: [Change],
  edit crossings: List<Crossing>,
  edit seen: Set<Event>,
) {
  // Someone whose lane is closed before their first step in it is still at the junction.
  if @along == 0 and world.town.closed[@way.lane] {
    (@way, @along, @next_along) = (@way.reversed(), @way.length, @way.length)
    seen.add(:shut_out)
  }

  (here, workplace) = (@way.to, walker.nature.workplace)
  is_at_junction = @next_along >= @way.length
  if is_at_junction and @along < @way.length {
    @walk.push(@way)
    source = copy @source else panic("they set off")
    @walk_sources.push(source)
    @stood_at.add(@way.from)
    @stood_at.add(here)
    wear = wear_of(@reason, world.town.is_useful(@way, workplace))
    crossings.push(Crossing { lane: @way.lane, workplace, wear, source })
  }

  if walker.expected_door != @expected_door {
    expect is_at_junction and (here == @expected_door or status == :arrived)
    expect walker.expected_door == world.town.door_of(workplace)
    (@expected_door, @usual_route, @is_regular) = (walker.expected_door, none, false)
    @barred_after = none
    @turned_aside_by = last_of(made, deed => deed == :moved(workplace))
    seen.add(:notice)
  }

  expect (status == :arrived) == (is_at_junction and here == world.town.door_of(workplace))
  if status == :arrived {
    @see_arrival(edit seen)
  } else if is_at_junction and here == 0 and walker.has_given_up() {
    expect status == :gone_home
    seen.add(if @barred_after is none { :home_by_ferry } else { :home_another_way })
  } else {
    expect (status == :gone_home) == (world.tick == timetable.last_bell)
    if status == :gone_home { seen.add(:home_at_bell) }
    if is_at_junction { @see_junction(walker, world, edit seen) }
    if is_at_junction and @turns.get(here) is some(turning) and world.town.closed[turning.lane] {
      @turned_aside_by = last_of(made, deed => deed == :closed(turning.lane))
    }
  }

  if walker.way == @way {
    is_held_up = is_at_junction and status != :arrived and not (here == 0 and walker.has_given_up())
    expect walker.along == @next_along
      and walker.reason == if is_held_up { :waiting } else { @reason }
  } else {
    expect is_at_junction and walker.along == 0
    expect world.town.streets.junctions[here].exits.has(walker.way) and walker.way.from == here
    expect not world.town.closed[walker.way.lane]
  }
}

fn wear_of(reason: Reason, is_useful: Bool) -> Wear {
  if is_useful and reason != :homeward { return Wear { gold: 1 } }
  if reason is :habit | :sign | :guide(_) { Wear { rose: 1 } } else { Wear { neither: 1 } }
}

fn Notes.see_junction(edit self, walker: Walker, world: World, edit seen: Set<Event>) {
  (here, town, way) = (@way.to, world.town, walker.way)
  if @usual_route is some(route)
      and route.any(usual => usual.from == here and town.closed[usual.lane]) {
    (@usual_route, @is_regular) = (none, false)
  }

  if walker.has_given_up() {
    @see_going_home(walker, town, edit seen)
    return
  }

  if town.streets.junctions[here].exits.all(exit => town.closed[exit.lane]) { return }
  signs = town.signs.filter(sign => sign.workplace == walker.nature.workplace)
  remembered = @if_untried(@turns.get(here), town)
  signposted = @if_untried(signs.first_where(sign => sign.way.from == here)?.way, town)
  expect way != @way
  if walker.reason == :experiment {
    expect walker.memory.knows_the_way and not @has_experimented
    expect @turns.get(here) is some(usual) and usual != way and @if_untried(way, town) == way
    @has_experimented = true
  } else if remembered is not none {
    expect way == remembered and walker.reason == :habit
    seen.add(:habit)
  } else if signposted is not none {
    expect way == signposted and walker.reason == :sign
    seen.add(:sign)
  } else if walker.reason == :guess {
    seen.add(:guess)
  } else {
    seen.add(@see_following(walker, world))
  }
}

fn Notes.see_going_home(edit self, walker: Walker, town: Town, edit seen: Set<Event>) {
  came_by = straightened(@walk).last() else panic("they're away from the berth")
  if @barred_after is none and town.closed[came_by.lane] {
    @barred_after = @walk.size
    seen.add(:turned_away)
  }

  start = @barred_after else {
    expect walker.way.lane == came_by.lane and walker.reason == :homeward
    return
  }

  junction = town.streets.junctions[@way.to]
  open = junction.exits.filter(exit => not town.closed[exit.lane])
  uses = open.map(exit => @walk[start..].count(walked => walked.lane == exit.lane))
  fewest = uses.min() else {
    expect walker.way == @way
    seen.add(:wait_at_barrier)
    return
  }

  ferry = compass.heading_of(vec2(200, 520) - junction.at)
  least_used =
    open.filter(exit => @walk[start..].count(walked => walked.lane == exit.lane) == fewest)
  best = least_used.sorted_by(exit => (angle_between(exit.heading, ferry), exit.lane))[0]
  expect walker.way == best and walker.reason == :homeward
}

// The way, unless it's closed or they've already been along its lane this morning.
fn Notes.if_untried(self, offered: Way?, town: Town) -> Way? {
  way = try offered
  if town.closed[way.lane] or @walk.any(walked => walked.lane == way.lane) { none } else { way }
}

fn Notes.see_following(self, walker: Walker, world: World) -> Event {
  :guide(guide) = walker.reason else panic("they had no reason to go that way")
  leader = world.crowd.walkers[guide.id]
  expect guide.pace >= 170
    and (leader.way == walker.way or leader.memory.trail.last() == walker.way)
  excess = angle_between(walker.way.heading, bearing_of(walker, @way.to, world.town)) - 65
  if excess <= 0 {
    expect guide.doubt == 0
    return :good_turn
  }

  :guide(earlier) = @reason else panic("they took up with someone who was going the wrong way")
  expect guide.id == earlier.id and guide.doubt == earlier.doubt + excess and guide.doubt <= 55
  if earlier.doubt == 0 { :odd_turn } else { :second_odd_turn }
}

fn Notes.see_arrival(edit self, edit seen: Set<Event>) {
  route = straightened(@walk)
  if @has_experimented and @usual_route is some(usual) {
    is_longer = route.sum(way => way.length) > usual.sum(way => way.length)
    seen.add(if is_longer { :experiment_dropped } else { :experiment_kept })
    if is_longer { return }
  }

  (known, unknown) =
    (route.filter(way => @turns.has(way.from)), route.filter(way => not @turns.has(way.from)))
  for way in known + unknown[..min(unknown.size, 4)] {
    @turns[way.from] = way
    crossing = @walk.find_last_where(walked => walked == way) else panic("they walked it")
    @turn_sources[way.from] = @walk_sources[crossing]
  }

  (@usual_route, @is_regular) = (route, unknown.size <= 4)
}

// A walk without its circles: from the berth on, the way by which they last left each junction.
fn straightened(walk: [Way]) -> List<Way> {
  var route = List<Way>(), here = 0
  end = walk.last()?.to else 0
  while here != end {
    way = walk.last_where(walked => walked.from == here) else panic("they walked on from there")
    route.push(way)
    here = way.to
  }

  route
}

// ## Sources

fn last_of(made: [Change], is_meant: fn(changes.Deed) -> Bool) -> Source? {
  :change(try made.last_where(change => is_meant(change.deed)))
}

fn Notes.see_first_source(edit self, seat: Size, walker: Walker, morning: Int, made: Size) {
  @themself = :passenger(Passenger { seat, nature: walker.nature, morning, changes_before: made })
  (@walk_sources, @turned_aside_by) = ([], none)
  @source = if @turn_sources.has(0) { @turn_sources[0] } else { @themself }
}

// The source of the lane that they've just set off down.
fn Notes.source_for(
  self,
  walker: Walker,
  guides_source: Source?,
  town: Town,
  made: [Change],
  edit seen: Set<Event>,
) -> Source? {
  here = walker.way.from
  if walker.reason == :habit {
    seen.add(match @turn_sources[here] {
      :passenger(_) => :passenger_recalled
      :change(change) if change.deed is :closed(_) => :closing_recalled
      :change(change) if change.deed is :moved(_) => :move_recalled
      else => :sign_recalled
    })

    return @turn_sources[here]
  }

  if @turned_aside_by is not none {
    if walker.reason == :sign { seen.add(:turned_aside_at_sign) }
    if walker.reason is :guide(_) { seen.add(:turned_aside_behind_guide) }
    return @turned_aside_by
  }

  if walker.reason == :sign {
    sign = Sign { workplace: walker.nature.workplace, way: walker.way }
    index = town.signs.find(sign) else panic("a sign points that way")
    touched =
      last_of(made, deed => deed == :placed_sign(index, here) or deed == :turned_sign(index, here))
    return touched else :first_sign(index, here)
  }

  if walker.reason is not :guide(_) { return @themself }
  if guides_source is some(:change(_)) { seen.add(:change_handed_on) }
  guides_source
}

// ## What's watched

// `forestall` closes a lane that someone has chosen and not yet entered. `fence_in` closes every
// lane at the junction that someone is running to.
type Meddling =
  | toggle(u8)
  | forestall
  | fence_in
  | move_sign(u8, u8, u8)
  | turn_sign(u8)
  | relocate(Workplace, u8, u8)

type Meddlings = List<Meddling> where it.size <= 40
type Daytime = Int where 0 <= it < 2100

fn meddle(edit world: World, meddling: Meddling) {
  chosen = world.crowd.walkers.first_where(walker => walker.along == 0 and walker.pause > 0)?.way
  runners_goal = world.crowd.walkers.first_where(
    walker => walker.reason == :homeward and not walker.is_at_junction()
  )?.way.to
  edit town = world.town
  match meddling {
    :forestall => if chosen is some(way) { town.toggle_lane(way.lane) }
    :fence_in => for way in town.open_exits(runners_goal else return) { town.toggle_lane(way.lane) }
    :toggle(lane) => town.toggle_lane(Int(lane) % town.streets.lanes.size)
    :move_sign(sign, x, y) =>
      drop_sign(edit town, Int(sign) % town.signs.size, vec2(F32(x), F32(y)) * 7)
    :turn_sign(sign) => town.turn_sign(Int(sign) % town.signs.size)
    :relocate(workplace, x, y) => drop_workplace(edit town, workplace, vec2(F32(x), F32(y)) * 7)
  }
}

// Runs a world under an onlooker's eye, with a meddling every so many ticks. `bells` has the tick
// at which each of the first mornings is cut short. Returns what was seen.
fn watch(
  take world: World,
  mornings: Int,
  meddlings: [Meddling],
  interval: Int,
  bells: [Daytime] = [],
) -> Set<Event> {
  var onlooker = Onlooker.new(world)
  skipped = bells.sum(tick => 2100 - tick)
  for tick in 0..mornings * timetable.day_length - skipped {
    if tick % interval == 0 and meddlings.get(tick / interval) is some(next) {
      meddle(edit world, next)
      onlooker.see_changes(world)
    }

    if bells.get(world.morning - 1) == world.tick {
      world.ring_bell()
      onlooker.see_ringing(world)
    }

    world.step()
    onlooker.watch(world)
  }

  expect world.history.size == mornings and world.tick == 0
  onlooker.seen
}

test "whatever the viewer does, people keep the rules" (seed: u8, meddlings: Meddlings) {
  set_time_limit(120s)
  _ = watch(World.new(seed, passengers: 30), 2, meddlings, 100)
}

test "whenever the bell is rung, people keep the rules on that morning and the next" (
  seed: u8,
  meddlings: Meddlings,
  first: Daytime,
  second: Daytime,
) {
  set_time_limit(120s)
  _ = watch(World.new(seed, passengers: 30), 3, meddlings, 100, bells: [first, second])
}

test "a large crowd keeps the rules when the bell finds some at work, some out and some aboard" {
  set_time_limit(5m)
  seen = watch(World.new(1, passengers: 600), 6, [], 100, bells: [1500, 700, 0, 1200, 460])
  expect seen.has(:habit) and seen.has(:passenger_recalled)
}

test "a large crowd keeps the rules for eight mornings, in which everything happens" {
  set_time_limit(5m)
  var rng = random.new(1), meddlings = List<Meddling>()
  for round in 0..8 {
    (lane, x, y) = (u8(rng.below(20)), u8(rng.between(60, 220)), u8(rng.between(20, 120)))
    meddlings.extend([
      :toggle(lane),
      :turn_sign(x),
      :toggle(y),
      :move_sign(lane, x, y),
      :toggle(lane),
    ])
    meddlings.push(:relocate(Workplace.all[round % 5], x, y))
  }

  meddlings.insert(1, :forestall)
  meddlings.insert(43, :fence_in)
  seen = watch(World.new(each(1, 2, 3), passengers: 600), 8, meddlings, 430)
  expect Event.all.filter(event => not seen.has(event)) == []
}
