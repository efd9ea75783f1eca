import random
import shading { vec2 }
import ./people/walker { Walker }
import ./town/streets { Way }
import ./town/town { Workplace, close_bridges, drop_sign, drop_workplace }

pub fn run_to(edit world: World, tick: Int) {
  world.step()
  while world.tick != tick { world.step() }
}

pub fn run_mornings(edit world: World, mornings: Int) {
  for _ in 0..mornings { run_to(edit world, timetable.last_bell) }
}

fn staff(world: World, workplace: Workplace) -> List<Walker> {
  world.crowd.walkers.filter(walker => walker.nature.workplace == workplace)
}

test "over the mornings, strangers become regulars and fewer give up" {
  var world = World.new(1, passengers: 400)
  run_mornings(edit world, 7)
  (first, last) = (world.history[0], world.history[6])
  expect world.history.all(morning => morning.arrived + morning.gone_home == 400)
  expect first.regulars < 20 and last.regulars > 200
  expect first.gone_home > 40 and last.gone_home < first.gone_home / 2
}

test "those who came as strangers are later followed by other strangers" {
  var world = World.new(1, passengers: 400)
  run_mornings(edit world, 5)
  run_to(edit world, 600)
  walkers = world.crowd.walkers
  leaders = walkers.filter(walker => walker.mornings == 1).filter_map(walker => walker.guide())
  expect leaders.count(id => walkers[id].memory.knows_the_way) > 10
}

test "when the bridges are closed, nobody gets to work across the river" {
  var world = World.new(1, passengers: 200)
  close_bridges(edit world.town)
  run_mornings(edit world, 1)
  for id, walker in world.crowd.walkers {
    if walker.nature.workplace == :foundry { expect world.crowd.roll.statuses[id] == :gone_home }
  }

  expect world.crowd.roll.arrived > 30
}

test "those whom a closed bridge turns away don't wait, and some get home by another" {
  set_time_limit(120s)
  var world = World.new(1)
  run_to(edit world, 1200)
  world.town.toggle_lane(6)
  lanes = copy world.town.streets.lanes
  expect lanes[6].kind == :bridge
  while world.tick < 2099 {
    world.step()
    expect world.crowd.walkers.all(walker => walker.reason != :waiting)
    roll = world.crowd.roll
    expect roll.ashore == roll.walking + roll.arrived + roll.gone_home
  }

  var by_another_bridge = 0
  for id, walker in world.crowd.walkers {
    used = walker.since_barrier else continue
    if world.crowd.roll.statuses[id] == :gone_home
        and used.any(lane => lanes[lane].kind == :bridge) {
      by_another_bridge += 1
    }
  }

  expect by_another_bridge > 0
}

test "after a move, regulars go to the old door first, and in time learn the new one" {
  var world = World.new(1, passengers: 300)
  world.turnover = 0
  run_mornings(edit world, 4)
  old_door = world.town.door_of(:bakery)
  drop_workplace(edit world.town, :bakery, vec2(850, 420))
  run_mornings(edit world, 1)
  bakers = staff(world, :bakery)
  misled = bakers.count(walker => walker.memory.trail.any(way => way.to == old_door))
  expect misled > bakers.size * 3 / 4

  run_mornings(edit world, 3)
  new_door = world.town.door_of(:bakery)
  settled =
    staff(world, :bakery).count(walker => walker.memory.knows_the_way and walker.way.to == new_door)
  expect settled > bakers.size * 3 / 4
}

test "strangers whose workplace moves before they land all go to its old door" {
  set_time_limit(120s)
  var world = World.new(1)
  old_door = world.town.door_of(:bakery)
  drop_workplace(edit world.town, :bakery, vec2(850, 420))
  run_mornings(edit world, 1)
  bakers = staff(world, :bakery)
  expect bakers.size == 607 and bakers.all(walker => walker.memory.reached.has(old_door))
}

test "a far move sends most of a workplace's people home, and it recovers over the next mornings" {
  set_time_limit(120s)
  var world = World.new(1), arrivals = List<(Int, Int)>()
  drop_workplace(edit world.town, :glasshouse, vec2(400, 850))
  for _ in 0..5 {
    run_mornings(edit world, 1)
    arrivals.push(world.crowd.attendance(:glasshouse))
  }

  ((first, first_staff), (last, last_staff)) = (arrivals[0], arrivals[4])
  expect first < first_staff / 4 and last > last_staff * 3 / 4
}

test "strangers go where a sign at the quay points, even when it's wrong" {
  var world = World.new(1, passengers: 200)
  drop_sign(edit world.town, 0, world.town.streets.junctions[1].at)
  world.town.turn_sign(0)
  wrong = world.town.signs[0].way
  expect wrong != world.town.best_exit(1, :bakery)
  run_mornings(edit world, 1)
  expect staff(world, :bakery).all(walker => walker.memory.trail[1] == wrong)
  expect not staff(world, :library).all(walker => walker.memory.trail[1] == wrong)
}

test "regulars keep to a detour after the barrier that caused it has gone" {
  var undisturbed = World.new(1, passengers: 600)
  run_mornings(edit undisturbed, 9)
  bridge = busiest_bridge(undisturbed)

  var world = World.new(1, passengers: 600)
  world.town.toggle_lane(bridge)
  run_mornings(edit world, 6)
  world.town.toggle_lane(bridge)
  run_mornings(edit world, 3)
  expect old_hands_on(bridge, world) < old_hands_on(bridge, undisturbed) / 2
}

fn busiest_bridge(world: World) -> Size {
  lanes = world.town.streets.lanes
  bridges = List.filled_by(lanes.size, id => id).filter(id => lanes[id].kind == :bridge)
  bridges.max_by(id => world.pavement.lanes[id].gold) else panic("a town has bridges")
}

fn old_hands_on(lane: Size, world: World) -> Int {
  world.crowd.walkers.count(walker => walker.mornings > 5 and walker.memory.times_along(lane) > 0)
}

// Runs a full ferry to the end of its sixth morning. Returns each newcomer of that morning who
// followed a regular into a detour, with the way that they were led down.
fn lead_astray(edit world: World) -> Set<(Int, Way)> {
  run_mornings(edit world, 5)
  run_to(edit world, 0)
  var led_astray = Set<(Int, Way)>()
  while world.tick < timetable.last_bell {
    world.step()
    for id, walker in world.crowd.walkers {
      guide = world.crowd.walkers[walker.guide() else continue]
      is_detour = not world.town.is_useful(walker.way, walker.nature.workplace)
      if walker.mornings == 1 and guide.reason == :habit and is_detour {
        led_astray.add((id, walker.way))
      }
    }
  }

  led_astray
}

// people/crowd.tests stages this and the next with two people. These see that it happens in a town.
test "strangers follow regulars into detours" {
  set_time_limit(120s)
  var world = World.new(1)
  expect lead_astray(edit world).size > 300
}

test "a regular's detour is handed down to every follower who takes it early in a walk to work" {
  set_time_limit(120s)
  var world = World.new(1), heirs = 0
  for (id, way) in lead_astray(edit world) {
    memory = world.crowd.walkers[id].memory
    has_circled = Set.of(memory.trail.map(walked => walked.from)).size < memory.trail.size
    is_early = memory.trail.find(way) is some(0..=3)
    if world.crowd.roll.statuses[id] != :arrived or has_circled or not is_early { continue }
    expect memory.turns.get(way.from) == way
    heirs += 1
  }

  // There are about fifty. With hardly any, the test would have had nobody to look at.
  expect heirs > 5
}

// How far it is to work by the turnings that someone remembers, if they lead there by open lanes.
fn remembered_length(walker: Walker, world: World) -> Int? {
  var here = 0, length = 0
  for _ in 0..=walker.memory.turns.size {
    if here == world.town.door_of(walker.nature.workplace) { return length }
    way = try walker.memory.turns.get(here)
    if world.town.closed[way.lane] { return none }
    (here, length) = (way.to, length + way.length)
  }

  none
}

test "however lanes are closed, a regular whose route is open never trades it for a longer one" {
  set_time_limit(5m)
  seed = each(1..=4)
  var world = World.new(seed, passengers: 600), rng = random.new(seed), shortened = 0
  world.turnover = 0
  for _ in 0..16 {
    before = world.crowd.walkers.map(walker => {
      if walker.memory.knows_the_way { remembered_length(walker, world) } else { none }
    })

    run_mornings(edit world, 1)
    for id, walker in world.crowd.walkers {
      (was, now) = (before[id] else continue, remembered_length(walker, world) else continue)
      expect now <= was
      if now < was { shortened += 1 }
    }

    // A lane that someone has just used is closed, so that old routes are left with barriers on.
    trail = world.crowd.walkers[rng.below(600)].memory.trail
    lane = trail[trail.size / 2].lane
    world.town.toggle_lane(lane)
    run_to(edit world, 0)
  }

  expect shortened > 0
}

test "a blind alley doesn't turn gold" {
  set_time_limit(120s)
  var world = World.new(6)
  alley = world.town.streets.junctions[23].exits[0].lane
  expect world.town.streets.junctions[23].exits.size == 1
  expect Workplace.all.all(workplace => world.town.door_of(workplace) != 23)
  run_mornings(edit world, 1)
  wear = world.pavement.lanes[alley]
  expect wear.gold == 0
  expect wear.rose + wear.neither > 0
}

test "the pavement weathers overnight" {
  var world = World.new(1, passengers: 100)
  run_mornings(edit world, 1)
  expect world.pavement.lanes[0].gold == 100
  run_to(edit world, 0)
  expect 70 < world.pavement.lanes[0].gold < 80
}

test "a town that's left alone has the mornings that it has always had" {
  set_time_limit(5m)
  (seed, first_ending, tenth_ending) = each(
    (1, (2561, 439), (2900, 100, 1921)),
    (2, (2664, 336), (2891, 109, 1750)),
    (77, (2745, 255), (2929, 71, 2017)),
  )

  var world = World.new(seed)
  run_mornings(edit world, 10)
  (first, tenth) = (world.history[0], world.history[9])
  expect (first.arrived, first.gone_home) == first_ending
  expect (tenth.arrived, tenth.gone_home, tenth.regulars) == tenth_ending
}

test "a change belongs to the morning that it's made on, or after the last bell to the next" {
  var world = World.new(1, passengers: 5)
  for tick in [timetable.last_bell - 1, timetable.last_bell, 0] {
    run_to(edit world, tick)
    world.town.toggle_lane(6)
  }

  run_mornings(edit world, 3)
  world.town.toggle_lane(6)
  expect world.town.changes.latest.map(change => world.morning_of(change)) == [1, 2, 2, 5]
  expect [1, 2, 3, 4].filter(morning => world.had_change(morning)) == [1, 2]
}

// ## Ringing the bell early

fn ending_of(world: World) -> (Int, Int, Int, Int) {
  last = world.history.last() else panic("no morning has ended")
  (last.number, last.arrived, last.gone_home, last.regulars)
}

fn ticks_until(edit world: World, is_done: fn(World) -> Bool) -> Int {
  var ticks = 0
  while not is_done(world) {
    world.step()
    ticks += 1
  }

  ticks
}

test "the bell ends the tenth morning there and then, and the night and the next are as long as ever" {
  set_time_limit(5m)
  var world = World.new(1)
  run_mornings(edit world, 9)
  run_to(edit world, 1500)
  expect (world.crowd.roll.arrived, world.crowd.roll.walking) == (2677, 323)
  world.ring_bell()
  expect world.is_night() and ending_of(world) == (10, 2677, 323, 1909)
  expect world.history[9].detour_percent == 20 and world.pavement.census().town.rose() == 7621
  alley = copy world.pavement.census().lanes[95]
  expect (alley.total(), alley.rose()) == (358, 290)

  wear = world.pavement.lanes[95].rose
  expect ticks_until(edit world, now => now.morning == 11) == 300
  expect 0.74 < world.pavement.lanes[95].rose / wear < 0.75
  expect ticks_until(edit world, now => now.is_night()) == 2100
  expect ending_of(world) == (11, 2878, 122, 1869)
}

test "a first morning that's cut short sends most strangers home, and leaves few regulars on the next" {
  set_time_limit(2m)
  var world = World.new(1)
  run_to(edit world, 900)
  world.ring_bell()
  expect ending_of(world) == (1, 375, 2625, 0) and world.pavement.census().lanes[95].total() == 55
  run_mornings(edit world, 1)
  expect ending_of(world) == (2, 2553, 447, 288)
}

test "ringing on every tick of every night leaves the first town's mornings as they were" {
  set_time_limit(5m)
  var world = World.new(1)
  while world.history.size < 10 {
    if world.is_night() { world.ring_bell() }
    world.step()
  }

  expect ending_of(world) == (10, 2900, 100, 1921)
}

test "a morning ends once, from its first tick to its last, and nobody lands or steps after the bell" {
  (tick, ashore) = each((0, 0), (120, 0), (460, 50), (799, 99), (800, 100), (2099, 100))
  var world = World.new(1, passengers: 100)
  for _ in 0..tick { world.step() }
  before = copy world
  for _ in 0..3 { world.ring_bell() }
  expect world.pavement.lanes == before.pavement.lanes
  run_to(edit world, timetable.day_length - 1)
  expect world.crowd.walkers == before.crowd.walkers

  (roll, arrived) = (world.crowd.roll, before.crowd.roll.arrived)
  expect (roll.ashore, roll.walking, roll.gone_home) == (ashore, 0, ashore - arrived)
  expect world.history.map(past => (past.arrived, past.gone_home, past.never_landed))
    == [(arrived, 100 - arrived, 100 - ashore)]
}

test "about half of those who never landed don't come back, as with those who were out" {
  var world = World.new(1, passengers: 2000)
  world.turnover = 0
  run_to(edit world, 460)
  before = world.crowd.walkers.map(walker => walker.nature)
  world.ring_bell()
  run_to(edit world, 0)
  is_new = List.filled_by(2000, id => world.crowd.walkers[id].nature != before[id])
  expect [is_new[..1000], is_new[1000..]].all(seats => 440 < seats.count(it => it) < 560)
}

test "ringing isn't a change, and one that's made after it belongs to the next morning" {
  var world = World.new(1, passengers: 5)
  run_to(edit world, 900)
  world.town.toggle_lane(6)
  world.ring_bell()
  world.town.toggle_lane(7)
  for _ in 0..2 {
    run_to(edit world, 900)
    world.ring_bell()
  }

  expect world.town.changes.latest.map(change => world.morning_of(change)) == [1, 2]
  expect [1, 2, 3].filter(morning => world.had_change(morning)) == [1, 2]
}

// ## A drop that moves nothing

test "putting the Bakery down in its own yard after morning 10 leaves morning 15 as it would have been" {
  set_time_limit(5m)
  var world = World.new(1)
  run_mornings(edit world, 10)
  drop_workplace(edit world.town, :bakery, vec2(500, 155))
  run_mornings(edit world, 5)
  last = world.history[14]
  expect (last.arrived, last.gone_home, last.detour_percent) == (2898, 102, 19)
}
