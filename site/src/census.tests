import random
import shading { vec2 }
import ./people/sources { Passenger }
import ./people/walker { Nature }
import ./timetable
import ./town/changes { Change }
import ./town/town { drop_workplace }
import ./world { World, run_mornings, run_to }

fn passenger(seat: Size, morning: Int, changes_before: Size) -> Source {
  nature = Nature { workplace: :bakery, gait: 150, skew: 0, patience: 1200 }
  :passenger(Passenger { seat, nature, morning, changes_before })
}

test "the three sources of most rose lead, and in a tie the older comes first" {
  oldest_first: List<Source> = [
    :first_sign(2, 9),
    :first_sign(3, 4),
    passenger(7, 1, 0),
    passenger(8, 1, 0),
    passenger(0, 2, 0),
    :change(Change { number: 1, deed: :closed(5) }),
    passenger(1, 2, 1),
    :change(Change { number: 2, deed: :moved(:bakery) }),
  ]

  for start in 0..oldest_first.size - 2 {
    var traffic = Traffic {}
    for source in reverse oldest_first[start..] { traffic.add(:rose, :bakery, source) }
    expect traffic.leaders().map(share => share.source) == oldest_first[start..start + 3]

    youngest = oldest_first[7]
    traffic.add(:rose, :library, youngest)
    traffic.add(:gold, :library, youngest)
    traffic.add(:neither, :library, youngest)
    expect traffic.leaders()[0] == Share { source: youngest, rose: 2 }
  }
}

test "the census covers the first morning so far, and after that the last finished one" {
  var world = World.new(1, passengers: 100)
  expect world.pavement.census().town.total() == 0
  run_to(edit world, 500)
  expect 0 < world.pavement.census().lanes[0].total() < 100

  run_mornings(edit world, 1)
  first = copy world.pavement.census()
  run_to(edit world, timetable.last_bell - 1)
  expect world.pavement.census() == first
  world.step()
  expect world.pavement.census() != first
}

fn latest_change(world: World) -> Source {
  :change(world.town.changes.latest.last() else panic("nothing has been changed"))
}

test "closing the busiest bridge for three mornings is still a source a week later" {
  set_time_limit(2m)
  var world = World.new(1), rose = Map<Int, Int>()
  run_mornings(edit world, 4)
  run_to(edit world, 100)
  world.town.toggle_lane(6)
  closing = latest_change(world)
  for morning in 5..=14 {
    if morning == 8 { world.town.toggle_lane(6) }
    run_mornings(edit world, 1)
    rose[morning] = world.pavement.census().town.rose_from(closing)
  }

  expect [5, 7, 8, 14].map(morning => rose[morning]) == [2559, 1407, 2268, 1195]
}

test "a move takes over its staff's turnings, and a second drop on the same plot doesn't" {
  set_time_limit(2m)
  var world = World.new(1)
  run_mornings(edit world, 4)
  run_to(edit world, 100)
  drop_workplace(edit world.town, :bakery, vec2(850, 420))
  move = latest_change(world)
  run_mornings(edit world, 1)
  town = copy world.pavement.census().town
  expect (town.rose_from(move), town.rose()) == (5527, 12875)

  drop_workplace(edit world.town, :bakery, vec2(850, 420))
  run_mornings(edit world, 5)
  expect world.pavement.census().town.rose_from(move) == 1317 and world.town.changes.count == 1
}

test "a turning that a sign taught keeps that change as its source, though the sign is turned again" {
  var world = World.new(1, passengers: 300), turns = List<Source>()
  for _ in 0..2 {
    world.town.turn_sign(0)
    turns.push(latest_change(world))
    expect world.town.signs[0].way != world.town.best_exit(1, :bakery)
    run_mornings(edit world, 1)
  }

  // The sign is the Bakery's, at the quay. Those who circled back to it chose there twice.
  var sources = Set<(Int, Source)>()
  for id, walker in world.crowd.walkers {
    has_circled = walker.memory.trail.count(way => way.from == 1) > 1
    if walker.nature.workplace != :bakery or has_circled or walker.has_experimented { continue }
    sources.add((walker.mornings, world.crowd.lineages[id].crossings[1]))
  }

  expect sources == Set.of([(2, turns[0]), (1, turns[1])])
}

// How many times a source or a change is written down, anywhere in the world.
fn entries_kept(world: World) -> Int {
  census = world.pavement.census()
  world.crowd.lineages.sum(lineage => lineage.lessons.size + lineage.crossings.size)
    + census.lanes.sum(lane => lane.by_source.size)
    + census.town.by_source.size
    + world.town.changes.latest.size
}

fn check_sums(census: Census) {
  expect census.lanes.all(lane => lane.by_source.values().sum() == lane.rose())
  expect census.town.by_source.values().sum() == census.lanes.sum(lane => lane.rose())
  expect census.town.by_source.all(
    (source, rose) => rose == census.lanes.sum(lane => lane.rose_from(source))
  )
}

test "over 300 mornings of changes the sums hold, and what's kept about sources doesn't grow" {
  set_time_limit(3m)
  var world = World.new(1, passengers: 40), rng = random.new(1), kept = List<Int>()
  for _ in 0..300 {
    closed = world.town.closed.find(true)
    world.town.toggle_lane(closed else rng.between(1, 100))
    run_mornings(edit world, 1)
    check_sums(world.pavement.census())
    kept.push(entries_kept(world))
  }

  expect world.town.changes.count == 300 and world.town.changes.latest.size == 30
  (early, late) = (kept[80..100].sum(), kept[280..].sum())
  expect early > 0 and late < early * 5 / 4
}
