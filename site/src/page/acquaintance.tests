import ../timetable
import ../world { run_mornings, run_to }

test "the card counts the junctions on a first walk, and those that were learned from it" {
  var world = World.new(1, passengers: 100)
  run_to(edit world, timetable.last_bell)
  for id, walker in world.crowd.walkers {
    person = Portrait.of(id, world)
    expect person.reached == Set.of(walker.memory.trail.flat_map(way => [way.from, way.to])).size
    expect person.remembered == if person.doing == "Safely at work." { 4 } else { 0 }
  }
}

test "people who are fenced in are said to be waiting" {
  var world = World.new(1, passengers: 300)
  run_to(edit world, 700)
  for way in copy world.town.streets.junctions[3].exits { world.town.toggle_lane(way.lane) }
  run_to(edit world, timetable.last_bell - 1)

  var said = Set<Text>()
  for id, walker in world.crowd.walkers {
    if walker.way.to == 3 and walker.is_at_junction() { said.add(Portrait.of(id, world).doing) }
  }

  expect said == Set.of(["Waiting for a barrier to be lifted."])
}

test "someone who gave up and has come back isn't taken for a newcomer in their own seat" {
  var world = World.new(1, passengers: 300)
  run_to(edit world, 0)
  id = world.crowd.walkers.find_where(
    walker => walker.mornings == 1 and walker.memory.turns.is_empty()
  ) else panic("some come back")
  expect Portrait.of(id, world).standing == "Still learning, 1 morning in town"
}

test "from the ferry to the night, only this morning's newcomers are called strangers" (
  seed: u8,
  turnover: crowd.Percent,
) {
  set_time_limit(120s)
  var world = World.new(seed, passengers: 20)
  world.turnover = turnover
  for _ in 0..2 {
    yesterday = world.crowd.walkers.map(walker => walker.nature)
    run_to(edit world, 0)
    for tick in [1, 460, timetable.last_bell] {
      run_to(edit world, tick)
      for id, walker in world.crowd.walkers {
        is_stranger = walker.nature != yesterday[id] and world.crowd.roll.statuses[id] != :arrived
        expect Portrait.of(id, world).standing.starts_with("A stranger") == is_stranger
      }
    }
  }
}

test "someone whom the bell kept aboard has gone home, and comes back a stranger in their own seat" {
  var world = World.new(1, passengers: 100)
  run_to(edit world, 100)
  yesterday = world.crowd.walkers.map(walker => walker.nature)
  world.ring_bell()
  expect Portrait.of(0, world).doing == "Went home without landing."

  run_to(edit world, 0)
  expect Portrait.of(0, world).doing == "Waiting on the ferry."
  run_to(edit world, 460)
  said = List.filled_by(
    100,
    id => (world.crowd.walkers[id].nature == yesterday[id], Portrait.of(id, world).standing),
  )
  expect Set.of(said)
    == Set.of([(true, "A stranger here"), (false, "A stranger, in a seat that was given up")])
}

// How many cards say that their passenger was sent home, and how many that they gave up.
fn leavers(world: World) -> (Int, Int) {
  said = List.filled_by(world.crowd.walkers.size, id => Portrait.of(id, world).doing)
  (
    said.count(words => words == "Sent home by the bell."),
    said.count(words => words == "Gave up, and has gone home."),
  )
}

test "an early bell is said to have sent people home, unless their time for searching had run out" {
  set_time_limit(5m)
  var world = World.new(1)
  run_mornings(edit world, 9)
  run_to(edit world, 900)
  var early = copy world
  early.ring_bell()
  dov = Portrait.of(1, early)
  expect (dov.name, dov.doing) == ("Dov Haddad", "Sent home by the bell.")
  expect leavers(early) == (2124, 0) and early.crowd.roll.gone_home == 2124

  run_to(edit world, 1500)
  world.ring_bell()
  expect leavers(world) == (309, 14) and world.crowd.roll.gone_home == 323
}

test "the last bell is said to have sent home only those who still had time to search" {
  var world = World.new(1)
  run_mornings(edit world, 1)
  expect (world.crowd.roll.arrived, world.crowd.roll.gone_home) == (2561, 439)
  expect leavers(world) == (28, 411)
}
