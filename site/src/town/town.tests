import ./streets { Lane }

// A town small enough to stage a scene in. The high street runs due east from the quay, past each
// workplace's door in turn, and the back lane is a longer way to the first of them.
//
//     berth 0 === quay 1 --- high street --- 2 --- 3 --- 4 --- 5 --- 6
//                       \                   /
//                        back lane --- 7 ---
//
// The blind alley runs from 2 to 8, just north of the high street.
pub fn hamlet(has_blind_alley: Bool = false) -> Town {
  var plan = Streets.new()
  for x in [0, 100, 400, 500, 600, 700, 800] { _ = plan.add_junction(vec2(F32(x), 0)) }
  _ = plan.add_junction(vec2(205, 150))
  var ends: List<(Size, Size)> = [(0, 1), (1, 2), (1, 7), (7, 2), (2, 3), (3, 4), (4, 5), (5, 6)]
  if has_blind_alley { ends.push((2, plan.add_junction(vec2(300, -20)))) }
  for (from, to) in ends {
    (start, end) = (plan.junctions[from].at, plan.junctions[to].at)
    plan.add_lane(Lane {
      kind: if from == 0 { :pier } else { :alley },
      from,
      to,
      start,
      end,
      width: 9,
    })
  }

  var town = Town { closed: List.filled(ends.size, false), doors: [2, 3, 4, 5, 6], streets: plan }
  town.survey()
  town
}

pub const high_street: LaneId = 1
pub const back_lane: LaneId = 2

pub fn drop_sign(edit town: Town, index: Size, at: Vec2) {
  town.put_down(Drop { fixture: :sign(index), at })
}

pub fn drop_workplace(edit town: Town, workplace: Workplace, at: Vec2) {
  town.put_down(Drop { fixture: :workplace(workplace), at })
}

pub fn close_bridges(edit town: Town) {
  for id, lane in copy town.streets.lanes {
    if lane.kind == :bridge { town.toggle_lane(id) }
  }
}

test "a new town has two true signs for each workplace, each at its own junction" (seed: u16) {
  town = Town.new(seed)
  expect Workplace.all.all(workplace => town.signs.count(sign => sign.workplace == workplace) == 2)
  expect Set.of(town.signs.map(sign => sign.way.from)).size == town.signs.size
  for sign in town.signs {
    to_work = town.from_doors[Int(sign.workplace)]
    expect to_work[sign.way.to] < to_work[sign.way.from] or to_work[sign.way.from] == 0
  }
}

test "a closed lane is no exit from either end, until it's opened again" {
  var town = Town.new(1)
  way = town.streets.junctions[1].exits[1]
  town.toggle_lane(way.lane)
  expect not town.open_exits(way.from).has(way)
  expect not town.open_exits(way.to).has(way.reversed())
  town.toggle_lane(way.lane)
  expect town.open_exits(way.from).has(way)
}

test "the pier can't be closed" {
  var town = Town.new(1)
  town.toggle_lane(town.streets.gangway().lane)
  expect town.open_exits(streets.berth).size == 1
}

test "the shortest way is useful, until there's no way at all" {
  var town = Town.new(1)
  gangway = town.streets.gangway()
  expect town.is_useful(gangway, :foundry) and not town.is_useful(gangway.reversed(), :foundry)
  close_bridges(edit town)
  expect not town.is_useful(gangway, :foundry) and town.is_useful(gangway, :bakery)
}

test "a workplace that's dropped on another settles beside it, and leaves its signs as they were" {
  var town = Town.new(1)
  before = town.signs
  drop_workplace(edit town, :bakery, town.plot_of(:foundry))
  expect 66 < (town.plot_of(:bakery) - town.plot_of(:foundry)).length() < 250
  expect town.signs == before
}

test "a moved sign points the shortest way, and can be turned through every lane" {
  var town = Town.new(1)
  quay = town.streets.junctions[1]
  drop_sign(edit town, 0, quay.at)
  best = town.best_exit(1, :bakery)
  expect best is not none and town.signposted(1, :bakery) == best
  expect town.signposted(1, :library) is none

  var pointed = Set<Way?>()
  for _ in quay.exits {
    town.turn_sign(0)
    pointed.add(town.signposted(1, :bakery))
  }

  expect pointed.size == quay.exits.size and town.signposted(1, :bakery) == best
}

test "where two lanes are equally short, a sign that's dropped in place keeps to either" {
  var town = Town.new(113), kept = 0
  junction = copy town.streets.junctions[78]
  drop_sign(edit town, 0, junction.at)
  for way in junction.exits {
    town.signs[0].way = way
    drop_sign(edit town, 0, junction.at)
    if town.signs[0].way == way { kept += 1 }
  }

  expect kept == 2 and junction.exits.size > 2
}

test "in every town on offer, each lane and each plot can be reached from the ferry" {
  set_time_limit(2m)
  for seed in 1..=town_count {
    town = Town.new(seed)
    from_berth = routes.distances_from(town.streets, streets.berth, town.closed)
    for id, junction in town.streets.junctions {
      expect junction.exits.is_empty() or from_berth[id] < routes.unreachable
    }
  }
}

test "a lane is useful up to an eighth over the shortest walk, and no further" {
  // The shortest walk to the bakery is 40,000 steps, of which the pier is 10,000.
  town = hamlet()
  way = town.streets.junctions[1].exits[1]
  expect town.is_useful(Way { ..way, length: 35_000 }, :bakery)
  expect not town.is_useful(Way { ..way, length: 35_001 }, :bakery)
}

// ## Against a plain model

type Change = toggle(u8) | relocate(Workplace, u8, u8) | move_sign(u8, u8, u8) | turn_sign(u8)
type Changes = List<Change> where it.size <= 8

// The shortest walks from a junction, found by trying every open way until none helps.
fn plain_distances(town: Town, origin: JunctionId) -> Map<JunctionId, Int> {
  var distances = Map<JunctionId, Int>(), has_improved = true
  distances[origin] = 0
  ways = town.streets.junctions.flat_map(junction => junction.exits)
  while replace(edit has_improved, false) {
    for way in ways {
      by_this_way = (distances.get(way.from) else continue) + way.length
      if town.closed[way.lane] or (distances.get(way.to) is some(known) and known <= by_this_way) {
        continue
      }

      distances[way.to] = by_this_way
      has_improved = true
    }
  }

  distances
}

// The same for walks that have no U-turn, up to the start of each way.
fn plain_approaches(town: Town, origin: JunctionId) -> Map<Way, Int> {
  var distances = Map.of(town.streets.junctions[origin].exits, way => (way, 0)), has_improved = true
  while replace(edit has_improved, false) {
    for way, before in copy distances {
      if town.closed[way.lane] { continue }
      for next in town.streets.junctions[way.to].exits {
        if next.to == way.from
            or (distances.get(next) is some(known) and known <= before + way.length) {
          continue
        }

        distances[next] = before + way.length
        has_improved = true
      }
    }
  }

  distances
}

fn check_routes(town: Town, workplace: Workplace) {
  door = town.door_of(workplace)
  to_work = plain_distances(town, door)
  (from_berth, from_door) = (plain_approaches(town, 0), plain_approaches(town, door))
  for id, junction in town.streets.junctions {
    for way in junction.exits {
      is_short = from_berth.get(way) is some(before)
        and from_door.get(way.reversed()) is some(after)
        and to_work.get(0) is some(shortest)
        and (before + way.length + after) * 8 <= shortest * 9
      expect town.is_useful(way, workplace) == is_short
    }

    if town.best_exit(id, workplace) is some(best) {
      expect best.from == id and not town.closed[best.lane]
      expect best.length + to_work[best.to] == to_work[id]
    } else {
      expect not to_work.has(id) or id == door
    }
  }
}

// Useful ways join up into routes. Each leads on to another or to the door, and is led into by
// another or from the berth, and nobody has to turn round in a lane to keep to them.
fn check_useful_ways_join_up(town: Town, workplace: Workplace) {
  for junction in town.streets.junctions {
    for way in junction.exits {
      // A closed lane is judged as if it alone were open, for those who are still walking out of
      // it.
      if town.closed[way.lane] or not town.is_useful(way, workplace) { continue }
      onward = town.open_exits(way.to).filter(exit => exit.lane != way.lane)
      behind = town.open_exits(way.from).filter(exit => exit.lane != way.lane)
      expect way.to == town.door_of(workplace)
        or onward.any(exit => town.is_useful(exit, workplace))
      expect way.from == 0 or behind.any(exit => town.is_useful(exit.reversed(), workplace))
    }
  }
}

test "after each change, routes are still true, and no two signs or workplaces share a spot" (
  seed: u8,
  changes: Changes,
) {
  set_time_limit(120s)
  var town = Town.new(seed)
  for change in changes {
    match change {
      :toggle(lane) => town.toggle_lane(Int(lane) % town.closed.size)
      :relocate(workplace, x, y) => drop_workplace(edit town, workplace, vec2(F32(x), F32(y)) * 7)
      :move_sign(sign, x, y) => drop_sign(edit town, Int(sign) % 10, vec2(F32(x), F32(y)) * 7)
      :turn_sign(sign) => town.turn_sign(Int(sign) % 10)
    }

    for workplace in Workplace.all {
      check_routes(town, workplace)
      check_useful_ways_join_up(town, workplace)
    }

    expect Set.of(Workplace.all.map(workplace => town.door_of(workplace))).size == 5
    expect Set.of(town.signs.map(sign => sign.way.from)).size == 10
    expect town.signs.all(sign => town.signposted(sign.way.from, sign.workplace) == sign.way)
  }
}
