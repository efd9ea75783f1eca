// Walks through these junctions in order, by lanes that are all 100 long.
fn walk(edit memory: Memory, junctions: [JunctionId]) {
  memory.start_morning()
  for k in 1..junctions.size {
    (from, to) = (junctions[k - 1], junctions[k])
    memory.walked(Way {
      lane: min(from, to) * 100 + max(from, to),
      from,
      to,
      length: 100,
      heading: 0,
    })
  }
}

fn turns_of(memory: Memory) -> List<(JunctionId, JunctionId)> {
  memory.turns.map((junction, way) => (junction, way.to)).sorted()
}

test "a route is learned four junctions at a time, from the ferry outward" {
  var memory = Memory.new()
  walk(edit memory, [0, 1, 2, 3, 4, 5, 6])
  memory.learn(false)
  expect turns_of(memory) == [(0, 1), (1, 2), (2, 3), (3, 4)]
  expect not memory.knows_the_way

  walk(edit memory, [0, 1, 2, 3, 4, 5, 6])
  memory.learn(false)
  expect memory.turns.size == 6 and memory.knows_the_way
}

test "circles and dead ends are left out of what's learned" {
  var memory = Memory.new()
  walk(edit memory, [0, 1, 7, 1, 2, 8, 9, 2, 3])
  expect memory.times_along(107) == 2
  memory.learn(false)
  expect turns_of(memory) == [(0, 1), (1, 2), (2, 3)]
  expect memory.reached.size == 7
}

test "an experiment is kept only if it's no longer than the usual route" {
  var memory = Memory.new()
  walk(edit memory, [0, 1, 2, 3])
  memory.learn(false)
  walk(edit memory, [0, 5, 6, 7, 3])
  memory.learn(true)
  expect memory.turns[0].to == 1

  walk(edit memory, [0, 4, 3])
  memory.learn(true)
  expect memory.turns[0].to == 4
}

test "after a surprise, even a longer route is learned" {
  var memory = Memory.new()
  walk(edit memory, [0, 1, 3])
  memory.learn(false)
  memory.expect_change()
  walk(edit memory, [0, 5, 6, 3])
  memory.learn(true)
  expect memory.turns[0].to == 5
}
