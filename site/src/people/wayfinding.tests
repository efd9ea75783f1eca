// Three lanes leave junction 1, and work is thought to lie to the east.
const east = Way { lane: 1, from: 1, to: 2, length: 100, heading: 0 }
const south_east = Way { lane: 2, from: 1, to: 3, length: 100, heading: 60 }
const north = Way { lane: 3, from: 1, to: 4, length: 100, heading: 265 }
const fork = Corner { junction: 1, exits: [north, south_east, east], bearing: 350, ferry: 180 }

fn choice_at(corner: Corner, memory: Memory = Memory.new(), doubt: Doubt = 0) -> Choice? {
  var rng = random.new(1)
  choose(corner, memory, doubt, edit rng)
}

fn used_to(way: Way) -> Memory {
  var memory = Memory.new()
  memory.walked(way)
  memory.learn(false)
  memory.start_morning()
  memory
}

test "memory comes before a sign, a sign before a guide, and a guide before a guess" {
  open = Corner { ..fork, bearing: 10 }
  busy = Corner { ..open, passers: [Passer { id: 7, way: south_east, pace: 200 }] }
  signed = Corner { ..busy, sign: east }
  expect choice_at(signed, memory: used_to(north)) == Choice { way: north, reason: :habit }
  expect choice_at(signed) == Choice { way: east, reason: :sign }
  expect choice_at(busy) == follow(busy.passers[0], 0)
  expect choice_at(fork) == Choice { way: east, reason: :guess }
}

test "a follower stays with their guide through an odd turn, and then changes to another" {
  (guide, other) = (Passer { id: 7, way: north, pace: 200 }, Passer { id: 8, way: east, pace: 250 })
  corner = Corner { ..fork, guide, passers: [guide, other] }
  expect choice_at(corner) == follow(guide, 20)
  expect choice_at(corner, doubt: 40) == follow(other, 0)
}

test "neither a habit, a sign nor a guide leads into a closed lane" {
  passer = Passer { id: 7, way: east, pace: 200 }
  corner = Corner { ..fork, exits: [north], sign: east, guide: passer, passers: [passer] }
  expect choice_at(corner, memory: used_to(east)) == Choice { way: north, reason: :guess }
}

test "a sign that has already led nowhere is ignored" {
  var memory = Memory.new()
  memory.walked(east)
  memory.walked(east.reversed())
  expect memory.way_back() is none
  expect choice_at(Corner { ..fork, sign: east }, memory: memory)?.way != east
}

test "a sign tempts a regular off their route far more often than idle curiosity does" {
  var rng = random.new(1), idle = 0, tempted = 0
  memory = used_to(north)
  for _ in 0..1000 {
    if experiment(fork, memory, edit rng)?.way == east { idle += 1 }
    if experiment(Corner { ..fork, sign: south_east }, memory, edit rng)?.way == south_east {
      tempted += 1
    }
  }

  expect 10 < idle < 60 and 340 < tempted < 460
}

test "the way to the ferry is the least used lane, then the best aimed, and then the first" {
  expect seek_ferry(fork.exits, 180, []) == north
  expect seek_ferry(fork.exits, 180, [north.lane]) == south_east
  expect seek_ferry(fork.exits, 180, [3, 3, 2, 2, 1]) == east
  expect seek_ferry(fork.exits, 30, []) == south_east
  expect seek_ferry(fork.exits.reversed(), 30, []) == east
  expect seek_ferry([], 180, []) is none
}
