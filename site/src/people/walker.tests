const pier = Way { lane: 0, from: 0, to: 1, length: 1000, heading: 0 }
const lane = Way { lane: 1, from: 1, to: 2, length: 1000, heading: 0 }
const quay = Corner { junction: 1, exits: [pier.reversed(), lane], bearing: 0, ferry: 180 }

fn ashore(patience: Int = 999) -> Walker {
  var walker = Walker.new(Nature { workplace: :bakery, gait: 125, skew: 0, patience }, 2, pier)
  walker.step_ashore(pier)
  walker
}

// Returns how many ticks it took.
fn walk_to_junction(edit walker: Walker) -> Int {
  var ticks = 1
  while not walker.stride() { ticks += 1 }
  ticks
}

test "a junction isn't known until the last step to it" {
  var walker = ashore()
  for _ in 0..7 { _ = walker.stride() }
  expect not walker.memory.reached.has(1)
  expect walker.stride() and walker.memory.reached.has(1)
  expect not walker.stride() and walker.memory.trail == [pier]
}

test "a stranger dithers and dawdles, and the next morning looks brisk" {
  var walker = ashore(), rng = random.new(1)
  _ = walk_to_junction(edit walker)
  walker.turn(quay, edit rng)
  expect walker.way == lane and walker.as_seen(0).pace == 0
  expect walk_to_junction(edit walker) >= 18
  walker.arrive()

  walker.step_ashore(pier)
  _ = walk_to_junction(edit walker)
  walker.turn(quay, edit rng)
  expect walker.reason == :habit and walker.as_seen(0).pace >= guides.brisk
  expect walk_to_junction(edit walker) == 5
}

test "a follower keeps to their guide's pace, as far as their legs allow" {
  for (guides_pace, own_pace) in [(175, 175), (250, 190)] {
    var walker = ashore(), rng = random.new(1)
    _ = walk_to_junction(edit walker)
    walker.turn(
      Corner { ..quay, passers: [Passer { id: 9, way: lane, pace: guides_pace }] },
      edit rng,
    )
    expect walker.guide() == 9 and walker.pace() == own_pace
  }
}

test "someone who runs out of patience turns back, even if another lane points at the ferry" {
  var walker = ashore(patience: 5), rng = random.new(1)
  _ = walk_to_junction(edit walker)
  walker.turn(Corner { ..quay, ferry: lane.heading }, edit rng)
  expect walker.reason == :homeward and walker.way == pier.reversed()
}

// They've given up, and found the way back closed at the quay. They're at the end of the only lane
// that was open.
fn turned_away() -> Walker {
  var walker = ashore(patience: 5), rng = random.new(1)
  _ = walk_to_junction(edit walker)
  walker.turn(Corner { ..quay, exits: [lane] }, edit rng)
  expect walker.reason == :homeward and walker.way == lane
  _ = walk_to_junction(edit walker)
  walker
}

test "someone who was fenced in while dithering, and has given up since, runs off at once" {
  var walker = ashore(patience: 20), rng = random.new(1)
  _ = walk_to_junction(edit walker)
  walker.turn(quay, edit rng)
  expect walker.pause > 0
  walker.step_back()
  while not walker.has_given_up() {
    _ = walker.stride()
    walker.turn(Corner { ..quay, exits: [] }, edit rng)
  }

  walker.turn(Corner { ..quay, exits: [lane] }, edit rng)
  expect walker.way == lane and walker.pace() == 255
}

const onward = Way { lane: 2, from: 2, to: 3, length: 1000, heading: 90 }
const fork = Corner { junction: 2, exits: [lane.reversed(), onward], bearing: 0, ferry: 180 }

test "someone who seeks the ferry heeds no sign or guide" {
  var walker = turned_away(), rng = random.new(1)
  east = Way { lane: 3, from: 2, to: 4, length: 1000, heading: 0 }
  passer = Passer { id: 9, way: east, pace: 200 }
  exits = [east] + fork.exits
  walker.turn(Corner { ..fork, exits, sign: east, passers: [passer], guide: passer }, edit rng)
  expect walker.reason == :homeward and walker.way == onward
}

test "someone who takes fresh heart and gives up again retraces their steps at first" {
  var walker = turned_away(), rng = random.new(1)
  walker.read_notice(7)
  while not walker.has_given_up() { _ = walker.stride() }
  walker.turn(fork, edit rng)
  expect walker.reason == :homeward and walker.way == lane.reversed()
}

test "doubt builds up from one junction to the next, and a good turn clears it" {
  var walker = ashore(), rng = random.new(1), doubts = List<Doubt?>()
  for index, heading in [0, 85, 90, 30, 100, 100] {
    _ = walk_to_junction(edit walker)
    way = Way { lane: index + 1, from: index + 1, to: index + 2, length: 1000, heading }
    passer = Passer { id: 9, way, pace: 200 }
    guide = if walker.guide() == 9 { some(passer) } else { none }
    walker.turn(
      Corner { junction: way.from, exits: [way], bearing: 0, ferry: 180, passers: [passer], guide },
      edit rng,
    )
    doubts.push(if walker.reason is :guide(following) { following.doubt } else { none })
  }

  expect doubts == [some(0), some(20), some(45), some(0), some(35), none]
}

fn way_between(from: JunctionId, to: JunctionId) -> Way {
  Way { lane: from * 10 + to, from, to, length: 1000, heading: 0 }
}

// Walks to the next junction, where only one lane is open, and takes it.
fn go_on_to(edit walker: Walker, to: JunctionId) {
  var rng = random.new(1)
  _ = walk_to_junction(edit walker)
  here = walker.way.to
  walker.turn(
    Corner { junction: here, exits: [way_between(here, to)], bearing: 0, ferry: 180 },
    edit rng,
  )
}

test "a longer experiment is dropped, even if it passes a barrier on a route that was given up" {
  // They first got to work by way of junction 3, and have since learned to go straight there.
  var walker = ashore()
  routes: List<List<JunctionId>> = [[3, 2], [2]]
  for route in routes {
    for to in route { go_on_to(edit walker, to) }
    _ = walk_to_junction(edit walker)
    walker.arrive()
    walker.step_ashore(pier)
  }

  // A sign tempts them to junction 3, where the lane that they remember is closed.
  (usual, tempting) = (way_between(1, 2), way_between(1, 3))
  _ = walk_to_junction(edit walker)
  var rng = random.new(1)
  before = copy walker
  while walker.reason != :experiment {
    walker = copy before
    walker.turn(Corner { ..quay, exits: [usual, tempting], sign: tempting }, edit rng)
  }

  for to in [4, 2] { go_on_to(edit walker, to) }
  _ = walk_to_junction(edit walker)
  walker.arrive()
  expect walker.memory.turns.get(1) == usual and walker.memory.knows_the_way
}
