const pier = Way { lane: 0, from: 0, to: 1, length: 1000, heading: 0 }
const lane = Way { lane: 1, from: 1, to: 2, length: 1000, heading: 0 }
const quay = Corner { junction: 1, exits: [pier.reversed(), lane], bearing: 0 }

fn ashore(patience: Int = 999) -> Walker {
  var walker = Walker.new(Nature { workplace: :bakery, gait: 125, skew: 0, patience }, 2, pier)
  walker.step_ashore(pier)
  walker
}

// Returns how many ticks it took.
fn walk_to_junction(edit walker: Walker) -> Int {
  var ticks = 1
  while not walker.stride() { ticks += 1 }
  ticks
}

test "a junction isn't known until the last step to it" {
  var walker = ashore()
  for _ in 0..7 { _ = walker.stride() }
  expect not walker.memory.reached.has(1)
  expect walker.stride() and walker.memory.reached.has(1)
  expect not walker.stride() and walker.memory.trail == [pier]
}

test "a stranger dithers and dawdles, and the next morning looks brisk" {
  var walker = ashore(), rng = random.new(1)
  _ = walk_to_junction(edit walker)
  walker.turn(quay, edit rng)
  expect walker.way == lane and walker.as_seen(0).pace == 0
  expect walk_to_junction(edit walker) >= 18
  walker.arrive()

  walker.step_ashore(pier)
  _ = walk_to_junction(edit walker)
  walker.turn(quay, edit rng)
  expect walker.reason == :habit and walker.as_seen(0).pace >= guides.brisk
  expect walk_to_junction(edit walker) == 5
}

test "a follower keeps to their guide's pace, as far as their legs allow" {
  for (guides_pace, own_pace) in [(175, 175), (250, 190)] {
    var walker = ashore(), rng = random.new(1)
    _ = walk_to_junction(edit walker)
    walker.turn(
      Corner { ..quay, passers: [Passer { id: 9, way: lane, pace: guides_pace }] },
      edit rng,
    )
    expect walker.guide() == 9 and walker.pace() == own_pace
  }
}

test "someone who runs out of patience turns back, or waits if the way back is closed" {
  var walker = ashore(patience: 5), rng = random.new(1)
  _ = walk_to_junction(edit walker)
  walker.turn(Corner { ..quay, exits: [lane] }, edit rng)
  expect walker.is_at_junction()
  walker.turn(quay, edit rng)
  expect walker.reason == :homeward and walker.way == pier.reversed()
}

test "doubt builds up from one junction to the next, and a good turn clears it" {
  var walker = ashore(), rng = random.new(1), doubts = List<Doubt?>()
  for index, heading in [0, 85, 90, 30, 100, 100] {
    _ = walk_to_junction(edit walker)
    way = Way { lane: index + 1, from: index + 1, to: index + 2, length: 1000, heading }
    passer = Passer { id: 9, way, pace: 200 }
    guide = if walker.guide() == 9 { some(passer) } else { none }
    walker.turn(
      Corner { junction: way.from, exits: [way], bearing: 0, passers: [passer], guide },
      edit rng,
    )
    doubts.push(if walker.reason is :guide(following) { following.doubt } else { none })
  }

  expect doubts == [some(0), some(20), some(45), some(0), some(35), none]
}
