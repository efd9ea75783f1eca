import shading { vec2 }
import ../census { Crossings, Share }
import ../pavement { Wear }
import ../town/town { back_lane, drop_workplace, hamlet, high_street }
import ./walker { Gait }

// Of 2,000 people whose morning ended in this way, how many are replaced by newcomers.
fn seats_given_up(has_arrived: Bool, turnover: Percent) -> Int {
  town = Town.new(1)
  var crowd = Crowd.new(town, 2000, 1)
  crowd.land(town, 2000, 1)
  if has_arrived {
    for id in 0..2000 { crowd.roll.arrive(id) }
  }

  crowd.send_walkers_home()
  crowd.board(town, turnover, 2)
  crowd.walkers.count(walker => walker.mornings == 0)
}

test "newcomers get the chosen share of seats, and half of the rest of those who went home" {
  expect seats_given_up(true, 0) == 0
  expect 330 < seats_given_up(true, 20) < 470
  expect seats_given_up(true, 100) == 2000
  expect 920 < seats_given_up(false, 0) < 1080
  expect 1120 < seats_given_up(false, 20) < 1280
}

// ## Scenes in the hamlet

// Someone who doesn't look brisk, and who would take the high street if left to guess.
fn stranger(workplace: Workplace = :bakery, gait: Gait = 160, patience: Int = 1200) -> Walker {
  town = hamlet()
  nature = Nature { workplace, gait, skew: -8, patience }
  Walker.new(nature, town.door_of(workplace), town.streets.gangway())
}

// Whatever turnings they bring into a scene are their own finds.
fn lineage_of(id: Size, walker: Walker, town: Town) -> Lineage {
  var lineage = Lineage.new(id, walker.nature, 1)
  for _, way in walker.memory.turns { lineage.cross(way) }
  lineage.learn(walker.memory.turns.values(), town)
  lineage
}

// These people step ashore together.
fn landed(people: [Walker], town: Town) -> Crowd {
  lineages = List.filled_by(people.size, id => lineage_of(id, people[id], town))
  var crowd = Crowd { ..Crowd.new(town, people.size, 1), walkers: people, lineages }
  crowd.land(town, people.size, 1)
  crowd
}

// Runs until the condition holds, and returns how the lanes were worn meanwhile.
fn run_until(edit crowd: Crowd, town: Town, is_done: fn(Crowd) -> Bool) -> List<Wear> {
  var paving = Pavement.new(town.streets.lanes.size)
  for _ in 0..2000 {
    if is_done(crowd) { return paving.lanes }
    crowd.step(town, edit paving)
  }

  panic("it never happened")
}

fn after_a_morning(people: [Walker], town: Town = hamlet()) -> List<Walker> {
  var crowd = landed(people, town)
  _ = run_until(edit crowd, town, now => now.roll.walking == 0)
  crowd.walkers
}

fn route_of(walker: Walker) -> List<JunctionId> { walker.memory.trail.map(way => way.to) }

// Someone whose first morning was one when the high street was closed.
fn old_hand(workplace: Workplace = :bakery) -> Walker {
  var town = hamlet()
  town.toggle_lane(high_street)
  after_a_morning([stranger(workplace: workplace)], town: town)[0]
}

test "a stranger who is alone takes the high street" {
  expect route_of(after_a_morning([stranger()])[0]) == [1, 2]
}

test "a barrier teaches a detour, which is kept when the barrier has gone" {
  expect route_of(old_hand()) == [1, 7, 2]
  expect route_of(after_a_morning([old_hand()])[0]) == [1, 7, 2]
}

test "someone who is still dithering at a corner when their lane is closed takes another" {
  var town = hamlet()
  var crowd = landed([stranger()], town)
  _ = run_until(edit crowd, town, now => now.walkers[0].way.lane == high_street)
  expect crowd.walkers[0].along == 0 and crowd.walkers[0].pause > 0

  town.toggle_lane(high_street)
  _ = run_until(edit crowd, town, now => now.roll.walking == 0)
  expect route_of(crowd.walkers[0]) == [1, 7, 2]
}

test "a stranger follows a regular into a detour, wherever either of them works" {
  for leaders_work in Workplace.all {
    for followers_work in Workplace.all {
      var crowd =
        landed([old_hand(workplace: leaders_work), stranger(workplace: followers_work)], hamlet())
      _ = run_until(edit crowd, hamlet(), now => now.walkers[1].way.from == 1)
      expect crowd.walkers[1].guide() == 0 and crowd.walkers[1].way.lane == back_lane
    }
  }
}

test "a detour is handed down to a follower, and by them to a third who never met its finder" {
  heir = after_a_morning([old_hand(), stranger()])[1]
  expect heir.memory.turns.get(1)?.lane == back_lane and heir.memory.knows_the_way

  third = after_a_morning([heir, stranger()])[1]
  expect third.memory.turns.get(1)?.lane == back_lane and third.memory.knows_the_way
}

test "the pavement marks a detour for both leader and follower, and the high street as useful" {
  var crowd = landed([old_hand(), stranger()], hamlet())
  wear = run_until(edit crowd, hamlet(), now => now.roll.walking == 0)
  expect wear[..3] == [Wear { gold: 2 }, Wear {}, Wear { rose: 2 }]

  crowd = landed([stranger()], hamlet())
  expect run_until(edit crowd, hamlet(), now => now.roll.walking == 0)[high_street]
    == Wear { gold: 1 }
}

fn give_seat(edit crowd: Crowd, id: Size, walker: Walker, morning: Int) {
  (crowd.walkers[id], crowd.lineages[id]) = (walker, Lineage.new(id, walker.nature, morning))
}

// Each passenger lands at their own tick. Returns the pavement after the last bell.
fn staggered(
  edit crowd: Crowd,
  morning: Int,
  landings: [Int],
  bars_back_lane_at: Int?,
) -> Pavement {
  var town = hamlet()
  var paving = Pavement.new(town.streets.lanes.size)
  for tick in 0..1000 {
    if tick == bars_back_lane_at { town.toggle_lane(back_lane) }
    crowd.land(town, landings.count(landing => landing <= tick), morning)
    crowd.step(town, edit paving)
  }

  crowd.send_walkers_home()
  paving
}

test "a guess, or a run for the ferry, is the source for followers and their heirs after its maker has gone" {
  // A looks brisk, and with this luck guesses the back lane. The lane that is read is the next.
  is_running = each(false, true)
  patience = if is_running { 100 } else { 1200 }
  a = Walker.new(Nature { workplace: :library, gait: 180, skew: 42, patience }, 6, stranger().way)
  var crowd = Crowd.new(hamlet(), 4, 2)
  for id, walker in [a, stranger(), stranger(), stranger()] { give_seat(edit crowd, id, walker, 1) }

  // A is out of sight by the time that C comes to the quay, so C follows B.
  first = staggered(edit crowd, 1, [0, 10, 35, 500], if is_running { 120 } else { none })
  finder = copy crowd.lineages[0].own
  expect crowd.walkers[1].guide() == 0 and crowd.walkers[2].guide() == 1
  expect (crowd.walkers[0].since_barrier is not none) == is_running
  lane = first.census().lanes[3]
  expect lane.total() == 3 and lane.by_workplace[4] == Crossings { neither: 1 }
  expect lane.leaders() == [Share { source: :passenger(finder), rose: 2 }]
  expect finder.morning == 1 and crowd.still_comes(finder)

  // Only C keeps their seat, and D lands just behind them.
  crowd.board(hamlet(), 0, 2)
  for id in [0, 1, 3] { give_seat(edit crowd, id, stranger(), 2) }
  expect not crowd.still_comes(finder)
  second = staggered(edit crowd, 2, [0, 0, 300, 300], none)
  expect crowd.walkers[2].reason == :habit and crowd.walkers[3].guide() == 2
  expect second.census().lanes[3].total() == 2
  expect second.census().lanes[3].leaders() == [Share { source: :passenger(finder), rose: 2 }]
  expect not crowd.still_comes(finder) and crowd.still_comes(crowd.lineages[0].own)
}

test "a regular who has got too far ahead isn't followed" {
  follower = after_a_morning([old_hand(), stranger(gait: 120)])[1]
  expect route_of(follower) == [1, 2]
}

test "of a throng in one lane, only the last four can be made out" {
  var crowd = landed(List.filled(6, old_hand()), hamlet())
  _ = run_until(edit crowd, hamlet(), now => now.walkers[5].way.from == 1)
  expect crowd.passers_on(crowd.walkers[5].way).map(passer => passer.id) == [2, 3, 4, 5]
}

// One stranger, who has just given up partway along the high street.
fn giving_up(town: Town) -> Crowd {
  var crowd = landed([stranger(workplace: :library, patience: 150)], town)
  _ = run_until(edit crowd, town, now => now.walkers[0].has_given_up())
  crowd
}

test "someone who gives up waits where every lane is closed, and runs down whichever is opened" {
  (opened, route): (Size, List<JunctionId>) =
    each((0, [1, 2, 1, 0]), (1, [1, 2, 7, 1, 0]), (2, [1, 2, 3]))
  var town = hamlet()
  var crowd = giving_up(town)
  exits = copy town.streets.junctions[2].exits
  for way in exits { town.toggle_lane(way.lane) }
  _ = run_until(edit crowd, town, now => now.walkers[0].ticks_left == -600)
  expect crowd.roll.statuses == [:walking] and route_of(crowd.walkers[0]) == [1, 2]
  expect crowd.walkers[0].reason == :waiting

  town.toggle_lane(exits[opened].lane)
  _ = run_until(edit crowd, town, now => now.walkers[0].ticks_left == -601)
  expect crowd.walkers[0].way == exits[opened] and crowd.walkers[0].pace() == 290
  expect crowd.walkers[0].reason == :homeward

  _ = run_until(edit crowd, town, now => route_of(now.walkers[0]) == route)
  expect crowd.roll.statuses == [if route.last() == 0 { :gone_home } else { :walking }]
  expect crowd.walkers[0].memory.turns.is_empty()
}

test "someone whose way back is barred tries a blind alley, goes round, and learns nothing" {
  var town = hamlet(has_blind_alley: true)
  var crowd = giving_up(town)
  town.toggle_lane(high_street)
  _ = run_until(edit crowd, town, now => now.walkers[0].reason == :homeward)
  wear = run_until(edit crowd, town, now => now.roll.walking == 0)
  expect crowd.roll.statuses == [:gone_home] and route_of(crowd.walkers[0]) == [1, 2, 8, 2, 7, 1, 0]
  expect wear.all(lane => lane.gold + lane.rose == 0) and wear[back_lane].neither == 1

  // The next morning they remember no turning, and retrace their steps again.
  expect crowd.walkers[0].memory.turns.is_empty()
  again = after_a_morning(crowd.walkers, town: hamlet(has_blind_alley: true))[0]
  expect again.since_barrier is none and route_of(again) == [1, 2, 1, 0]
}

test "someone who is on their way round keeps on, though the barrier is lifted" {
  var town = hamlet(has_blind_alley: true)
  var crowd = giving_up(town)
  town.toggle_lane(high_street)
  _ = run_until(edit crowd, town, now => now.walkers[0].way.lane == 3)
  town.toggle_lane(high_street)
  _ = run_until(edit crowd, town, now => now.roll.walking == 0)
  expect route_of(crowd.walkers[0]) == [1, 2, 8, 2, 7, 1, 0]
}

test "someone whose way back is closed before their first step on it goes round too" {
  var town = hamlet()
  var crowd = giving_up(town)
  _ = run_until(edit crowd, town, now => now.walkers[0].reason == :homeward)
  town.toggle_lane(high_street)
  _ = run_until(edit crowd, town, now => now.roll.walking == 0)
  expect route_of(crowd.walkers[0]) == [1, 2, 7, 1, 0]
}

test "a bearing is out by its owner's skew, until the workplace is in sight" {
  expect bearing_of(stranger(), 1, hamlet()) == 352
  expect bearing_of(stranger(), 4, hamlet()) == 172
  expect bearing_of(stranger(), 3, hamlet()) == 180
}

test "a bearing still points at the old door after a move" {
  var town = Town.new(1), rng = random.new(1)
  walker = newcomer(town, edit rng)
  before = bearing_of(walker, 1, town)
  drop_workplace(edit town, walker.nature.workplace, vec2(400, 850))
  expect town.door_of(walker.nature.workplace) != walker.expected_door
  expect bearing_of(walker, 1, town) == before
}
