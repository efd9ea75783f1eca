import shading { vec2 }
import ../town/town { drop_sign, drop_workplace }
import ../world { run_mornings, run_to }

fn lines(entries: [Entry]) -> List<Text> {
  entries.map(entry => "{entry.title} | {entry.detail} | {entry.rose}")
}

fn rows(report: LaneReport) -> List<(Text, Int, Int, Int)> {
  report.rows.map(row => (row.workplace, row.gold, row.rose, row.neither))
}

test "after ten mornings, an alley and the busiest bridge tell whom their rose came from" {
  set_time_limit(2m)
  var world = World.new(1)
  run_mornings(edit world, 10)
  expect world.town.streets.lanes[95].distance_to(vec2(1044, 767)) < 0
  alley = LaneReport.of(95, world)
  expect (alley.title, alley.period) == ("Alley in the south", "morning 10")
  expect (alley.crossings, alley.rose, alley.other_rose) == (367, 293, 2)
  expect rows(alley) == [
    ("Bakery", 0, 0, 0),
    ("Observatory", 0, 3, 2),
    ("Glasshouse", 0, 56, 0),
    ("Foundry", 67, 0, 2),
    ("Library", 0, 234, 3),
  ]
  expect lines(alley.leaders) == [
    "Soren Pike on morning 3 | Of the Library | 234",
    "Dov Novak on morning 3 | Of the Glasshouse | 53",
    "Jory Marsh on morning 5 | Of the Foundry | 4",
  ]

  bridge = LaneReport.of(6, world)
  expect (bridge.rows.sum(row => row.gold), bridge.rows.sum(row => row.neither)) == (991, 11)
  expect lines(bridge.leaders) == ["Dov Novak on morning 2 | Of the Foundry, no longer comes | 28"]
  expect (bridge.rose, bridge.other_rose) == (28, 0)
  expect bridge.leaders[0].to_meet is none and alley.leaders[1].to_meet is not none

  run_to(edit world, 1200)
  expect LaneReport.of(95, world) == alley
}

test "a passenger can be met until their seat changes hands, from the ferry to the night" (
  seed: u8,
) {
  set_time_limit(120s)
  var world = World.new(seed, passengers: 20), everyone = List<Passenger>()
  world.turnover = 40
  for _ in 0..3 {
    run_mornings(edit world, 1)
    everyone.extend(world.crowd.lineages.map(lineage => lineage.own))
    for tick in [2101, 0, 460] {
      run_to(edit world, tick)
      for who in everyone {
        has_seat = world.crowd.walkers[who.seat].nature == who.nature
        expect (Entry.of(:passenger(who), 0, world).to_meet == who) == has_seat
      }
    }
  }
}

test "signs, closings and moves are told in plain words, with a morning if they have one" {
  var world = World.new(1, passengers: 5)
  world.town.toggle_lane(95)
  world.town.turn_sign(0)
  run_to(edit world, 0)
  drop_sign(edit world.town, 9, vec2(1400, 200))
  drop_workplace(edit world.town, :bakery, vec2(850, 420))
  all = [Source.first_sign(0, 1)] + world.town.changes.latest.map(change => Source.change(change))
  expect lines(all.map(source => Entry.of(source, 7, world))) == [
    "Sign to the Bakery | In the west, as the town put it up | 7",
    "Alley closed on morning 1 | In the south | 7",
    "Sign to the Bakery turned on morning 1 | In the west | 7",
    "Sign to the Library placed on morning 2 | In the north-east | 7",
    "Bakery moved on morning 2 |  | 7",
  ]
}

test "a trace lights just the lanes where its source had rose, more strongly where it had more" {
  var world = World.new(1, passengers: 600)
  run_mornings(edit world, 2)
  census = world.pavement.census()
  source = census.town.leaders()[0].source
  var overlay = Overlay {}, lit = List<(Int, F32, F32)>()
  show_trace(source, world, edit overlay)
  for id, lane in world.town.streets.lanes {
    rose = census.lanes[id].rose_from(source)
    stroke = overlay.strokes.first_where(it => it.from == lane.joint(3))
    expect (stroke is none) == (rose == 0)
    if stroke is some(it) { lit.push((rose, it.weight, it.color.r)) }
  }

  expect Set.of(lit.map(it => it.0)).size > 1 and overlay.dims_the_town
  expect lit.all(a => lit.all(b => a.0 <= b.0 or (a.1 > b.1 and a.2 > b.2)))
  expect Trace.of(source, world).entry.rose == lit.sum(it => it.0)
}

test "Changes has the opening and then the closing, and nobody crossed the bridge in between" {
  set_time_limit(2m)
  var world = World.new(1)
  run_mornings(edit world, 4)
  expect ChangeReport.of(world).entries.is_empty()

  // Both the night before and the ferry's approach are before anyone lands.
  before_landing = each(2200, 100)
  run_to(edit world, before_landing)
  world.town.toggle_lane(6)
  expect lines(ChangeReport.of(world).entries) == ["Bridge closed on morning 5 | In the center | 0"]
  run_mornings(edit world, 1)
  expect LaneReport.of(6, world).crossings == 0

  run_mornings(edit world, 2)
  run_to(edit world, before_landing)
  world.town.toggle_lane(6)
  run_mornings(edit world, 1)
  report = ChangeReport.of(world)
  expect report.period == "morning 8"
  expect lines(report.entries) == [
    "Bridge opened on morning 8 | In the center | 0",
    "Bridge closed on morning 5 | In the center | 2268",
  ]
}

test "two closings of one lane are separate sources, and the opening between them is none" {
  set_time_limit(2m)
  var world = World.new(1)
  run_mornings(edit world, 3)
  world.town.toggle_lane(6)
  run_mornings(edit world, 1)
  for _ in 0..2 { world.town.toggle_lane(6) }
  run_mornings(edit world, 1)
  entries = ChangeReport.of(world).entries
  expect entries.map(entry => entry.can_be_traced()) == [true, false, true]
  expect entries.map(entry => entry.rose > 0) == [true, false, true]
  expect entries[0].source != entries[2].source
}

test "a passenger can still be met after a morning on which the bell kept them aboard" {
  var world = World.new(1, passengers: 100)
  run_mornings(edit world, 1)
  everyone = world.crowd.lineages.map(lineage => lineage.own)
  run_to(edit world, 100)
  world.ring_bell()
  run_mornings(edit world, 1)
  kept = everyone.filter(who => world.crowd.walkers[who.seat].nature == who.nature)
  expect 0 < kept.size < 100
  expect everyone.filter_map(who => Entry.of(:passenger(who), 0, world).to_meet) == kept
}

test "a lane's card moves on to a morning as soon as it's cut short" {
  var world = World.new(1)
  run_to(edit world, 900)
  before = LaneReport.of(95, world)
  world.ring_bell()
  expect (before.period, before.crossings) == ("morning 1 so far", 55)
  expect LaneReport.of(95, world) == LaneReport { ..before, period: "morning 1" }
}
