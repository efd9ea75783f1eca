// Tests of the cross in a session with no page. by_keys.tests has the page's.
import random
import ../scene/markers { Arrow }
import ../town/town { Workplace }
import ./reach { Reach, Target, Tool }
import ./session {
  Input, Session, arrow, carry, click_at, cross_of, fresh, have_the_same_town, on_the_cross,
  overlay_of, steer_cross_to, with_cross_at, zoom_by,
}

test "the cross starts in the middle, and the map only follows it near an edge" {
  var session = fresh()
  session.receive(:toggle_cross)
  expect session.hand.cross?.at == vec2(850, 530)
  zoom_by(edit session, 2.0)
  view = session.camera.view()
  for _ in 0..50 { arrow(edit session, 1.0, 0.0) }
  expect (cross_of(session) - vec2(1350, 530)).length() < 0.1 and session.camera.view() == view

  for _ in 0..40 { arrow(edit session, 1.0, 0.0) }
  expect 1349 < cross_of(session).x < 1361
  expect (session.camera.to_map(cross_of(session)) - vec2(1300, 530)).length() < 0.1

  // Where the map ends, the cross goes on to the window's edge, and stays in a smaller window.
  for _ in 0..200 { arrow(edit session, 1.0, 0.0) }
  expect cross_of(session).x == 1700
  session.resize(vec2(400, 300))
  expect cross_of(session) == vec2(400, 300)
}

test "a zoom key keeps the same place under the cross" {
  var session = with_cross_at(vec2(500, 200))
  zoom_by(edit session, 4.0)
  expect (session.camera.to_map(cross_of(session)) - vec2(500, 200)).length() < 0.1
  expect session.camera.units_per_pixel() < 0.3
}

test "in any window, the cross can reach every lane, sign, workplace and plot" {
  set_time_limit(120s)
  window = each(vec2(1360, 848), vec2(390, 844), vec2(844, 390))
  var session = Session.new(each(1, 2), window)
  town = copy session.world.town
  session.receive(:toggle_cross)
  zoom_by(edit session, 4.0)
  for id, lane in town.streets.lanes {
    steer_cross_to(edit session, lane.point_at(0.5))
    expect session.reach().to_click == if lane.kind == :pier { none } else { some(Target.lane(id)) }
  }

  for index, sign in town.signs {
    steer_cross_to(edit session, Arrow.of(sign, town.streets).at)
    expect session.reach().to_click == :fixture(:sign(index))
  }

  for workplace in Workplace.all {
    steer_cross_to(edit session, town.plot_of(workplace))
    expect session.reach().to_click == :fixture(:workplace(workplace))
  }

  zoom_by(edit session, 12.0)
  for id, junction in town.streets.junctions {
    plot = junction.plot else continue
    steer_cross_to(edit session, plot)
    is_free = town.free_plot_near(plot, :library) == id
    expect (town.free_plot_near(session.camera.to_map(cross_of(session)), :library) == id)
      == is_free
  }
}

test "the keys do what the pointer does at the same place" {
  set_time_limit(120s)
  var by_keys = fresh(), by_pointer = fresh(), rng = random.new(each(1, 2, 3))
  var has_met = false
  by_keys.receive(:toggle_cross)
  for round in 0..90 {
    town = copy by_keys.world.town
    tool = Tool.all[rng.below(3)]
    by_keys.receive(:take_up(tool))
    by_pointer.receive(:take_up(tool))
    steer_cross_to(edit by_keys, match round % 4 {
      0 => town.streets.lanes[rng.below(town.streets.lanes.size)].point_at(0.5)
      1 => Arrow.of(town.signs[rng.below(10)], town.streets).at
      2 => town.plot_of(Workplace.all[rng.below(5)])
      else => by_keys.figures[rng.below(1500)].at
    })

    from = cross_of(by_keys)
    by_pointer.receive(:point(from))
    expect by_keys.reach() == by_pointer.reach() and overlay_of(by_keys) == overlay_of(by_pointer)
    if rng.chance(0.5) {
      by_keys.receive(:click_at_cross)
      click_at(edit by_pointer, from)
    } else {
      by_keys.receive(:grab)
      is_carrying = on_the_cross(by_keys) is not none
      expect is_carrying == (by_pointer.reach().to_carry is not none)
      if not is_carrying { continue }
      steer_cross_to(edit by_keys, vec2(F32(rng.below(1700)), F32(rng.below(1060))))
      carry(edit by_pointer, from, cross_of(by_keys))
      expect overlay_of(by_keys) == overlay_of(by_pointer)
      by_keys.receive(:grab)
      by_pointer.receive(:lift(false))
    }

    expect have_the_same_town(by_keys, by_pointer)
      and by_keys.card.watched() == by_pointer.card.watched()
    expect by_keys.card.topic() == by_pointer.card.topic()
    has_met = has_met or by_keys.card.watched() is not none
  }

  expect has_met and by_keys.world.town.closed.has(true)
}

test "what the cross carries is put back by Escape, and by hiding the cross in any way" {
  interruption = each(Input.put_back, Input.toggle_cross, Input.hide_cross, Input.point(vec2(9, 9)))
  var session = with_cross_at(fresh().world.town.plot_of(:bakery))
  session.receive(:grab)
  expect on_the_cross(session) == :workplace(:bakery)
  steer_cross_to(edit session, vec2(100, 100))
  session.receive(interruption)
  expect (session.hand.cross is not none) == (interruption == :put_back)

  if session.hand.cross is none { session.receive(:toggle_cross) }
  steer_cross_to(edit session, vec2(100, 100))
  session.receive(:grab)
  expect have_the_same_town(session, fresh()) and session.reach() == Reach {}
}

test "with no cross, its keys do nothing to what the pointer is on" {
  var session = fresh()
  session.receive(:point(Arrow.of(session.world.town.signs[3], session.world.town.streets).at))
  for input in [Input.click_at_cross, :grab, :point(vec2(800, 300)), :grab] {
    session.receive(input)
  }

  expect have_the_same_town(session, fresh()) and session.hand.cross is none
}

test "a sign that the cross is carrying can't be clicked, or dropped by the pointer" {
  town = fresh().world.town
  var session = fresh()
  carry(edit session, town.plot_of(:library), vec2(800, 300))
  session.receive(:toggle_cross)
  steer_cross_to(edit session, Arrow.of(town.signs[3], town.streets).at)
  session.receive(:grab)
  steer_cross_to(edit session, town.streets.lanes[6].point_at(0.5))
  for input in [Input.click_at_cross, :lift(false), :leave] { session.receive(input) }
  expect have_the_same_town(session, fresh()) and on_the_cross(session) == :sign(3)
}
