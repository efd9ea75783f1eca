import shading { vec2 }
import ../town/geography
import ./session {
  Session, arrow, carry, click_at, fresh, place_cross, watch, with_cross_at, zoom_by, zoomed, zooms,
}

test "a passenger can be met, and the camera then keeps them in the middle" {
  var session = fresh()
  session.receive(:take_up(:spyglass))
  click_at(edit session, copy session.figures[1500].at)
  expect session.card.watched() == 1500 and not session.world.town.closed.has(true)

  session.receive(:look(Motion { x: 800.0, y: 500.0, scale: 6.0 }))
  for _ in 0..40 { session.advance(0.1, 1) }
  expect (session.camera.to_map(vec2(850, 530)) - session.figures[1500].at).length() < 30
  session.receive(:look_away)
  expect session.card.watched() is none
}

test "an arrow key moves the camera off a watched passenger, and it stays there" {
  var session = fresh()
  session.receive(:take_up(:spyglass))
  click_at(edit session, copy session.figures[1500].at)
  session.receive(:look(Motion { x: 800.0, y: 500.0, scale: 6.0 }))
  session.receive(:look(Motion { x: 850.0, y: 530.0, dx: -170.0 }))
  view = session.camera.view()
  for _ in 0..20 { session.advance(0.1, 0) }
  expect session.camera.view() == view and session.card.watched() == 1500
}

test "moving the cross leaves a watched passenger" {
  var session = with_cross_at(fresh().figures[1500].at)
  session.receive(:take_up(:spyglass))
  session.receive(:click_at_cross)
  zoom_by(edit session, 6.0)
  arrow(edit session, 1.0, 0.0)
  view = session.camera.view()
  for _ in 0..20 { session.advance(0.1, 1) }
  expect session.camera.view() == view and session.card.watched() is not none
}

test "following a passenger doesn't take the map from under what's in hand, and goes on afterward" {
  var session = fresh()
  session.receive(:meet(session.world.crowd.lineages[1500].own))
  zoom_by(edit session, 4.0)
  at = session.camera.to_window(session.world.town.plot_of(:bakery))
  by_keys = each(false, true)
  if by_keys {
    place_cross(edit session, at)
    session.receive(:grab)
  } else {
    carry(edit session, at, at)
  }

  for _ in 0..20 { session.advance(0.1, 1) }
  session.receive(if by_keys { :grab } else { :lift(false) })
  expect session.world.town.changes.count == 0

  for _ in 0..20 { session.advance(0.1, 0) }
  expect (session.camera.to_map(vec2(850, 530)) - session.figures[1500].at).length() < 5
}

// A phone held sideways, with its panels down the left and along the bottom.
const sideways_panels: List<Cover> = [
  Cover { low: vec2(8, 8), high: vec2(264, 78) },
  Cover { low: vec2(8, 148), high: vec2(264, 307) },
  Cover { low: vec2(8, 315), high: vec2(659, 367) },
]

fn sideways(seat: Size, scale: F64) -> Session {
  var session = zoomed(1, vec2(667, 375), scale)
  watch(edit session, seat)
  session
}

test "at any speed and zoom, a followed passenger is clear on every frame, once the camera is there" {
  set_time_limit(120s)
  seat = each(Size(5), 1520, 1700)  // They're far inland, on the pier and aboard.
  var session = sideways(seat, each(zooms)), frames = 0
  speed: F32 = each(0, 1, 10)
  for frame in 0..120 {
    morning = session.world.morning
    if frame == 30 { session.receive(:ring_bell) }
    if frame % 9 == 8 {
      session.receive(:look(Motion { x: 600.0, y: 20.0, scale: 1.5 }))
    }

    session.advance(0.1, speed, panels: sideways_panels)
    frames = if session.world.morning == morning { frames + 1 } else { 0 }
    if frames <= 4 { continue }
    at = session.camera.to_window(session.figures[seat].at)
    expect 30 < at.x < 637 and 30 < at.y < 285
    expect at.x > 294 or 108 < at.y < 118
  }
}

test "a map that has slid past its edge stays when it's left, can be dragged back, and goes back by itself" {
  var session = sideways(1420, 0.01)
  panels = [Cover { low: vec2(8, 8), high: vec2(264, 367) }]
  within_edges = session.camera.view()
  for _ in 0..20 { session.advance(0.1, 0, panels: panels) }
  slid = session.camera.to_window(geography.berth)
  expect slid.x > 250

  // It can't be dragged any farther out, but trying to stops the following.
  carry(edit session, vec2(300, 50), vec2(340, 50))
  session.receive(:lift(false))
  for _ in 0..20 { session.advance(0.1, 1, panels: panels) }
  expect (session.camera.to_window(geography.berth) - slid).length() < 0.1

  carry(edit session, vec2(280, 20), vec2(230, 20))
  session.receive(:lift(false))
  expect (session.camera.to_window(geography.berth) - slid + vec2(50, 0)).length() < 0.1
  session.receive(:look_away)
  for _ in 0..20 { session.advance(0.1, 0, panels: panels) }
  expect session.camera.view() == within_edges
}
