import ./session { Session, carry, click_at, fresh }

test "zooming keeps the place under the pointer, and a drag along a lane then pans" {
  var session = fresh()
  middle = session.world.town.streets.lanes[6].point_at(0.5)
  session.receive(:look(Motion { x: F64(middle.x), y: F64(middle.y), scale: 4.0 }))
  expect (session.camera.to_map(middle) - middle).length() < 0.1
  carry(edit session, middle, middle + vec2(80, 0))
  session.receive(:lift(false))
  expect (session.camera.to_map(middle) - (middle - vec2(20, 0))).length() < 0.1
  expect not session.world.town.closed.has(true)
}

test "in a tall window the town slides up from under a lane's card, and in a wide one it stays" {
  window = each(vec2(390, 844), vec2(844, 390))
  var session = Session.new(1, window)
  lanes = copy session.world.town.streets.lanes
  session.receive(:take_up(:reader))
  session.receive(:look(Motion { x: 0.0, y: 0.0, scale: 0.1 }))
  before = session.camera.view()
  click_at(edit session, session.camera.to_window(lanes[95].point_at(0.5)))
  for _ in 0..3 { session.advance(0.1, 0) }
  expect session.card.topic() == :lane(95)
  if window.x < window.y {
    expect lanes.all(lane => 110 < session.camera.to_window(lane.start).y < 400)
  } else {
    expect session.camera.view() == before
  }

  session.receive(:look_away)
  for _ in 0..3 { session.advance(0.1, 0) }
  expect session.camera.view() == before
}
