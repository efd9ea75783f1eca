import ./session { carry, fresh }

test "zooming keeps the place under the pointer, and a drag along a lane then pans" {
  var session = fresh()
  middle = session.world.town.streets.lanes[6].point_at(0.5)
  session.receive(:look(Motion { x: F64(middle.x), y: F64(middle.y), scale: 4.0 }))
  expect (session.camera.to_map(middle) - middle).length() < 0.1
  carry(edit session, middle, middle + vec2(80, 0))
  session.receive(:lift(false))
  expect (session.camera.to_map(middle) - (middle - vec2(20, 0))).length() < 0.1
  expect not session.world.town.closed.has(true)
}
