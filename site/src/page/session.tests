import shading { vec2 }
import ../scene/markers { Arrow }

// In a window of this size, the window's pixels are the map's units.
fn fresh() -> Session { Session.new(1, vec2(1700, 1060)) }

fn click(edit session: Session, at: Vec2) {
  for input in [Input.point(at), :press, :lift(true)] { session.receive(input) }
}

fn carry(edit session: Session, from: Vec2, to: Vec2, fingers: Size = 1) {
  motion = Motion {
    x: F64(to.x),
    y: F64(to.y),
    dx: F64(to.x - from.x),
    dy: F64(to.y - from.y),
    pointer_count: fingers,
  }

  for input in [Input.point(from), :press, :point(to), :drag(motion)] { session.receive(input) }
}

test "a click closes the lane under it, and a second opens it" {
  var session = fresh()
  middle = session.world.town.streets.lanes[6].point_at(0.5)
  click(edit session, middle)
  expect session.world.town.closed.count(closed => closed) == 1 and session.world.town.closed[6]
  click(edit session, middle)
  click(edit session, vec2(100, 100))
  expect not session.world.town.closed.has(true)
}

test "a click turns a sign, and a drag moves it to the nearest junction" {
  var session = fresh()
  town = copy session.world.town
  click(edit session, Arrow.of(town.signs[3], town.streets).at)
  turned = copy session.world.town.signs[3]
  expect turned.way != town.signs[3].way and turned.way.from == town.signs[3].way.from

  carry(edit session, Arrow.of(turned, town.streets).at, town.streets.junctions[5].at + vec2(9, 9))
  expect session.world.town.signs[3] == turned
  session.receive(:lift(false))
  expect session.world.town.signs[3].way.from == 5 and session.world.town.closed == town.closed
}

test "a workplace stays where it was if its drag is canceled, or becomes a pinch" {
  var session = fresh()
  plot = session.world.town.plot_of(:library)
  carry(edit session, plot, vec2(800, 300))
  session.receive(:leave)
  session.receive(:lift(false))
  carry(edit session, plot, vec2(800, 300), fingers: 2)
  session.receive(:lift(false))
  expect session.world.town.plot_of(:library) == plot
}

test "zooming keeps the place under the pointer, and a drag along a lane then pans" {
  var session = fresh()
  middle = session.world.town.streets.lanes[6].point_at(0.5)
  session.receive(:look(Motion { x: F64(middle.x), y: F64(middle.y), scale: 4.0 }))
  expect (session.camera.to_map(middle) - middle).length() < 0.1
  carry(edit session, middle, middle + vec2(80, 0))
  session.receive(:lift(false))
  expect (session.camera.to_map(middle) - (middle - vec2(20, 0))).length() < 0.1
  expect not session.world.town.closed.has(true)
}

test "a passenger can be met, and the camera then keeps them in the middle" {
  var session = fresh()
  session.receive(:take_up(:spyglass))
  click(edit session, copy session.figures[1500].at)
  expect session.watched == 1500 and not session.world.town.closed.has(true)

  session.receive(:look(Motion { x: 800.0, y: 500.0, scale: 6.0 }))
  for _ in 0..40 { session.advance(0.1, 1) }
  expect (session.camera.to_map(vec2(850, 530)) - session.figures[1500].at).length() < 30
  session.receive(:look_away)
  expect session.watched is none
}

test "an arrow key moves the camera off a watched passenger, and it stays there" {
  var session = fresh()
  session.receive(:take_up(:spyglass))
  click(edit session, copy session.figures[1500].at)
  session.receive(:look(Motion { x: 800.0, y: 500.0, scale: 6.0 }))
  session.receive(:look(Motion { x: 850.0, y: 530.0, dx: -170.0 }))
  view = session.camera.view()
  for _ in 0..20 { session.advance(0.1, 0) }
  expect session.camera.view() == view and session.watched == 1500
}
