// Tests of the pointer's clicks and drags, in a session with no page.
import ../scene/markers { Arrow }
import ./session { Input, carry, click_at, fresh, overlay_of, zoomed }

// Puts the cross at any pixel, where the arrow keys only get to within half a step.
pub fn set_cross(edit hand: Hand, pixel: Vec2) { hand.cross = Cross { at: pixel } }

test "a click closes the lane under it, and a second opens it" {
  var session = fresh()
  middle = session.world.town.streets.lanes[6].point_at(0.5)
  click_at(edit session, middle)
  expect session.world.town.closed.count(closed => closed) == 1 and session.world.town.closed[6]
  click_at(edit session, middle)
  click_at(edit session, vec2(100, 100))
  expect not session.world.town.closed.has(true)
}

test "a click turns a sign, and a drag moves it to the nearest junction" {
  var session = fresh()
  town = copy session.world.town
  click_at(edit session, Arrow.of(town.signs[3], town.streets).at)
  turned = copy session.world.town.signs[3]
  expect turned.way != town.signs[3].way and turned.way.from == town.signs[3].way.from

  carry(edit session, Arrow.of(turned, town.streets).at, town.streets.junctions[5].at + vec2(9, 9))
  expect session.world.town.signs[3] == turned
  session.receive(:lift(false))
  expect session.world.town.signs[3].way.from == 5 and session.world.town.closed == town.closed
}

test "a workplace stays where it was if its drag is canceled, or becomes a pinch" {
  var session = fresh()
  plot = session.world.town.plot_of(:library)
  carry(edit session, plot, vec2(800, 300))
  session.receive(:leave)
  session.receive(:lift(false))
  carry(edit session, plot, vec2(800, 300), fingers: 2)
  session.receive(:lift(false))
  expect session.world.town.plot_of(:library) == plot
}

test "after Escape, the rest of a press does nothing, whatever it was on, and the next is a new one" {
  var session = zoomed(1, vec2(1700, 1060), 1.2)
  (town, view) = (copy session.world.town, session.camera.view())
  from = session.camera.to_window(
    each(
      town.plot_of(:library),
      Arrow.of(town.signs[3], town.streets).at,
      town.streets.lanes[6].point_at(0.5),
    )
  )

  drag = [
    Input.point(vec2(800, 300)),
    :drag(Motion { x: 800.0, y: 300.0, dx: -9.0, pointer_count: 1 }),
  ]
  session.receive(:point(from))
  (before, after): (List<Input>, List<Input>) = each(([], []), ([], drag), (drag, []), (drag, drag))
  is_pan = not before.is_empty() and session.reach().to_click is some(:lane(_))
  for input in [Input.press] + before + [:put_back] + after { session.receive(input) }
  expect overlay_of(session).landmarks.is_empty() and overlay_of(session).arrows.is_empty()
  session.receive(:lift(before.is_empty() and after.is_empty()))
  expect session.world.town.changes.count == 0 and (session.camera.view() != view) == is_pan

  click_at(edit session, session.camera.to_window(town.streets.lanes[6].point_at(0.5)))
  expect session.world.town.closed[6]
}
