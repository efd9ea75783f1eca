import ./session { Input, click_at, fresh, overlay_of }

test "a trace lasts until it's chosen again, another is chosen, or its card is closed" {
  (one, other) = (Source.first_sign(0, 1), Source.first_sign(1, 2))
  var tracing = fresh()
  lanes = copy tracing.world.town.streets.lanes
  tracing.receive(:take_up(:reader))
  click_at(edit tracing, lanes[95].point_at(0.5))
  tracing.receive(:trace(one))

  // It outlasts a second click on its lane, another tool, a change and a bell.
  click_at(edit tracing, lanes[95].point_at(0.5))
  tracing.receive(:take_up(:barrier))
  click_at(edit tracing, lanes[6].point_at(0.5))
  while tracing.world.morning == 1 { tracing.advance(0.1, 10) }
  expect tracing.card.traced() == one and overlay_of(tracing).dims_the_town

  meeting = Input.meet(
    tracing.world.crowd.lineages.map(it => it.own).max_by(it => it.morning) else panic("nobody")
  )
  endings: List<(List<Input>, Source?)> = [
    ([:trace(one)], none),
    ([:trace(other)], other),
    ([:look_away, :trace(other)], none),
    ([meeting], none),
    ([:toggle_changes], none),
    ([:toggle_changes, :trace(other)], other),
    ([:toggle_changes, :trace(other), :toggle_changes], none),
    ([:take_up(:reader), :point(lanes[6].point_at(0.5)), :press, :lift(true)], none),
  ]

  for (inputs, traced) in endings {
    var session = copy tracing
    for input in inputs { session.receive(input) }
    expect session.card.traced() == traced
      and overlay_of(session).dims_the_town == (traced is not none)
  }
}

test "a passenger whose seat has just changed hands isn't met in someone else's place" {
  var session = fresh()
  who = copy session.world.crowd.lineages[0].own
  session.set_turnover(100)
  session.receive(:meet(who))
  expect session.card.watched() == 0

  session.receive(:look_away)
  while session.world.morning == 1 { session.advance(0.1, 10) }
  session.receive(:meet(who))
  expect session.card.watched() is none
}
