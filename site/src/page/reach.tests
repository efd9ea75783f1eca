import shading { vec2 }
import ./reading { Topic }
import ./readout { Readout }
import ./session {
  Input, Session, carry, click_at, fresh, have_the_same_town, overlay_of, place_cross, points_round,
  windows, zoomed, zooms,
}

test "with Read lanes in hand no click closes a lane, and signs and workplaces are carried as ever" {
  var reader = fresh(), closer = fresh()
  town = copy reader.world.town

  // The tool is taken up in the middle of the first click.
  for input in [
    Input.point(town.streets.lanes[6].point_at(0.5)),
    :press,
    :take_up(:reader),
    :lift(true),
  ] {
    reader.receive(input)
  }

  expect reader.card.topic() == :lane(6)
  for id, lane in town.streets.lanes {
    click_at(edit reader, lane.point_at(0.5))
    expect reader.card.topic() == :lane(id)
  }

  for tool in [Tool.reader, Tool.barrier] {
    edit session = if tool == :reader { reader } else { closer }
    for from in [Arrow.of(town.signs[4], town.streets).at, town.plot_of(:library)] {
      carry(edit session, from, vec2(1350, 300))
      session.receive(:lift(false))
    }
  }

  expect have_the_same_town(reader, closer) and reader.world.town.changes.count == 2
}

// The nearest passenger within 21 pixels, or lane within 7, as if there were nothing else in town.
fn plain_target(session: Session, at: Vec2) -> Target? {
  (pixel, lanes) = (session.camera.units_per_pixel(), session.world.town.streets.lanes)
  var found: Target? = none, nearest = pixel * if session.tool == :reader { F32(7) } else { 21 }
  if session.tool == :reader {
    for id, lane in lanes {
      if lane.distance_to(at) < nearest { (found, nearest) = (:lane(id), lane.distance_to(at)) }
    }
  } else {
    for id, figure in session.figures {
      apart = (figure.at - at).length()
      if figure.presence == 1 and apart < nearest { (found, nearest) = (:person(id), apart) }
    }
  }

  found
}

test "on a phone held sideways, the middle of lane 44 can be read though a sign's reach covers it" {
  var session = Session.new(1, vec2(844, 390))
  session.receive(:take_up(:reader))
  click_at(edit session, vec2(330, 222))
  expect session.card.topic() == :lane(44) and session.reach().to_carry?.fixture is some(:sign(_))
}

test "a click to meet or read goes where the hint and the highlight say, whatever else stands there" {
  set_time_limit(120s)
  var session = zoomed(1, each(windows), each(zooms))
  (town, tool) = (copy session.world.town, each(Tool.spyglass, Tool.reader))
  spots = town.signs.map(sign => Arrow.of(sign, town.streets).at) + [town.plot_of(:bakery)]
  for k, near in spots.flat_map(spot => points_round(spot, 40)).chunks(7).map(few => few[0]) {
    pixel = session.camera.to_window(near)
    for input in [Input.look_away, :take_up(:barrier), :point(pixel)] { session.receive(input) }
    can_carry = session.reach().to_carry is not none
    session.receive(:take_up(tool))
    wanted = plain_target(session, session.camera.to_map(pixel))
    hint = Readout.of(session).hint.lower_ascii()
    expect hint.starts_with("click to") == (wanted is not none)
    expect hint.contains("drag") == can_carry and not hint.contains("turn")
    var marks = Overlay {}
    if wanted is some(it) { it.show_pointed_at(town, session.figures, edit marks) }
    expect marks.strokes.all(stroke => overlay_of(session).strokes.has(stroke))
    expect overlay_of(session).strokes.size == marks.strokes.size + if can_carry { 1 } else { 0 }

    // It's the same by X, and if the tool is only taken up in the middle of the click.
    if k % 3 == 0 { place_cross(edit session, pixel) }
    inputs: List<Input> = match k % 3 {
      0 => [:click_at_cross]
      1 => [:press, :lift(true)]
      else => [:take_up(:barrier), :press, :take_up(tool), :lift(true)]
    }

    for input in inputs { session.receive(input) }
    expect session.world.town.changes.count == 0
    expect session.card.watched() == if wanted is some(:person(id)) { some(id) } else { none }
    expect session.card.topic()
      == if wanted is some(:lane(id)) { some(Topic.lane(id)) } else { none }
  }
}
