import random
import shading { direction, vec2 }
import ../scene/markers { Arrow }
import ../town/geography
import ../town/town { Fixture, Workplace, close_bridges }
import ./reach { Target }
import ./reading { Topic }
import ./readout { Readout }

// In a window of this size, the window's pixels are the map's units.
fn fresh() -> Session { Session.new(1, vec2(1700, 1060)) }

fn click(edit session: Session, at: Vec2) {
  for input in [Input.point(at), :press, :lift(true)] { session.receive(input) }
}

fn carry(edit session: Session, from: Vec2, to: Vec2, fingers: Size = 1) {
  motion = Motion {
    x: F64(to.x),
    y: F64(to.y),
    dx: F64(to.x - from.x),
    dy: F64(to.y - from.y),
    pointer_count: fingers,
  }

  for input in [Input.point(from), :press, :point(to), :drag(motion)] { session.receive(input) }
}

test "a click closes the lane under it, and a second opens it" {
  var session = fresh()
  middle = session.world.town.streets.lanes[6].point_at(0.5)
  click(edit session, middle)
  expect session.world.town.closed.count(closed => closed) == 1 and session.world.town.closed[6]
  click(edit session, middle)
  click(edit session, vec2(100, 100))
  expect not session.world.town.closed.has(true)
}

test "a click turns a sign, and a drag moves it to the nearest junction" {
  var session = fresh()
  town = copy session.world.town
  click(edit session, Arrow.of(town.signs[3], town.streets).at)
  turned = copy session.world.town.signs[3]
  expect turned.way != town.signs[3].way and turned.way.from == town.signs[3].way.from

  carry(edit session, Arrow.of(turned, town.streets).at, town.streets.junctions[5].at + vec2(9, 9))
  expect session.world.town.signs[3] == turned
  session.receive(:lift(false))
  expect session.world.town.signs[3].way.from == 5 and session.world.town.closed == town.closed
}

test "a workplace stays where it was if its drag is canceled, or becomes a pinch" {
  var session = fresh()
  plot = session.world.town.plot_of(:library)
  carry(edit session, plot, vec2(800, 300))
  session.receive(:leave)
  session.receive(:lift(false))
  carry(edit session, plot, vec2(800, 300), fingers: 2)
  session.receive(:lift(false))
  expect session.world.town.plot_of(:library) == plot
}

test "zooming keeps the place under the pointer, and a drag along a lane then pans" {
  var session = fresh()
  middle = session.world.town.streets.lanes[6].point_at(0.5)
  session.receive(:look(Motion { x: F64(middle.x), y: F64(middle.y), scale: 4.0 }))
  expect (session.camera.to_map(middle) - middle).length() < 0.1
  carry(edit session, middle, middle + vec2(80, 0))
  session.receive(:lift(false))
  expect (session.camera.to_map(middle) - (middle - vec2(20, 0))).length() < 0.1
  expect not session.world.town.closed.has(true)
}

test "a passenger can be met, and the camera then keeps them in the middle" {
  var session = fresh()
  session.receive(:take_up(:spyglass))
  click(edit session, copy session.figures[1500].at)
  expect session.card.watched() == 1500 and not session.world.town.closed.has(true)

  session.receive(:look(Motion { x: 800.0, y: 500.0, scale: 6.0 }))
  for _ in 0..40 { session.advance(0.1, 1) }
  expect (session.camera.to_map(vec2(850, 530)) - session.figures[1500].at).length() < 30
  session.receive(:look_away)
  expect session.card.watched() is none
}

test "an arrow key moves the camera off a watched passenger, and it stays there" {
  var session = fresh()
  session.receive(:take_up(:spyglass))
  click(edit session, copy session.figures[1500].at)
  session.receive(:look(Motion { x: 800.0, y: 500.0, scale: 6.0 }))
  session.receive(:look(Motion { x: 850.0, y: 530.0, dx: -170.0 }))
  view = session.camera.view()
  for _ in 0..20 { session.advance(0.1, 0) }
  expect session.camera.view() == view and session.card.watched() == 1500
}

// A phone held sideways, with its panels down the left and along the bottom.
const sideways_panels: List<Cover> = [
  Cover { low: vec2(8, 8), high: vec2(264, 78) },
  Cover { low: vec2(8, 148), high: vec2(264, 307) },
  Cover { low: vec2(8, 315), high: vec2(659, 367) },
]

fn following(seat: Size, scale: F64) -> Session {
  var session = zoomed(1, vec2(667, 375), scale)
  session.card.watch(seat)
  session
}

test "at any speed and zoom, a followed passenger is clear on every frame, once the camera is there" {
  set_time_limit(120s)
  seat = each(Size(5), 1520, 1700)  // They're far inland, on the pier and aboard.
  var session = following(seat, each(zooms)), frames = 0
  speed: F32 = each(0, 1, 10)
  for frame in 0..120 {
    morning = session.world.morning
    if frame == 30 { session.receive(:ring_bell) }
    if frame % 9 == 8 {
      session.receive(:look(Motion { x: 600.0, y: 20.0, scale: 1.5 }))
    }

    session.advance(0.1, speed, panels: sideways_panels)
    frames = if session.world.morning == morning { frames + 1 } else { 0 }
    if frames <= 4 { continue }
    at = session.camera.to_window(session.figures[seat].at)
    expect 30 < at.x < 637 and 30 < at.y < 285
    expect at.x > 294 or 108 < at.y < 118
  }
}

test "a map that has slid past its edge stays when it's left, can be dragged back, and goes back by itself" {
  var session = following(1420, 0.01)
  panels = [Cover { low: vec2(8, 8), high: vec2(264, 367) }]
  within_edges = session.camera.view()
  for _ in 0..20 { session.advance(0.1, 0, panels: panels) }
  slid = session.camera.to_window(geography.berth)
  expect slid.x > 250

  // It can't be dragged any farther out, but trying to stops the following.
  carry(edit session, vec2(300, 50), vec2(340, 50))
  session.receive(:lift(false))
  for _ in 0..20 { session.advance(0.1, 1, panels: panels) }
  expect (session.camera.to_window(geography.berth) - slid).length() < 0.1

  carry(edit session, vec2(280, 20), vec2(230, 20))
  session.receive(:lift(false))
  expect (session.camera.to_window(geography.berth) - slid + vec2(50, 0)).length() < 0.1
  session.receive(:look_away)
  for _ in 0..20 { session.advance(0.1, 0, panels: panels) }
  expect session.camera.view() == within_edges
}

// ## Reading

test "with Read lanes in hand no click closes a lane, and signs and workplaces are carried as ever" {
  var reader = fresh(), closer = fresh()
  town = copy reader.world.town

  // The tool is taken up in the middle of the first click.
  for input in [
    Input.point(town.streets.lanes[6].point_at(0.5)),
    :press,
    :take_up(:reader),
    :lift(true),
  ] {
    reader.receive(input)
  }

  expect reader.card.topic() == :lane(6)
  for id, lane in town.streets.lanes {
    click(edit reader, lane.point_at(0.5))
    expect reader.card.topic() == :lane(id)
  }

  for tool in [Tool.reader, Tool.barrier] {
    edit session = if tool == :reader { reader } else { closer }
    for from in [Arrow.of(town.signs[4], town.streets).at, town.plot_of(:library)] {
      carry(edit session, from, vec2(1350, 300))
      session.receive(:lift(false))
    }
  }

  expect have_the_same_town(reader, closer) and reader.world.town.changes.count == 2
}

test "a trace lasts until it's chosen again, another is chosen, or its card is closed" {
  (one, other) = (Source.first_sign(0, 1), Source.first_sign(1, 2))
  var tracing = fresh()
  lanes = copy tracing.world.town.streets.lanes
  tracing.receive(:take_up(:reader))
  click(edit tracing, lanes[95].point_at(0.5))
  tracing.receive(:trace(one))

  // It outlasts a second click on its lane, another tool, a change and a bell.
  click(edit tracing, lanes[95].point_at(0.5))
  tracing.receive(:take_up(:barrier))
  click(edit tracing, lanes[6].point_at(0.5))
  while tracing.world.morning == 1 { tracing.advance(0.1, 10) }
  expect tracing.card.traced() == one and tracing.overlay().dims_the_town

  meeting = Input.meet(
    tracing.world.crowd.lineages.map(it => it.own).max_by(it => it.morning) else panic("nobody")
  )
  endings: List<(List<Input>, Source?)> = [
    ([:trace(one)], none),
    ([:trace(other)], other),
    ([:look_away, :trace(other)], none),
    ([meeting], none),
    ([:toggle_changes], none),
    ([:toggle_changes, :trace(other)], other),
    ([:toggle_changes, :trace(other), :toggle_changes], none),
    ([:take_up(:reader), :point(lanes[6].point_at(0.5)), :press, :lift(true)], none),
  ]

  for (inputs, traced) in endings {
    var session = copy tracing
    for input in inputs { session.receive(input) }
    expect session.card.traced() == traced
      and session.overlay().dims_the_town == (traced is not none)
  }
}

test "in a tall window the town slides up from under a lane's card, and in a wide one it stays" {
  window = each(vec2(390, 844), vec2(844, 390))
  var session = Session.new(1, window)
  lanes = copy session.world.town.streets.lanes
  session.receive(:take_up(:reader))
  session.receive(:look(Motion { x: 0.0, y: 0.0, scale: 0.1 }))
  before = session.camera.view()
  click(edit session, session.camera.to_window(lanes[95].point_at(0.5)))
  for _ in 0..3 { session.advance(0.1, 0) }
  expect session.card.topic() == :lane(95)
  if window.x < window.y {
    expect lanes.all(lane => 110 < session.camera.to_window(lane.start).y < 400)
  } else {
    expect session.camera.view() == before
  }

  session.receive(:look_away)
  for _ in 0..3 { session.advance(0.1, 0) }
  expect session.camera.view() == before
}

test "a passenger whose seat has just changed hands isn't met in someone else's place" {
  var session = fresh()
  who = copy session.world.crowd.lineages[0].own
  session.set_turnover(100)
  session.receive(:meet(who))
  expect session.card.watched() == 0

  session.receive(:look_away)
  while session.world.morning == 1 { session.advance(0.1, 10) }
  session.receive(:meet(who))
  expect session.card.watched() is none
}

// ## The cross

fn arrow(edit session: Session, x: F64, y: F64) {
  session.receive(:steer(Motion { x: 0.0, y: 0.0, dx: -x, dy: -y }))
}

fn zoom_by(edit session: Session, scale: F64) {
  session.receive(:steer(Motion { x: 0.0, y: 0.0, scale }))
}

fn cross_of(session: Session) -> Vec2 { session.hand.cross?.at else panic("no cross") }

fn place_cross(edit session: Session, pixel: Vec2) { hand.set_cross(edit session.hand, pixel) }

fn on_the_cross(session: Session) -> Fixture? {
  :carrying(grip) = session.hand.hold else return none
  if session.hand.cross is none { none } else { grip.fixture }
}

// Presses the arrow keys until the cross is within half a step of a point of the map.
fn steer_to(edit session: Session, goal: Vec2) {
  for _ in 0..5000 {
    apart = session.camera.to_window(goal) - cross_of(session)
    if apart.max_abs_component() <= 5.1 { return }
    if apart.x.abs() > 5.1 {
      arrow(edit session, F64(apart.x), 0.0)
    } else {
      arrow(edit session, 0.0, F64(apart.y))
    }
  }

  panic("the cross can't get there")
}

fn with_cross_at(goal: Vec2) -> Session {
  var session = fresh()
  session.receive(:toggle_cross)
  steer_to(edit session, goal)
  session
}

test "the cross starts in the middle, and the map only follows it near an edge" {
  var session = fresh()
  session.receive(:toggle_cross)
  expect session.hand.cross?.at == vec2(850, 530)
  zoom_by(edit session, 2.0)
  view = session.camera.view()
  for _ in 0..50 { arrow(edit session, 1.0, 0.0) }
  expect (cross_of(session) - vec2(1350, 530)).length() < 0.1 and session.camera.view() == view

  for _ in 0..40 { arrow(edit session, 1.0, 0.0) }
  expect 1349 < cross_of(session).x < 1361
  expect (session.camera.to_map(cross_of(session)) - vec2(1300, 530)).length() < 0.1

  // Where the map ends, the cross goes on to the window's edge, and stays in a smaller window.
  for _ in 0..200 { arrow(edit session, 1.0, 0.0) }
  expect cross_of(session).x == 1700
  session.resize(vec2(400, 300))
  expect cross_of(session) == vec2(400, 300)
}

test "a zoom key keeps the same place under the cross" {
  var session = with_cross_at(vec2(500, 200))
  zoom_by(edit session, 4.0)
  expect (session.camera.to_map(cross_of(session)) - vec2(500, 200)).length() < 0.1
  expect session.camera.units_per_pixel() < 0.3
}

test "in any window, the cross can reach every lane, sign, workplace and plot" {
  set_time_limit(120s)
  window = each(vec2(1360, 848), vec2(390, 844), vec2(844, 390))
  var session = Session.new(each(1, 2), window)
  town = copy session.world.town
  session.receive(:toggle_cross)
  zoom_by(edit session, 4.0)
  for id, lane in town.streets.lanes {
    steer_to(edit session, lane.point_at(0.5))
    expect session.reach().to_click == if lane.kind == :pier { none } else { some(Target.lane(id)) }
  }

  for index, sign in town.signs {
    steer_to(edit session, Arrow.of(sign, town.streets).at)
    expect session.reach().to_click == :fixture(:sign(index))
  }

  for workplace in Workplace.all {
    steer_to(edit session, town.plot_of(workplace))
    expect session.reach().to_click == :fixture(:workplace(workplace))
  }

  zoom_by(edit session, 12.0)
  for id, junction in town.streets.junctions {
    plot = junction.plot else continue
    steer_to(edit session, plot)
    is_free = town.free_plot_near(plot, :library) == id
    expect (town.free_plot_near(session.camera.to_map(cross_of(session)), :library) == id)
      == is_free
  }
}

fn have_the_same_town(one: Session, other: Session) -> Bool {
  (a, b) = (one.world.town, other.world.town)
  a.closed == b.closed
    and a.signs == b.signs
    and Workplace.all.all(it => a.door_of(it) == b.door_of(it))
}

test "the keys do what the pointer does at the same place" {
  set_time_limit(120s)
  var by_keys = fresh(), by_pointer = fresh(), rng = random.new(each(1, 2, 3))
  var has_met = false
  by_keys.receive(:toggle_cross)
  for round in 0..90 {
    town = copy by_keys.world.town
    tool = Tool.all[rng.below(3)]
    by_keys.receive(:take_up(tool))
    by_pointer.receive(:take_up(tool))
    steer_to(edit by_keys, match round % 4 {
      0 => town.streets.lanes[rng.below(town.streets.lanes.size)].point_at(0.5)
      1 => Arrow.of(town.signs[rng.below(10)], town.streets).at
      2 => town.plot_of(Workplace.all[rng.below(5)])
      else => by_keys.figures[rng.below(1500)].at
    })

    from = cross_of(by_keys)
    by_pointer.receive(:point(from))
    expect by_keys.reach() == by_pointer.reach() and by_keys.overlay() == by_pointer.overlay()
    if rng.chance(0.5) {
      by_keys.receive(:click_at_cross)
      click(edit by_pointer, from)
    } else {
      by_keys.receive(:grab)
      is_carrying = on_the_cross(by_keys) is not none
      expect is_carrying == (by_pointer.reach().to_carry is not none)
      if not is_carrying { continue }
      steer_to(edit by_keys, vec2(F32(rng.below(1700)), F32(rng.below(1060))))
      carry(edit by_pointer, from, cross_of(by_keys))
      expect by_keys.overlay() == by_pointer.overlay()
      by_keys.receive(:grab)
      by_pointer.receive(:lift(false))
    }

    expect have_the_same_town(by_keys, by_pointer)
      and by_keys.card.watched() == by_pointer.card.watched()
    expect by_keys.card.topic() == by_pointer.card.topic()
    has_met = has_met or by_keys.card.watched() is not none
  }

  expect has_met and by_keys.world.town.closed.has(true)
}

test "what the cross carries is put back by Escape, and by hiding the cross in any way" {
  interruption = each(Input.put_back, Input.toggle_cross, Input.hide_cross, Input.point(vec2(9, 9)))
  var session = with_cross_at(fresh().world.town.plot_of(:bakery))
  session.receive(:grab)
  expect on_the_cross(session) == :workplace(:bakery)
  steer_to(edit session, vec2(100, 100))
  session.receive(interruption)
  expect (session.hand.cross is not none) == (interruption == :put_back)

  if session.hand.cross is none { session.receive(:toggle_cross) }
  steer_to(edit session, vec2(100, 100))
  session.receive(:grab)
  expect have_the_same_town(session, fresh()) and session.reach() == Reach {}
}

test "with no cross, its keys do nothing to what the pointer is on" {
  var session = fresh()
  session.receive(:point(Arrow.of(session.world.town.signs[3], session.world.town.streets).at))
  for input in [Input.click_at_cross, :grab, :point(vec2(800, 300)), :grab] {
    session.receive(input)
  }

  expect have_the_same_town(session, fresh()) and session.hand.cross is none
}

test "a sign that the cross is carrying can't be clicked, or dropped by the pointer" {
  town = fresh().world.town
  var session = fresh()
  carry(edit session, town.plot_of(:library), vec2(800, 300))
  session.receive(:toggle_cross)
  steer_to(edit session, Arrow.of(town.signs[3], town.streets).at)
  session.receive(:grab)
  steer_to(edit session, town.streets.lanes[6].point_at(0.5))
  for input in [Input.click_at_cross, :lift(false), :leave] { session.receive(input) }
  expect have_the_same_town(session, fresh()) and on_the_cross(session) == :sign(3)
}

test "moving the cross leaves a watched passenger" {
  var session = with_cross_at(fresh().figures[1500].at)
  session.receive(:take_up(:spyglass))
  session.receive(:click_at_cross)
  zoom_by(edit session, 6.0)
  arrow(edit session, 1.0, 0.0)
  view = session.camera.view()
  for _ in 0..20 { session.advance(0.1, 1) }
  expect session.camera.view() == view and session.card.watched() is not none
}

// ## Putting something down where it was

// The tests look at the town from these windows, zoomed right out, right in and in between.
const windows: List<Vec2> = [vec2(1360, 848), vec2(844, 390), vec2(320, 568)]
const zooms: List<F64> = [0.01, 3.0, 100.0]

fn zoomed(seed: Int, window: Vec2, scale: F64) -> Session {
  var session = Session.new(seed, window)
  zoom_by(edit session, scale)
  session
}

// Points of the map on rings round this one, out to a radius.
fn points_round(middle: Vec2, radius: F32) -> List<Vec2> {
  List.filled_by(120, k => middle + direction(F32(k) * 2.4) * (radius * F32(k / 12 + 1) / 10))
}

// Carries whatever is at one point of the map to another, by way of the sea. Returns the middle of
// the ring that showed where it would land.
fn put_down(edit session: Session, from: Vec2, to: Vec2, by_keys: Bool) -> Vec2 {
  (start, end) = (session.camera.to_window(from), session.camera.to_window(to))
  if by_keys {
    place_cross(edit session, start)
    session.receive(:grab)
    place_cross(edit session, end)
  } else {
    carry(edit session, start, session.camera.to_window(vec2(9, 9)))
    session.receive(:point(end))
  }

  [ring] = session.overlay().strokes else panic("one ring")
  session.receive(if by_keys { :grab } else { :lift(false) })
  ring.from
}

test "a workplace that's let go anywhere in its own yard stays, and any other drop lands in its ring" {
  set_time_limit(120s)
  var session = Session.new(each(1, 2, 3, 4), vec2(1360, 848))
  by_keys = each(false, true)
  for workplace in Workplace.all {
    (plot, count) = (session.world.town.plot_of(workplace), session.world.town.changes.count)
    for at in points_round(plot, 32.9) {
      expect put_down(edit session, plot, at, by_keys) == plot
      expect session.world.town.changes.count == count
    }

    for at in points_round(plot, 150) {
      ring = put_down(edit session, session.world.town.plot_of(workplace), at, by_keys)
      expect ring == session.world.town.plot_of(workplace)
    }

    expect session.world.town.changes.count > count
  }
}

test "at any zoom, whatever is put down at the point where it was picked up stays, as its ring shows" {
  set_time_limit(120s)
  var session = zoomed(1, each(windows), each(zooms))
  (town, by_keys) = (copy session.world.town, each(false, true))
  homes = town.signs.map(sign => town.streets.junctions[sign.way.from].at)
    + Workplace.all.map(workplace => town.plot_of(workplace))
  var tried = List<Vec2>()
  for at in homes.flat_map(home => points_round(home, 90)) {
    session.receive(:point(session.camera.to_window(at)))
    home = match session.reach().to_click {
      some(:fixture(:sign(index))) => homes[index]
      some(:fixture(:workplace(place))) => town.plot_of(place)
      else => continue
    }

    expect put_down(edit session, at, at, by_keys) == home
    expect session.world.town.changes.count == 0
    tried.push(home)
  }

  expect homes.all(home => tried.has(home))
}

test "a sign that lies is put right where it stands, from wherever it's picked up" {
  set_time_limit(120s)
  var session = zoomed(1, each(windows), each(zooms))
  town = copy session.world.town
  for index, sign in town.signs {
    for at in points_round(town.streets.junctions[sign.way.from].at, 90) {
      if session.world.town.signs[index] == sign { session.world.town.turn_sign(index) }
      session.receive(:point(session.camera.to_window(at)))
      if session.reach().to_click != :fixture(:sign(index)) { continue }
      _ = put_down(edit session, at, at, false)
      expect session.world.town.signs[index] == sign
    }
  }
}

test "what the cross picks up and puts down stays, however it zooms in between" {
  var session = zoomed(1, each(windows), 0.01)
  town = copy session.world.town
  session.receive(:toggle_cross)
  (before, between) = each((1.0, 1.5), (1.0, 100.0), (100.0, 0.01))
  for at in town.signs.map(sign => Arrow.of(sign, town.streets).at) + [town.plot_of(:foundry)] {
    zoom_by(edit session, 0.01)
    zoom_by(edit session, before)
    steer_to(edit session, at)
    session.receive(:grab)
    expect on_the_cross(session) is not none
    zoom_by(edit session, between)
    session.receive(:grab)
    expect session.world.town.changes.count == 0
  }
}

test "a drop in place doesn't turn a sign that has no right way to point" {
  var session = fresh()
  town = copy session.world.town
  close_bridges(edit session.world.town)
  cut_off = town.signs.filter(it => session.world.town.best_exit(it.way.from, it.workplace) is none)
  for sign in cut_off {
    at = Arrow.of(sign, town.streets).at
    _ = put_down(edit session, at, at, false)
  }

  expect cut_off.size >= 2 and session.world.town.signs == town.signs
}

test "following a passenger doesn't take the map from under what's in hand, and goes on afterward" {
  var session = fresh()
  session.receive(:meet(session.world.crowd.lineages[1500].own))
  zoom_by(edit session, 4.0)
  at = session.camera.to_window(session.world.town.plot_of(:bakery))
  by_keys = each(false, true)
  if by_keys {
    place_cross(edit session, at)
    session.receive(:grab)
  } else {
    carry(edit session, at, at)
  }

  for _ in 0..20 { session.advance(0.1, 1) }
  session.receive(if by_keys { :grab } else { :lift(false) })
  expect session.world.town.changes.count == 0

  for _ in 0..20 { session.advance(0.1, 0) }
  expect (session.camera.to_map(vec2(850, 530)) - session.figures[1500].at).length() < 5
}

test "after Escape, the rest of a press does nothing, whatever it was on, and the next is a new one" {
  var session = zoomed(1, vec2(1700, 1060), 1.2)
  (town, view) = (copy session.world.town, session.camera.view())
  from = session.camera.to_window(
    each(
      town.plot_of(:library),
      Arrow.of(town.signs[3], town.streets).at,
      town.streets.lanes[6].point_at(0.5),
    )
  )

  drag = [
    Input.point(vec2(800, 300)),
    :drag(Motion { x: 800.0, y: 300.0, dx: -9.0, pointer_count: 1 }),
  ]
  session.receive(:point(from))
  (before, after): (List<Input>, List<Input>) = each(([], []), ([], drag), (drag, []), (drag, drag))
  is_pan = not before.is_empty() and session.reach().to_click is some(:lane(_))
  for input in [Input.press] + before + [:put_back] + after { session.receive(input) }
  expect session.overlay().landmarks.is_empty() and session.overlay().arrows.is_empty()
  session.receive(:lift(before.is_empty() and after.is_empty()))
  expect session.world.town.changes.count == 0 and (session.camera.view() != view) == is_pan

  click(edit session, session.camera.to_window(town.streets.lanes[6].point_at(0.5)))
  expect session.world.town.closed[6]
}

// ## Meeting and reading near a sign or a workplace

// The nearest passenger within 21 pixels, or lane within 7, as if there were nothing else in town.
fn plain_target(session: Session, at: Vec2) -> Target? {
  (pixel, lanes) = (session.camera.units_per_pixel(), session.world.town.streets.lanes)
  var found: Target? = none, nearest = pixel * if session.tool == :reader { F32(7) } else { 21 }
  if session.tool == :reader {
    for id, lane in lanes {
      if lane.distance_to(at) < nearest { (found, nearest) = (:lane(id), lane.distance_to(at)) }
    }
  } else {
    for id, figure in session.figures {
      apart = (figure.at - at).length()
      if figure.presence == 1 and apart < nearest { (found, nearest) = (:person(id), apart) }
    }
  }

  found
}

test "on a phone held sideways, the middle of lane 44 can be read though a sign's reach covers it" {
  var session = Session.new(1, vec2(844, 390))
  session.receive(:take_up(:reader))
  click(edit session, vec2(330, 222))
  expect session.card.topic() == :lane(44) and session.reach().to_carry?.fixture is some(:sign(_))
}

test "a click to meet or read goes where the hint and the highlight say, whatever else stands there" {
  set_time_limit(120s)
  var session = zoomed(1, each(windows), each(zooms))
  (town, tool) = (copy session.world.town, each(Tool.spyglass, Tool.reader))
  spots = town.signs.map(sign => Arrow.of(sign, town.streets).at) + [town.plot_of(:bakery)]
  for k, near in spots.flat_map(spot => points_round(spot, 40)).chunks(7).map(few => few[0]) {
    pixel = session.camera.to_window(near)
    for input in [Input.look_away, :take_up(:barrier), :point(pixel)] { session.receive(input) }
    can_carry = session.reach().to_carry is not none
    session.receive(:take_up(tool))
    wanted = plain_target(session, session.camera.to_map(pixel))
    hint = Readout.of(session).hint.lower_ascii()
    expect hint.starts_with("click to") == (wanted is not none)
    expect hint.contains("drag") == can_carry and not hint.contains("turn")
    var highlight = Overlay {}
    if wanted is some(it) { it.show_pointed_at(town, session.figures, edit highlight) }
    expect highlight.strokes.all(stroke => session.overlay().strokes.has(stroke))
    expect session.overlay().strokes.size == highlight.strokes.size + if can_carry { 1 } else { 0 }

    // It's the same by X, and if the tool is only taken up in the middle of the click.
    if k % 3 == 0 { place_cross(edit session, pixel) }
    inputs: List<Input> = match k % 3 {
      0 => [:click_at_cross]
      1 => [:press, :lift(true)]
      else => [:take_up(:barrier), :press, :take_up(tool), :lift(true)]
    }

    for input in inputs { session.receive(input) }
    expect session.world.town.changes.count == 0
    expect session.card.watched() == if wanted is some(:person(id)) { some(id) } else { none }
    expect session.card.topic()
      == if wanted is some(:lane(id)) { some(Topic.lane(id)) } else { none }
  }
}

// ## The bell

test "the bell leaves a sign in hand, whether the cross or the pointer carries it" {
  town = fresh().world.town
  (from, to) = (Arrow.of(town.signs[3], town.streets).at, town.streets.junctions[5].at)
  var by_keys = with_cross_at(from), by_pointer = fresh()
  by_keys.receive(:grab)
  steer_to(edit by_keys, to)
  carry(edit by_pointer, from, to)
  for drop in [Input.grab, :lift(false)] {
    edit session = if drop == :grab { by_keys } else { by_pointer }
    session.receive(:ring_bell)
    expect session.world.is_night() and session.world.town.changes.count == 0
    session.receive(drop)
    expect session.world.town.signs[3].way.from == 5
    expect session.world.town.changes.latest.map(it => session.world.morning_of(it)) == [2]
  }
}

test "the bell empties the lanes even in a pause, and those still aboard are on the ferry's deck" {
  var session = fresh()
  if each(false, true) {
    // This ferry hasn't docked yet.
    while session.world.morning == 1 { session.advance(0.1, 10) }
  }

  session.receive(:ring_bell)
  ashore = session.world.crowd.roll.ashore
  for speed in [F32(0), 1, 10, 10] {
    session.advance(0.1, speed)
    shown = session.figures.filter(figure => figure.presence > 0)
    boat = Ferry.at_time(session.shot(:workplace).clock)
    expect session.figures[..ashore].all(figure => figure.presence == 0)
    expect shown.size == 330 and shown.all(figure => (figure.at - boat.at).length() < 90)
  }
}

test "at night the bell doesn't hurry away those whom the last bell has just sent home" {
  var session = fresh()
  while not session.world.is_night() { session.advance(0.1, 1) }
  before = copy session.figures
  session.receive(:ring_bell)
  expect session.figures == before and before.any(figure => figure.presence > 0)
}
