// Helpers for the tests that play a session with no page, and the session's own tests of the bell.
import shading { direction, vec2 }
import ../scene/markers { Arrow }
import ../town/town { Fixture, Town, Workplace }

// ## Starting

// In a window of this size, the window's pixels are the map's units.
pub fn fresh() -> Session { Session.new(1, vec2(1700, 1060)) }

// The tests look at the town from these windows, zoomed right out, right in and in between.
pub const windows: List<Vec2> = [vec2(1360, 848), vec2(844, 390), vec2(320, 568)]
pub const zooms: List<F64> = [0.01, 3.0, 100.0]

pub fn zoomed(seed: Int, window: Vec2, scale: F64) -> Session {
  var session = Session.new(seed, window)
  zoom_by(edit session, scale)
  session
}

pub fn with_cross_at(goal: Vec2) -> Session {
  var session = fresh()
  session.receive(:toggle_cross)
  steer_cross_to(edit session, goal)
  session
}

// ## Playing

pub fn click_at(edit session: Session, at: Vec2) {
  for input in [Input.point(at), :press, :lift(true)] { session.receive(input) }
}

pub fn carry(edit session: Session, from: Vec2, to: Vec2, fingers: Size = 1) {
  motion = Motion {
    x: F64(to.x),
    y: F64(to.y),
    dx: F64(to.x - from.x),
    dy: F64(to.y - from.y),
    pointer_count: fingers,
  }

  for input in [Input.point(from), :press, :point(to), :drag(motion)] { session.receive(input) }
}

pub fn arrow(edit session: Session, x: F64, y: F64) {
  session.receive(:steer(Motion { x: 0.0, y: 0.0, dx: -x, dy: -y }))
}

pub fn zoom_by(edit session: Session, scale: F64) {
  session.receive(:steer(Motion { x: 0.0, y: 0.0, scale }))
}

// Presses the arrow keys until the cross is within half a step of a point of the map.
pub fn steer_cross_to(edit session: Session, goal: Vec2) {
  for _ in 0..5000 {
    apart = session.camera.to_window(goal) - cross_of(session)
    if apart.max_abs_component() <= 5.1 { return }
    if apart.x.abs() > 5.1 {
      arrow(edit session, F64(apart.x), 0.0)
    } else {
      arrow(edit session, 0.0, F64(apart.y))
    }
  }

  panic("the cross can't get there")
}

// These three do what only the session itself can.
pub fn place_cross(edit session: Session, pixel: Vec2) { hand.set_cross(edit session.hand, pixel) }
pub fn watch(edit session: Session, seat: Size) { session.card.watch(seat) }
pub fn change_town(edit session: Session, change: fn(edit Town)) { change(edit session.world.town) }

// ## Looking

pub fn overlay_of(session: Session) -> Overlay { session.overlay() }

pub fn cross_of(session: Session) -> Vec2 { session.hand.cross?.at else panic("no cross") }

pub fn on_the_cross(session: Session) -> Fixture? {
  :carrying(grip) = session.hand.hold else return none
  if session.hand.cross is none { none } else { grip.fixture }
}

pub fn have_the_same_town(one: Session, other: Session) -> Bool {
  (a, b) = (one.world.town, other.world.town)
  a.closed == b.closed
    and a.signs == b.signs
    and Workplace.all.all(it => a.door_of(it) == b.door_of(it))
}

// Points of the map on rings round this one, out to a radius.
pub fn points_round(middle: Vec2, radius: F32) -> List<Vec2> {
  List.filled_by(120, k => middle + direction(F32(k) * 2.4) * (radius * F32(k / 12 + 1) / 10))
}

// ## The bell

test "the bell leaves a sign in hand, whether the cross or the pointer carries it" {
  town = fresh().world.town
  (from, to) = (Arrow.of(town.signs[3], town.streets).at, town.streets.junctions[5].at)
  var by_keys = with_cross_at(from), by_pointer = fresh()
  by_keys.receive(:grab)
  steer_cross_to(edit by_keys, to)
  carry(edit by_pointer, from, to)
  for drop in [Input.grab, :lift(false)] {
    edit session = if drop == :grab { by_keys } else { by_pointer }
    session.receive(:ring_bell)
    expect session.world.is_night() and session.world.town.changes.count == 0
    session.receive(drop)
    expect session.world.town.signs[3].way.from == 5
    expect session.world.town.changes.latest.map(it => session.world.morning_of(it)) == [2]
  }
}

test "the bell empties the lanes even in a pause, and those still aboard are on the ferry's deck" {
  var session = fresh()
  if each(false, true) {
    // This ferry hasn't docked yet.
    while session.world.morning == 1 { session.advance(0.1, 10) }
  }

  session.receive(:ring_bell)
  ashore = session.world.crowd.roll.ashore
  for speed in [F32(0), 1, 10, 10] {
    session.advance(0.1, speed)
    shown = session.figures.filter(figure => figure.presence > 0)
    boat = Ferry.at_time(session.shot(:workplace).clock)
    expect session.figures[..ashore].all(figure => figure.presence == 0)
    expect shown.size == 330 and shown.all(figure => (figure.at - boat.at).length() < 90)
  }
}

test "at night the bell doesn't hurry away those whom the last bell has just sent home" {
  var session = fresh()
  while not session.world.is_night() { session.advance(0.1, 1) }
  before = copy session.figures
  session.receive(:ring_bell)
  expect session.figures == before and before.any(figure => figure.presence > 0)
}
