// The figures and words that the page shows beside the picture, as of the latest frame.
import shading { Vec2, vec2 }
import ../scene/palette { Steering }
import ../timetable
import ../town/layout
import ../town/town { Workplace }
import ../world { Morning, World }
import ./acquaintance { Portrait }
import ./following
import ./reach { Cursor, Tool }
import ./reading { ChangeReport, LaneReport, Trace }
import ./room { Covers }
import ./session { Session }

pub const mornings_charted = 20

// `at` is the point of the window where it goes, which is clear of the workplace's door. It isn't
// shown if that's outside the window, or while it would hide a followed passenger.
pub data Nameplate { key workplace: Workplace, at: Vec2, is_shown: Bool, arrived: Int, staff: Int }

// `steering` counts the walkers by what they're steering by, in the order of `Steering.all`.
// `changed_mornings` are those of the `history` on which the viewer changed something.
pub data Readout {
  morning: Int,
  phase: Text,
  is_night: Bool,
  passengers: Size,
  ashore: Size,
  walking: Size,
  arrived: Size,
  gone_home: Size,
  steering: List<Int>,
  nameplates: List<Nameplate>,
  history: List<Morning>,
  changed_mornings: List<Int>,
  cursor: Cursor,
  cross: Vec2?,
  tool: Tool,
  hint: Text,
  portrait: Portrait?,
  lane: LaneReport?,
  changes: ChangeReport?,
  trace: Trace?,
}

pub fn Readout.of(session: Session, covers: Covers = Covers {}) -> Readout {
  // The panel is given true counts of heads, and they add up.
  spec statuses = session.world.crowd.roll.statuses
  claim result.walking == statuses.count(status => status == :walking)
  claim result.arrived == statuses.count(status => status == :arrived)
  claim result.gone_home == statuses.count(status => status == :gone_home)
  claim result.ashore == result.walking + result.arrived + result.gone_home
  claim result.steering.sum() == result.walking

  (world, roll) = (session.world, session.world.crowd.roll)
  (reach, card) = (session.reach(), session.card)
  history = world.history[max(world.history.size - mornings_charted, 0)..]
  Readout {
    morning: world.morning,
    phase: phase_of(world),
    is_night: world.is_night(),
    passengers: roll.statuses.size,
    ashore: roll.ashore,
    walking: roll.walking,
    arrived: roll.arrived,
    gone_home: roll.gone_home,
    steering: count_steering(world),
    nameplates: Workplace.all.map(workplace => nameplate_of(workplace, session, covers)),
    history,
    changed_mornings: history.map(past => past.number).filter(number => world.had_change(number)),
    cross: session.hand.cross?.at,
    tool: session.tool,
    hint: reach.hint(session.tool, world.town),
    portrait: card.watched().map(id => Portrait.of(id, world)),
    lane: if card.topic() is some(:lane(id)) { LaneReport.of(id, world) } else { none },
    changes: if card.topic() == :changes { ChangeReport.of(world) } else { none },
    trace: card.traced().map(source => Trace.of(source, world)),
    cursor: reach.cursor(),
  }
}

fn phase_of(world: World) -> Text {
  aboard = world.crowd.roll.aboard()
  if world.is_night() and aboard > 0 { return "Night: {aboard.with_commas()} never landed" }
  if world.tick < timetable.ferry_docks { return "The ferry is coming in" }
  if aboard > 0 { return "{aboard.with_commas()} still aboard" }
  if world.is_night() { return "Night: the pavement remembers" }
  if world.crowd.roll.walking > 0 { "Finding the way" } else { "The lanes are empty" }
}

fn count_steering(world: World) -> List<Int> {
  var counts = List.filled(Steering.all.size, 0)
  for id, walker in world.crowd.walkers {
    if world.crowd.roll.is_walking(id) { counts[Int(palette.steering_of(walker.reason))] += 1 }
  }

  counts
}

fn nameplate_of(workplace: Workplace, session: Session, covers: Covers) -> Nameplate {
  (arrived, staff) = session.world.crowd.attendance(workplace)
  town = session.world.town
  (plot, door) = (town.plot_of(workplace), town.streets.junctions[town.door_of(workplace)].at)
  away = vec2(0, if door.y > plot.y { -1 } else { 1 })
  at = session.camera.to_window(plot + away * layout.plot_radius) + away * 12
  is_inside = at == at.max(Vec2.zero()).min(session.camera.window)
  is_in_the_way = session.card is :passenger(seat, some(_))
    and covers.nameplates.get(workplace) is some(plate)
    and following.is_in_the_way(plate, session.figures[seat], session.camera)
  Nameplate { workplace, at, is_shown: is_inside and not is_in_the_way, arrived, staff }
}
