// What the viewer is told and shown of a lane or the changes that they're reading, and of where its
// rose came from.
import fields
import shading { Vec2, sqrt, srgb }
import ../people/sources { Passenger, Source }
import ../scene/overlay { Overlay }
import ../scene/palette
import ../town/changes { Deed }
import ../town/streets { JunctionId, LaneId }
import ../town/town { Town, Workplace }
import ../world { World }
import ./acquaintance

// What the viewer has open.
pub type Topic = lane(LaneId) | changes

// A source in plain words, with its rose crossings. `to_meet` is a passenger who still comes.
pub data Entry { key source: Source, title: Text, detail: Text, rose: Size, to_meet: Passenger? }

pub data WorkplaceRow { workplace: Text, gold: Int, rose: Int, neither: Int }
pub WorkplaceRow is fields.Fields

// `other_rose` is from the sources that aren't among the `leaders`.
pub data LaneReport {
  key lane: LaneId,
  title: Text,
  period: Text,
  crossings: Int,
  rose: Int,
  rows: List<WorkplaceRow>,
  leaders: List<Entry>,
  other_rose: Int,
}

pub fn LaneReport.of(lane: LaneId, world: World) -> LaneReport {
  traffic = world.pavement.census().lanes[lane]
  leaders = traffic.leaders().map(share => Entry.of(share.source, share.rose, world))
  LaneReport {
    lane,
    title: name_of_lane(lane, world.town),
    period: period_of(world),
    crossings: traffic.total(),
    rose: traffic.rose(),
    rows: Workplace.all.map(workplace => {
      counts = traffic.by_workplace[Int(workplace)]
      WorkplaceRow {
        workplace: workplace.title,
        gold: counts.gold,
        rose: counts.rose,
        neither: counts.neither,
      }
    }),
    other_rose: traffic.rose() - leaders.sum(entry => entry.rose),
    leaders,
  }
}

pub fn Topic.show(self, town: Town, edit overlay: Overlay) {
  :lane(id) = self else return
  overlay.outline_lane(town.streets.lanes[id], palette.highlight)
}

// The newest comes first, and each entry has its rose crossings in the whole town.
pub data ChangeReport { period: Text, entries: List<Entry> }

pub fn ChangeReport.of(world: World) -> ChangeReport {
  town = world.pavement.census().town
  entries = world.town.changes.latest.reversed().map(change => {
    Entry.of(:change(change), town.rose_from(:change(change)), world)
  })

  ChangeReport { period: period_of(world), entries }
}

// An opening is listed among the changes, but nothing ever comes from one.
pub fn Entry.can_be_traced(self) -> Bool {
  not (@source is :change(change) and change.deed is :opened(_))
}

// The morning that the pavement's census covers.
fn period_of(world: World) -> Text {
  if world.history.last() is some(last) { "morning {last.number}" } else { "morning 1 so far" }
}

// ## Tracing

// The entry has the source's rose crossings in the whole town, which had `town_rose`.
pub data Trace { entry: Entry, town_rose: Int }

pub fn Trace.of(source: Source, world: World) -> Trace {
  town = world.pavement.census().town
  Trace { entry: Entry.of(source, town.rose_from(source), world), town_rose: town.rose() }
}

// Lights each lane where the source had rose crossings. The more it had, the wider and paler.
pub fn show_trace(source: Source, world: World, edit overlay: Overlay) {
  overlay.dims_the_town = true
  counts = world.pavement.census().lanes.map(traffic => traffic.rose_from(source))
  lit = List
    .filled_by(counts.size, id => id)
    .filter(id => counts[id] > 0)
    .sorted_by(id => counts[id])
  most = counts[lit.last() else return]
  for id in lit {
    strength = sqrt(F32(counts[id]) / F32(most))
    color = srgb(palette.rose) * (0.8 + strength * 1.6)
    overlay.trace_lane(world.town.streets.lanes[id], 1 + strength * 2.6, color.opaque())
  }
}

// ## Plain words

fn Entry.of(source: Source, rose: Size, world: World) -> Entry {
  var to_meet: Passenger? = none
  (title, detail): (Text, Text) = match source {
    :passenger(who) => {
      if world.crowd.still_comes(who) { to_meet = who }
      name = acquaintance.name_of(who.seat, who.nature)
      workplace = "Of the {who.nature.workplace.title}"
      (
        "{name} on morning {who.morning}",
        if to_meet is none { "{workplace}, no longer comes" } else { workplace },
      )
    }
    :change(change) => {
      (what, where_it_was) = tell(change.deed, world.town)
      ("{what} on morning {world.morning_of(change)}", where_it_was)
    }
    :first_sign(index, at) =>
      (name_of_sign(index, world.town), "{whereabouts(at, world.town)}, as the town put it up")
  }

  Entry { source, title, detail, rose, to_meet }
}

// What was done, and where.
fn tell(deed: Deed, town: Town) -> (Text, Text) {
  match deed {
    :closed(lane) => ("{kind_of(lane, town)} closed", "In the {quarter_of_lane(lane, town)}")
    :opened(lane) => ("{kind_of(lane, town)} opened", "In the {quarter_of_lane(lane, town)}")
    :moved(workplace) => ("{workplace.title} moved", "")
    :placed_sign(index, at) => ("{name_of_sign(index, town)} placed", whereabouts(at, town))
    :turned_sign(index, at) => ("{name_of_sign(index, town)} turned", whereabouts(at, town))
  }
}

fn name_of_sign(index: Size, town: Town) -> Text {
  "Sign to the {town.signs[index].workplace.title}"
}

fn name_of_lane(lane: LaneId, town: Town) -> Text {
  if town.streets.lanes[lane].kind == :pier { return "The pier" }
  "{kind_of(lane, town)} in the {quarter_of_lane(lane, town)}"
}

fn kind_of(lane: LaneId, town: Town) -> Str {
  if town.streets.lanes[lane].kind == :bridge { "Bridge" } else { "Alley" }
}

fn whereabouts(junction: JunctionId, town: Town) -> Text {
  "In the {quarter_at(town.streets.junctions[junction].at)}"
}

fn quarter_of_lane(lane: LaneId, town: Town) -> Text {
  quarter_at(town.streets.lanes[lane].point_at(0.5))
}

const quarters: List<List<Text>> = [
  ["north-west", "north", "north-east"],
  ["west", "center", "east"],
  ["south-west", "south", "south-east"],
]

// Lanes have no names, so a place is told by which ninth of the town it's in.
fn quarter_at(at: Vec2) -> Text {
  quarters[third_of(at.y, 350, 650)][third_of(at.x, 750, 1200)]
}

fn third_of(place: F32, low: F32, high: F32) -> Size {
  if place < low { 0 } else if place < high { 1 } else { 2 }
}
