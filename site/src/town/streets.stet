// The town's junctions, and the lanes between them. These never change once they're laid out.
import math { pi }
import shading { Vec2, saturate, sin }
import ./compass { Heading }

pub type JunctionId = Size
pub type LaneId = Size

// Every walk starts from the first junction, which is at the ferry's end of the pier.
pub const berth: JunctionId = 0

// Walking is measured in whole hundredths of the map's unit.
pub const steps_per_unit = 100

pub type LaneKind = alley | bridge | pier

// `bend` bows a lane to one side, and `kink` makes an S of it.
pub data Lane {
  kind: LaneKind,
  from: JunctionId,
  to: JunctionId,
  start: Vec2,
  end: Vec2,
  width: F32,
  bend: F32 = 0,
  kink: F32 = 0,
}

// A lane, as it's walked in one direction.
pub data Way { lane: LaneId, from: JunctionId, to: JunctionId, length: Size, heading: Heading }

// `plot` is the middle of a space beside the junction that's large enough for a workplace.
pub data Junction { at: Vec2, exits: List<Way> = [], plot: Vec2? = none }

pub type Streets {
  pub readonly junctions: List<Junction> = [],
  pub readonly lanes: List<Lane> = [],
}
  // A junction's exits start there, and each runs from one end of a real lane to the other.
  claim every id, junction in @junctions {
    every way in junction.exits { way.from == id and runs_along(way, @lanes) }
  }

pub spec fn runs_along(way: Way, lanes: [Lane]) -> Bool {
  lane = lanes.get(way.lane) else return false
  if way.length == 0 { return false }
  (way.from == lane.from and way.to == lane.to) or (way.from == lane.to and way.to == lane.from)
}

// The first way out of the berth is a pier.
pub spec fn has_pier(plan: Streets) -> Bool {
  plan.junctions.size > berth
    and plan.junctions[berth].exits.size > 0
    and plan.lanes.get(plan.junctions[berth].exits[0].lane)?.kind == :pier
}

// A lane's curve is measured and drawn as this many straight pieces.
pub const pieces_per_lane = 8

// The middle of the lane, as `progress` goes from 0 at its start to 1 at its end.
pub fn Lane.point_at(self, progress: F32) -> Vec2 {
  aside = sin(progress * pi) * @bend + sin(progress * 2 * pi) * @kink
  @start.mix(@end, progress) + (@end - @start).perpendicular() * aside
}

pub fn Lane.direction_at(self, progress: F32) -> Vec2 {
  (@point_at(progress + 0.02) - @point_at(progress - 0.02)).normalize_or_zero()
}

// Where one of the lane's straight pieces starts.
pub fn Lane.joint(self, piece: Int) -> Vec2 { @point_at(F32(piece) / pieces_per_lane) }

pub fn Lane.length(self) -> F32 {
  var length: F32 = 0
  for piece in 0..pieces_per_lane { length += (@joint(piece + 1) - @joint(piece)).length() }
  length
}

// How far a point is from the lane's edge, which is negative on the lane.
pub fn Lane.distance_to(self, at: Vec2) -> F32 {
  chord = @end - @start
  progress = saturate((at - @start).dot(chord) / chord.length_squared())
  (at - @point_at(progress)).length() - @width / 2
}

pub fn Way.reversed(self) -> Way {
  Way { ..self, from: @to, to: @from, heading: compass.turned(@heading, 180) }
}

// Numbers the ways from 0, two to a lane.
pub fn Way.index(self) -> Int {
  @lane * 2 + (if @from < @to { 0 } else { 1 })
}

pub fn Streets.new() -> Streets { Streets {} }

pub fn Streets.add_junction(edit self, at: Vec2) -> JunctionId {
  @junctions.push(Junction { at })
  @junctions.size - 1
}

pub fn Streets.set_plot(edit self, id: JunctionId, plot: Vec2?) {
  claim if has_pier(old self) { has_pier(self) }

  @junctions[id].plot = plot
}

pub fn Streets.add_lane(edit self, lane: Lane) {
  claim if has_pier(old self) { has_pier(self) }

  way = Way {
    lane: @lanes.size,
    from: lane.from,
    to: lane.to,
    length: (lane.length() * steps_per_unit).to_int_clamped(1, 1_000_000),
    heading: compass.heading_of(lane.end - lane.start),
  }

  @junctions[lane.from].exits.push(way)
  @junctions[lane.to].exits.push(way.reversed())
  @lanes.push(lane)
}

// The way down the pier, from the ferry.
pub fn Streets.gangway(self) -> Way { @junctions[berth].exits[0] }

// A point on a way. `aside` runs from -1 at the walker's left edge to 1 at their right.
pub fn Streets.point_on(self, way: Way, progress: F32, aside: F32 = 0) -> Vec2 {
  lane = @lanes[way.lane]
  (along, right) = if way.from == lane.from { (progress, aside) } else { (1 - progress, -aside) }
  lane.point_at(along) + lane.direction_at(along).perpendicular() * (right * lane.width / 2)
}

// How far a point is from the nearest lane's edge, or `limit` if none is that near.
pub fn Streets.clearance(self, at: Vec2, limit: F32) -> F32 {
  var nearest = limit
  for lane in @lanes {
    // No lane strays farther than this from its middle, and most can be skipped for being far off.
    reach = limit + 115
    if (at - lane.start.mix(lane.end, 0.5)).length_squared() > reach * reach { continue }
    nearest = min(nearest, lane.distance_to(at))
  }

  nearest
}
