// Lays out a new town from a seed. Junctions are scattered over the dry land, and two are joined if
// no third lies between them, which gives the uneven blocks of a town that nobody planned.
import math { tau }
import random { Rng }
import shading { Vec2, direction, mix, smoothstep, vec2 }
import ./geography
import ./streets { JunctionId, Lane, LaneKind, Streets, has_pier }

const spacing: F32 = 76
const longest_lane: F32 = 185

// How far up the valley each bridge is.
const bridges: [F32; _] = [310, 600, 890, 1220]

// A workplace needs this much room on every side of its middle.
pub const plot_radius: F32 = 33

pub fn lay_out(seed: Int) -> Streets {
  claim has_pier(result)

  var rng = random.new(seed), plan = Streets.new()
  add_harbor(edit plan)
  for along in bridges { add_bridge(edit plan, along) }
  line_the_banks(edit plan, edit rng)
  scatter_junctions(edit plan, edit rng)
  join_neighbors(edit plan, edit rng)
  for id in 0..plan.junctions.size { plan.set_plot(id, plot_beside(plan, id)) }
  plan
}

fn straight(plan: Streets, kind: LaneKind, from: JunctionId, to: JunctionId, width: F32) -> Lane {
  Lane { kind, from, to, start: plan.junctions[from].at, end: plan.junctions[to].at, width }
}

// The pier, and the streets that fan out from its foot.
fn add_harbor(edit plan: Streets) {
  claim if (old plan.junctions).is_empty() { has_pier(plan) }

  berth = plan.add_junction(geography.berth)
  quay = plan.add_junction(geography.quay)
  plan.add_lane(straight(plan, :pier, berth, quay, 40))
  for degrees in [-84, -29, 27, 86] {
    end = plan.add_junction(geography.quay + direction(F32(degrees).to_radians()) * 108)
    plan.add_lane(Lane { ..straight(plan, :alley, quay, end, 26), bend: 0.04 })
  }
}

fn add_bridge(edit plan: Streets, along: F32) {
  claim if has_pier(old plan) { has_pier(plan) }

  near = plan.add_junction(beside_river(along, -1))
  far = plan.add_junction(beside_river(along, 1))
  plan.add_lane(straight(plan, :bridge, near, far, 23))
}

// A spot a little back from the north bank if `side` is -1, or from the south bank if it's 1.
fn beside_river(along: F32, side: F32) -> Vec2 {
  middle = geography.river_at(along)
  across = (geography.river_at(along + 1) - middle).normalize_or_zero().perpendicular()
  middle + across * (side * (geography.river_half_width + 30))
}

// The waterside is settled first, so that the town comes right down to the river.
fn line_the_banks(edit plan: Streets, edit rng: Rng) {
  claim if has_pier(old plan) { has_pier(plan) }

  for _ in 0..40 {
    side: F32 = if rng.chance(0.5) { -1 } else { 1 }
    settle(edit plan, beside_river(F32(rng.float()) * 1400, side))
  }
}

fn scatter_junctions(edit plan: Streets, edit rng: Rng) {
  claim if has_pier(old plan) { has_pier(plan) }

  for _ in 0..2500 {
    (x, y) = rng.float32_pair()
    settle(edit plan, vec2(x, y) * geography.extent)
  }
}

// Adds a junction here, if it's a dry spot in town that isn't too near another.
fn settle(edit plan: Streets, at: Vec2) {
  if geography.from_water(at) < 26 or geography.from_country(at) < 0 { return }
  if plan.junctions.any(other => (other.at - at).length() < spacing) { return }
  _ = plan.add_junction(at)
}

fn join_neighbors(edit plan: Streets, edit rng: Rng) {
  claim if has_pier(old plan) { has_pier(plan) }

  for to in 0..plan.junctions.size {
    for from in streets.berth + 1..to {
      if not are_neighbors(plan, from, to) { continue }
      lane = crooked(straight(plan, :alley, from, to, 0), edit rng)
      if is_dry(lane) { plan.add_lane(lane) }
    }
  }
}

fn are_neighbors(plan: Streets, from: JunctionId, to: JunctionId) -> Bool {
  (start, end) = (plan.junctions[from].at, plan.junctions[to].at)
  apart = (end - start).length()
  if apart > longest_lane or plan.junctions[from].exits.any(way => way.to == to) { return false }
  not plan.junctions.any(third => {
    (to_start, to_end) = (start - third.at, end - third.at)
    to_start.dot(to_end) < 0 or max(to_start.length(), to_end.length()) < apart * 0.96
  })
}

// Lanes are broad near the harbor, and dwindle to alleys at the back of the town.
fn crooked(lane: Lane, edit rng: Rng) -> Lane {
  (bend, kink) = rng.float32_pair()
  remoteness = smoothstep(100, 900, (lane.start - geography.quay).length())
  width = mix(22, 15, remoteness) + F32(rng.float()) * 4
  Lane { ..lane, width, bend: (bend - 0.5) * 0.22, kink: (kink - 0.5) * 0.13 }
}

fn is_dry(lane: Lane) -> Bool {
  for piece in 0..=streets.pieces_per_lane {
    if geography.from_water(lane.joint(piece)) < lane.width / 2 + 2 { return false }
  }

  true
}

// The roomiest spot that's a few steps from a junction, if it's roomy enough.
fn plot_beside(plan: Streets, id: JunctionId) -> Vec2? {
  junction = plan.junctions[id]
  if junction.exits.is_empty() { return none }
  spots = List.filled_by(16, k => junction.at + direction(F32(k) * tau / 16) * 54)
  best = try spots.max_by(spot => room_at(plan, spot))
  if room_at(plan, best) >= plot_radius { best } else { none }
}

fn room_at(plan: Streets, at: Vec2) -> F32 {
  min(plan.clearance(at, 50), min(geography.from_water(at), geography.from_country(at) + 45))
}
