// Fills the blocks between the lanes with houses and trees. They're only scenery.
import random { Rng }
import shading { Vec2, mix, noise, smoothstep, vec2 }
import ../town/geography
import ../town/streets { Lane, Streets }
import ./houses { House }
import ./trees { Tree }

pub data Blocks { houses: List<House> = [], trees: List<Tree> = [] }

pub fn fill(plan: Streets) -> Blocks {
  var blocks = Blocks {}, rng = random.new(plan.lanes.size)
  for lane in plan.lanes {
    if lane.kind != :alley { continue }
    for side in [-1, 1] { blocks.build_terrace(plan, lane, F32(side), edit rng) }
  }

  blocks.build_backyards(plan, edit rng)
  blocks.plant_trees(plan, edit rng)

  // Taller roofs are drawn over lower ones.
  blocks.houses.sort_by(house => house.height)
  blocks
}

fn between(low: F32, high: F32, edit rng: Rng) -> F32 { mix(low, high, F32(rng.float())) }

// A row of houses along one side of a lane, with gaps toward the edge of town.
fn Blocks.build_terrace(edit self, plan: Streets, lane: Lane, side: F32, edit rng: Rng) {
  length = lane.length()
  var built: F32 = 8
  while built < length - 12 {
    half = vec2(between(6, 10.5, edit rng), between(7, 11, edit rng))
    progress = (built + half.x) / length
    along = lane.direction_at(progress) * side
    at = lane.point_at(progress) + along.perpendicular() * (lane.width / 2 + 2.6 + half.y)
    house = House { at, along, half, height: between(6, 13, edit rng), luck: F32(rng.float()) }
    is_wanted = F32(rng.float()) < 0.45 + smoothstep(-20, 70, geography.from_country(at)) * 0.52
    if not @has_room_for(house, plan) {
      built += 3
      continue
    }

    if is_wanted { @houses.push(house) }
    built += half.x * 2
  }
}

// Lower wings and sheds, behind the houses that face the lanes.
fn Blocks.build_backyards(edit self, plan: Streets, edit rng: Rng) {
  for index in 0..@houses.size {
    front = @houses[index]
    half = vec2(between(5, 9, edit rng), between(5.5, 9.5, edit rng))
    at = front.at + front.along.perpendicular() * (front.half.y + half.y - 1)
    wing = House {
      at,
      along: front.along,
      half,
      height: between(4, 6, edit rng),
      luck: F32(rng.float()),
    }

    is_wanted = rng.chance(0.7) and geography.from_country(at) > 30
    if is_wanted and @has_room_for(wing, plan) { @houses.push(wing) }
  }
}

// Houses may lean on each other, but they keep off the lanes and out of the water.
fn Blocks.has_room_for(self, house: House, plan: Streets) -> Bool {
  if plan.clearance(house.at, 5) < 5 { return false }
  if house.corners().any(at => geography.from_water(at) < 5 or plan.clearance(at, 2) < 1) {
    return false
  }

  not @houses.any(
    other => (other.at - house.at).length_squared() < 900
      and other.distance_to(house.at) < min(house.half.x, house.half.y) - 2.5
  )
}

// Trees grow wherever there's space in town, and in copses out in the fields.
fn Blocks.plant_trees(edit self, plan: Streets, edit rng: Rng) {
  for _ in 0..5200 {
    at = vec2(between(280, 1950, edit rng), between(-170, 1230, edit rng))
    tree = Tree { at, radius: between(5.5, 11, edit rng), luck: F32(rng.float()) }
    is_field = geography.from_country(at) < -35 and noise(at / 110) < 0.62
    if is_field or geography.from_water(at) < 6 or plan.clearance(at, 12) < tree.radius { continue }
    if @houses.any(house => (house.at - at).length_squared() < 900 and house.distance_to(at) < 3) {
      continue
    }

    @trees.push(tree)
  }
}
