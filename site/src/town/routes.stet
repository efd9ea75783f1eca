// True distances through the lanes. Signs and the pavement use them, but nobody who is walking
// does.
import ./streets { JunctionId, Streets, Way }

// The distance to a junction that can't be reached.
pub const unreachable = 1_000_000_000

// The length of the shortest walk from `origin` to each junction, by Dijkstra's method. `closed`
// says of each lane whether it's shut.
pub fn distances_from(plan: Streets, origin: JunctionId, closed: [Bool]) -> List<Int> {
  var distances = List.filled(plan.junctions.size, unreachable)
  var frontier = Heap<(Int, JunctionId)>()
  frontier.push((0, origin), (a, b) => a < b)
  loop {
    (distance, junction) = frontier.pop((a, b) => a < b) else return distances
    if distance >= distances[junction] { continue }
    distances[junction] = distance
    for way in plan.junctions[junction].exits {
      if not closed[way.lane] {
        frontier.push((distance + way.length, way.to), (a, b) => a < b)
      }
    }
  }
}

// The length of the shortest walk from `origin` that leads into each way, by the way's index. Such
// a walk never leaves a junction by the lane that it came in by, so it can't use a blind alley.
pub fn approaches_from(plan: Streets, origin: JunctionId, closed: [Bool]) -> List<Int> {
  var distances = List.filled(plan.lanes.size * 2, unreachable)
  var frontier = Heap<(Int, Way)>()
  for way in plan.junctions[origin].exits { frontier.push((0, way), (a, b) => a.0 < b.0) }
  loop {
    (distance, way) = frontier.pop((a, b) => a.0 < b.0) else return distances
    if distance >= distances[way.index()] { continue }
    distances[way.index()] = distance
    if closed[way.lane] { continue }
    for next in plan.junctions[way.to].exits {
      if next.lane != way.lane {
        frontier.push((distance + way.length, next), (a, b) => a.0 < b.0)
      }
    }
  }
}
