// True distances through the lanes. Signs and the pavement use them, but nobody who is walking
// does.
import ./streets { JunctionId, Streets }

// The distance to a junction that can't be reached.
pub const unreachable = 1_000_000_000

// The length of the shortest walk from `origin` to each junction, by Dijkstra's method. `closed`
// says of each lane whether it's shut.
pub fn distances_from(plan: Streets, origin: JunctionId, closed: [Bool]) -> List<Int> {
  var distances = List.filled(plan.junctions.size, unreachable)
  var frontier = Heap<(Int, JunctionId)>()
  frontier.push((0, origin), (a, b) => a < b)
  loop {
    (distance, junction) = frontier.pop((a, b) => a < b) else return distances
    if distance >= distances[junction] { continue }
    distances[junction] = distance
    for way in plan.junctions[junction].exits {
      if not closed[way.lane] {
        frontier.push((distance + way.length, way.to), (a, b) => a < b)
      }
    }
  }
}
