// The proof that nobody's choice depends on where anyone else is going. Nothing here runs.
part of crowd

// Everyone is in the same place in both crowds, and walks at the same pace. They may differ in
// their destinations, memories, patience and reasons, and anyone may differ in their sources.
spec fn look_alike(one: Crowd, other: Crowd) -> Bool {
  one.walkers.size == other.walkers.size
    and one.roll.statuses == other.roll.statuses
    and one.departures == other.departures
    and every k in 0..one.walkers.size {
      one.walkers[k].way == other.walkers[k].way
        and one.walkers[k].along == other.walkers[k].along
        and one.walkers[k].pace() == other.walkers[k].pace()
    }
}

// The same passenger is in two crowds that look alike, and has the same luck in both.
spec fn are_alike_to(id: Size, one: Crowd, other: Crowd) -> Bool {
  look_alike(one, other)
    and id < one.walkers.size
    and identical(one.walkers[id], other.walkers[id])
    and identical(one.rng, other.rng)
}

proof fn same_sights_on(one: Crowd, other: Crowd, way: Way) {
  require look_alike(one, other)
  claim one.in_sight_on(way) == other.in_sight_on(way)

  if one.departures.get(way.index()) is some(latest) {
    flat_map_same(latest, k => one.sighting(k, way), latest, k => other.sighting(k, way))
  }
}

proof fn same_sights(one: Crowd, other: Crowd, exits: [Way]) {
  require look_alike(one, other)

  about one.in_sight(exits), other.in_sight(exits)
  claim one.in_sight(exits) == other.in_sight(exits)

  prove every way in exits { one.in_sight_on(way) == other.in_sight_on(way) } by {
    same_sights_on(one, other, way)
  }
}

// The second half of a tick. Only the proof below calls this.
fn meet_by_appearances(id: Size, edit one: Crowd, edit other: Crowd, town: Town) {
  claim if are_alike_to(id, old one, old other) { are_alike_to(id, one, other) }

  spec were_alike = are_alike_to(id, one, other)
  _ = one.meet_junction(id, town)
  _ = other.meet_junction(id, town)

  // Taken all at once, these need a far longer search.
  prove if were_alike { one.roll.statuses[id] == other.roll.statuses[id] }
  prove if were_alike { one.roll.statuses == other.roll.statuses }
  prove if were_alike { identical(one.walkers[id], other.walkers[id]) }
  prove if were_alike { identical(one.rng, other.rng) }
  prove if were_alike { one.departures == other.departures }
}

// A walker does exactly the same in either crowd, on either pavement, and the two then still look
// alike.
pub fn goes_by_appearances(
  id: Size,
  edit one: Crowd,
  edit other: Crowd,
  town: Town,
  edit paving: Pavement,
  edit other_paving: Pavement,
) -> ProofOnly<Bool> {
  claim result

  // A tick passes over anyone who isn't walking.
  if not one.roll.is_walking(id) or not other.roll.is_walking(id) { return proof_only(true) }
  spec were_alike = are_alike_to(id, one, other)

  // The tick is first played out on copies, a half at a time.
  var one_copy = copy one, other_copy = copy other
  var worn = copy paving, other_worn = copy other_paving
  one_copy.stride(id, town, edit worn)
  other_copy.stride(id, town, edit other_worn)
  prove if were_alike { are_alike_to(id, one_copy, other_copy) }
  if one_copy.walkers[id].is_at_junction() {
    meet_by_appearances(id, edit one_copy, edit other_copy, town)
  }

  prove if were_alike { are_alike_to(id, one_copy, other_copy) }

  one.advance(id, town, edit paving)
  other.advance(id, town, edit other_paving)

  // Taken all at once, these need a far longer search.
  prove if were_alike { one.roll.statuses[id] == other.roll.statuses[id] }
  prove if were_alike { one.roll.statuses == other.roll.statuses }
  prove if were_alike { identical(one.walkers[id], other.walkers[id]) }
  prove if were_alike { identical(one.rng, other.rng) }
  prove if were_alike { one.departures == other.departures }
  proof_only(not are_alike_to(id, old one, old other) or are_alike_to(id, one, other))
}
