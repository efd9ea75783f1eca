// The proof of two rules: a walker judges others only by where they are and how fast they walk, and
// nobody steers by sources or by the pavement. It puts the same walker in two crowds that may
// differ in everything else, and shows that a tick takes them the same way in both.
// `goes_by_appearances` states that, and the rest leads up to it. Nothing here runs.
part of crowd

// Everyone is in the same place in both crowds, and walks at the same pace. They may differ in
// their destinations, memories, patience and reasons, and anyone may differ in their sources.
spec fn look_alike(one: Crowd, other: Crowd) -> Bool {
  one.walkers.size == other.walkers.size
    and one.roll.statuses == other.roll.statuses
    and one.departures == other.departures
    and every k in 0..one.walkers.size {
      one.walkers[k].way == other.walkers[k].way
        and one.walkers[k].along == other.walkers[k].along
        and one.walkers[k].pace() == other.walkers[k].pace()
    }
}

// The same passenger is in two crowds that look alike, and has the same luck in both.
spec fn are_alike_to(id: Size, one: Crowd, other: Crowd) -> Bool {
  look_alike(one, other)
    and id < one.walkers.size
    and identical(one.walkers[id], other.walkers[id])
    and identical(one.rng, other.rng)
}

// ## From a corner, both crowds look the same

proof fn same_sights_on(one: Crowd, other: Crowd, way: Way) {
  require look_alike(one, other)
  claim one.in_sight_on(way) == other.in_sight_on(way)

  if one.departures.get(way.index()) is some(latest) {
    flat_map_same(latest, k => one.sighting(k, way), latest, k => other.sighting(k, way))
  }
}

// Nothing calls this. Its `about` line has the prover use it wherever a walker looks down the
// exits.
proof fn same_sights(one: Crowd, other: Crowd, exits: [Way]) {
  require look_alike(one, other)

  about one.in_sight(exits), other.in_sight(exits)
  claim one.in_sight(exits) == other.in_sight(exits)

  prove every way in exits { one.in_sight_on(way) == other.in_sight_on(way) } by {
    same_sights_on(one, other, way)
  }
}

// ## So the walker does the same in both

// The second half of `walk` keeps the crowds alike. This and `goes_by_appearances` are plain
// functions, since a lemma can't make a call that edits.
fn meet_by_appearances(id: Size, edit one: Crowd, edit other: Crowd, town: Town) {
  claim if are_alike_to(id, old one, old other) { are_alike_to(id, one, other) }

  spec were_alike = are_alike_to(id, one, other)
  _ = one.meet_junction(id, town)
  _ = other.meet_junction(id, town)

  // These are the parts of the claim. Taken all at once, they need a far longer search.
  prove if were_alike { one.roll.statuses[id] == other.roll.statuses[id] }
  prove if were_alike { one.roll.statuses == other.roll.statuses }
  prove if were_alike { identical(one.walkers[id], other.walkers[id]) }
  prove if were_alike { identical(one.rng, other.rng) }
  prove if were_alike { one.departures == other.departures }
}

spec fn differ_only_in_sources(one: Crowd, other: Crowd) -> Bool {
  identical(one, Crowd { ..other, lineages: one.lineages })
}

// A walker does exactly the same in either crowd, on either pavement, and the two then still look
// alike.
pub fn goes_by_appearances(
  id: Size,
  edit one: Crowd,
  edit other: Crowd,
  town: Town,
  edit paving: Pavement,
  edit other_paving: Pavement,
) -> ProofOnly<Bool> {
  claim result

  // A tick passes over anyone who isn't walking.
  if not one.roll.is_walking(id) or not other.roll.is_walking(id) { return proof_only(true) }
  spec were_alike = are_alike_to(id, one, other)

  // The prover can't compare two whole ticks at once, and a step can't be put inside a call of
  // `advance`. So the two halves of `walk` are first played on copies, which are compared after
  // each.
  var one_copy = copy one, other_copy = copy other
  _ = one_copy.stride(id, town)
  _ = other_copy.stride(id, town)
  prove if were_alike { are_alike_to(id, one_copy, other_copy) }
  if one_copy.walkers[id].is_at_junction() {
    meet_by_appearances(id, edit one_copy, edit other_copy, town)
  }

  prove if were_alike { are_alike_to(id, one_copy, other_copy) }  // They've walked the whole tick.

  // The claim has to be about the real tick. That makes the same calls, and then only records them,
  // so each crowd ends as its copy did.
  one.advance(id, town, edit paving)
  other.advance(id, town, edit other_paving)
  prove differ_only_in_sources(one, one_copy)
  prove if were_alike { differ_only_in_sources(other, other_copy) }
  proof_only(not are_alike_to(id, old one, old other) or are_alike_to(id, one, other))
}
