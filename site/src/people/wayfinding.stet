// The choice that a person makes at a junction. It rests on their own memory and on what can be
// seen from the corner. There's no map here, and nobody else's destination.
import random { Rng }
import ../town/compass { Heading, angle_between }
import ../town/streets { JunctionId, LaneId, Way }
import ./guides { Doubt, Glimpse, Pace }
import ./memory { Memory }

// Someone who can be seen walking away from the corner. `id` only serves to keep an eye on them.
pub data Passer { id: Size, way: Way, pace: Pace }

// `exits` are the open lanes. `sign` is where a sign for this person's workplace points, `guide` is
// whoever they've been following if that one is still in sight, and `bearing` is their rough idea
// of where work lies. `ferry` is the direction of the ferry.
pub data Corner {
  junction: JunctionId,
  exits: List<Way>,
  bearing: Heading,
  ferry: Heading,
  sign: Way? = none,
  passers: List<Passer> = [],
  guide: Passer? = none,
}

pub data Following { id: Size, pace: Pace, doubt: Doubt }

pub type Reason = habit | experiment | sign | guide(Following) | guess | homeward | waiting

pub data Choice { way: Way, reason: Reason }

// How likely a regular is to try something new at a junction, with and without a sign to tempt
// them.
const sign_curiosity = 0.4
const idle_curiosity = 0.03

// People trust their memory first, then a sign, then a guide, and last their own sense of
// direction.
pub fn choose(corner: Corner, memory: Memory, doubt: Doubt, edit rng: Rng) -> Choice? {
  claim (result is none) == corner.exits.is_empty()
  claim if result is some(choice) { corner.exits.has(choice.way) }
  claim if result is some(choice) { is_most_trusted(choice, corner, memory, doubt) }

  if memory.turns.get(corner.junction) is some(way) and is_fresh(way, corner, memory) {
    return Choice { way, reason: :habit }
  }

  if corner.sign is some(way) and is_fresh(way, corner, memory) {
    return Choice { way, reason: :sign }
  }

  if keep_guide(corner, memory, doubt) is some(choice) { return choice }
  if find_guide(corner, memory) is some(choice) { return choice }
  guess(corner, memory, edit rng)
}

// The choice comes from the first source that has a lane to offer: memory, a sign, the guide whom
// they have, or a new one. They only guess if none has.
pub spec fn is_most_trusted(choice: Choice, corner: Corner, memory: Memory, doubt: Doubt) -> Bool {
  if memory.turns.get(corner.junction) is some(way) and is_untried(way, corner, memory) {
    return choice == Choice { way, reason: :habit }
  }

  if corner.sign is some(way) and is_untried(way, corner, memory) {
    return choice == Choice { way, reason: :sign }
  }

  if corner.guide is some(guide)
      and is_untried(guide.way, corner, memory)
      and guides.reconsider(
        Glimpse { pace: guide.pace, heading: guide.way.heading },
        corner.bearing,
        doubt,
      ) is some(grown) {
    return choice.way == guide.way
      and choice.reason == :guide(Following { id: guide.id, pace: guide.pace, doubt: grown })
  }

  match choice.reason {
    :guide(guide) => {
      passer = Passer { id: guide.id, way: choice.way, pace: guide.pace }
      corner.passers.has(passer) and is_worth_following(passer, corner, memory) and guide.doubt == 0
    }
    :guess => every passer in corner.passers { not is_worth_following(passer, corner, memory) }
    else => false
  }
}

spec fn is_untried(way: Way, corner: Corner, memory: Memory) -> Bool {
  corner.exits.has(way) and every walked in memory.trail { walked.lane != way.lane }
}

spec fn is_worth_following(passer: Passer, corner: Corner, memory: Memory) -> Bool {
  is_untried(passer.way, corner, memory)
    and passer.pace >= guides.brisk
    and angle_between(passer.way.heading, corner.bearing) <= guides.about_right
}

// A lane that they've already been along this morning didn't get them there, so no habit, sign or
// guide leads them down it again.
fn is_fresh(way: Way, corner: Corner, memory: Memory) -> Bool {
  corner.exits.has(way) and memory.times_along(way.lane) == 0
}

fn Passer.glimpse(self) -> Glimpse { Glimpse { pace: @pace, heading: @way.heading } }

fn follow(passer: Passer, doubt: Doubt) -> Choice {
  Choice { way: passer.way, reason: :guide(Following { id: passer.id, pace: passer.pace, doubt }) }
}

fn keep_guide(corner: Corner, memory: Memory, doubt: Doubt) -> Choice? {
  guide = try corner.guide
  if not is_fresh(guide.way, corner, memory) { return none }
  follow(guide, try guides.reconsider(guide.glimpse(), corner.bearing, doubt))
}

fn find_guide(corner: Corner, memory: Memory) -> Choice? {
  passers = corner.passers.filter(passer => is_fresh(passer.way, corner, memory))
  chosen = try guides.pick(passers.map(passer => passer.glimpse()), corner.bearing)
  follow(passers[chosen], 0)
}

// Takes one of the least walked lanes, and favors those that start out in the right direction.
fn guess(corner: Corner, memory: Memory, edit rng: Rng) -> Choice? {
  whim = compass.turned(corner.bearing, rng.between(-35, 35))
  way = try corner.exits.min_by(
    exit => memory.times_along(exit.lane) * 360 + angle_between(exit.heading, whim)
  )
  Choice { way, reason: :guess }
}

// Now and then a regular wonders about a lane that they don't usually take. That's the only way
// that an inherited detour is ever straightened.
pub fn experiment(corner: Corner, memory: Memory, edit rng: Rng) -> Choice? {
  claim if result is some(choice) { corner.exits.has(choice.way) }

  usual = try memory.turns.get(corner.junction)
  others = corner.exits.filter(way => way != usual and is_fresh(way, corner, memory))
  if corner.sign is some(way) and others.has(way) and rng.chance(sign_curiosity) {
    return Choice { way, reason: :experiment }
  }

  if not rng.chance(idle_curiosity) { return none }
  way = try others.min_by(other => angle_between(other.heading, corner.bearing))
  if angle_between(way.heading, corner.bearing) > 90 { return none }
  Choice { way, reason: :experiment }
}

// For someone whose way back was barred, and who has walked the `used` lanes since. It's given no
// more of the corner than this, so it can't heed a sign or a guide. The first exit wins a tie.
pub fn seek_ferry(exits: [Way], ferry: Heading, used: [LaneId]) -> Way? {
  claim (result is none) == exits.is_empty()
  claim if result is some(way) {
    exits.has(way) and every other in exits { is_as_good_a_way_home(way, other, ferry, used) }
  }

  exits.min_by(exit => (used.count(lane => lane == exit.lane), angle_between(exit.heading, ferry)))
}

// It has been used less than the other, or as much and points at least as nearly at the ferry.
pub spec fn is_as_good_a_way_home(way: Way, other: Way, ferry: Heading, used: [LaneId]) -> Bool {
  (uses, others_uses) =
    (used.count(lane => lane == way.lane), used.count(lane => lane == other.lane))
  if uses != others_uses { return uses < others_uses }
  angle_between(way.heading, ferry) <= angle_between(other.heading, ferry)
}
