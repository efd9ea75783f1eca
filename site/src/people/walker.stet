// One passenger: who they are, what they know, and where they've got to this morning.
import random { Rng }
import ../town/streets { JunctionId, LaneId, Way }
import ../town/town { Workplace }
import ./guides { Doubt, Pace }
import ./memory { Memory }
import ./wayfinding { Choice, Corner, Passer, Reason }

// How fast someone walks when they're unsure. A few look brisk even then, and get followed.
pub type Gait = Int where 120 <= it <= 180

// `skew` is how many degrees their sense of direction is out by, and `patience` is how many ticks
// they'll search for.
pub data Nature { workplace: Workplace, gait: Gait, skew: Int, patience: Int }

pub fn Nature.random(edit rng: Rng) -> Nature {
  claim -42 <= result.skew <= 42 and 1100 <= result.patience <= 1500

  Nature {
    workplace: Workplace.all[rng.below(Workplace.all.size)],
    gait: 120 + rng.below(61),
    skew: rng.between(-42, 42),
    patience: rng.between(1100, 1500),
  }
}

// `expected_door` is where they believe their workplace to be. They're `along` steps down `way`,
// stand still for `pause` more ticks, and give up after `ticks_left`. If a barrier then blocks
// their way back, `since_barrier` has each lane that they've walked to the end of since they met
// it.
pub type Walker {
  pub readonly nature: Nature,
  pub readonly memory: Memory,
  pub readonly expected_door: JunctionId,
  pub readonly mornings: Size = 0,
  pub readonly way: Way,
  pub readonly along: Size = 0,
  pub readonly reason: Reason = :guess,
  pub readonly pause: Size = 0,
  pub readonly ticks_left: Int = 0,
  pub readonly has_experimented: Bool = false,
  pub readonly since_barrier: List<LaneId>? = none,
}

pub fn Walker.new(nature: Nature, door: JunctionId, gangway: Way) -> Walker {
  claim result.memory.reached.size == 0

  Walker { nature, memory: Memory.new(), expected_door: door, way: gangway }
}

// Anyone who has found their way to work before at least strides down the pier.
pub fn Walker.first_reason(self) -> Reason {
  if @memory.turns.is_empty() { :guess } else { :habit }
}

pub fn Walker.step_ashore(edit self, gangway: Way) {
  claim identical(@memory.reached, old @memory.reached)

  @memory.start_morning()
  @mornings += 1
  (@way, @along, @pause) = (gangway, 0, 0)
  @reason = @first_reason()
  (@ticks_left, @has_experimented, @since_barrier) = (@nature.patience, false, none)
}

// ## What others can see

pub fn Walker.pace(self) -> Pace {
  // However slow their gait, someone who is striding on from memory looks worth following.
  claim if @reason == :habit and @pause == 0 and not @is_at_junction() { result >= guides.brisk }

  if @pause > 0 or @is_at_junction() { return 0 }
  match @reason {
    :habit | :experiment => @nature.gait + 75
    :sign => @nature.gait + 55
    :guide(guide) => min(guide.pace, @nature.gait + 65)
    :guess => @nature.gait
    :homeward => @nature.gait + 130  // They run, so as not to miss the ferry.
    :waiting => 0
  }
}

pub fn Walker.as_seen(self, id: Size) -> Passer { Passer { id, way: @way, pace: @pace() } }

// Two people who differ only in where they're going, or in what they know, look exactly alike.
pub proof fn destination_is_hidden(
  walker: Walker,
  workplace: Workplace,
  door: JunctionId,
  memory: Memory,
  id: Size,
) {
  spec double = Walker {
    ..walker,
    nature: Nature { ..walker.nature, workplace },
    expected_door: door,
    memory,
  }

  claim double.as_seen(id) == walker.as_seen(id)
}

// ## Walking

pub fn Walker.is_at_junction(self) -> Bool { @along >= @way.length }

pub fn Walker.guide(self) -> Size? {
  if @reason is :guide(guide) { guide.id } else { none }
}

pub fn Walker.has_given_up(self) -> Bool { @ticks_left <= 0 }

// Walks for one tick, and returns true if that brought them to the end of their lane.
pub fn Walker.stride(edit self) -> Bool {
  claim result == (@is_at_junction() and not old @is_at_junction())
  claim @way == old @way and @along == old @along + old @pace()

  // The only junctions that they come to know are the ends of a lane that they've just walked.
  claim every junction: JunctionId {
    @memory.reached.has(junction)
      == ((old @memory.reached).has(junction)
        or (result and (junction == @way.from or junction == @way.to)))
  }

  @ticks_left -= 1
  if @is_at_junction() { return false }
  @along += @pace()
  if @pause > 0 { @pause -= 1 }
  if not @is_at_junction() { return false }
  @memory.walked(@way)
  if edit @since_barrier is some(used) { used.push(@way.lane) }
  true
}

// They haven't yet taken a step down their lane, and now can't. They stand as if they had just come
// out of it, which is at the same junction, with the choice to make again.
pub fn Walker.step_back(edit self) { (@way, @along) = (@way.reversed(), @way.length) }

// Chooses a lane and sets off down it. Someone who has no lane to take waits where they are.
pub fn Walker.turn(edit self, corner: Corner, edit rng: Rng) {
  claim identical(@memory.reached, old @memory.reached)
  claim (@way == old @way and @along == old @along) or (corner.exits.has(@way) and @along == 0)
  claim @has_chosen(old self, corner)

  if @memory.turns.get(corner.junction) is some(way) and not corner.exits.has(way) {
    @memory.find_closed(way)
  }

  if @has_given_up() and @since_barrier is none and @way_home(corner) is none {
    @since_barrier = some([])
  }

  choice = @choose(corner, edit rng) else {
    @reason = :waiting
    return
  }

  (@way, @along, @reason) = (choice.way, 0, choice.reason)
  if choice.reason == :experiment { @has_experimented = true }
  @pause = if choice.reason == :homeward { 0 } else { @pause + @hesitation(edit rng) }
}

// Everyone takes an exit if there is one. Someone who has given up goes back the way that they came
// until that's barred, and from then on seeks the ferry. Anyone else brings the doubt that they had
// to the choice. Only a regular may experiment, and only once in a morning.
pub spec fn Walker.has_chosen(self, before: Walker, corner: Corner) -> Bool {
  has_stayed = @way == before.way and @along == before.along and @reason == :waiting
  if corner.exits.is_empty() { return has_stayed }
  if @along != 0 { return false }
  if before.has_given_up() {
    if @reason != :homeward { return false }
    if before.since_barrier is none
        and before.memory.way_back() is some(back)
        and corner.exits.has(back) {
      return @way == back
    }

    used = before.since_barrier else []
    return every other in corner.exits {
      wayfinding.is_as_good_a_way_home(@way, other, corner.ferry, used)
    }
  }

  if @reason == :experiment {
    return before.memory.knows_the_way and not before.has_experimented
  }

  doubt = if before.reason is :guide(guide) { guide.doubt } else { 0 }
  wayfinding.is_most_trusted(Choice { way: @way, reason: @reason }, corner, before.memory, doubt)
}

fn Walker.choose(self, corner: Corner, edit rng: Rng) -> Choice? {
  claim if result is some(choice) { corner.exits.has(choice.way) }

  if @has_given_up() {
    return Choice { way: try @way_home(corner), reason: :homeward }
  }

  if @memory.knows_the_way and not @has_experimented {
    if wayfinding.experiment(corner, @memory, edit rng) is some(choice) { return choice }
  }

  doubt: Doubt = if @reason is :guide(guide) { guide.doubt } else { 0 }
  wayfinding.choose(corner, @memory, doubt, edit rng)
}

fn Walker.way_home(self, corner: Corner) -> Way? {
  if @since_barrier is some(used) {
    return wayfinding.seek_ferry(corner.exits, corner.ferry, used)
  }

  back = try @memory.way_back()
  if corner.exits.has(back) { back } else { none }
}

// It takes a moment to read a sign, and longer to make up one's own mind.
fn Walker.hesitation(self, edit rng: Rng) -> Size {
  match @reason {
    :sign => 8
    :guess if @nature.gait < guides.brisk => 10 + rng.below(30)
    else => 0
  }
}

// They've come to the old door, where a notice gives the new address. They take fresh heart.
pub fn Walker.read_notice(edit self, door: JunctionId) {
  claim identical(@memory.reached, old @memory.reached)

  @expected_door = door
  @memory.expect_change()
  (@pause, @ticks_left, @since_barrier) = (40, @nature.patience, none)
}

// Returns the turnings that the walk taught them.
pub fn Walker.arrive(edit self) -> ignorable List<Way> {
  claim identical(@memory.reached, old @memory.reached)

  if @expected_door != @way.to { @memory.expect_change() }
  @expected_door = @way.to
  @memory.learn(@has_experimented)
}
