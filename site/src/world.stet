// The town and its people, morning after morning. Nothing here draws, or knows about the page.
import ./pavement { Pavement }
import ./people/crowd { Crowd, Percent }
import ./timetable
import ./town/changes { Change }
import ./town/town { Town }

pub const ferry_capacity = 3000
pub const usual_turnover: Percent = 15

// How one morning ended. `never_landed` are those of `gone_home` who were still aboard at its bell,
// and `changes_so_far` counts all that the viewer had made by then.
pub data Morning {
  number: Int,
  arrived: Size,
  gone_home: Size,
  never_landed: Size,
  regulars: Size,
  detour_percent: Int,
  changes_so_far: Size,
}

// `turnover` is the share of seats that go to newcomers each morning.
pub type World {
  pub town: Town,
  pub turnover: Percent = usual_turnover,
  pub readonly crowd: Crowd,
  pub readonly pavement: Pavement,
  pub readonly morning: Int = 1,
  pub readonly tick: Int = 0,
  pub readonly history: List<Morning> = [],
}
  // People land by the timetable until the bell, and nobody lands or is out after it.
  claim 0 <= @tick < timetable.day_length
  claim if @tick < timetable.last_bell {
    @crowd.roll.ashore == timetable.due_ashore(@tick, @crowd.walkers.size)
  } else {
    @history.last()?.never_landed == @crowd.roll.aboard()
  }
  claim @tick < timetable.last_bell or @crowd.roll.walking == 0
  // Each morning is recorded once, and accounts for every passenger.
  claim @history.size == if @tick < timetable.last_bell { @morning - 1 } else { @morning }
  claim every index, past in @history {
    past.number == index + 1 and past.arrived + past.gone_home == @crowd.walkers.size
  }

pub fn World.new(seed: Int, passengers: Size = ferry_capacity) -> World {
  town = Town.new(seed)
  World {
    crowd: Crowd.new(town, passengers, seed),
    pavement: Pavement.new(town.streets.lanes.size),
    town,
  }
}

pub fn World.step(edit self) {
  claim @crowd.walkers.size == old @crowd.walkers.size and identical(@town, old @town)
  claim @tick == (old @tick + 1) % timetable.day_length

  // Apart from the last bell and the next ferry, only their own walking changes those ashore.
  claim if @tick != timetable.last_bell and @tick != 0 {
    every id in 0..old @crowd.roll.ashore { @crowd.follows_from(old @crowd, id, @town) }
  }

  claim if @tick == timetable.last_bell {
    @history.last()?.arrived == @crowd.roll.arrived
      and @history.last()?.gone_home == @crowd.roll.gone_home
      and @crowd.roll.ashore == @crowd.walkers.size
  }

  // Nobody lands or moves between the bell and the next ferry, and no other morning ends.
  claim if old @tick >= timetable.last_bell and @tick != 0 { identical(@crowd, old @crowd) }
  claim @tick == timetable.last_bell or @history == old @history

  @tick += 1
  if @tick <= timetable.last_bell {
    @crowd.land(@town, timetable.due_ashore(@tick, @crowd.walkers.size), @morning)
    @crowd.step(@town, edit @pavement)
  }

  if @tick == timetable.last_bell {
    @history.push(end_morning(@morning, @town, edit @crowd, edit @pavement))
  }

  if @tick > timetable.last_bell { @pavement.weather() }
  if @tick == timetable.day_length {
    @crowd.board(@town, @turnover, @morning + 1)
    (@morning, @tick) = (@morning + 1, 0)
  }
}

pub fn World.is_night(self) -> Bool { @tick >= timetable.last_bell }

// Ends the morning there and then. The clock skips to the last bell, so the night is as ever.
pub fn World.ring_bell(edit self) {
  // A morning ends just once, since the bell does nothing at night.
  claim @tick >= timetable.last_bell
  claim if old @tick >= timetable.last_bell { identical(self, old self) }
  claim if old @tick < timetable.last_bell {
    @tick == timetable.last_bell
      and @history[..@history.size - 1] == old @history
      and @history.last()?.arrived == old @crowd.roll.arrived
  }

  // It changes nothing in the town, and nobody lands, takes a step or gets a source.
  claim @morning == old @morning and identical(@town, old @town)
  claim identical(@pavement.lanes, old @pavement.lanes)
  claim identical(@crowd.walkers, old @crowd.walkers)
  claim identical(@crowd.lineages, old @crowd.lineages)

  // Whoever was out goes home. Nobody is called out of work, or counted as ashore who never was.
  claim every id, was in old @crowd.roll.statuses {
    @crowd.roll.statuses[id] == if was == :walking { :gone_home } else { was }
  }

  if @is_night() { return }
  @tick = timetable.last_bell
  @history.push(end_morning(@morning, @town, edit @crowd, edit @pavement))
}

fn end_morning(number: Int, town: Town, edit people: Crowd, edit paving: Pavement) -> Morning {
  people.send_walkers_home()
  Morning {
    number,
    arrived: people.roll.arrived,
    gone_home: people.roll.gone_home + people.roll.aboard(),
    never_landed: people.roll.aboard(),
    regulars: people.walkers.count(walker => walker.memory.knows_the_way),
    detour_percent: paving.close_morning(),
    changes_so_far: town.changes.count,
  }
}

// A change that's made after the last bell belongs to the next morning, which is the first that it
// can affect.
pub fn World.morning_of(self, change: Change) -> Int {
  @history.partition_point(past => past.changes_so_far < change.number) + 1
}

// Whether the viewer changed anything on a morning that has ended.
pub fn World.had_change(self, morning: Int) -> Bool {
  before = if morning == 1 { 0 } else { @history[morning - 2].changes_so_far }
  @history[morning - 1].changes_so_far > before
}
