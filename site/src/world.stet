// The town and its people, morning after morning. Nothing here draws, or knows about the page.
import ./pavement { Pavement }
import ./people/crowd { Crowd, Percent }
import ./timetable
import ./town/town { Town }

pub const ferry_capacity = 3000
pub const usual_turnover: Percent = 15

// How one morning ended.
pub data Morning {
  number: Int,
  arrived: Size,
  gone_home: Size,
  regulars: Size,
  detour_percent: Int,
}

// `turnover` is the share of seats that go to newcomers each morning.
pub type World {
  pub town: Town,
  pub turnover: Percent = usual_turnover,
  pub readonly crowd: Crowd,
  pub readonly pavement: Pavement,
  pub readonly morning: Int = 1,
  pub readonly tick: Int = 0,
  pub readonly history: List<Morning> = [],
}

pub fn World.new(seed: Int, passengers: Size = ferry_capacity) -> World {
  town = Town.new(seed)
  World {
    crowd: Crowd.new(town, passengers, seed),
    pavement: Pavement.new(town.streets.lanes.size),
    town,
  }
}

pub fn World.step(edit self) {
  @tick += 1
  @crowd.land(@town, timetable.due_ashore(@tick, @crowd.walkers.size))
  @crowd.step(@town, edit @pavement)
  if @tick == timetable.last_bell { @end_morning() }
  if @tick > timetable.last_bell { @pavement.weather() }
  if @tick == timetable.day_length { @begin_morning() }
}

fn World.end_morning(edit self) {
  @crowd.ring_last_bell()
  @history.push(Morning {
    number: @morning,
    arrived: @crowd.roll.arrived,
    gone_home: @crowd.roll.gone_home,
    regulars: @crowd.walkers.count(walker => walker.memory.knows_the_way),
    detour_percent: @pavement.close_morning(),
  })
}

fn World.begin_morning(edit self) {
  @crowd.board(@town, @turnover)
  (@morning, @tick) = (@morning + 1, 0)
}
