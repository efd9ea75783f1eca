// The pavement's record of who has walked where. Nobody steers by it.
import ./census { Census }
import ./people/sources { Source }
import ./people/wayfinding { Reason }
import ./town/streets { Way }
import ./town/town { Workplace }

// A crossing is `gold` if its lane is on a nearly shortest route to the walker's work. Otherwise
// it's `rose`, a detour, if they were sure of it, whether from habit, a guide or a sign.
pub type Mark = gold | rose | neither

pub table mark_of(is_useful: Bool, reason: Reason) -> Mark {
  _     | :homeward             => :neither
  true  | _                     => :gold
  false | :guess or :experiment => :neither
  false | _                     => :rose
}

pub data Wear { gold: F32 = 0, rose: F32 = 0, neither: F32 = 0 }
pub Wear is vector

fn Wear.add(edit self, mark: Mark, amount: F32) {
  match mark {
    :gold => @gold += amount
    :rose => @rose += amount
    :neither => @neither += amount
  }
}

// What's left of the wear after each tick of the night. A whole night leaves about three quarters.
const weathering: F32 = 0.999

// Each lane's wear is counted in crossings. `today` is the distance that was walked this morning.
// `counting` has this morning's crossings, and `counted` has the last finished morning's.
pub type Pavement {
  pub readonly lanes: List<Wear>,
  today: Wear = Wear {},
  counting: Census,
  counted: Census? = none,
}

pub fn Pavement.new(lane_count: Size) -> Pavement {
  Pavement { lanes: List.filled(lane_count, Wear {}), counting: Census.new(lane_count) }
}

pub fn Pavement.tread(edit self, way: Way, mark: Mark, workplace: Workplace, source: Source) {
  @lanes[way.lane].add(mark, 1)
  @counting.count(way.lane, mark, workplace, source)
  @today.add(mark, F32(way.length) / streets.steps_per_unit)
}

// The last finished morning, or the first morning so far.
pub fn Pavement.census(self) -> read Census { @counted else @counting }

pub fn Pavement.weather(edit self) {
  for edit wear in @lanes { wear *= weathering }
}

// Returns the percentage of this morning's walking that was on detours, and starts a new count.
pub fn Pavement.close_morning(edit self) -> Int {
  @counted = replace(edit @counting, Census.new(@lanes.size))
  today = replace(edit @today, Wear {})
  total = max(today.gold + today.rose + today.neither, 1)
  (today.rose / total * 100).round().to_int_clamped(0, 100)
}

test mark_of {
  true, :guess    => :gold
  true, :homeward => :neither
  false, :habit   => :rose
  false, :sign    => :rose
  false, :guess   => :neither
}

test "the share of detours goes by distance, and starts afresh each morning" {
  var pavement = Pavement.new(2)
  source = Source.first_sign(0, 0)
  pavement.tread(Way { lane: 0, from: 0, to: 1, length: 3000, heading: 0 }, :gold, :bakery, source)
  pavement.tread(Way { lane: 1, from: 1, to: 2, length: 1000, heading: 0 }, :rose, :bakery, source)
  expect pavement.lanes == [Wear { gold: 1 }, Wear { rose: 1 }]
  expect pavement.close_morning() == 25
  expect pavement.close_morning() == 0
}
