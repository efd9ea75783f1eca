// The roll of one morning's passengers. It's the only record of who is where, and other modules can
// only change it through these methods.

pub type Status = aboard | walking | arrived | gone_home

// A passenger is known by their place in `statuses`.
pub type Roll {
  pub readonly statuses: List<Status>,
  pub readonly ashore: Size = 0,
  pub readonly walking: Size = 0,
  pub readonly arrived: Size = 0,
  pub readonly gone_home: Size = 0,
}
  // Everyone who stepped ashore is counted exactly once.
  claim @ashore == @walking + @arrived + @gone_home
  // Each figure is a true count of heads.
  claim @walking == @statuses.count(status => status == :walking)
  claim @arrived == @statuses.count(status => status == :arrived)
  claim @gone_home == @statuses.count(status => status == :gone_home)
  // People leave the ferry in order, so those who are ashore come first.
  claim @ashore <= @statuses.size
  claim every id in 0..@statuses.size { (@statuses[id] == :aboard) == (id >= @ashore) }

pub fn Roll.new(passengers: Size) -> Roll {
  claim result.statuses.size == passengers and result.ashore == 0

  Roll { statuses: List.filled(passengers, Status.aboard) }
}

pub fn Roll.is_walking(self, id: Size) -> Bool { @statuses[id] == :walking }

pub fn Roll.aboard(self) -> Size { @statuses.size - @ashore }

// Lets the next passenger off the ferry, and returns who it was, or none if the ferry is empty.
pub fn Roll.land_next(edit self) -> Size? {
  claim (result is none) == (old @ashore == old @statuses.size)
  claim if result is some(id) { id == old @ashore and @statuses[id] == :walking }
  claim @statuses.size == old @statuses.size
  claim every id in 0..@statuses.size { result == id or @statuses[id] == (old @statuses)[id] }

  id = @ashore
  if id == @statuses.size { return none }
  @statuses[id] = :walking
  @ashore += 1
  @walking += 1
  id
}

// Only a walker can arrive, so nobody arrives twice, or after going home.
pub fn Roll.arrive(edit self, id: Size) {
  claim @statuses[id] == if old @is_walking(id) { :arrived } else { (old @statuses)[id] }
  claim @statuses.size == old @statuses.size and @ashore == old @ashore
  claim every other in 0..@statuses.size {
    other == id or @statuses[other] == (old @statuses)[other]
  }

  if not @is_walking(id) { return }
  @statuses[id] = :arrived
  @walking -= 1
  @arrived += 1
}

// Only a walker can give up and go home.
pub fn Roll.send_home(edit self, id: Size) {
  claim @statuses[id] == if old @is_walking(id) { :gone_home } else { (old @statuses)[id] }
  claim @statuses.size == old @statuses.size and @ashore == old @ashore
  claim every other in 0..@statuses.size {
    other == id or @statuses[other] == (old @statuses)[other]
  }

  if not @is_walking(id) { return }
  @statuses[id] = :gone_home
  @walking -= 1
  @gone_home += 1
}
