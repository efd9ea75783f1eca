// One morning's crossings, counted lane by lane, with the source of each rose one.
import ./pavement { Mark }
import ./people/sources { Source }
import ./town/streets { LaneId }
import ./town/town { Workplace }

pub data Crossings { gold: Size = 0, rose: Size = 0, neither: Size = 0 }

// The rose crossings that come from one source.
pub data Share { key source: Source, rose: Size }

// The crossings of a lane, or of the whole town. `by_workplace` is in the order of `Workplace.all`.
pub type Traffic {
  pub readonly by_workplace: List<Crossings> = List.filled(Workplace.all.size, Crossings {}),
  pub readonly by_source: Map<Source, Size> = Map(),
}
  // Every rose crossing has exactly one source.
  claim @by_source.values().sum() == @by_workplace.sum(crossings => crossings.rose)

spec fn rose_in(traffic: Traffic) -> Int { traffic.by_workplace.sum(crossings => crossings.rose) }

fn Traffic.add(edit self, mark: Mark, workplace: Workplace, source: Source) {
  claim rose_in(self) == rose_in(old self) + if mark == :rose { 1 } else { 0 }
  claim every other: Source {
    @rose_from(other)
      == (old self).rose_from(other) + if mark == :rose and other == source { 1 } else { 0 }
  }

  edit crossings = @by_workplace[Int(workplace)]
  match mark {
    :gold => crossings.gold += 1
    :neither => crossings.neither += 1
    :rose => {
      crossings.rose += 1
      @by_source.get_or_insert(source, 0) += 1
    }
  }
}

pub fn Traffic.total(self) -> Int { @by_workplace.sum(it => it.gold + it.rose + it.neither) }

pub fn Traffic.rose(self) -> Int {
  claim result == @by_source.values().sum()

  @by_workplace.sum(crossings => crossings.rose)
}

pub fn Traffic.rose_from(self, source: Source) -> Size { @by_source.get(source) else 0 }

// The three sources of most rose crossings. In a tie the older comes first.
pub fn Traffic.leaders(self) -> List<Share> {
  var shares = @by_source.map((source, rose) => Share { source, rose })
  shares.sort_by(share => (-share.rose, share.source.seniority()))
  shares[..min(shares.size, 3)]
}

pub type Census { pub readonly lanes: List<Traffic>, pub readonly town: Traffic = Traffic {} }
  // The town's rose is that of its lanes, both in all and from each source.
  claim rose_in(@town) == @lanes.sum(lane => rose_in(lane))
  claim every source: Source {
    @town.rose_from(source) == @lanes.sum(lane => lane.rose_from(source))
  }

pub fn Census.new(lane_count: Size) -> Census {
  Census { lanes: List.filled(lane_count, Traffic {}) }
}

pub fn Census.count(edit self, lane: LaneId, mark: Mark, workplace: Workplace, source: Source) {
  claim @lanes[lane].rose_from(source)
    == (old @lanes)[lane].rose_from(source) + if mark == :rose { 1 } else { 0 }

  @lanes[lane].add(mark, workplace, source)
  @town.add(mark, workplace, source)
}
