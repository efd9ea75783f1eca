// The record of what the viewer has done to the town. It doesn't grow with the number of changes.
import ./streets { JunctionId, LaneId }
import ./town { Workplace }

pub const most_listed = 30

// A sign is known by its place among the town's signs.
pub type Subject = lane(LaneId) | workplace(Workplace) | sign(Size)

// A sign's junction is the one where the change left it.
pub type Deed =
  | closed(LaneId)
  | opened(LaneId)
  | moved(Workplace)
  | placed_sign(index: Size, at: JunctionId)
  | turned_sign(index: Size, at: JunctionId)

// A town's changes are numbered from 1, so doing the same thing twice makes two of them.
pub data Change { key number: Size, deed: Deed }

// `latest` has the oldest first. `last` has the last change to each thing, however long ago.
pub type ChangeLog {
  pub readonly count: Size = 0,
  pub readonly latest: List<Change> = [],
  last: Map<Subject, Change> = Map(),
}
  // The list has just the latest 30, in order.
  claim @latest.size == min(@count, 30)
  claim every index, change in @latest { change.number == @count - @latest.size + index + 1 }

pub fn ChangeLog.new() -> ChangeLog { ChangeLog {} }

pub fn ChangeLog.record(edit self, deed: Deed) {
  claim @count == old @count + 1 and @latest.last() == Change { number: @count, deed }

  @count += 1
  change = Change { number: @count, deed }
  if @latest.size == most_listed { @latest.remove(0) }
  @latest.push(change)
  @last[subject_of(deed)] = change
}

pub fn ChangeLog.last_to(self, subject: Subject) -> Change? { @last.get(subject) }

fn subject_of(deed: Deed) -> Subject {
  match deed {
    :closed(lane) | :opened(lane) => :lane(lane)
    :moved(workplace) => :workplace(workplace)
    :placed_sign(index, _) | :turned_sign(index, _) => :sign(index)
  }
}
