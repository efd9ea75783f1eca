// The card that's open. A passenger's, a lane's and Changes share one place.
import ../people/sources { Source }
import ../scene/figures { Figure }
import ../scene/overlay { Overlay }
import ../world { World }
import ./acquaintance
import ./following { Following }
import ./reading { Topic }

// The camera follows a passenger until the viewer moves it away. A trace goes with its card.
pub type Card =
  | closed
  | passenger(seat: Size, following: Following?)
  | reading(topic: Topic, traced: Source?)

pub fn Card.watched(self) -> Size? {
  if self is :passenger(seat, _) { seat } else { none }
}

pub fn Card.topic(self) -> Topic? {
  if self is :reading(topic, _) { topic } else { none }
}

pub fn Card.traced(self) -> Source? {
  if self is :reading(_, traced) { traced } else { none }
}

pub fn Card.watch(edit self, seat: Size) { self = :passenger(seat, Following.new()) }

pub fn Card.stop_following(edit self) {
  if self is :passenger(seat, _) { self = :passenger(seat, none) }
}

// The camera gets as long to reach a followed passenger as it had at first.
pub fn Card.follow_afresh(edit self) {
  if self is :passenger(seat, some(_)) { @watch(seat) }
}

// A card that's open already keeps its trace.
pub fn Card.read(edit self, topic: Topic) {
  if @topic() != topic { self = :reading(topic, none) }
}

pub fn Card.toggle_changes(edit self) {
  if @topic() == :changes { self = :closed } else { @read(:changes) }
}

pub fn Card.toggle_trace(edit self, source: Source) {
  :reading(topic, traced) = self else return
  self = :reading(topic, if traced == source { none } else { source })
}

// Marks on the map whatever the card is about.
pub fn Card.show(self, world: World, everyone: [Figure], edit overlay: Overlay) {
  match self {
    :closed => {}
    :passenger(seat, _) => acquaintance.show(seat, world, everyone, edit overlay)
    :reading(topic, traced) => {
      if traced is some(source) { reading.show_trace(source, world, edit overlay) }
      topic.show(world.town, edit overlay)
    }
  }
}
