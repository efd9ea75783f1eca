import shading { vec2 }
import ./town { Town, drop_sign, drop_workplace, hamlet }

fn deeds(town: Town) -> List<Deed> { town.changes.latest.map(change => change.deed) }

test "closing, opening and closing a lane are three changes, and a new town has none" {
  var town = Town.new(1)
  expect town.changes.count == 0 and town.changes.last_to(:sign(0)) is none
  for _ in 0..3 { town.toggle_lane(6) }
  expect deeds(town) == [:closed(6), :opened(6), :closed(6)]
  expect town.changes.last_to(:lane(6)) == Change { number: 3, deed: :closed(6) }
}

test "a drop or a click that alters nothing isn't a change" {
  var town = Town.new(1)
  quay = town.streets.junctions[1].at  // The first sign stands there.
  town.toggle_lane(town.streets.gangway().lane)
  for _ in 0..2 {
    drop_workplace(edit town, :bakery, vec2(850, 420))
    drop_sign(edit town, 0, quay + vec2(3, 3))
  }

  expect deeds(town) == [:moved(:bakery)]

  // A sign that lies is put right by a drop on its own junction.
  town.turn_sign(0)
  drop_sign(edit town, 0, quay)
  expect deeds(town)[1..] == [:turned_sign(0, 1), :placed_sign(0, 1)]
}

test "a sign at the end of a blind alley can't be turned" {
  var town = Town.new(6)
  drop_sign(edit town, 0, town.streets.junctions[23].at)
  town.turn_sign(0)
  expect deeds(town) == [:placed_sign(0, 23)]
}

test "only the latest 30 are listed, but a barrier's closing is known for as long as it stands" {
  var town = hamlet()
  town.toggle_lane(1)
  for _ in 0..40 { town.toggle_lane(2) }
  expect town.changes.latest.map(change => change.number) == List.filled_by(30, k => k + 12)
  expect town.changes.last_to(:lane(1))?.number == 1 and town.changes.last.size == 2
}
