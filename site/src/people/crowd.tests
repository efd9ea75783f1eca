// Of 2,000 people whose morning ended in this way, how many are replaced by newcomers.
fn seats_given_up(has_arrived: Bool, turnover: Percent) -> Int {
  town = Town.new(1)
  var crowd = Crowd.new(town, 2000, 1)
  crowd.land(town, 2000)
  if has_arrived {
    for id in 0..2000 { crowd.roll.arrive(id) }
  }

  crowd.ring_last_bell()
  crowd.board(town, turnover)
  crowd.walkers.count(walker => walker.mornings == 0)
}

test "newcomers get the chosen share of seats, and half of the rest of those who went home" {
  expect seats_given_up(true, 0) == 0
  expect 330 < seats_given_up(true, 20) < 470
  expect seats_given_up(true, 100) == 2000
  expect 920 < seats_given_up(false, 0) < 1080
  expect 1120 < seats_given_up(false, 20) < 1280
}
