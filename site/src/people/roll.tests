test "people leave the ferry in order, until it's empty" {
  var roll = Roll.new(2)
  expect roll.land_next() == 0
  expect roll.land_next() == 1
  expect roll.land_next() is none
  expect (roll.ashore, roll.walking) == (2, 2)
}

test "a walk ends once, and only for someone who is ashore" {
  var roll = Roll.new(4)
  for _ in 0..3 { _ = roll.land_next() }
  roll.arrive(0)
  roll.arrive(0)
  roll.send_home(0)
  roll.send_home(1)
  roll.arrive(1)
  roll.arrive(3)
  expect roll.statuses == [:arrived, :gone_home, :walking, :aboard]
  expect (roll.ashore, roll.walking, roll.arrived, roll.gone_home) == (3, 1, 1, 1)
}
