const east: Heading = 0

fn seen(pace: Pace, heading: Heading) -> Glimpse { Glimpse { pace, heading } }

test "a newcomer passes over a dawdler, and a brisk walker who is going the wrong way" {
  expect pick([seen(120, 0), seen(260, 180), seen(190, 340)], east) == 2
  expect pick([seen(120, 0), seen(260, 180)], east) is none
  expect pick([], east) is none
}

test "a much brisker walker beats a better heading, but a slightly brisker one doesn't" {
  expect pick([seen(180, 0), seen(250, 40)], east) == 1
  expect pick([seen(180, 0), seen(190, 40)], east) == 0
}

test "one odd turn is forgiven, and a second isn't" {
  expect reconsider(seen(200, 100), east, 0) == 35
  expect reconsider(seen(200, 100), east, 35) is none
  expect reconsider(seen(200, 20), east, 35) == 0
}

test "a guide who slows down or turns back is abandoned at once" {
  expect reconsider(seen(120, 0), east, 0) is none
  expect reconsider(seen(200, 170), east, 0) is none
}
