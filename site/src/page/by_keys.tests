// Tests of playing the page without a pointer.
import shading { vec2 }
import test_tabs { BrowserTab, css, wait }
import ../looking {
  click_on_map, color_on_map, cross_at, draw, has_hue_of, hint, nameplates, open_town, point_on_map,
  press, steer_to, to_map,
}
import ../scene/markers { Arrow }
import ../scene/palette
import ../town/geography
import ../town/town { Town, drop_sign }

with test_tabs

// The town is paused, the cross is showing, and the focus is on the 3× button.
fn open_with_cross() -> BrowserTab {
  tab = open_town()
  tab.focus("3×")
  tab.press("p")
  press(tab, ["k"])
  tab
}

fn shows_sign(tab: BrowserTab, town: Town, index: Size) -> Bool {
  (sign, arrow) = (town.signs[index], Arrow.of(town.signs[index], town.streets))
  has_hue_of(color_on_map(tab, arrow.at + arrow.pointing * 5), palette.of_workplace(sign.workplace))
}

test "the keys alone close a bridge and open it, turn a sign and carry it" {
  set_time_limit(12m)
  var town = Town.new(1)
  tab = open_with_cross()
  expect cross_at(tab) == vec2(680, 424)
  _ = steer_to(tab, town.streets.lanes[6].point_at(0.5))
  expect hint(tab) == "Click to close this bridge."
  press(tab, ["x"])
  expect hint(tab) == "Click to open this bridge."

  // A key that's held down counts once.
  tab.key_down("x")
  tab.key_repeat("x")
  tab.key_up("x")
  wait(100ms)
  expect hint(tab) == "Click to close this bridge."

  _ = steer_to(tab, Arrow.of(town.signs[9], town.streets).at)
  press(tab, ["x"])
  town.turn_sign(9)
  draw(tab)
  expect shows_sign(tab, town, 9) and not shows_sign(tab, Town.new(1), 9)

  tab.set_gpu_drawing(false)
  _ = steer_to(tab, Arrow.of(town.signs[9], town.streets).at)
  press(tab, ["g"])
  turned = copy town
  drop_sign(edit town, 9, steer_to(tab, vec2(1000, 800)))
  press(tab, ["g"])
  draw(tab)
  expect shows_sign(tab, town, 9) and not shows_sign(tab, turned, 9) and tab.is_focused("3×")
}

test "the keys alone carry a workplace to a corner, meet a passenger, and put a workplace back" {
  set_time_limit(12m)
  town = Town.new(1)
  tab = open_with_cross()
  before = nameplates(tab)
  from = steer_to(tab, town.plot_of(:library))
  press(tab, ["g"])
  to = steer_to(tab, vec2(1600, 930))
  press(tab, ["g"])
  moved = nameplates(tab)
  expect moved[..4] == before[..4] and moved[4].x > 1000.0

  press(tab, ["m"])
  pier = steer_to(tab, geography.berth + vec2(100, 0))
  press(tab, ["x"])
  card = tab.texts(css(".portrait"))
  expect card.size == 1

  _ = steer_to(tab, town.plot_of(:bakery))
  press(tab, ["g"])
  _ = steer_to(tab, vec2(700, 40))
  expect hint(tab).starts_with("Drag the Bakery")
  press(tab, ["escape"])
  expect not hint(tab).starts_with("Drag the Bakery")
  press(tab, ["g"])
  expect nameplates(tab) == moved

  // The pointer does the same at the same places.
  other = open_with_cross()
  point_on_map(other, from)
  other.pointer_down()
  point_on_map(other, to)
  other.pointer_up()
  press(other, ["m"])
  click_on_map(other, pier)
  wait(100ms)
  expect nameplates(other) == moved and other.texts(css(".portrait")) == card
}

test "the cross goes at a second K, or when the pointer moves over the map or a panel" {
  set_time_limit(12m)
  tab = open_with_cross()
  expect tab.count(css(".cross")) == 1
  press(tab, ["k"])
  expect tab.count(css(".cross")) == 0
  for target in [css("canvas"), css(".ledger h1")] {
    press(tab, ["k"])
    expect tab.count(css(".cross")) == 1
    tab.hover(target)
    wait(100ms)
    expect tab.count(css(".cross")) == 0
  }
}

test "wherever the focus is, the cross has the arrow keys and Escape, and nothing else moves" {
  set_time_limit(12m)
  tab = open_with_cross()
  _ = steer_to(tab, Town.new(1).plot_of(:library))
  before = nameplates(tab)
  for _ in 0..tab.count(css("button, input")) {
    press(tab, ["tab"])
    from = cross_at(tab)
    tab.press("g")
    for _ in 0..5 { tab.press("up") }
    press(tab, ["escape"])
    expect (cross_at(tab) - from - vec2(0, -50)).length() < 0.1
    expect not hint(tab).starts_with("Drag the Library")
    expect tab.value("New faces each morning") == "15" and nameplates(tab) == before
    _ = steer_to(tab, to_map(from))
  }
}
