// Tests of the page's Ring the bell button, and of its key.
import shading { vec2 }
import test_tabs { BrowserTab, becomes_true, css, wait }
import ../looking {
  choose, click_on_map, counts, entries, heading, numbers, open_town, phase, press, rush_to,
  steer_to, summary, tap, tap_lane, traced,
}
import ../scene/markers { Arrow }
import ../town/town { Town }
import ../world { World, run_mornings, run_to }
import ./camera { Camera }

with test_tabs

fn mornings_charted(tab: BrowserTab) -> Int { tab.count(css(".history rect.regulars")) }

test "three presses in a pause end one morning, and the town stays paused" {
  set_time_limit(12m)
  tab = open_town()
  rush_to(tab, 1, "Finding the way")
  arrived = numbers(tab, ".roll dd")[1]
  gone_home = (3000 - arrived).with_commas()
  expect not tab.is_disabled("Ring the bell")
  tab.press("b")
  press(tab, ["b", "b"])
  wait(2s)
  expect phase(tab) == "Morning 1 · Night: the pavement remembers" and tab.is_visible("Go on")
  expect counts(tab) == ["3,000", "{arrived}", "0", gone_home]
  expect mornings_charted(tab) == 1 and tab.has_text(css(".summary"), "and {gone_home} gone home.")
  expect tab.is_disabled("Ring the bell") and tab.attribute("10×", "aria-pressed") == "true"
}

test "the button rings while people are landing, and can be pressed again after ten seconds of night" {
  set_time_limit(12m)
  tab = open_town()
  press(tab, ["p"])
  expect phase(tab) == "Morning 1 · 1,373 still aboard"
  tab.click("Ring the bell")

  // The keys still work, though the button that had the focus is unavailable.
  wait(100ms)
  press(tab, ["p", "b"])
  wait(9500ms)
  expect phase(tab) == "Morning 1 · Night: 1,373 never landed" and tab.is_disabled("Ring the bell")
  expect counts(tab) == ["1,627", "11", "0", "1,616"]
  wait(500ms)
  expect phase(tab) == "Morning 2 · The ferry is coming in"

  tab.click("Ring the bell")
  wait(100ms)
  expect phase(tab) == "Morning 2 · Night: 3,000 never landed" and mornings_charted(tab) == 2
  expect counts(tab) == ["0", "0", "0", "0"]
}

test "the chart says who never landed, and those gone home don't hide its regulars" {
  set_time_limit(12m)
  var world = World.new(1)
  run_mornings(edit world, 2)
  run_to(edit world, 0)
  aboard = world.crowd.walkers.count(walker => walker.memory.knows_the_way)

  tab = open_town()
  tab.press("3")
  expect becomes_true(1m, () => phase(tab) == "Morning 3 · The ferry is coming in")
  press(tab, ["b", "p"])
  expect summary(tab)
    == "Morning 3 ended with {aboard} regulars and 3,000 gone home, 3,000 of them without landing. Detours were 0% of the walking."

  regulars = tab.bounding_boxes(css(".history rect.regulars"))
  gone_home = tab.bounding_boxes(css(".history rect.gone-home"))
  expect regulars[2].height > 0.0 and regulars[2].x + regulars[2].width < gone_home[2].x + 0.01
  expect (regulars[1].x, regulars[1].width) == (gone_home[1].x, gone_home[1].width)
}

test "a B that's held down through the night doesn't end the next morning" {
  set_time_limit(12m)
  tab = open_town()
  tab.press("3")
  tab.key_down("b")
  for _ in 0..15 {
    wait(100ms)
    tab.key_repeat("b")
  }

  expect phase(tab).starts_with("Morning 2") and mornings_charted(tab) == 1
}

test "a trace moves on to the morning that was cut short, and a later closing belongs to the next" {
  set_time_limit(12m)
  lanes = Town.new(1).streets.lanes
  tab = open_town()
  rush_to(tab, 3, "Finding the way")

  // The same is done in a town that has no page.
  var world = World.new(1)
  run_mornings(edit world, 2)
  run_to(edit world, 800)
  while world.crowd.roll.arrived.with_commas() != counts(tab)[1] { world.step() }
  world.town.toggle_lane(6)
  click_on_map(tab, lanes[6].point_at(0.5))
  press(tab, ["h"])
  choose(tab, "Bridge closed on morning 3")
  press(tab, ["p"])
  wait(1s)
  expect traced(tab)[1].starts_with("0 of") and heading(tab)[1] == "With their rose on morning 2"

  press(tab, ["b", "p"])
  for _ in 0..330 { world.step() }  // That was 1.1 seconds at ten times the speed.
  world.ring_bell()
  town = world.pavement.census().town
  rose = town.rose_from(:change(world.town.changes.latest[0]))
  click_on_map(tab, lanes[95].point_at(0.5))
  wait(100ms)
  expect heading(tab) == ["Changes", "With their rose on morning 3"]
  expect entries(tab) == [
    "Alley closed on morning 4", "0 rose", "In the south",
    "Bridge closed on morning 3", "{rose} rose", "In the center",
  ]
  expect traced(tab)
    == ["Bridge closed on morning 3", "{rose} of the town's {town.rose().with_commas()} rose"]
  expect rose > 0
  expect tab.texts(css(".entry[aria-pressed=true] span")) == ["Bridge closed on morning 3"]
}

test "B leaves the cross carrying its sign, and Help lists it" {
  set_time_limit(12m)
  town = Town.new(1)
  tab = open_town()
  rush_to(tab, 1, "Finding the way")
  press(tab, ["k"])
  _ = steer_to(tab, Arrow.of(town.signs[9], town.streets).at)
  press(tab, ["g"])
  _ = steer_to(tab, vec2(1000, 800))
  press(tab, ["b"])
  expect phase(tab).starts_with("Morning 1 · Night")
  press(tab, ["g", "h"])
  expect tab.texts(css(".entry span")) == ["Sign to the Library placed on morning 2"]

  press(tab, ["?"])
  expect tab.texts(css(".shortcuts kbd.shortcut")).has("B")
  expect tab.has_text(css(".shortcuts"), "Ring the bell")
}

test "on a phone with a lane's card open, one tap rings, and no tap on the button reaches the map" {
  set_time_limit(12m)
  (width, height) = each((390, 844), (844, 390))
  tab = open_town(has_touch_screen: true, width: width, height: height)
  rush_to(tab, 1, "Finding the way")
  tap(tab, "Read lanes")
  tap_lane(tab, 33, Camera.new(vec2(F32(width), F32(height))))
  tap(tab, "Close lanes")
  before = heading(tab)
  expect before[1].ends_with("on morning 1 so far")

  // The second tap is on the button while it's unavailable.
  (bar, button) = (tab.bounding_box(css(".toolbar")), tab.bounding_box("Ring the bell"))
  for _ in 0..2 {
    tab.finger_down(css(".toolbar"), button.x - bar.x + 20.0, button.y - bar.y + 20.0)
    tab.finger_up()
    wait(300ms)
    expect phase(tab).starts_with("Morning 1 · Night")
    expect heading(tab) == [before[0], before[1].replace(" so far", "")]
  }

  tap(tab, "Changes")
  expect tab.has_text(css(".reading"), "None yet.")
}
