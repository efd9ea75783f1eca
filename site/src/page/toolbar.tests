import test_tabs { BrowserTab, css, role, wait }
import ../looking {
  changes, click, click_on_map, counts, hint, middle_of_lane, nameplates, open_paused, open_town,
  press,
}

with test_tabs

test "on a tablet, the whole toolbar is at the bottom of the window" {
  set_time_limit(12m)
  tab = open_town()
  tab.resize(820, 1180)
  wait(100ms)
  bar = tab.bounding_box(css(".toolbar"))
  expect bar.x + bar.width <= 820.0 and bar.y + bar.height > 1160.0
}

// How many of the toolbar's controls are on each of its rows.
fn rows(tab: BrowserTab) -> List<Int> {
  var counts = Map<Int, Int>()
  for box in tab.bounding_boxes(css(".toolbar > *")) {
    counts.get_or_insert((box.y + box.height / 2.0).round().to_int_clamped(0, 9999), 0) += 1
  }

  counts.values()
}

test "a phone's toolbar has the tools across one row and the rest on another, and wider ones have one" {
  set_time_limit(12m)
  tab = open_town(has_touch_screen: each(false, true))
  for width in [320, 390, 480, 481, 768] {
    tab.resize(width, 844)
    expect rows(tab) == if width <= 480 { [1, 6] } else { [7] }
    expect not tab.overflows_horizontally(css(".toolbar"))
    expect width > 480 or tab.bounding_box(role(:group, "Tool")).width > F64(width - 30)
  }
}

test "the hint says what a click would do, and the help and another town can be asked for" {
  set_time_limit(12m)
  tab = open_town()
  click_on_map(tab, middle_of_lane(6))
  wait(100ms)
  expect hint(tab) == "Click to open this bridge."

  tab.click("Help")
  expect tab.is_visible("Who knows the way?")
  tab.click("Back to the town")
  before = nameplates(tab)
  tab.click("Another town")
  tab.click("Sail")
  wait(300ms)
  expect nameplates(tab) != before
}

test "the help lists the cross's keys, and says that a town isn't saved" {
  set_time_limit(12m)
  tab = open_paused()
  tab.focus("3×")
  press(tab, ["k", "?"])
  keys = tab.texts(css(".shortcuts kbd.shortcut"))
  expect ["K", "X", "G", "Esc"].all(key => keys.has(key))
  expect tab.is_visible("A town isn't saved, so a reload starts again.")
  press(tab, ["escape"])
  expect tab.count(css(".help")) == 0 and tab.count(css(".cross")) == 1
}

test "C switches what the colors show, and a speed's key ends a pause" {
  set_time_limit(12m)
  tab = open_paused()
  for swatches in [6, 0] {
    press(tab, ["c"])
    expect tab.count(css(".steering .swatch")) == swatches
  }

  paused = counts(tab)
  press(tab, ["2"])
  expect tab.attribute("3×", "aria-pressed") == "true" and tab.is_visible("Pause")
  expect counts(tab) != paused
}

test "Escape turns down the offer of another town, and leaves this one as it was" {
  set_time_limit(12m)
  tab = open_paused()
  click_on_map(tab, middle_of_lane(6))
  before = counts(tab)
  click(tab, "Another town")
  expect tab.is_visible("Sail")
  press(tab, ["escape"])
  wait(300ms)
  expect not tab.is_visible("Sail")
  expect counts(tab) == before and changes(tab) == ["Bridge closed on morning 1"]
}
