import shading { vec2 }
import test_tabs { BrowserTab, becomes_true, css, role, wait }
import ../looking { click_on_map, fits, open_town }
import ../town/geography

with test_tabs

test "on a tablet, the whole toolbar is at the bottom of the window" {
  set_time_limit(12m)
  tab = open_town()
  tab.resize(820, 1180)
  wait(100ms)
  bar = tab.bounding_box(css(".toolbar"))
  expect bar.x + bar.width <= 820.0 and bar.y + bar.height > 1160.0
}

test "the panels fit windows of every shape, on both sides of each of the style sheet's limits" {
  set_time_limit(12m)
  tab = open_town(has_touch_screen: each(false, true))
  tab.click("10×")
  expect becomes_true(10s, () => tab.has_text(css(".summary"), "Morning 1 ended"))
  tab.click("Pause")
  wait(100ms)

  var misfits = List<(Int, Int)>()
  for width in [
    320, 352, 353, 390, 480, 481, 768, 769, 832, 833, 844, 864, 865, 1024, 1025, 1056, 1057, 1360,
  ] {
    for height in [360, 430, 576, 577, 736, 737, 1180] {
      if not fits(tab, width, height) { misfits.push((width, height)) }
    }
  }

  expect misfits == []
}

// How many of the toolbar's controls are on each of its rows.
fn rows(tab: BrowserTab) -> List<Int> {
  var counts = Map<Int, Int>()
  for box in tab.bounding_boxes(css(".toolbar > *")) {
    counts.get_or_insert((box.y + box.height / 2.0).round().to_int_clamped(0, 9999), 0) += 1
  }

  counts.values()
}

test "a phone's toolbar has the tools across one row and the rest on another, and wider ones have one" {
  set_time_limit(12m)
  tab = open_town(has_touch_screen: each(false, true))
  for width in [320, 390, 480, 481, 768] {
    tab.resize(width, 844)
    expect rows(tab) == if width <= 480 { [1, 6] } else { [7] }
    expect not tab.overflows_horizontally(css(".toolbar"))
    expect width > 480 or tab.bounding_box(role(:group, "Tool")).width > F64(width - 30)
  }
}

test "on a phone, a passenger's card is clear of the hint and the toolbar" {
  set_time_limit(12m)
  tab = open_town(has_touch_screen: true)
  tab.press("m")
  click_on_map(tab, geography.berth + vec2(90, 0))
  wait(100ms)
  expect tab.count(css(".portrait")) == 1
  expect fits(tab, 390, 844) and fits(tab, 320, 568)
}
