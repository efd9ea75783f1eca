import test_tabs { css, wait }
import ../looking { open_town }

with test_tabs

test "on a tablet, the whole toolbar is at the bottom of the window" {
  set_time_limit(12m)
  tab = open_town()
  tab.resize(820, 1180)
  wait(100ms)
  bar = tab.bounding_box(css(".toolbar"))
  expect bar.x + bar.width <= 820.0 and bar.y + bar.height > 1160.0
}
