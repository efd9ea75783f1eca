import shading { direction, vec2 }
import test_tabs { BrowserTab, css, wait }
import ../looking {
  click_on_map, color_on_map, colors_along, draw, finger_down_on_map, finger_move_on_map,
  has_hue_of, hint, is_red, is_white, nameplates, open_paused, open_town, point, point_on_map,
  press, skip,
}
import ../scene/palette
import ../town/geography
import ../town/town { Town, drop_workplace }

with test_tabs

test "a click puts striped barriers across a bridge, and another takes them away" {
  set_time_limit(12m)
  bridge =
    Town.new(1).streets.lanes.last_where(lane => lane.kind == :bridge) else panic("no bridge")
  (bar, across) = (bridge.point_at(0.26), bridge.direction_at(0.26).perpendicular() * 10)
  tab = open_town()
  click_on_map(tab, bridge.point_at(0.5))
  draw(tab)
  stripes = colors_along(tab, bar - across, bar + across, 8)
  expect stripes.any(is_red) and stripes.any(is_white)

  click_on_map(tab, bridge.point_at(0.5))
  skip(tab, 100ms)
  expect not colors_along(tab, bar - across, bar + across, 8).any(is_red)
}

test "a dragged workplace goes with the pointer, and is rebuilt on the nearest plot" {
  set_time_limit(12m)
  var town = Town.new(1)
  (before, goal) = (town.plot_of(:library), vec2(1350, 300))
  drop_workplace(edit town, :library, goal)
  (wing, blue) = (vec2(10, 10), palette.of_workplace(:library))

  tab = open_town()
  point_on_map(tab, before)
  tab.pointer_down()
  point_on_map(tab, goal)
  draw(tab)
  expect colors_along(tab, goal - wing, goal + wing, 6).any(color => has_hue_of(color, blue))

  tab.pointer_up()
  skip(tab, 100ms)
  after = town.plot_of(:library)
  expect colors_along(tab, after - wing, after + wing, 6).any(color => has_hue_of(color, blue))
  expect not colors_along(tab, before - wing, before + wing, 6)
    .any(color => has_hue_of(color, blue))

  // The houses that stood there have been cleared from its yard.
  yard = List.filled_by(24, k => color_on_map(tab, after + direction(F32(k) * 0.26) * 28))
  expect not yard.any(
    color => color.r > Int(color.g) + 30 or color.g > Int(max(color.r, color.b)) + 15
  )
}

test "a workplace that one finger is carrying doesn't land where another taps" {
  set_time_limit(12m)
  tab = open_town(has_touch_screen: true)
  tab.press("p")
  before = nameplates(tab)
  finger_down_on_map(tab, Town.new(1).plot_of(:library))
  finger_move_on_map(tab, vec2(750, 375))
  finger_down_on_map(tab, vec2(1560, 250), finger: 2)
  tab.finger_up(finger: 2)
  tab.finger_up()
  expect nameplates(tab) == before
}

type Interruption = second_lifts_first | second_lifts_last | pinch | cancel | lost_gpu

fn interrupt(tab: BrowserTab, interruption: Interruption) {
  thumb = vec2(1560, 250)
  match interruption {
    :second_lifts_first | :second_lifts_last | :pinch => {
      finger_down_on_map(tab, thumb, finger: 2)
      if interruption == :pinch { finger_move_on_map(tab, thumb - vec2(40, 0), finger: 2) }
      for finger in if interruption == :second_lifts_last { [1, 2] } else { [2, 1] } {
        tab.finger_up(finger: finger)
      }
    }
    :cancel => tab.cancel_touch()
    :lost_gpu => {
      tab.lose_gpu(missing_for: 1s)
      wait(200ms)
      tab.finger_up()
      wait(5s)
    }
  }
}

test "however a drag is interrupted, nothing is moved, and the next drag is a new one" {
  set_time_limit(12m)
  (interruption, town) = (each(Interruption.all), Town.new(1))
  tab = open_town(has_touch_screen: true)
  tab.press("p")
  before = nameplates(tab)
  finger_down_on_map(tab, town.plot_of(:library))
  finger_move_on_map(tab, vec2(750, 375))
  wait(100ms)
  interrupt(tab, interruption)
  expect nameplates(tab) == before

  finger_down_on_map(tab, town.plot_of(:bakery))
  finger_move_on_map(tab, vec2(750, 375))
  tab.finger_up()
  after = nameplates(tab)
  expect after[0] != before[0] and after[1..] == before[1..]
}

// The kind of cursor that style.css gives the map at a point of the window.
fn cursor_at(tab: BrowserTab, x: F64, y: F64) -> Str {
  point(tab, x, y)
  if tab.count(css("canvas.can-carry")) == 1 { return "grabbing" }
  if tab.count(css("canvas.can-click")) == 1 { "clicking" } else { "plain" }
}

test "the cursor is for clicking on a passenger or a lane, and otherwise for grabbing what's there" {
  set_time_limit(12m)
  tab = open_paused()
  expect cursor_at(tab, 521.0, 494.0) == "grabbing"
  press(tab, ["m"])
  expect cursor_at(tab, 521.0, 494.0) == "clicking"
  expect hint(tab) == "Click to watch this passenger, or drag to move the Glasshouse's sign."
  press(tab, ["r"])
  expect cursor_at(tab, 521.0, 494.0) == "clicking"
  expect cursor_at(tab, 400.0, 124.0) == "grabbing"
  expect cursor_at(tab, 1300.0, 40.0) == "plain"
}

test "the arrow keys look around after the help has said that they do" {
  set_time_limit(12m)
  tab = open_town()
  tab.press("+")
  tab.click("Help")
  tab.click("Back to the town")
  before = nameplates(tab)
  tab.press("right")
  expect nameplates(tab)[0].x < before[0].x
}

test "wherever the focus is, and whoever is watched, each arrow key does one lasting thing" {
  set_time_limit(12m)
  (is_watching, slider) = (each(false, true), "New faces each morning")
  tab = open_town()
  tab.press("p")
  if is_watching {
    tab.press("m")
    click_on_map(tab, geography.berth + vec2(90, 0))
  }

  tab.press("+")
  tab.press("+")
  wait(3s)
  expect tab.count(css(".portrait")) == if is_watching { 1 } else { 0 }
  for _ in 0..tab.count(css("button, input")) {
    tab.press("tab")
    is_on_slider = not is_watching and tab.is_focused(slider)
    before = nameplates(tab)
    tab.press("right")
    after = nameplates(tab)
    if is_on_slider {
      expect tab.value(slider) == "20" and after == before
    } else {
      expect after[0].x < before[0].x and nameplates(tab) == after
    }

    tab.press("left")
  }
}
