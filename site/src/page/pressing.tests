// Tests that the town changes only where the viewer meant it to. Points are in the window's pixels.
import shading { vec2 }
import test_tabs { BoundingBox, BrowserTab, css, wait }
import ../looking {
  changes, click_on_map, entries, heading, hint, nameplates, open_paused, point, press, press_at,
  press_often, tap,
}
import ../town/geography
import ../town/town { Workplace }

with test_tabs

test "the Bakery stays when it's dragged away and back, or picked up and put down by the keys" {
  set_time_limit(12m)
  tab = open_paused()
  before = nameplates(tab)
  point(tab, 400.0, 124.0)
  tab.pointer_down()
  point(tab, 600.0, 300.0)
  point(tab, 400.0, 124.0)
  tab.pointer_up()
  expect changes(tab) == [] and nameplates(tab) == before

  press(tab, ["k"])
  press_often(tab, "left", 28)
  press_often(tab, "up", 30)
  expect tab.has_text(css(".hint"), "Drag the Bakery")
  press(tab, ["g", "g"])
  expect changes(tab) == [] and nameplates(tab) == before
}

test "Escape backs out of a drag, which would otherwise have moved the Bakery" {
  set_time_limit(12m)
  tab = open_paused()
  before = nameplates(tab)
  for backs_out in [true, false] {
    point(tab, 400.0, 124.0)
    tab.pointer_down()
    point(tab, 600.0, 300.0)
    if backs_out { press(tab, ["escape"]) }
    point(tab, 620.0, 310.0)
    tab.pointer_up()
    expect changes(tab) == if backs_out { [] } else { ["Bakery moved on morning 1"] }
    expect (nameplates(tab) == before) == backs_out
  }
}

test "a sign swings from under the click that turns it, so a second closes the alley there" {
  set_time_limit(12m)
  tab = open_paused()
  for _ in 0..2 { press_at(tab, 521.0, 494.0, false) }
  expect changes(tab) == ["Alley closed on morning 1", "Sign to the Glasshouse turned on morning 1"]
}

// ## The panels

test "no tap or click on the hint closes a lane behind it" {
  set_time_limit(12m)
  (by_touch, width, height) = each((true, 844, 390), (false, 1024, 768))
  tab = open_paused(has_touch_screen: by_touch, width: width, height: height)
  if by_touch { press_at(tab, 360.0, 302.0, by_touch) } else { press(tab, ["+"]) }
  box = tab.bounding_box(css(".hint"))
  for k in 0..24 {
    press_at(tab, box.x + box.width * (F64(k) + 0.5) / 24.0, box.y + box.height / 2.0, by_touch)
  }

  expect changes(tab) == []
}

test "a tap on a nameplate goes through to the lane behind it" {
  set_time_limit(12m)
  tab = open_paused(has_touch_screen: true, width: 844, height: 390)
  tapped = BoundingBox { x: 516.0, y: 61.0, width: 1.0, height: 1.0 }
  expect nameplates(tab)[Int(Workplace.observatory)].overlaps(tapped)
  press_at(tab, tapped.x, tapped.y, true)
  press(tab, ["h"])
  expect entries(tab) == ["Alley closed on morning 1", "0 rose", "In the north"]
}

// It goes by whatever is laid over the map, so a new panel is tried too. Nameplates aren't panels.
test "a press that begins on anything over the map stays off the map, even if it's dragged onto it" {
  set_time_limit(12m)
  (tab, card) = (open_paused(), each("", "m", "r", "h"))
  if card != "" { press(tab, [card]) }
  click_on_map(tab, geography.berth + vec2(90, 0))

  // Zoomed in, a drag would move the map. The arrow key stops it from following a passenger.
  press(tab, ["l", "+", "right"])
  expect tab.count(css(".portrait, .reading")) == if card == "" { 0 } else { 1 }
  for (width, height) in [(1360, 848), (844, 390), (375, 667)] {
    tab.resize(width, height)
    wait(2s)
    before = nameplates(tab)
    for group in ["aside", "main > footer"] {
      for k in 1..=tab.count(css("{group} > *")) {
        panel = css("{group} > :nth-child({k})")
        if not tab.is_visible(panel) { continue }

        // This step fails if the map is what's under the pointer.
        tab.point_at(panel, tab.bounding_box(panel).width / 2.0, 2.0)
        tab.pointer_down()
        point(tab, F64(width) * 0.6, F64(height) * 0.35)
        tab.pointer_up()
        tab.hover(css(".roll"))
        wait(100ms)
      }
    }

    expect nameplates(tab) == before
  }

  if card == "h" { press(tab, ["h"]) }
  expect changes(tab) == []
}

// ## Meeting and reading near a sign

fn cross_to_the_foundrys_sign(tab: BrowserTab) {
  press(tab, ["k"])
  press_often(tab, "left", 23)
  press_often(tab, "down", 5)
}

test "close up, a click on a passenger near a sign opens their card" {
  set_time_limit(12m)
  tab = open_paused()
  press(tab, ["m"])
  cross_to_the_foundrys_sign(tab)
  press_often(tab, "+", 12)
  press(tab, ["k"])
  press_at(tab, 437.0, 395.0, false)
  cards = tab.count(css(".portrait"))
  expect changes(tab) == [] and cards == 1
}

test "on a phone, a tap on a lane near a sign reads it" {
  set_time_limit(12m)
  tab = open_paused(has_touch_screen: true, width: 844, height: 390)
  tap(tab, "Read lanes")
  press_at(tab, 330.0, 222.0, true)
  expect tab.count(css(".reading")) == 1 and heading(tab)[0] == "Alley in the west"
  expect changes(tab) == []
}

test "with Read lanes in hand X leaves a sign alone and G picks it up, and with Close lanes X turns it" {
  set_time_limit(12m)
  tab = open_paused()
  press(tab, ["r"])
  cross_to_the_foundrys_sign(tab)
  press(tab, ["x"])
  expect changes(tab) == []
  expect hint(tab) == "Click to read this alley, or drag to move the Foundry's sign."

  press(tab, ["g", "up", "up", "up", "up", "up"])
  expect hint(tab) == "A sign to the Foundry. Drag it to another junction."
  press(tab, ["escape", "down", "down", "down", "down", "down", "l"])
  expect hint(tab) == "A sign to the Foundry. Drag it to another junction, or click to turn it."
  press(tab, ["x"])
  expect changes(tab) == ["Sign to the Foundry turned on morning 1"]

  press(tab, ["?"])
  expect tab.has_text(css(".help"), "Only Close lanes turns a sign")
}
