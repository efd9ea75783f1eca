import shading { vec2 }
import test_tabs { BrowserTab, becomes_true, css, wait }
import ../looking { click_on_map, numbers, open_town }
import ../town/geography

with test_tabs

// Each of these has something to show, and all of it is inside the window.
fn are_in_view(tab: BrowserTab, selector: Str, width: Int, height: Int) -> Bool {
  tab.bounding_boxes(css(selector)).all(box => {
    min(box.width, box.height) > 0.0
      and min(box.x, box.y) >= 0.0
      and box.x + box.width <= F64(width)
      and box.y + box.height <= F64(height)
  })
}

test "a phone or a tablet has every control one press away, while the town goes on" {
  set_time_limit(12m)
  (width, height) = each((390, 844), (768, 1024), (844, 390))
  tab = open_town(has_touch_screen: true)
  tab.resize(width, height)
  tab.tap("10×")
  expect becomes_true(10s, () => tab.has_text(css(".ledger hgroup"), "Morning 2"))
  wait(1s)
  tab.tap("1×")
  tab.tap("More")
  wait(500ms)
  for part in [".steering dd", ".lens button", "svg[role=img]", ".summary", ".key", "input"] {
    expect are_in_view(tab, ".more {part}", width, height)
  }

  tab.type(css(".more input"), "40")
  tab.tap(css(".more button", text: "Wayfinding"))
  expect tab.texts(css(".more label")) == ["New faces each morning: 40%"]
  expect tab.count(css(".more .steering .swatch")) == 6
  expect tab.texts(css(".more .key > span")) == ["Useful route", "Detour"]
  expect tab.count(css(".more rect.regulars")) == 1
  expect tab.has_text(css(".more .summary"), "Morning 1 ended with 0 regulars and 439 gone home.")
  steering = numbers(tab, ".more .steering dd")
  expect steering.size == 6 and steering.sum() == numbers(tab, ".roll .walking dd")[0]
  wait(500ms)
  expect numbers(tab, ".more .steering dd") != steering

  tab.tap("Back to the town")
  expect tab.count(css(".more")) == 0 and tab.is_visible("Close lanes")
}

test "a press on the sheet, or one outside that closes it, never reaches the lane beneath" {
  set_time_limit(12m)
  tab = open_town()
  tab.press("p")
  tab.resize(768, 700)
  tab.click("More")
  wait(500ms)
  sheet = tab.bounding_box(css(".more"))
  tab.press("escape")

  // The lanes that are tried are the first that the pointer finds, above the sheet and under it.
  for y in [sheet.y - 100.0, sheet.y + 60.0] {
    var x = 300.0
    loop {
      tab.point_at(css("canvas"), x, y)
      wait(100ms)
      if tab.has_text(css(".hint"), "Click to close") { break }
      x += 6.0
    }

    tab.press_in("More", "enter")
    wait(500ms)
    tab.pointer_down()
    tab.pointer_up()
    expect tab.count(css(".more")) == if y < sheet.y { 0 } else { 1 }
    tab.press("escape")
    tab.point_at(css("canvas"), x, y)
    wait(100ms)
    expect tab.has_text(css(".hint"), "Click to close")
  }
}

test "the button shows just when the panels leave something out" {
  set_time_limit(12m)
  tab = open_town()
  tab.click("10×")
  expect becomes_true(10s, () => tab.has_text(css(".summary"), "Morning 1 ended"))
  tab.click("Pause")
  for width in [320, 768, 769, 1360] {
    for height in [360, 576, 577, 736, 737, 1180] {
      tab.resize(width, height)
      parts = [".steering", ".lens", ".history svg", ".key", ".history input"]
      expect tab.is_visible("More") == parts.any(part => not tab.is_visible(css(part)))
    }
  }
}

test "the chart and the slider are one press away while a passenger's card has their place" {
  set_time_limit(12m)
  tab = open_town()
  tab.press("m")
  click_on_map(tab, geography.berth + vec2(90, 0))
  wait(100ms)
  expect not tab.is_visible(css(".key"))
  tab.press("k")
  wait(100ms)
  tab.press_in("More", "enter")
  tab.press_in(css(".more input"), "right")
  expect tab.is_visible(css(".key")) and tab.value(css(".more input")) == "20"
  tab.press("escape")
  expect tab.count(css(".more")) == 0 and tab.count(css(".portrait")) == 1
}
