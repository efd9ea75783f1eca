// Helpers for tests that open the page, play it and look at it.
import shading { Vec2, vec2, vec3 }
import test_tabs { BoundingBox, BrowserTab, TestColor, becomes_true, css, open_blank_tab, wait }
import ./page/camera { Camera }
import ./town/town { Town }

// ## Opening the page

pub fn open_town(
  has_touch_screen: Bool = false,
  width: Int = 1360,
  height: Int = 848,
) -> BrowserTab {
  tab = open_blank_tab()
  if has_touch_screen { tab.add_touch_screen() }
  tab.add_gpu()
  tab.resize(width, height)
  tab.set_frame_rate(10)
  tab.set_gpu_drawing(false)
  tab.visit("/")
  wait(300ms)
  tab
}

pub fn open_paused(
  has_touch_screen: Bool = false,
  width: Int = 1360,
  height: Int = 848,
) -> BrowserTab {
  tab = open_town(has_touch_screen: has_touch_screen, width: width, height: height)
  press(tab, ["p"])
  tab
}

// Lets the mornings rush by, and pauses as soon as the panel gives this one and this phase of it.
pub fn rush_to(tab: BrowserTab, morning: Int, phase_begins: Str) {
  tab.press("3")
  expect becomes_true(4m, () => phase(tab).starts_with("Morning {morning} · {phase_begins}"))
  press(tab, ["p"])
}

// ## Keys, buttons and points of the window

// The page takes each key in a frame of its own.
pub fn press(tab: BrowserTab, keys: [Str]) {
  for key in keys {
    tab.press(key)
    wait(100ms)
  }
}

pub fn press_often(tab: BrowserTab, key: Str, times: Int) {
  for _ in 0..times { tab.press(key) }
  wait(100ms)
}

pub fn click(tab: BrowserTab, target: Str) {
  tab.click(target)
  wait(100ms)
}

pub fn tap(tab: BrowserTab, target: Str) {
  tab.tap(target)
  wait(300ms)
}

// Chooses a source on the open card.
pub fn choose(tab: BrowserTab, title: Str) { click(tab, css(".entry span", text: title)) }

pub fn point(tab: BrowserTab, x: F64, y: F64) {
  tab.point_at(css("canvas"), x, y)
  wait(100ms)
}

// Taps or clicks a point of the window, whatever is there.
pub fn press_at(tab: BrowserTab, x: F64, y: F64, by_touch: Bool) {
  if by_touch {
    tab.finger_down(css("html"), x, y)
    tab.finger_up()
  } else {
    tab.point_at(css("html"), x, y)
    tab.pointer_down()
    tab.pointer_up()
  }

  wait(100ms)
}

pub fn drag(tab: BrowserTab, from: Vec2, to: Vec2) {
  point(tab, F64(from.x), F64(from.y))
  tab.pointer_down()
  point(tab, F64(to.x), F64(to.y))
  tab.pointer_up()
  wait(100ms)
}

// ## Points of the map

// As a window of the usual size opens, a pixel is exactly this many of the map's units.
const units_per_pixel: F32 = 1.25

pub fn to_window(at: Vec2) -> Vec2 { at / units_per_pixel }
pub fn to_map(pixel: Vec2) -> Vec2 { pixel * units_per_pixel }

pub fn middle_of_lane(lane: Size) -> Vec2 { Town.new(1).streets.lanes[lane].point_at(0.5) }

pub fn point_on_map(tab: BrowserTab, at: Vec2) {
  pixel = to_window(at).to_f64()
  tab.point_at(css("canvas"), pixel.x, pixel.y)
}

pub fn click_on_map(tab: BrowserTab, at: Vec2) {
  point_on_map(tab, at)
  tab.pointer_down()
  tab.pointer_up()
}

pub fn finger_down_on_map(tab: BrowserTab, at: Vec2, finger: Int = 1) {
  pixel = to_window(at).to_f64()
  tab.finger_down(css("canvas"), pixel.x, pixel.y, finger: finger)
}

pub fn finger_move_on_map(tab: BrowserTab, at: Vec2, finger: Int = 1) {
  pixel = to_window(at).to_f64()
  tab.finger_move(css("canvas"), pixel.x, pixel.y, finger: finger)
}

// This works in a window of any size, given a camera that's where the page's is.
pub fn tap_lane(tab: BrowserTab, lane: Size, camera: Camera) {
  pixel = camera.to_window(middle_of_lane(lane)).to_f64()
  tab.finger_down(css("canvas"), pixel.x, pixel.y)
  tab.finger_up()
  wait(300ms)
}

// The whole map is in the window, so it stays still. Returns the point of it that the cross got to.
pub fn steer_to(tab: BrowserTab, goal: Vec2) -> Vec2 {
  steps = (to_window(goal) - cross_at(tab)) / 10
  for (count, back, forth) in [(steps.x, "left", "right"), (steps.y, "up", "down")] {
    for _ in 0..count.abs().round().to_int_clamped(0, 200) {
      tab.press(if count < 0 { back } else { forth })
    }
  }

  wait(100ms)
  expect (cross_at(tab) - to_window(goal)).max_abs_component() < 5.1
  to_map(cross_at(tab))
}

// ## Reading the panels

pub fn phase(tab: BrowserTab) -> Text { tab.texts(css(".ledger hgroup p"))[0] }

// Ashore, arrived, walking and gone home, as they're printed.
pub fn counts(tab: BrowserTab) -> List<Text> { tab.texts(css(".roll dd")) }

pub fn numbers(tab: BrowserTab, selector: Str) -> List<Int> {
  tab.texts(css(selector)).map(text => text.replace(",", "").to_int() else panic("not a number"))
}

pub fn hint(tab: BrowserTab) -> Text { tab.texts(css(".hint")).join("") }

// What the chart says of the last finished morning.
pub fn summary(tab: BrowserTab) -> Text { tab.texts(css(".summary")).join("") }

// These three read a lane's card, or Changes.
pub fn heading(tab: BrowserTab) -> List<Text> { tab.texts(css(".reading hgroup > *")) }
pub fn entries(tab: BrowserTab) -> List<Text> { tab.texts(css(".sources .entry > *")) }
pub fn traced(tab: BrowserTab) -> List<Text> { tab.texts(css(".trace p > *")) }

// Opens Changes, reads it and closes it again.
pub fn changes(tab: BrowserTab) -> List<Text> {
  press(tab, ["h"])
  listed = tab.texts(css(".entry span"))
  expect listed.is_empty() == tab.has_text(css(".reading"), "None yet.")
  press(tab, ["h"])
  listed
}

// ## Where things are in the window

pub fn cross_at(tab: BrowserTab) -> Vec2 {
  box = tab.bounding_box(css(".cross"))
  vec2(F32(box.x + box.width / 2.0), F32(box.y + box.height / 2.0))
}

// The nameplates move with the camera, and each with its workplace. This waits for them to catch
// up.
pub fn nameplates(tab: BrowserTab) -> List<BoundingBox> {
  wait(200ms)
  tab.bounding_boxes(css(".nameplates li"))
}

// The panels and the hint are inside the window and clear of each other, and the hint leaves the
// toolbar at the bottom.
pub fn fits(tab: BrowserTab, width: Int, height: Int) -> Bool {
  tab.resize(width, height)
  boxes = tab.bounding_boxes(css(".panel, .hint")).filter(box => box.width > 0.0)
  bar = tab.bounding_box(css(".toolbar"))
  F64(height) - (bar.y + bar.height) < 20.0 and boxes.all(box => {
    min(box.x, box.y) >= 0.0
      and box.x + box.width <= F64(width)
      and box.y + box.height <= F64(height)
      and boxes.count(other => other.overlaps(box)) == 1
  })
}

// ## The picture

// Drawing is slow without a real GPU, so it's only turned on for a frame before each look.
pub fn draw(tab: BrowserTab) {
  tab.set_gpu_drawing(true)
  wait(100ms)
}

pub fn skip(tab: BrowserTab, time: Duration) {
  tab.set_gpu_drawing(false)
  wait(time)
  draw(tab)
}

pub fn color_on_map(tab: BrowserTab, at: Vec2) -> TestColor {
  pixel = to_window(at).to_f64()
  tab.color_at(css("canvas"), pixel.x, pixel.y)
}

// The colors at evenly spaced points of a line on the map.
pub fn colors_along(tab: BrowserTab, from: Vec2, to: Vec2, count: Size) -> List<TestColor> {
  List.filled_by(count, k => color_on_map(tab, from.mix(to, F32(k) / F32(count))))
}

pub fn brightness(color: TestColor) -> Int { Int(color.r) + color.g + color.b }

pub fn is_water(color: TestColor) -> Bool {
  color.b > Int(color.r) + 25 and color.g > Int(color.r) + 15
}

pub fn is_cobble(color: TestColor) -> Bool {
  color.b >= color.g and (Int(color.r) - color.g).abs() < 22 and 110 < brightness(color) < 400
}

pub fn is_gold(color: TestColor) -> Bool { color.r > color.g > Int(color.b) + 20 and color.r > 150 }

pub fn is_rose(color: TestColor) -> Bool {
  color.r > Int(color.g) + 40 and color.b > Int(color.g) + 25
}

pub fn is_white(color: TestColor) -> Bool { min(color.r, min(color.g, color.b)) > 185 }

pub fn is_red(color: TestColor) -> Bool { color.r > Int(max(color.g, color.b)) + 60 }

// Whether a color has about the hue of one from the palette, however brightly it's lit.
pub fn has_hue_of(color: TestColor, hex: u32) -> Bool {
  seen = vec3(F32(color.r), F32(color.g), F32(color.b))
  wanted = vec3(F32(hex >> 16), F32((hex >> 8) & 255), F32(hex & 255))
  seen.length() > 130 and seen.normalize_or_zero().dot(wanted.normalize_or_zero()) > 0.985
}
