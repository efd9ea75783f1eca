// Helpers for tests that open the page and look at its picture.
import shading { Vec2, vec3 }
import test_tabs { BrowserTab, TestColor, css, open_blank_tab, wait }

// In a window of the usual size, a pixel is exactly this many of the map's units.
const units_per_pixel = 1.25

pub fn open_town(
  has_touch_screen: Bool = false,
  width: Int = 1360,
  height: Int = 848,
) -> BrowserTab {
  tab = open_blank_tab()
  if has_touch_screen { tab.add_touch_screen() }
  tab.add_gpu()
  tab.resize(width, height)
  tab.set_frame_rate(10)
  tab.set_gpu_drawing(false)
  tab.visit("/")
  wait(300ms)
  tab
}

// Drawing is slow without a real GPU, so it's only turned on for a frame before each look.
pub fn draw(tab: BrowserTab) {
  tab.set_gpu_drawing(true)
  wait(100ms)
}

pub fn skip(tab: BrowserTab, time: Duration) {
  tab.set_gpu_drawing(false)
  wait(time)
  draw(tab)
}

pub fn color_on_map(tab: BrowserTab, at: Vec2) -> TestColor {
  tab.color_at(css("canvas"), F64(at.x) / units_per_pixel, F64(at.y) / units_per_pixel)
}

pub fn brightness(color: TestColor) -> Int { Int(color.r) + color.g + color.b }

pub fn is_water(color: TestColor) -> Bool {
  color.b > Int(color.r) + 25 and color.g > Int(color.r) + 15
}

pub fn is_cobble(color: TestColor) -> Bool {
  color.b >= color.g and (Int(color.r) - color.g).abs() < 22 and 110 < brightness(color) < 400
}

pub fn is_gold(color: TestColor) -> Bool { color.r > color.g > Int(color.b) + 20 and color.r > 150 }

pub fn is_rose(color: TestColor) -> Bool {
  color.r > Int(color.g) + 40 and color.b > Int(color.g) + 25
}

// The colors at evenly spaced points of a line on the map.
pub fn colors_along(tab: BrowserTab, from: Vec2, to: Vec2, count: Size) -> List<TestColor> {
  List.filled_by(count, k => color_on_map(tab, from.mix(to, F32(k) / F32(count))))
}

pub fn is_white(color: TestColor) -> Bool { min(color.r, min(color.g, color.b)) > 185 }

pub fn is_red(color: TestColor) -> Bool { color.r > Int(max(color.g, color.b)) + 60 }

// Whether a color has about the hue of one from the palette, however brightly it's lit.
pub fn has_hue_of(color: TestColor, hex: u32) -> Bool {
  seen = vec3(F32(color.r), F32(color.g), F32(color.b))
  wanted = vec3(F32(hex >> 16), F32((hex >> 8) & 255), F32(hex & 255))
  seen.length() > 130 and seen.normalize_or_zero().dot(wanted.normalize_or_zero()) > 0.985
}

pub fn point_on_map(tab: BrowserTab, at: Vec2) {
  tab.point_at(css("canvas"), F64(at.x) / units_per_pixel, F64(at.y) / units_per_pixel)
}

pub fn click_on_map(tab: BrowserTab, at: Vec2) {
  point_on_map(tab, at)
  tab.pointer_down()
  tab.pointer_up()
}

pub fn finger_down_on_map(tab: BrowserTab, at: Vec2, finger: Int = 1) {
  (x, y) = (F64(at.x) / units_per_pixel, F64(at.y) / units_per_pixel)
  tab.finger_down(css("canvas"), x, y, finger: finger)
}

pub fn finger_move_on_map(tab: BrowserTab, at: Vec2, finger: Int = 1) {
  (x, y) = (F64(at.x) / units_per_pixel, F64(at.y) / units_per_pixel)
  tab.finger_move(css("canvas"), x, y, finger: finger)
}
