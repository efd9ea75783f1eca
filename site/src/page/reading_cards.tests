import shading { Vec2, vec2 }
import test_tabs { BrowserTab, becomes_true, css, wait }
import ../looking {
  brightness, choose, click, click_on_map, color_on_map, colors_along, counts, drag, draw, entries,
  fits, heading, hint, is_gold, is_rose, is_white, middle_of_lane, open_town, phase, point_on_map,
  press, press_at, rush_to, steer_to, summary, tap, tap_lane, to_window, traced,
}
import ../town/geography
import ../town/town { Town }
import ../world { World, run_mornings }
import ./camera { Camera }

with test_tabs

const alley = vec2(1044, 767)

fn read_lane(tab: BrowserTab, at: Vec2) {
  tab.press("r")
  click_on_map(tab, at)
  wait(100ms)
}

test "a lane's card gives each workplace's crossings and the sources of its rose, who can be met" {
  set_time_limit(12m)
  tab = open_town()
  read_lane(tab, alley)
  expect heading(tab) == ["Alley in the south", "0 crossings on morning 1 so far"]
  expect tab.is_visible("Nobody crossed.")

  rush_to(tab, 10, "Night")
  expect heading(tab) == ["Alley in the south", "367 crossings on morning 10"]
  expect tab.texts(css(".crossings th")) == ["Workplace", "Gold", "Rose", "Neither"]
  expect tab.texts(css(".crossings td")).join(" ")
    == "Bakery 0 0 0 Observatory 0 3 2 Glasshouse 0 56 0 Foundry 67 0 2 Library 0 234 3"
  expect not tab.overflows_horizontally(css(".crossings"))
  expect tab.texts(css(".reading h3")) == ["Where its 293 rose came from"]
  expect entries(tab) == [
    "Soren Pike on morning 3", "234 rose", "Of the Library",
    "Dov Novak on morning 3", "53 rose", "Of the Glasshouse",
    "Jory Marsh on morning 5", "4 rose", "Of the Foundry",
    "The rest", "2 rose",
  ]

  choose(tab, "Soren Pike on morning 3")
  expect traced(tab) == ["Soren Pike on morning 3", "485 of the town's 8,073 rose"]
  expect tab.texts(css(".entry[aria-pressed=true] span")) == ["Soren Pike on morning 3"]
  expect counts(tab) == ["3,000", "2,900", "0", "100"]

  click(tab, "Meet Dov Novak on morning 3")
  expect tab.texts(css(".portrait h2")) == ["Dov Novak"] and tab.count(css(".reading")) == 0
  expect tab.is_visible("Bound for the Glasshouse")

  read_lane(tab, middle_of_lane(6))
  expect entries(tab) == ["Dov Novak on morning 2", "28 rose", "Of the Foundry, no longer comes"]
  expect tab.count(css(".portrait")) == 0 and tab.count(css(".sources .small")) == 0
}

test "the pier can be read, and the first morning's card keeps up with it" {
  set_time_limit(12m)
  tab = open_town()
  read_lane(tab, geography.berth + vec2(60, 0))
  expect hint(tab) == "Click to read this pier."
  before = heading(tab)
  expect before[0] == "The pier" and before[1].ends_with("on morning 1 so far")
  expect tab.is_visible("No crossing was rose.")
  wait(1s)
  expect heading(tab) != before
}

test "the lane that's being read is outlined, until its card is closed" {
  set_time_limit(12m)
  lane = Town.new(1).streets.lanes[95]
  (middle, aside) = (lane.point_at(0.5), lane.direction_at(0.5).perpendicular() * lane.width / 2)
  tab = open_town()
  read_lane(tab, alley)
  point_on_map(tab, vec2(20, 500))
  draw(tab)
  expect [aside, -aside].all(
    it => colors_along(tab, middle + it, middle + it * 1.5, 6).any(is_white)
  )

  click(tab, "Stop reading")
  expect not colors_along(tab, middle + aside, middle + aside * 1.5, 6).any(is_white)
  expect tab.count(css(".reading")) == 0 and tab.is_visible(css(".history"))
}

test "a trace lights its lanes alike by night and by day, dims other wear, and keeps up with the bell" {
  set_time_limit(12m)
  var world = World.new(1)
  run_mornings(edit world, 1)
  (lanes, census) = (copy world.town.streets.lanes, copy world.pavement.census())
  first = LaneReport.of(95, world).leaders[0]
  strongest = List
      .filled_by(lanes.size, id => id)
      .filter(id => id != 95)
      .max_by(id => census.lanes[id].rose_from(first.source))
    else panic("no lanes")
  (lit, golden) = (lanes[strongest].point_at(0.5), lanes[3].point_at(0.7))

  tab = open_town()
  read_lane(tab, alley)
  rush_to(tab, 1, "Night")
  draw(tab)
  undimmed = color_on_map(tab, golden)
  choose(tab, first.title)
  by_night = color_on_map(tab, lit)
  expect is_gold(undimmed) and brightness(color_on_map(tab, golden)) < brightness(undimmed) * 2 / 3
  expect is_rose(by_night) and brightness(by_night) > 550

  tab.set_gpu_drawing(false)
  tab.press("3")
  expect becomes_true(1m, () => phase(tab) == "Morning 2 · Finding the way")
  wait(2s)
  tab.press("p")
  draw(tab)
  expect color_on_map(tab, lit) == by_night and brightness(color_on_map(tab, golden)) < 300

  tab.set_gpu_drawing(false)
  rush_to(tab, 2, "Night")
  run_mornings(edit world, 1)
  town = world.pavement.census().town
  expect town.rose_from(first.source) != census.town.rose_from(first.source)
  expect traced(tab)[1]
    == "{town.rose_from(first.source).with_commas()} of the town's {town.rose().with_commas()} rose"

  click(tab, "Stop tracing")
  draw(tab)
  expect traced(tab) == ["Choose a source to trace it on the map."]
  expect is_gold(color_on_map(tab, golden))
}

fn toggle_bridge(tab: BrowserTab) {
  tab.press("l")
  click_on_map(tab, middle_of_lane(6))
  wait(100ms)
}

test "Changes lists what was done, the chart marks its mornings, and another town has neither" {
  set_time_limit(12m)
  tab = open_town()
  rush_to(tab, 4, "Night")
  toggle_bridge(tab)
  rush_to(tab, 7, "Night")
  toggle_bridge(tab)
  rush_to(tab, 8, "Night")
  expect tab.attribute(css(".history svg"), "aria-label")
    == "Regulars, people gone home and detours, by morning. Changed on morning 5. Changed on morning 8"
  columns = tab.bounding_boxes(css(".history .everyone"))
  marks = tab.bounding_boxes(css(".history path"))
  expect marks.size == 2
  expect (marks[0].x - columns[4].x).abs() < 0.5 and (marks[1].x - columns[7].x).abs() < 0.5

  click(tab, "Changes")
  expect heading(tab) == ["Changes", "With their rose on morning 8"]
  expect entries(tab) == [
    "Bridge opened on morning 8", "In the center",
    "Bridge closed on morning 5", "2,268 rose", "In the center",
  ]
  expect tab.count(css("button.entry")) == 1

  // The trace goes on after its change has dropped off the list.
  choose(tab, "Bridge closed on morning 5")
  for _ in 0..30 { toggle_bridge(tab) }
  expect tab.count(css(".entry")) == 30 and tab.count(css(".entry[aria-pressed=true]")) == 0
  expect traced(tab)[0] == "Bridge closed on morning 5" and traced(tab)[1].starts_with("2,268 of")
  tab.press_in(css(".sources li:nth-child(2) button"), "enter")
  wait(100ms)
  expect traced(tab)[0] == "Bridge closed on morning 9" and traced(tab)[1].starts_with("0 of")

  tab.click("Another town")
  tab.click("Sail")
  wait(300ms)
  expect tab.count(css(".reading")) == 0
  rush_to(tab, 1, "Night")
  expect tab.count(css(".history .regulars")) > 0 and tab.count(css(".changed")) == 0
  tab.press("h")
  wait(100ms)
  expect tab.has_text(css(".reading"), "None yet.") and tab.count(css(".entry, .trace")) == 0
  click(tab, "Changes")
  expect tab.count(css(".reading")) == 0
}

// README.md gives this as its example.
test "the detours round a bridge outlive its barrier" {
  set_time_limit(12m)
  tab = open_town()
  for morning in [4, 9] {
    rush_to(tab, morning, "Night")
    press_at(tab, 655.0, 461.0, false)
  }

  press(tab, ["h"])
  expect entries(tab)[2..] == ["Bridge closed on morning 5", "1,116 rose", "In the center"]
  press(tab, ["h"])
  expect summary(tab)
    == "Morning 9 ended with 1,747 regulars and 170 gone home. Detours were 24% of the walking."

  rush_to(tab, 15, "Night")
  expect summary(tab)
    == "Morning 15 ended with 1,862 regulars and 116 gone home. Detours were 24% of the walking."
  press(tab, ["h"])
  expect entries(tab) == [
    "Bridge opened on morning 10", "In the center",
    "Bridge closed on morning 5", "1,275 rose", "In the center",
  ]
}

test "a move that's undone the same night changes nobody's morning, but is still a source" {
  set_time_limit(12m)
  tab = open_town()
  rush_to(tab, 10, "Night")
  drag(tab, vec2(390, 120), vec2(600, 300))
  drag(tab, vec2(613, 262), vec2(390, 120))
  rush_to(tab, 11, "Night")
  expect counts(tab) == ["3,000", "2,907", "0", "93"]
  expect summary(tab).starts_with("Morning 11 ended with 1,919 regulars and 93 gone home.")
  press(tab, ["h"])
  expect entries(tab).filter(text => text != "")
    == ["Bakery moved on morning 11", "721 rose", "Bakery moved on morning 11", "0 rose"]
}

// ## By keys, by touch and in every window

// These lanes are in view as any window opens. The first is closed after the first morning, and the
// second is read after the next.
const to_close = 66
const to_read = 33

// The lane is lit at this point of the window, and no panel is in front of it.
fn is_lit_at(tab: BrowserTab, at: Vec2) -> Bool {
  (x, y) = (F64(at.x), F64(at.y))
  draw(tab)
  color = tab.color_at(css("canvas"), x, y)
  tab.set_gpu_drawing(false)
  is_rose(color)
    and brightness(color) > 550
    and tab.bounding_boxes(css(".panel, .hint")).all(box => {
      not (box.x <= x <= box.x + box.width and box.y <= y <= box.y + box.height)
    })
}

test "the keys alone read a lane, trace its first source, meet them and trace a closing" {
  set_time_limit(12m)
  tab = open_town()
  rush_to(tab, 2, "Night")
  press(tab, ["k"])
  _ = steer_to(tab, middle_of_lane(to_close))
  press(tab, ["x", "r"])
  rush_to(tab, 3, "Night")
  _ = steer_to(tab, middle_of_lane(to_read))

  // Tab passes the button that closes the card, and then the part that scrolls.
  press(tab, ["x", "k", "tab", "tab", "tab", "enter"])
  expect traced(tab)[0] == "Edda Costa on morning 2"
    and is_lit_at(tab, to_window(middle_of_lane(to_read)))
  press(tab, ["tab", "enter"])
  expect tab.texts(css(".portrait h2")) == ["Edda Costa"]
  expect not is_lit_at(tab, to_window(middle_of_lane(to_read)))

  press(tab, ["h", "tab", "tab", "tab", "space"])
  expect entries(tab) == ["Alley closed on morning 3", "3,185 rose", "In the west"]
  expect traced(tab)[1].starts_with("3,185 of the town's")
  press(tab, ["space"])
  expect tab.count(css(".trace b")) == 0

  press(tab, ["?"])
  expect ["R", "H"].all(key => tab.texts(css(".shortcuts kbd.shortcut")).has(key))
  expect tab.has_text(css(".help"), "With Read lanes in hand, click a lane")
}

test "on a phone, a finger reads a lane, traces its first source, meets them and traces a closing" {
  set_time_limit(12m)
  (width, height) = each((390, 844), (844, 390))
  var camera = Camera.new(vec2(F32(width), F32(height)))
  tab = open_town(has_touch_screen: true, width: width, height: height)
  rush_to(tab, 2, "Night")
  tap_lane(tab, to_close, camera)
  rush_to(tab, 3, "Night")
  tap(tab, "Read lanes")
  tap_lane(tab, to_read, camera)
  tap(tab, css(".entry span", text: "Edda Costa on morning 2"))
  camera.make_room(if width < height { 0.4 } else { 0 }, 1)
  expect is_lit_at(tab, camera.to_window(middle_of_lane(to_read)))

  // The table is reached by scrolling the card.
  tab.scroll_by(css(".pages"), 0.0, 500.0)
  wait(300ms)
  (pages, table) = (tab.bounding_box(css(".pages")), tab.bounding_box(css(".crossings")))
  expect pages.y <= table.y and table.y + table.height <= pages.y + pages.height

  tap(tab, "Meet Edda Costa on morning 2")
  expect tab.texts(css(".portrait h2")) == ["Edda Costa"]
  tap(tab, "Changes")
  tap(tab, css("button.entry"))
  expect traced(tab)[0] == "Alley closed on morning 3" and traced(tab)[1].starts_with("3,185 of")
}

// A source and the trace's total can be seen, and the panels leave a quarter of the window clear.
fn leaves_room(tab: BrowserTab, width: Int, height: Int) -> Bool {
  if not fits(tab, width, height) { return false }
  (card, note) = (tab.bounding_box(css(".reading")), tab.bounding_box(css(".trace")))
  covered = tab.bounding_boxes(css(".panel, .hint")).sum(box => box.width * box.height)
  tab.bounding_box(css(".pages")).height >= 38.0
    and note.y + note.height <= card.y + card.height
    and covered < F64(width * height) * 0.75
}

test "a full card and a full list fit every window, and leave the map in view" {
  set_time_limit(12m)
  tab = open_town(has_touch_screen: each(false, true))
  rush_to(tab, 1, "Night")
  for _ in 0..30 { toggle_bridge(tab) }
  read_lane(tab, alley)

  var misfits = List<(Int, Int)>()
  for opener in ["r", "h"] {
    press(tab, [opener, "tab", "tab", "tab", "enter"])
    expect tab.count(css(".trace b")) == 1
    for width in [320, 390, 481, 568, 667, 768, 769, 844, 1025, 1360] {
      for height in [320, 390, 568, 577, 737, 844, 1180] {
        if max(width, height) >= 568 and not leaves_room(tab, width, height) {
          misfits.push((width, height))
        }
      }
    }
  }

  expect misfits == []
}
