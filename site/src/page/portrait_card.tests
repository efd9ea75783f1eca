import shading { Vec2, vec2 }
import test_tabs { BoundingBox, BrowserTab, becomes_true, css, wait }
import ../looking {
  changes, click, click_on_map, color_on_map, draw, fits, has_hue_of, nameplates, open_paused,
  open_town, press, press_at, tap, tap_lane,
}
import ../scene/palette
import ../town/geography
import ../town/town { Town, Workplace }
import ./acquaintance { Portrait }
import ./reading { LaneReport }
import ./session { Input, Session }

with test_tabs

test "a passenger who is met on the pier knows nothing, and later shows what they've learned" {
  set_time_limit(12m)
  tab = open_town()
  tab.click("Meet people")

  // Some strangers give up, but nobody fails to find the bakery.
  for step in 0..30 {
    click_on_map(tab, geography.berth + vec2(20 + F32(step), F32(step % 5) * 6 - 12))
    wait(100ms)
    if tab.is_visible("Bound for the Bakery") { break }
  }

  expect tab.texts(css(".portrait p")) == [
    "A stranger here",
    "Bound for the Bakery",
    "Has nobody to follow, and is guessing.",
    "Has reached 0 junctions, and remembers 0.",
  ]

  tab.click("10×")
  expect becomes_true(6s, () => tab.is_visible("Safely at work."))
  tab.click("Pause")
  draw(tab)
  expect tab.has_text(css(".portrait"), "Has reached 6 junctions, and remembers 4.")
  expect has_hue_of(color_on_map(tab, geography.berth + vec2(25, 0)), palette.of_workplace(:bakery))

  tab.click("Stop watching")
  wait(100ms)
  expect tab.count(css(".portrait")) == 0
}

test "on a phone, a passenger's card is clear of the hint and the toolbar" {
  set_time_limit(12m)
  tab = open_town(has_touch_screen: true)
  tab.press("m")
  click_on_map(tab, geography.berth + vec2(90, 0))
  wait(100ms)
  expect tab.count(css(".portrait")) == 1
  expect fits(tab, 390, 844) and fits(tab, 320, 568)
}

test "in the very smallest windows, a passenger's card takes the room of the counts" {
  set_time_limit(12m)
  tab = open_paused()
  press(tab, ["m"])
  click_on_map(tab, geography.berth + vec2(90, 0))
  wait(100ms)
  for (width, height, shows_counts) in [(481, 384, true), (480, 385, true), (480, 384, false)] {
    tab.resize(width, height)
    expect tab.is_visible(css(".roll")) == shows_counts
  }

  click(tab, "Stop watching")
  expect tab.is_visible(css(".roll"))
}

// ## Keeping the passenger in view

// A page, and a town with no page that's kept in step with it, to tell where its people are.
data Watch { tab: BrowserTab, twin: Session }

fn Watch.new(has_touch_screen: Bool, width: Int, height: Int) -> Watch {
  tab = open_paused(has_touch_screen: has_touch_screen, width: width, height: height)
  var twin = Session.new(1, vec2(F32(width), F32(height)))
  for _ in 0..3 { twin.advance(0.1, 1) }
  Watch { tab, twin }
}

fn Watch.walk(edit self, frames: Int, rushes: Bool = false) {
  @tab.press(if rushes { "3" } else { "1" })
  wait(100ms * frames)
  @tab.press("p")
  for _ in 0..frames {
    @twin.advance(0.1, if rushes { 10 } else { 1 })
  }
}

// The point of the window that a nameplate is anchored to.
fn anchor_of(tab: BrowserTab, workplace: Workplace) -> Vec2 {
  style = tab.attribute(css("[data-workplace={workplace.name}]"), "style") else ""
  [x, y] = ["--x: ", "--y: "].filter_map(name => (try style.cut_text(name).1).cut('p').0.to_float())
    else panic("no anchor in {style}")
  vec2(F32(x), F32(y))
}

// Where the passenger whose card is open is in the window. The nameplates tell where the map is.
fn Watch.passenger_at(self) -> Vec2 {
  (world, town) = (@twin.world, @twin.world.town)
  (bakery, foundry) = (anchor_of(@tab, :bakery), anchor_of(@tab, :foundry))
  scale = (foundry.x - bakery.x) / (town.plot_of(:foundry).x - town.plot_of(:bakery).x)
  plot = bakery + vec2(0, 33 * scale + 12)
  seat = @twin.card.watched() else panic("nobody is watched")
  expect @tab.texts(css(".portrait h2")) == [Portrait.of(seat, world).name]
  plot + (@twin.figures[seat].at - town.plot_of(:bakery)) * scale
}

// Says what's wrong, if anything is.
fn Watch.fault(self, width: Int, height: Int) -> Text? {
  at = @passenger_at().to_f64()
  passenger = BoundingBox { x: at.x - 8.0, y: at.y - 8.0, width: 16.0, height: 16.0 }
  if min(at.x, at.y) < 8.0 or at.x > F64(width - 8) or at.y > F64(height - 8) { return "outside" }
  covers = @tab.bounding_boxes(css(".panel, .hint, .nameplates li:not(.unseen)"))
  if covers.any(box => box.overlaps(passenger)) { return "covered" }

  panels = @tab.bounding_boxes(css(".panel, .hint"))
  if panels.sum(box => box.width * box.height) > F64(width * height) * 0.75 { return "crowded" }
  [card, .., last] = @tab.bounding_boxes(css(".portrait, .portrait p")) else return "no card"
  if last.y + last.height > card.y + card.height { return "cut off" }
  none
}

fn Watch.meet_at(edit self, pixel: Vec2) {
  tap(@tab, "Meet people")
  @tab.finger_down(css("canvas"), F64(pixel.x), F64(pixel.y))
  @tab.finger_up()
  for input in [Input.take_up(:spyglass), :point(pixel), :press, :lift(true)] {
    @twin.receive(input)
  }
}

fn Watch.expect_to_see_them_walk(edit self, width: Int, height: Int) {
  wait(2s)
  expect @fault(width, height) is none
  for zoom in [["0"], List.filled(12, "+")] {
    for key in zoom { @tab.press(key) }
    for _ in 0..6 {
      @walk(5)
      expect @fault(width, height) is none
    }
  }
}

test "on a phone, someone who is met on the pier can be seen, and can still be as they walk" {
  set_time_limit(12m)
  (width, height, pier) = each((667, 375, vec2(139, 184)), (375, 667, vec2(80, 327)))
  var watch = Watch.new(true, width, height)
  watch.meet_at(pier)
  watch.expect_to_see_them_walk(width, height)
}

test "on any phone, so can someone on the pier who is met by a source's button" {
  set_time_limit(12m)
  var watch = Watch.new(true, 844, 390)
  while watch.twin.world.morning == 1 { watch.walk(10, rushes: true) }
  entry = LaneReport.of(33, watch.twin.world).leaders.first_where(it => it.to_meet is not none)
    else panic("no source still comes")
  who = entry.to_meet else panic("they still come")
  while not watch.twin.world.crowd.roll.is_walking(who.seat) { watch.walk(3) }
  expect watch.twin.world.crowd.walkers[who.seat].way == watch.twin.world.town.streets.gangway()

  tap(watch.tab, "Read lanes")
  tap_lane(watch.tab, 33, watch.twin.camera)
  (width, height) = each((667, 375), (568, 320), (844, 390), (375, 667), (320, 568))
  watch.tab.resize(width, height)
  watch.tab.tap("Meet {entry.title}")
  watch.twin.receive(:meet(who))
  watch.expect_to_see_them_walk(width, height)
}

fn spread_two_fingers(tab: BrowserTab) {
  tab.finger_down(css("canvas"), 170.0, 200.0)
  tab.finger_down(css("canvas"), 210.0, 200.0, finger: 2)
  tab.finger_move(css("canvas"), 150.0, 200.0)
  tab.finger_move(css("canvas"), 230.0, 200.0, finger: 2)
  tab.finger_up(finger: 2)
  tab.finger_up()
}

test "a pinch stops the following and leaves the card open, but a zoom by the keys goes on following" {
  set_time_limit(12m)
  tab = open_paused(has_touch_screen: true, width: 375, height: 667)
  tap(tab, "Meet people")
  press_at(tab, 80.0, 327.0, true)
  wait(2s)
  (unzoomed, pinches) = (nameplates(tab), each(true, false))
  if pinches { spread_two_fingers(tab) } else { press(tab, ["+", "+"]) }
  expect nameplates(tab) != unzoomed
  if not pinches { wait(3s) }

  left_at = anchor_of(tab, :bakery)
  press(tab, ["1"])
  wait(3s)
  expect tab.texts(css(".portrait h2")) == ["Soren Juhl"]
  expect if pinches {
    anchor_of(tab, :bakery) == left_at
  } else {
    (anchor_of(tab, :bakery) - left_at).length() > 50
  }

  expect changes(tab) == []
}

test "no nameplate hides a followed passenger on their way to work, and each comes back afterward" {
  set_time_limit(12m)
  var watch = Watch.new(true, 375, 667)
  watch.meet_at(vec2(80, 327))
  press(watch.tab, ["0"])
  wait(2s)
  var fewest = 5
  while watch.twin.world.crowd.roll.is_walking(
    watch.twin.card.watched() else panic("nobody was met")
  ) {
    expect watch.fault(375, 667) is none
    fewest = min(fewest, watch.tab.count(css(".nameplates li:not(.unseen)")))
    watch.walk(5)
  }

  watch.walk(15)
  expect fewest < 5 and watch.tab.count(css(".nameplates .unseen")) == 0
}

test "in windows of every shape, the card is whole and the passenger is in view, near or far" {
  set_time_limit(12m)
  (has_touch_screen, keys): (Bool, List<Str>) = each((true, ["0"]), (false, ["k", "+", "+", "+"]))
  var watch = Watch.new(has_touch_screen, 1360, 848)

  // A later morning's stranger has the most on their card.
  while watch.twin.world.morning == 1 or watch.twin.world.tick < 200 { watch.walk(5, rushes: true) }
  crowd = copy watch.twin.world.crowd
  seat = List.filled_by(crowd.roll.ashore, id => id).last_where(id => crowd.is_first_morning_of(id))
    else panic("no stranger has landed")
  watch.meet_at(watch.twin.camera.to_window(watch.twin.figures[seat].at))
  wait(2s)
  press(watch.tab, keys)
  expect watch.tab.is_visible("A stranger, in a seat that was given up")

  var faults = List<Text>()
  for width in [320, 390, 480, 481, 568, 667, 768, 769, 844, 1025, 1360] {
    for height in [320, 385, 480, 568, 577, 737, 1180] {
      if max(width, height) < 480 { continue }
      if not fits(watch.tab, width, height) { faults.push("{width} by {height}: overlapping") }
      wait(300ms)
      if watch.fault(width, height) is some(fault) { faults.push("{width} by {height}: {fault}") }
    }
  }

  expect faults.join(", ") == ""
}
