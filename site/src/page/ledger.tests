import test_tabs { css, wait }
import ../looking { colors_along, draw, has_hue_of, nameplates, numbers, open_town, phase }
import ../town/town { Town, Workplace }
import ../world { World }

with test_tabs

test "the panel shows the morning's true counts, and they stand still during a pause" {
  set_time_limit(12m)
  tab = open_town()
  tab.click("10×")
  wait(5s)
  tab.click("Pause")
  wait(100ms)
  shown = numbers(tab, ".roll dd")
  [ashore, arrived, walking, gone_home] = shown else panic("four figures")
  expect ashore == 3000 and arrived + walking + gone_home == 3000 and min(walking, gone_home) > 0
  expect numbers(tab, ".steering dd").sum() == walking
  expect phase(tab) == "Morning 1 · Finding the way"

  // The same town, run without a page, passes through the same figures.
  var world = World.new(1)
  while world.crowd.roll.arrived + world.crowd.roll.gone_home < arrived + gone_home { world.step() }
  expect (world.crowd.roll.arrived, world.crowd.roll.gone_home) == (arrived, gone_home)
  expect tab.texts(css(".nameplates li")) == Workplace.all.map(workplace => {
    (present, staff) = world.crowd.attendance(workplace)
    "{workplace.title} {present}/{staff}"
  })

  wait(1s)
  expect numbers(tab, ".roll dd") == shown
  tab.press("3")
  wait(3s)
  expect tab.has_text(css(".ledger hgroup"), "Morning 2")
}

test "the other lens colors the crowd by how it finds the way" {
  set_time_limit(12m)
  tab = open_town()
  tab.click("Wayfinding")
  draw(tab)
  lane = Town.new(1).streets.lanes[3]
  crowd = colors_along(tab, lane.point_at(0.5), lane.point_at(0.9), 20)
  expect crowd.count(color => has_hue_of(color, Steering.guide.color)) >= 6
  expect tab.count(css(".steering .swatch")) == 6
}

test "a nameplate that shows is whole, wherever the window's edges fall" {
  set_time_limit(12m)
  tab = open_town()
  tab.resize(390, 844)
  var shown = Set<Text>()

  // The whole town is in view at first, and then each nameplate is carried past the window's edges.
  for key in ["p", "+", "+"] + List.filled(12, "right") + List.filled(24, "left") {
    tab.press(key)
    wait(100ms)
    plates = css(".nameplates li:not(.unseen)")
    expect key != "p" or tab.count(plates) == 5
    if tab.count(plates) == 0 { continue }
    expect tab.bounding_boxes(plates).all(box => box.x > -0.1 and box.x + box.width < 390.1)
    shown.add(tab.texts(plates).join(", "))
  }

  expect shown.size > 3
}

test "on a phone's opening view, the Bakery's nameplate slides out from under the top panel" {
  set_time_limit(12m)
  (width, height) = each((844, 390), (390, 844))
  tab = open_town(width: width, height: height)
  (ledger, plate) = (tab.bounding_box(css(".ledger")), nameplates(tab)[0])
  expect not plate.overlaps(ledger)
}
