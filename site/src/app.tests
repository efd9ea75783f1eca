import shading { vec2 }
import test_tabs { becomes_true, css, open_tab, role, wait }
import ./looking {
  brightness, color_on_map, colors_along, draw, fits, has_hue_of, is_cobble, is_gold, is_red,
  is_rose, is_water, is_white, open_town, skip,
}
import ./scene/blocks
import ./scene/harbor
import ./scene/palette
import ./timetable
import ./town/geography
import ./town/town { Town, Workplace }
import ./world { World }

with test_tabs

test "a browser without WebGPU is told so" {
  tab = open_tab("/")
  wait(100ms)
  expect tab.texts(role(:alert)) == ["This page needs WebGPU."]
}

test "the panels fit windows of every shape, on both sides of each of the style sheet's limits" {
  set_time_limit(12m)
  tab = open_town(has_touch_screen: each(false, true))
  tab.click("10×")
  expect becomes_true(10s, () => tab.has_text(css(".summary"), "Morning 1 ended"))
  tab.click("Pause")
  wait(100ms)

  var misfits = List<(Int, Int)>()
  for width in [
    320, 352, 353, 390, 480, 481, 768, 769, 832, 833, 844, 864, 865, 1024, 1025, 1056, 1057, 1360,
  ] {
    for height in [360, 430, 576, 577, 736, 737, 1180] {
      if not fits(tab, width, height) { misfits.push((width, height)) }
    }
  }

  expect misfits == []
}

// ## The picture

test "the sea, the river, the fields and the lanes are where the map has them" {
  set_time_limit(12m)
  tab = open_town()
  draw(tab)
  expect is_water(color_on_map(tab, vec2(120, 800)))
  expect is_water(color_on_map(tab, geography.river_at(1040)))
  field = color_on_map(tab, vec2(1640, 1010))
  expect field.g > field.b and not is_water(field)

  far_lanes = Town.new(1).streets.lanes.filter(lane => lane.start.x > 1400)
  expect far_lanes.size > 10
  expect far_lanes.all(lane => is_cobble(color_on_map(tab, lane.point_at(0.5))))
}

test "the ferry lies at the pier by day, and has sailed by midnight" {
  set_time_limit(12m)
  funnel_rim = geography.berth + vec2(-149, 5.6)
  tab = open_town()
  draw(tab)
  expect is_red(color_on_map(tab, funnel_rim))
  skip(tab, 58s)
  expect is_water(color_on_map(tab, funnel_rim))
}

test "each workplace and each sign has its own color, and a yard's rim fills as people arrive" {
  set_time_limit(12m)
  town = Town.new(1)
  tab = open_town()
  draw(tab)
  for workplace in Workplace.all {
    plot = town.plot_of(workplace)
    roof = colors_along(tab, plot - vec2(12, 5), plot + vec2(12, 5), 6)
    expect roof.any(color => has_hue_of(color, palette.of_workplace(workplace)))
  }

  for sign in town.signs {
    post = town.streets.junctions[sign.way.from].at
    board = post + (town.streets.point_on(sign.way, 0.3) - post).normalize_or_zero() * 17
    expect has_hue_of(color_on_map(tab, board), palette.of_workplace(sign.workplace))
  }

  rim = town.plot_of(:bakery) + vec2(32, 0)
  expect brightness(color_on_map(tab, rim)) < 130
  skip(tab, 15s)
  expect has_hue_of(color_on_map(tab, rim), palette.of_workplace(:bakery))
}

test "boats lie along the sea wall" {
  set_time_limit(12m)
  tab = open_town()
  draw(tab)
  for boat in harbor.boats(0.4)[..6] {
    expect geography.from_water(boat.at) < -10 and not is_water(color_on_map(tab, boat.at))
  }
}

test "roofs and trees stand in the blocks" {
  set_time_limit(12m)
  built = blocks.fill(Town.new(1).streets)
  tab = open_town()
  draw(tab)
  tiled = built.houses.reversed().filter(house => house.luck > 0.2)[..12]
  roofs = tiled.map(house => color_on_map(tab, house.at))
  expect roofs.count(color => color.r > Int(color.g) + 12) >= 10
  waterside = built.trees.filter(tree => geography.from_water(tree.at) < 9 and 0 < tree.at.y < 1000)
  overhangs = waterside.filter(tree => tree.radius > 9 and geography.from_sea(tree.at) < 9)
  expect overhangs.size > 0
  for tree in overhangs {
    leaves = color_on_map(tab, tree.at - vec2(5, 0))
    expect leaves.g > max(leaves.r, leaves.b)
  }
}

test "the pier is crowded with pale strangers in the morning, and is empty by noon" {
  set_time_limit(12m)
  tab = open_town()
  draw(tab)
  (from, to) = (geography.berth + vec2(25, 9), geography.quay + vec2(-20, 9))
  expect colors_along(tab, from, to, 20).count(is_white) >= 3
  skip(tab, 17s)
  expect colors_along(tab, from, to, 20).count(is_white) == 0
}

test "at night the town is dark, and the pavement shows useful routes in gold and detours in rose" {
  set_time_limit(12m)
  var world = World.new(1)
  for _ in 0..timetable.last_bell { world.step() }
  (lanes, wear) = (world.town.streets.lanes, world.pavement.lanes)
  ids = List.filled_by(lanes.size - 1, k => k + 1)
  useful = ids.max_by(id => wear[id].gold - wear[id].rose * 9) else panic("no lanes")
  detour = ids.max_by(id => wear[id].rose - wear[id].gold * 9) else panic("no lanes")
  unused = ids.min_by(id => wear[id].gold + wear[id].rose + wear[id].neither) else panic("no lanes")

  tab = open_town()
  skip(tab, 58s)
  expect is_gold(color_on_map(tab, lanes[useful].point_at(0.5)))
  expect is_rose(color_on_map(tab, lanes[detour].point_at(0.5)))
  expect brightness(color_on_map(tab, lanes[unused].point_at(0.5))) < 150
}

test "the town is drawn again after the GPU is lost" {
  set_time_limit(12m)
  tab = open_town()
  tab.lose_gpu(missing_for: 1s)
  skip(tab, 5s)
  expect is_water(color_on_map(tab, vec2(120, 800)))
}
