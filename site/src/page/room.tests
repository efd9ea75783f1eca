import test_tabs { css }
import extra/gestures { Motion }
import ../looking { click_on_map, middle_of_lane, open_paused, press }
import ./session { Session, click_at }

test "in a tall window the town slides up from under a lane's card, and in a wide one it stays" {
  window = each(vec2(390, 844), vec2(844, 390))
  var session = Session.new(1, window)
  lanes = copy session.world.town.streets.lanes
  session.receive(:take_up(:reader))
  session.receive(:look(Motion { x: 0.0, y: 0.0, scale: 0.1 }))
  before = session.camera.view()
  click_at(edit session, session.camera.to_window(lanes[95].point_at(0.5)))
  for _ in 0..3 { session.advance(0.1, 0) }
  expect session.card.topic() == :lane(95)
  if window.x < window.y {
    expect lanes.all(lane => 110 < session.camera.to_window(lane.start).y < 400)
  } else {
    expect session.camera.view() == before
  }

  session.receive(:look_away)
  for _ in 0..3 { session.advance(0.1, 0) }
  expect session.camera.view() == before
}

test "the town makes room just where the style sheet lays a full card across the window"
    with test_tabs {
  set_time_limit(12m)
  tab = open_paused()
  for _ in 0..30 { click_on_map(tab, middle_of_lane(6)) }
  press(tab, ["h"])
  for (width, height) in [(768, 1024), (769, 1024), (600, 600), (601, 600), (320, 568)] {
    tab.resize(width, height)
    box = tab.bounding_box(css(".reading"))
    share = F64(covered_share(:reading(:changes, none), vec2(F32(width), F32(height))))
    expect (share > 0.0) == (box.width > F64(width) * 0.9)
    expect share == 0.0 or share - 0.03 < box.height / F64(height) < share
  }
}
