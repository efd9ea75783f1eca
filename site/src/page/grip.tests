import shading { vec2 }
import ../town/town { Workplace, close_bridges }
import ./session {
  Session, carry, change_town, fresh, on_the_cross, overlay_of, place_cross, points_round,
  steer_cross_to, windows, zoom_by, zoomed, zooms,
}

// Carries whatever is at one point of the map to another, by way of the sea. Returns the middle of
// the ring that showed where it would land.
fn put_down(edit session: Session, from: Vec2, to: Vec2, by_keys: Bool) -> Vec2 {
  (start, end) = (session.camera.to_window(from), session.camera.to_window(to))
  if by_keys {
    place_cross(edit session, start)
    session.receive(:grab)
    place_cross(edit session, end)
  } else {
    carry(edit session, start, session.camera.to_window(vec2(9, 9)))
    session.receive(:point(end))
  }

  [ring] = overlay_of(session).strokes else panic("one ring")
  session.receive(if by_keys { :grab } else { :lift(false) })
  ring.from
}

test "a workplace that's let go anywhere in its own yard stays, and any other drop lands in its ring" {
  set_time_limit(120s)
  var session = Session.new(each(1, 2, 3, 4), vec2(1360, 848))
  by_keys = each(false, true)
  for workplace in Workplace.all {
    (plot, count) = (session.world.town.plot_of(workplace), session.world.town.changes.count)
    for at in points_round(plot, 32.9) {
      expect put_down(edit session, plot, at, by_keys) == plot
      expect session.world.town.changes.count == count
    }

    for at in points_round(plot, 150) {
      ring = put_down(edit session, session.world.town.plot_of(workplace), at, by_keys)
      expect ring == session.world.town.plot_of(workplace)
    }

    expect session.world.town.changes.count > count
  }
}

test "at any zoom, whatever is put down at the point where it was picked up stays, as its ring shows" {
  set_time_limit(120s)
  var session = zoomed(1, each(windows), each(zooms))
  (town, by_keys) = (copy session.world.town, each(false, true))
  homes = town.signs.map(sign => town.streets.junctions[sign.way.from].at)
    + Workplace.all.map(workplace => town.plot_of(workplace))
  var tried = List<Vec2>()
  for at in homes.flat_map(home => points_round(home, 90)) {
    session.receive(:point(session.camera.to_window(at)))
    home = match session.reach().to_click {
      some(:fixture(:sign(index))) => homes[index]
      some(:fixture(:workplace(place))) => town.plot_of(place)
      else => continue
    }

    expect put_down(edit session, at, at, by_keys) == home
    expect session.world.town.changes.count == 0
    tried.push(home)
  }

  expect homes.all(home => tried.has(home))
}

test "a sign that lies is put right where it stands, from wherever it's picked up" {
  set_time_limit(120s)
  var session = zoomed(1, each(windows), each(zooms))
  town = copy session.world.town
  for index, sign in town.signs {
    for at in points_round(town.streets.junctions[sign.way.from].at, 90) {
      if session.world.town.signs[index] == sign {
        change_town(edit session, (edit it) => it.turn_sign(index))
      }

      session.receive(:point(session.camera.to_window(at)))
      if session.reach().to_click != :fixture(:sign(index)) { continue }
      _ = put_down(edit session, at, at, false)
      expect session.world.town.signs[index] == sign
    }
  }
}

test "what the cross picks up and puts down stays, however it zooms in between" {
  var session = zoomed(1, each(windows), 0.01)
  town = copy session.world.town
  session.receive(:toggle_cross)
  (before, between) = each((1.0, 1.5), (1.0, 100.0), (100.0, 0.01))
  for at in town.signs.map(sign => Arrow.of(sign, town.streets).at) + [town.plot_of(:foundry)] {
    zoom_by(edit session, 0.01)
    zoom_by(edit session, before)
    steer_cross_to(edit session, at)
    session.receive(:grab)
    expect on_the_cross(session) is not none
    zoom_by(edit session, between)
    session.receive(:grab)
    expect session.world.town.changes.count == 0
  }
}

test "a drop in place doesn't turn a sign that has no right way to point" {
  var session = fresh()
  town = copy session.world.town
  change_town(edit session, (edit it) => close_bridges(edit it))
  cut_off = town.signs.filter(it => session.world.town.best_exit(it.way.from, it.workplace) is none)
  for sign in cut_off {
    at = Arrow.of(sign, town.streets).at
    _ = put_down(edit session, at, at, false)
  }

  expect cut_off.size >= 2 and session.world.town.signs == town.signs
}
