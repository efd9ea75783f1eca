import ../timetable

test "figures keep up with their walkers, stay on the pavement, and are gone by night" {
  var world = World.new(1, passengers: 60), crowd = line_up(60)
  for tick in 1..timetable.last_bell + 40 {
    world.step()
    follow(edit crowd, world, Ferry.at_time(F32(tick)), 1)
    if tick % 50 != 0 { continue }
    for id, figure in crowd {
      if not world.crowd.roll.is_walking(id) { continue }
      walker = world.crowd.walkers[id]
      on_line = world.town.streets.point_on(walker.way, F32(walker.along) / F32(walker.way.length))
      expect figure.presence == 1 and (figure.at - on_line).length() < 25
      expect world.town.streets.clearance(figure.at, 20) < 5
    }
  }

  expect crowd.all(figure => figure.presence == 0)
}
