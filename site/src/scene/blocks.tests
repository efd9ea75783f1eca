import ../town/layout

test "no house or tree stands on a lane or in the water" {
  plan = layout.lay_out(each(1, 2, 3))
  blocks = fill(plan)
  expect blocks.houses.size > 700 and blocks.trees.size > 300
  for at in blocks.houses.map(house => house.at) + blocks.trees.map(tree => tree.at) {
    expect geography.from_water(at) > 0 and plan.clearance(at, 9) > 3
  }
}
