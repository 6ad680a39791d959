// The surface is widest at 60%, and not at either end or at half full.
fn wing_tank(percent: Percent, density: Density = 1.025) -> Filling {
  levels: Levels = [
    Level { percent: 0, vcg: 0, lcg: 40, inertia: 0 },
    Level { percent: 10, vcg: 0.2, lcg: 41, inertia: 100 },
    Level { percent: 60, vcg: 1.2, lcg: 42, inertia: 400 },
    Level { percent: 100, vcg: 2, lcg: 42, inertia: 50 },
  ]
  tank = Tank { name: "Wing", kind: :ballast, capacity: 200, density: 1.025, levels }
  Filling.by_percent(Frozen.of(tank), percent, density)
}

test "a slack tank counts its largest moment at any filling" {
  filling = wing_tank(each(0.01, 10, 35, 60, 98, 99.99))
  expect filling.is_slack()
  expect filling.free_surface_moment() == 410
}

test "an empty or pressed-full tank counts nothing, whatever its table says" {
  filling = wing_tank(each(0, 100))
  expect not filling.is_slack()
  expect filling.free_surface_moment() == 0
}

test "the weight and the moment follow the density of what's in the tank" {
  expect wing_tank(50).weight == 102.5
  expect wing_tank(50, density: 0.85).weight == 85
  expect wing_tank(50, density: 0.85).free_surface_moment() == 340
}

test "the centre is the one for the actual filling" {
  expect wing_tank(35).centre() == (0.7, 41.5)
  expect wing_tank(100).centre() == (2, 42)
  expect wing_tank(0.01).centre() == (0.001, 40.001)
}
