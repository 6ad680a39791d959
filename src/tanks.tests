// The surface is widest at 60%, and not at either end or at half full.
fn wing_tank(percent: Percent, density: Density = 1.025) -> Filling {
  levels: Levels = [
    Level { percent: 0, vcg: 0, lcg: 40, inertia: 0 },
    Level { percent: 10, vcg: 0.2, lcg: 41, inertia: 100 },
    Level { percent: 60, vcg: 1.2, lcg: 42, inertia: 400 },
    Level { percent: 100, vcg: 2, lcg: 42, inertia: 50 },
  ]
  tank = Tank { name: "Wing", kind: :ballast, capacity: 200, density: 1.025, levels }
  Filling.by_percent(Frozen.of(tank), percent, density)
}

test "a slack tank counts its largest moment at any filling" {
  filling = wing_tank(each(0.01, 10, 35, 60, 98, 99.99))
  expect filling.is_slack()
  expect filling.free_surface_moment() == 410
}

test "an empty or pressed-full tank counts nothing, whatever its table says" {
  filling = wing_tank(each(0, 100))
  expect not filling.is_slack()
  expect filling.free_surface_moment() == 0
}

test "the weight and the moment follow the density of what's in the tank" {
  expect wing_tank(50).weight == 102.5
  expect wing_tank(50, density: 0.85).weight == 85
  expect wing_tank(50, density: 0.85).free_surface_moment() == 340
}

test "the centre is the one for the actual filling" {
  expect wing_tank(35).centre() == (0.7, 41.5)
  expect wing_tank(100).centre() == (2, 42)
  expect wing_tank(0.01).centre() == (0.001, 40.001)
}

// The tank holds 200 m³.
fn weighed(weight: Weight, density: Density = 1) -> Filling? {
  Filling.by_weight(wing_tank(0).tank, weight, density)
}

test "a weight is kept as it is, and its percent is the nearest, or else the even one" {
  (weight, percent) = each<(Weight, Percent)>(
    (0, 0),
    (0.011, 0.01),
    (24.689, 12.34),
    (24.69, 12.34),
    (24.691, 12.35),
    (24.71, 12.36),
    (199.989, 99.99),
    (200, 100),
  )
  filling = weighed(weight) else panic("it fits")
  expect (filling.weight, filling.percent) == (weight, percent)
  expect filling.centre() == wing_tank(percent).centre()
}

test "a few kilograms from empty or from full, a tank is still slack" {
  (weight, percent) =
    each<(Weight, Percent)>((0.001, 0.01), (0.01, 0.01), (199.99, 99.99), (199.999, 99.99))
  filling = weighed(weight) else panic("it fits")
  expect (filling.weight, filling.percent, filling.free_surface_moment()) == (weight, percent, 400)
}

test "the full weight is for the filling's own density" {
  expect weighed(200.001) is none and weighed(170.001, density: 0.85) is none
  expect weighed(205, density: 1.025) == wing_tank(100)
  expect weighed(85, density: 0.85) == wing_tank(50, density: 0.85)
}

test "the full weight is to the kilogram, even if that's none or millions of tonnes" {
  (capacity, density, full) = each<(Capacity, Density, Weight)>(
    (0.001, 0.0001, 0),
    (10.001, 0.85, 8.501),
    (10.001, 1.025, 10.251),
    (1_000_000, 4.9999, 4_999_900),
  )
  tank = Frozen.of(Tank { ..wing_tank(0).tank.value, capacity })
  expect Filling.by_weight(tank, 0, density)?.percent == 0
  expect Filling.by_weight(tank, full, density)?.percent == if full == 0 { 0 } else { 100 }
  expect Filling.by_weight(tank, full + 0.001, density) is none
}
