import ./barge { ballast, cargo, loaded }

test "a condition with a slack tank, worked by hand" {
  figures = loaded(cargo(2750), [ballast(25)])
  expect (figures.displacement, figures.deadweight) == (5000, 3000)
  expect (figures.cargo, figures.ballast, figures.fuel) == (2750, 250, 0)

  // LCG is 0.5 m aft of LCB, so the trim is 5000 × 0.5 / (100 × 100).
  expect figures.draft == 2.5
  expect figures.waterline == Waterline { aft: 2.625, forward: 2.375 }

  // KM is 7.5, and KG is (2000 × 6 + 2750 × 8 + 250 × 0.5) / 5000.
  expect figures.gm_solid() == 0.675

  // The tank's moment at 25% is 500 t·m, but it counts for 1000.
  expect figures.free_surface_moment == 1000
  expect figures.gm_corrected() == 0.475
  expect figures.kg_corrected() == 7.025
  expect figures.slack_tanks.map(filling => filling.percent) == [25]
  expect figures.gaps == []
}

test "empty and pressed-full tanks leave GM as it is" {
  figures = loaded(cargo(2000), [ballast(0), ballast(100)])
  expect figures.gm_solid() == 1.5
  expect figures.gm_corrected() == 1.5
  expect figures.slack_tanks.is_empty()
}

test "the moments of slack tanks add up" {
  figures = loaded(cargo(2000), [ballast(0.01), ballast(99.99)])
  expect figures.free_surface_correction == 0.4
}

test "without a vcg there's no GM, but there's a trim" {
  figures = loaded(cargo(3000, vcg: none))
  expect figures.gm_corrected() is none and figures.waterline is not none
  expect figures.gaps == [:no_vcg("Steel")]
}

test "without an lcg there's no trim, but there's a GM" {
  figures = loaded(cargo(3000, lcg: none))
  expect figures.waterline is none and figures.gm_corrected() == 0.3 and figures.draft == 2.5
  expect figures.gaps == [:no_lcg("Steel")]
}

test "beyond the hydrostatic table there's no draft, trim or GM" {
  figures = loaded(cargo(6000.001))
  expect figures.draft is none and figures.waterline is none and figures.gm_corrected() is none
  expect figures.gaps == [:outside_hydrostatics]
}

test "every gap is given, and the table's last row is inside it" {
  expect loaded(cargo(6000)).draft == 4
  expect loaded(cargo(6001, vcg: none, lcg: none)).gaps
    == [:no_vcg("Steel"), :no_lcg("Steel"), :outside_hydrostatics]
  expect loaded(cargo(0, vcg: none, lcg: none)).gaps == []
}

test "totals beyond any ship's are refused" {
  expect loaded(cargo(5_000_000)) fails TooLarge.weight

  var tank = copy ballast(50).tank.value
  tank.levels[1].inertia = 100_000_000
  wide = Filling.by_percent(Frozen.of(tank), percent: 1, density: 5)
  expect loaded(cargo(0), List.filled(20, wide)).free_surface_moment == 10_000_000_000
  expect loaded(cargo(0), List.filled(21, wide)) fails TooLarge.free_surface
}
