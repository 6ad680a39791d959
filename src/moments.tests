fn item(weight: Weight, vcg: Height?, lcg: Position?) -> Item {
  Item { name: "Item", kind: :cargo, weight, vcg, lcg }
}

test "the centre of gravity is the mean of the centres, by weight" {
  expect total([item(3000, 8, 50), item(1000, 4, -2)])
    == Total { displacement: 4000, kg: 7, lcg: 37 }
}

test "KG is rounded up, and LCG to the nearest millimetre" {
  expect total([item(2, 0, 0), item(1, 1, 1)]) == Total { displacement: 3, kg: 0.334, lcg: 0.333 }
}

test "a missing centre leaves only its own axis unknown" {
  expect total([item(3, 8, 50), item(1, none, 50)]) == Total { displacement: 4, kg: none, lcg: 50 }
  expect total([item(3, 8, 50), item(1, 8, none)]) == Total { displacement: 4, kg: 8, lcg: none }
  expect total([item(3, 8, 50), item(0, none, none)]) == Total { displacement: 3, kg: 8, lcg: 50 }
}

test "the heaviest ship is summed exactly, and a heavier one isn't summed" {
  expect total([item(4_999_999.999, 999.999, -1000), item(0.001, 1000, -1000)])
    == Total { displacement: 5_000_000, kg: 1000, lcg: -1000 }
  expect total([item(5_000_000, 1, 1), item(0.001, 1, 1)]) is none
  expect total([]) is none
}

test "the order of the items doesn't matter" (loads: List<(u32, Height, Position)>) {
  items = loads.map(((kilograms, vcg, lcg)) => item(Tonnes.units(kilograms), vcg, lcg))
  expect total(items) == total(items.reversed())
}
