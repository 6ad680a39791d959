import ./barge { ballast }
import ./tanks { Density }

fn filled(name: Name, percent: Percent, density: Density = 1) -> Filling {
  Filling.by_percent(Frozen.of(Tank { ..ballast(0).tank.value, name }), percent, density)
}

// The tanks hold 1000 m³ each, and the booklet defines them in the order B, C, A.
fn refilled(start: List<Filling>, end: List<Filling>) -> List<Change> {
  between(
    Loading { cargo_items: 900, other_items: 35, fillings: start },
    Loading { cargo_items: 900, other_items: 35, fillings: end },
    [filled("B", 0), filled("C", 0), filled("A", 0)].map(filling => copy filling.tank.value),
  )
}

test "cargo and other items are totalled apart, even if they cancel out" {
  expect between(
    Loading { cargo_items: 900, other_items: 35, fillings: [] },
    Loading { cargo_items: 905.5, other_items: 29.5, fillings: [] },
    [],
  ) == [Change { part: :cargo_items, weight: 5.5 }, Change { part: :other_items, weight: -5.5 }]
}

test "tanks come in the booklet's order, and one that isn't listed is empty" {
  expect refilled([filled("A", 10), filled("C", 50)], [filled("A", 25), filled("B", 100)]) == [
    Change { part: :tank("B", 0, 100), weight: 1000 },
    Change { part: :tank("C", 50, 0), weight: -500 },
    Change { part: :tank("A", 10, 25), weight: 150 },
  ]
  expect refilled([filled("A", 0)], [filled("B", 0, 1.025)]) == []
}

test "a tank differs if either its percent or its weight does" {
  expect refilled([filled("A", 100)], [filled("A", 100, 1.025)])
    == [Change { part: :tank("A", 100, 100), weight: 25 }]
  expect refilled([filled("A", 50, 0.9)], [filled("A", 45)])
    == [Change { part: :tank("A", 50, 45), weight: 0 }]

  // Both weigh 100 kg, to the nearest kilogram.
  expect refilled([filled("A", 0.01)], [filled("A", 0.01, 1.0001)]) == []
}
