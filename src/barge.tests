// A ship with round numbers, whose figures can be checked by hand.
import ./conditions { Condition }
import ./moments { Item }
import ./ships { Lightship, Row, Ship }
import ./stability { Figures }
import ./tanks { Filling, Level, Percent, Tank }
import ./units { Height, Position, Weight }

pub const ship = Ship {
  name: "Barge",
  lbp: 100,
  lightship: Lightship { weight: 2000, vcg: 6, lcg: 50 },
  hydrostatics: [
    Row { displacement: 2000, draft: 1, km: 9, lcb: 50, lcf: 50, mct: 100 },
    Row { displacement: 8000, draft: 4, km: 6, lcb: 50, lcf: 50, mct: 100 },
  ],
}

// Holds 1000 t. Its largest free-surface moment is 1000 t·m, at half full.
pub fn ballast(percent: Percent) -> Filling {
  tank = Tank {
    name: "Ballast",
    kind: :ballast,
    capacity: 1000,
    density: 1,
    levels: [
      Level { percent: 0, vcg: 0, lcg: 40, inertia: 0 },
      Level { percent: 50, vcg: 1, lcg: 40, inertia: 1000 },
      Level { percent: 100, vcg: 2, lcg: 40, inertia: 0 },
    ],
  }

  Filling.by_percent(Frozen.of(tank), percent, density: 1)
}

pub fn cargo(weight: Weight, vcg: Height? = 8, lcg: Position? = 50) -> Item {
  Item { name: "Steel", kind: :cargo, weight, vcg, lcg }
}

pub fn loaded(take item: Item, take fillings: List<Filling> = []) -> Figures {
  stability.work_out(ship, Condition { name: "Loaded", items: [item], fillings })
}
