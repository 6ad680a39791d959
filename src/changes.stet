// What has to be loaded or taken off, to turn one condition into another.
import ./tanks { Filling, Percent, Tank }
import ./units { Name, Tonnes }

// All that a condition adds to the lightship. Only the totals of its items are compared.
pub data Loading { cargo_items: Tonnes, other_items: Tonnes, fillings: List<Filling> }

pub type Part = cargo_items | other_items | tank(name: Name, from: Percent, to: Percent)

// The weight is negative for what's taken off.
pub data Change { part: Part, weight: Tonnes }

// Returns the item totals that differ, and then the tanks that do, in the order of `tanks`.
pub fn between(start: Loading, end: Loading, tanks: [Tank]) -> List<Change> {
  items = [
    Change { part: :cargo_items, weight: end.cargo_items - start.cargo_items },
    Change { part: :other_items, weight: end.other_items - start.other_items },
  ]
  items.filter(change => change.weight != 0) + in_tanks(start.fillings, end.fillings, tanks)
}

fn in_tanks(start: [Filling], end: [Filling], tanks: [Tank]) -> List<Change> {
  at_start = contents_by_name(start)
  at_end = contents_by_name(end)
  var found = List<Change>()
  for tank in tanks {
    was = at_start.get(tank.name) else empty
    now = at_end.get(tank.name) else empty
    if was != now {
      found.push(Change {
        part: :tank(tank.name, was.percent, now.percent),
        weight: now.weight - was.weight,
      })
    }
  }

  found
}

data Contents { percent: Percent, weight: Tonnes }

const empty = Contents { percent: 0, weight: 0 }

fn contents_by_name(fillings: [Filling]) -> Map<Name, Contents> {
  Map.of(fillings, filling => {
    (filling.tank.name, Contents { percent: filling.percent, weight: filling.weight() })
  })
}
