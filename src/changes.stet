// What has to be loaded or taken off, to turn one condition into another.
import ./tanks { Filling, Percent, Tank }
import ./units { Name, Tonnes }

// All that a condition adds to the lightship. Only the totals of its items are compared.
pub data Loading { cargo_items: Tonnes, other_items: Tonnes, fillings: List<Filling> }

pub spec fn Loading.kilograms(self) -> Int {
  @cargo_items.units + @other_items.units + @fillings.sum(filling => filling.weight.units)
}

// True if each filling is for a tank of its own, and that's one of these.
pub spec fn each_has_own_tank(fillings: [Filling], tanks: [Tank]) -> Bool {
  tanks.all_distinct(tank => tank.name)
    and fillings.all_distinct(filling => filling.tank.name)
    and every filling in fillings {
      any tank in tanks { tank.name == filling.tank.name }
    }
}

// A tank that isn't listed is empty.
spec fn held(fillings: [Filling], name: Name) -> Contents {
  at = fillings.find_where(filling => filling.tank.name == name)
    else return Contents { percent: 0, weight: 0 }
  Contents { percent: fillings[at].percent, weight: fillings[at].weight }
}

spec fn refilling(start: [Filling], end: [Filling], name: Name) -> Change {
  Change {
    part: :tank(name, held(start, name).percent, held(end, name).percent),
    weight: held(end, name).weight - held(start, name).weight,
  }
}

spec fn refillings(start: [Filling], end: [Filling], tanks: [Tank]) -> [Change] {
  tanks
    .filter(tank => held(start, tank.name) != held(end, tank.name))
    .map(tank => refilling(start, end, tank.name))
}

pub type Part = cargo_items | other_items | tank(name: Name, from: Percent, to: Percent)

// The weight is negative for what's taken off.
pub data Change { part: Part, weight: Tonnes }

// Returns the item totals that differ, and then the tanks that do, in the order of `tanks`.
pub fn between(start: Loading, end: Loading, tanks: [Tank]) -> List<Change> {
  proved require each_has_own_tank(start.fillings, tanks), each_has_own_tank(end.fillings, tanks)

  // The changes account for every kilogram.
  claim result.sum(change => change.weight.units) == end.kilograms() - start.kilograms()

  // No tank that differs is left out, and no other is given.
  claim result.filter(change => change.part is :tank(_, _, _))
    == refillings(start.fillings, end.fillings, tanks)

  items = [
    Change { part: :cargo_items, weight: end.cargo_items - start.cargo_items },
    Change { part: :other_items, weight: end.other_items - start.other_items },
  ]
  items.filter(change => change.weight != 0) + in_tanks(start.fillings, end.fillings, tanks)
}

fn in_tanks(start: [Filling], end: [Filling], tanks: [Tank]) -> List<Change> {
  proved require each_has_own_tank(start, tanks), each_has_own_tank(end, tanks)

  claim result == refillings(start, end, tanks)
  claim result.sum(change => change.weight.units)
    == end.sum(filling => filling.weight.units) - start.sum(filling => filling.weight.units)

  proof tanks_hold_it_all(start, tanks)
  proof tanks_hold_it_all(end, tanks)

  at_start = contents_by_name(start)
  at_end = contents_by_name(end)
  var found = List<Change>()
  for at, tank in tanks {
    invariant found == refillings(start, end, tanks[..at])
    invariant found.sum(change => change.weight.units)
      == tanks[..at].sum(done => held(end, done.name).weight.units)
        - tanks[..at].sum(done => held(start, done.name).weight.units)

    was = at_start.get(tank.name) else empty
    now = at_end.get(tank.name) else empty
    if was != now {
      found.push(Change {
        part: :tank(tank.name, was.percent, now.percent),
        weight: now.weight - was.weight,
      })
    }
  }

  found
}

data Contents { percent: Percent, weight: Tonnes }

const empty = Contents { percent: 0, weight: 0 }

fn contents_by_name(fillings: [Filling]) -> Map<Name, Contents> {
  proved require fillings.all_distinct(filling => filling.tank.name)

  claim every name: Name { (result.get(name) else empty) == held(fillings, name) }

  Map.of(fillings, filling => {
    (filling.tank.name, Contents { percent: filling.percent, weight: filling.weight })
  })
}

// Going through the booklet's tanks meets each filling once.
proof fn tanks_hold_it_all(fillings: [Filling], tanks: [Tank]) {
  require each_has_own_tank(fillings, tanks)

  claim tanks.sum(tank => held(fillings, tank.name).weight.units)
    == fillings.sum(filling => filling.weight.units)

  last = fillings.last() else return
  others = fillings[..fillings.size - 1]
  at = tanks.find_where(tank => tank.name == last.tank.name) else return
  tanks_hold_it_all(others, tanks)
  sum_differs_at(
    tanks,
    at,
    tank => held(fillings, tank.name).weight.units,
    tank => held(others, tank.name).weight.units,
  )
}
