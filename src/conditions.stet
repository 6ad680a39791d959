// A loading condition as it's written in a booklet or a plan, and with its tanks looked up and
// filled.
import json { Json }
import ./moments { Item }
import ./refusals { Invalid, refuse_repeats }
import ./tanks { Density, Filling, GivenWeight, Percent, Tank }
import ./units { Name }

// Only a tank has a free surface, so a condition can't give its ballast or fuel as items.
pub type DryItem = Item
  where it.kind is :cargo | :other,
    "can't be ballast or fuel, which go in a tank. Solid ballast or drummed fuel is of kind other",
    it.weight == 0 or it.vcg != 0,
    "can't have a vcg of 0 if it weighs anything. Leave out a vcg that you don't know"

// `tanks` has no default, so that a condition can't lose all its free surfaces by an oversight.
pub data ConditionEntry { name: Name, items: List<DryItem>, tanks: List<FillingEntry> }
pub data FillingEntry { tank: Name, percent: Percent?, weight: GivenWeight?, density: Density? }

pub ConditionEntry is Json

pub data Condition { name: Name, items: List<DryItem>, fillings: List<Filling> }

pub fn by_name(listed: [Tank]) -> Map<Name, Frozen<Tank>> {
  // A name leads only to a tank of that name, just as the booklet gives it.
  claim every name: Name {
    if result.get(name) is some(found) { found.name == name and listed.has(found.value) }
  }

  Map.of(listed, tank => (tank.name, Frozen.of(tank)))
}

pub fn resolve(entry: ConditionEntry, tanks_by_name: Map<Name, Frozen<Tank>>) -> Condition {
  // Each filling is the entry's, in the tank that it names, at its own density if it has one.
  claim if succeeds {
    result.name == entry.name
      and result.items == entry.items
      and result.fillings.size == entry.tanks.size
      and every at, listed in entry.tanks {
        filling = result.fillings[at]
        tanks_by_name.get(listed.tank) == filling.tank and listed.describes(filling)
      }
  }

  // Rounding a weight's percent never changes whether its tank is slack.
  claim if succeeds {
    every at, listed in entry.tanks {
      listed.is_slack(tanks_by_name) == result.fillings[at].is_slack()
    }
  }

  claim if succeeds { entry.tanks.all_distinct(listed => listed.tank) }

  place = "condition \"{entry.name}\""
  refuse_repeats("{place} has two fillings for the tank", entry.tanks.map(filling => filling.tank))

  fillings = entry.tanks.map(filling => {
    tank = tanks_by_name.get(filling.tank)
      else fail Invalid { message: "{place}: there's no tank named \"{filling.tank}\"" }
    fill(tank, filling) catch e {
      fail Invalid { message: "{place}: the tank \"{filling.tank}\" {e.message}" }
    }
  })

  Condition { name: entry.name, items: entry.items, fillings }
}

fn fill(take tank: Frozen<Tank>, listed: FillingEntry) -> Filling fails Invalid {
  claim if succeeds {
    identical(result.tank, old tank) and listed.describes(result)
  }

  // It's refused just if it has both a percent and a weight, neither, or more than the tank holds.
  claim succeeds == match (listed.percent, listed.weight) {
    (some(_), none) => true
    (none, some(weight)) => weight <= (old tank).full_weight(listed.density else (old tank).density)
    else => false
  }

  density = listed.density else tank.density
  match (listed.percent, listed.weight) {
    (some(percent), none) => Filling.by_percent(tank, percent, density)
    (none, some(weight)) => Filling.by_weight(tank, weight, density) else fail Invalid {
      message: "can't hold {weight} t, since its full weight is {tank.full_weight(density)} t",
    }
    (some(_), some(_)) => fail Invalid { message: "needs a percent or a weight, but not both" }
    (none, none) => fail Invalid { message: "needs a percent or a weight" }
  }
}

spec fn FillingEntry.describes(self, filling: Filling) -> Bool {
  filling.density == (@density else filling.tank.density) and match (@percent, @weight) {
    (some(percent), none) => filling.percent == percent
      and identical(filling, Filling.by_percent(filling.tank, percent, filling.density))
    (none, some(weight)) => filling.weight == weight
      and tanks.is_share(filling.percent, filling.weight, filling.tank.full_weight(filling.density))
    else => false
  }
}

// This goes by what the user wrote, and not by the percent that a weight is rounded to.
pub spec fn FillingEntry.is_slack(self, tanks_by_name: Map<Name, Frozen<Tank>>) -> Bool {
  weight = @weight else return @percent != 0 and @percent != 100
  tank = tanks_by_name.get(@tank) else return false
  weight != 0 and weight != tank.full_weight(@density else tank.density)
}
