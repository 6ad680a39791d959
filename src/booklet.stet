// Reads a booklet's JSON, checks that its parts fit together, and works out every condition.
import json { Json }
import scan
import ./moments { Item }
import ./ranges { Limits }
import ./stability { Condition, Figures, Ship }
import ./tanks { Density, Filling, Percent, Tank }
import ./units { Name }

pub data Booklet { ship_name: Name, limits: List<Limits>, conditions: List<Figures> }
pub data Invalid { message: Text }

data File {
  ship: Ship,
  limits: List<Limits> = [],
  tanks: List<Tank>,
  conditions: List<ConditionEntry>,
}

File is Json

// `tanks` has no default, so that a condition can't lose all its free surfaces by an oversight.
data ConditionEntry { name: Name, items: List<Item>, tanks: List<FillingEntry> }
data FillingEntry { tank: Name, percent: Percent, density: Density? }

pub fn read(source: [u8]) -> Booklet fails Invalid {
  // The reader is strict, so that a misspelled name is refused and isn't taken as left out.
  file = json.decode_strict<File>(source) catch e { fail Invalid { message: describe(e, source) } }
  refuse_repeats("the booklet has two tanks", file.tanks.map(tank => tank.name))
  refuse_repeats("the booklet has two conditions", file.conditions.map(entry => entry.name))
  refuse_repeats(
    "the booklet has two limits",
    file.limits.map(limits => "{limits.field.name} {limits.name.lower_ascii()}"),
  )

  tanks_by_name = Map.of(file.tanks, tank => (tank.name, Frozen.of(tank)))
  conditions = file.conditions.map(entry => {
    stability.work_out(file.ship, resolve(entry, tanks_by_name)) catch stability.TooLarge(reason) {
      fail Invalid { message: "condition \"{entry.name}\": {reason.message}" }
    }
  })

  Booklet { ship_name: file.ship.name, limits: file.limits, conditions }
}

fn describe(problem: json.Error, source: [u8]) -> Text {
  if "{problem.reason}".starts_with("line ") { return "{problem}" }  // An unknown name has its own.
  offset = problem.offset else return "{problem}"
  "line {scan.position(source.utf8_lossy(), offset).line}: {problem}"
}

fn resolve(entry: ConditionEntry, tanks_by_name: Map<Name, Frozen<Tank>>) -> Condition {
  place = "condition \"{entry.name}\""
  refuse_repeats("{place} has two fillings for the tank", entry.tanks.map(filling => filling.tank))

  fillings = entry.tanks.map(filling => {
    tank = tanks_by_name.get(filling.tank)
      else fail Invalid { message: "{place}: there's no tank named \"{filling.tank}\"" }
    Filling { tank, percent: filling.percent, density: filling.density else tank.density }
  })

  Condition { name: entry.name, items: entry.items, fillings }
}

fn refuse_repeats(problem: Str, names: [Text]) {
  var seen = Set<Text>()
  for name in names {
    if seen.has(name) { fail Invalid { message: "{problem} named \"{name}\"" } }
    seen.add(name)
  }
}
