// A booklet: its ship, tanks and limits, with the figures of every condition. The user's own plan
// is read in the same way, as one more condition.
import json { Json }
import ./changes { each_has_own_tank }
import ./conditions { ConditionEntry, by_name, resolve }
import ./decoding { decode }
import ./fields { Field }
import ./hydrostatics { reaches }
import ./ranges { Limits }
import ./refusals { Invalid, refuse_repeats }
import ./ships { Ship }
import ./stability { Figures }
import ./tanks { Tank }
import ./units { Name }

pub type Booklet {
  pub readonly ship: Ship,
  pub readonly tanks: List<Tank>,
  pub readonly limits: List<Limits>,
  pub conditions: List<Figures>,
}
  claim @ship.is_measured_from_aft()
  claim @ship.has_close_rows()
  claim @ship.has_mct_per_centimetre()
  claim @tanks.all_distinct(tank => tank.name)

data File {
  ship: Ship,
  limits: List<Limits> = [],
  tanks: List<Tank>,
  conditions: List<ConditionEntry>,
}

File is Json

pub fn Booklet.read(source: [u8]) -> Booklet fails Invalid {
  claim if succeeds {
    every figures in result.conditions { each_has_own_tank(figures.loading.fillings, result.tanks) }
  }

  work_out_all(decode<File>(source))
}

pub fn Booklet.read_plan(self, source: [u8]) -> Figures fails Invalid {
  claim if succeeds { each_has_own_tank(result.loading.fillings, @tanks) }

  @work_out_plan(decode<ConditionEntry>(source))
}

fn Booklet.work_out_plan(self, entry: ConditionEntry) -> Figures fails Invalid {
  work_out_entry(@ship, entry, by_name(@tanks))
}

fn work_out_all(file: File) -> Booklet fails Invalid {
  // The ship and the tanks are the file's own, so what's claimed of a Booklet is true of the file.
  claim if succeeds {
    identical(result.ship, file.ship) and identical(result.tanks, file.tanks)
  }

  // Every condition is there once, in the booklet's order, with just the fields that it's given.
  claim if succeeds {
    result.conditions.size == file.conditions.size and every at, entry in file.conditions {
      is_faithful(result.conditions[at], file.ship, entry)
    }
  }

  // Its figures are just those that `work_out` gives for its entry, so all of that function's
  // claims hold of them.
  claim if succeeds {
    every at, entry in file.conditions {
      identical(
        result.conditions[at],
        stability.work_out(file.ship, resolve(entry, by_name(file.tanks))),
      )
    }
  }

  // Each of its fillings is in a different one of the booklet's tanks.
  claim if succeeds {
    every figures in result.conditions { each_has_own_tank(figures.loading.fillings, result.tanks) }
  }

  // A plan that's written as one of the conditions gets just that condition's figures.
  claim if succeeds {
    every at, entry in file.conditions {
      identical(result.work_out_plan(entry), result.conditions[at])
    }
  }

  file.ship.refuse_impossible()
  refuse_repeats("the booklet has two tanks", file.tanks.map(tank => tank.name))
  refuse_repeats("the booklet has two conditions", file.conditions.map(entry => entry.name))
  refuse_repeats(
    "the booklet has two limits",
    file.limits.map(limits => "{limits.field.name} {limits.name.lower_ascii()}"),
  )

  tanks_by_name = by_name(file.tanks)
  var conditions = List<Figures>()
  for entry in file.conditions {
    conditions.push(work_out_entry(file.ship, entry, tanks_by_name))
  }

  Booklet { ship: file.ship, tanks: file.tanks, limits: file.limits, conditions }
}

// No field is guessed, and none is withheld.
spec fn is_faithful(figures: Figures, ship: Ship, entry: ConditionEntry) -> Bool {
  is_in_table = reaches(ship.hydrostatics, figures.displacement)
  figures.name == entry.name and every field: Field {
    (field.read(figures) is not none) == field.is_given(entry.items, is_in_table)
  }
}

fn work_out_entry(
  ship: Ship,
  entry: ConditionEntry,
  tanks_by_name: Map<Name, Frozen<Tank>>,
) -> Figures {
  proved require ship.is_measured_from_aft()
  proved require every name, tank in tanks_by_name { tank.name == name }

  claim if succeeds { is_faithful(result, ship, entry) }

  claim if succeeds {
    result.loading.fillings.all_distinct(filling => filling.tank.name)
      and every filling in result.loading.fillings { tanks_by_name.has(filling.tank.name) }
  }

  // Each tank that's listed as neither empty nor pressed full is slack.
  claim if succeeds {
    result.slack_tanks.size == entry.tanks.count(listed => listed.is_slack(tanks_by_name))
  }

  stability.work_out(ship, resolve(entry, tanks_by_name)) catch stability.TooLarge(reason) {
    fail Invalid { message: "condition \"{entry.name}\": {reason.message}" }
  }
}
