// Compares conditions with the user's plan.
import ./changes { Change, each_has_own_tank }
import ./fields { Field }
import ./stability { Figures }
import ./tanks { Tank }
import ./units { Metres, Tonnes }

// Each length is the plan's figure less the condition's, and is none if either lacks it.
pub data Comparison {
  draft_fwd: Metres?,
  draft_aft: Metres?,
  gm_corrected: Metres?,
  changes: List<Change>,
  tonnes_apart: Tonnes,
}

pub fn Comparison.distance(self) -> Metres? {
  (try @draft_fwd).abs() + (try @draft_aft).abs() + (try @gm_corrected).abs()
}

// The fields that a plan gives every condition. Sorting by them puts the nearest condition first.
pub fn added_fields(plan: Figures?) -> List<Field> {
  if plan is none { [] } else { [:distance, :tonnes_apart] }
}

// The plan is compared with itself too, so that a search can test it as it does a condition.
pub fn compare_all(edit conditions: List<Figures>, edit plan: Figures, tanks: [Tank]) {
  proved require each_has_own_tank(plan.loading.fillings, tanks)
  proved require every figures in conditions { each_has_own_tank(figures.loading.fillings, tanks) }

  // Each is given its comparison with the plan, and nothing else about it changes.
  claim conditions.size == (old conditions).size and every at, before in old conditions {
    identical(conditions[at], Figures { ..before, comparison: compare(before, old plan, tanks) })
  }

  claim identical(plan, Figures { ..old plan, comparison: compare(old plan, old plan, tanks) })

  // So a search or a sort reads what it did without a plan, but for the two fields that need one.
  claim every at, before in old conditions {
    every field: Field {
      field.needs_plan() or field.read(conditions[at]) == field.read(before)
    }
  }

  for edit figures in conditions { figures.comparison = compare(figures, plan, tanks) }
  plan.comparison = compare(plan, plan, tanks)
}

fn compare(figures: Figures, plan: Figures, tanks: [Tank]) -> Comparison {
  proved require each_has_own_tank(plan.loading.fillings, tanks),
    each_has_own_tank(figures.loading.fillings, tanks)

  // The distance adds up the differences in three fields, and is missing just if one of them is.
  claim match (
    apart(:draft_fwd, figures, plan),
    apart(:draft_aft, figures, plan),
    apart(:gm_corrected, figures, plan),
  ) {
    (some(forward), some(aft), some(gm)) =>
      result.distance() is some(distance) and distance.units == forward + aft + gm
    else => result.distance() is none
  }

  claim result.changes == changes.between(figures.loading, plan.loading, tanks)
  claim result.tonnes_apart.units == result.changes.sum(change => change.weight.units.abs())

  // Differences never cancel out, so a much heavier or lighter condition can't look near.
  claim result.tonnes_apart.units >= (plan.loading.kilograms() - figures.loading.kilograms()).abs()

  needed = changes.between(figures.loading, plan.loading, tanks)
  Comparison {
    draft_fwd: difference(plan.waterline?.forward, figures.waterline?.forward),
    draft_aft: difference(plan.waterline?.aft, figures.waterline?.aft),
    gm_corrected: difference(plan.gm_corrected(), figures.gm_corrected()),
    tonnes_apart: needed.sum(change => change.weight.abs()),
    changes: needed,
  }
}

spec fn apart(field: Field, first: Figures, second: Figures) -> Int? {
  some(:length(a)) = field.read(first) else return none
  some(:length(b)) = field.read(second) else return none
  max(a.units, b.units) - min(a.units, b.units)
}

fn difference(planned: Metres?, own: Metres?) -> Metres? { (try planned) - (try own) }
