// Compares conditions with the user's plan.
import ./changes { fit }
import ./stability { Comparison, Figures }
import ./tanks { Tank }
import ./units { Metres }

// The plan is compared with itself too, so that a search can test it as it does a condition.
pub fn compare_all(edit conditions: List<Figures>, edit plan: Figures, tanks: [Tank]) {
  proved require fit(plan.loading.fillings, tanks)
  proved require every figures in conditions { fit(figures.loading.fillings, tanks) }

  for edit figures in conditions { figures.comparison = compare(figures, plan, tanks) }
  plan.comparison = compare(plan, plan, tanks)
}

fn compare(figures: Figures, plan: Figures, tanks: [Tank]) -> Comparison {
  proved require fit(plan.loading.fillings, tanks), fit(figures.loading.fillings, tanks)

  needed = changes.between(figures.loading, plan.loading, tanks)
  Comparison {
    draft_fwd: difference(plan.waterline?.forward, figures.waterline?.forward),
    draft_aft: difference(plan.waterline?.aft, figures.waterline?.aft),
    gm_corrected: difference(plan.gm_corrected(), figures.gm_corrected()),
    tonnes_apart: needed.sum(change => change.weight.abs()),
    changes: needed,
  }
}

fn difference(planned: Metres?, own: Metres?) -> Metres? { (try planned) - (try own) }
