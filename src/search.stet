// Runs a search over a booklet's conditions.
import ./fields { Field }
import ./query { Query, names }
import ./stability { Figures }

// `at` is a condition's position among those that were searched. Both lists keep that order.
pub data Undecided { at: Size, lacking: List<Field> }
pub data Results { matches: List<Size>, undecided: List<Undecided> }

spec fn lacks_named(query: Query, figures: Figures, field: Field) -> Bool {
  names(query.filter, field) and field.read(figures) is none
}

spec fn lacks_a_named_field(query: Query, figures: Figures) -> Bool {
  any field: Field { lacks_named(query, figures, field) }
}

pub fn run(query: Query, conditions: [Figures]) -> Results {
  // A condition is listed once if it passes, and otherwise isn't a match.
  claim every at, figures in conditions {
    result.matches.count(found => found == at)
      == if query.verdict(figures) is :passed { 1 } else { 0 }
  }

  // One that lacks a field that was asked about is listed as undecided, and never as a match.
  claim every at, figures in conditions {
    if query.named_fields.any(field => field.read(figures) is none) {
      result.undecided.any(entry => entry.at == at) and not result.matches.has(at)
    }
  }

  // No other is listed as undecided, and none is listed twice.
  claim every at, figures in conditions {
    result.undecided.count(entry => entry.at == at)
      == if lacks_a_named_field(query, figures) { 1 } else { 0 }
  }

  // Each is said to lack just the missing fields that the search names, once each.
  claim every entry in result.undecided {
    entry.at < conditions.size and every field: Field {
      entry.lacking.count_of(field)
        == if lacks_named(query, conditions[entry.at], field) { 1 } else { 0 }
    }
  }

  // Both lists keep the conditions' order.
  claim every found in result.matches { found < conditions.size }
  claim result.matches.strictly_sorted((first, second) => first < second)
  claim result.undecided.strictly_sorted((first, second) => first.at < second.at)

  var matches = List<Size>(), undecided = List<Undecided>()
  for at, figures in conditions {
    invariant every found in matches { found < at }
    invariant every done in 0..at {
      matches.count(found => found == done)
        == if query.verdict(conditions[done]) is :passed { 1 } else { 0 }
    }

    invariant every entry in undecided { entry.at < at }
    invariant undecided.strictly_sorted((first, second) => first.at < second.at)
    invariant every done in 0..at {
      undecided.count(entry => entry.at == done)
        == if lacks_a_named_field(query, conditions[done]) { 1 } else { 0 }
    }

    match query.verdict(figures) {
      :passed => matches.push(at)
      :undecided(lacking) => undecided.push(Undecided { at, lacking })
      :failed => {}
    }
  }

  Results { matches, undecided }
}
