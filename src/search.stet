// Runs a search over a booklet's conditions.
import ./fields { Field }
import ./query { Query }
import ./stability { Figures }

// `at` is a condition's position among those that were searched. Both lists keep that order.
pub data Undecided { at: Size, lacking: List<Field> }
pub data Results { matches: List<Size>, undecided: List<Undecided> }

pub fn run(search: Query, conditions: [Figures]) -> Results {
  // A condition is listed once if it passes, and otherwise isn't a match.
  claim every at, figures in conditions {
    result.matches.count(found => found == at)
      == if search.verdict(figures) is :passed { 1 } else { 0 }
  }

  // One that lacks a field that was asked about is listed as undecided, and never as a match.
  claim every at, figures in conditions {
    if search.asked.any(field => field.read(figures) is none) {
      result.undecided.any(entry => entry.at == at) and not result.matches.has(at)
    }
  }

  var matches = List<Size>(), undecided = List<Undecided>()
  for at, figures in conditions {
    invariant every found in matches { found < at }
    invariant every done in 0..at {
      matches.count(found => found == done)
        == if search.verdict(conditions[done]) is :passed { 1 } else { 0 }
    }

    match search.verdict(figures) {
      :passed => matches.push(at)
      :undecided(lacking) => undecided.push(Undecided { at, lacking })
      :failed => {}
    }
  }

  Results { matches, undecided }
}
