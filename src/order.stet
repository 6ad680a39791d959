// Sorts conditions as the user asked.
import filters
import unicode
import ./fields { Field, Mistake, Reading }
import ./stability { Figures }

pub data SortKey { field: Field, is_descending: Bool }

// Reads an order such as "-gm,trim".
pub fn parse(text: Str) -> List<SortKey> fails Mistake {
  sorts = filters.parse_sort(text) catch e { fail Mistake { message: e.public_message() } }
  sorts.map(sort => SortKey {
    field: fields.named(sort.path.join(".")),
    is_descending: sort.descending,
  })
}

// Ties keep their order. A condition that lacks a field comes last, whichever way it's sorted.
pub fn sort(edit conditions: List<Figures>, keys: [SortKey]) {
  conditions.sort_with((first, second) => comes_before(first, second, keys))
}

fn comes_before(first: Figures, second: Figures, keys: [SortKey]) -> Bool {
  for key in keys {
    match (key.field.read(first).map(rank), key.field.read(second).map(rank)) {
      (some(a), some(b)) => if a != b {
        return if key.is_descending { a > b } else { a < b }
      }
      (some(_), none) => return true
      (none, some(_)) => return false
      (none, none) => {}
    }
  }

  false
}

// Only readings of the same field are compared, so they have the same unit.
fn rank(reading: Reading) -> (Int, Text) {
  match reading {
    :text(text) => (0, unicode.lower(text))
    :length(length) => (length.units, "")
    :weight(weight) => (weight.units, "")
    :moment(moment) => (moment.units, "")
    :count(count) => (count, "")
  }
}
