// Sorts conditions as the user asked.
import filters
import unicode
import ./fields { Field, Mistake, Reading }
import ./stability { Figures }

pub data SortKey { field: Field, is_descending: Bool }

// Reads an order such as "-gm,trim".
pub fn parse(text: Str) -> List<SortKey> fails Mistake {
  sorts = filters.parse_sort(text) catch e { fail Mistake { message: e.public_message() } }
  sorts.map(sort => SortKey {
    field: fields.named(sort.path.join(".")),
    is_descending: sort.descending,
  })
}

// Ties keep their order. A condition that lacks a field comes last, whichever way it's sorted.
pub fn sort(edit conditions: List<Figures>, keys: [SortKey]) {
  // No condition is lost, repeated or changed.
  claim is_permutation(conditions, old conditions)

  // None is listed after one that it belongs before, and those that tie stay as they were. The
  // `if` only leaves out a comparison that would overflow or run out of memory.
  claim if can_compare(old conditions, keys) {
    conditions.sorted((first, second) => belongs_before(first, second, keys))
      and keeps_ties(
        conditions,
        old conditions,
        (first, second) => belongs_before(first, second, keys),
      )
  }

  prove every first in conditions {
    every second in conditions {
      every third in conditions { is_consistent(first, second, third, keys) }
    }
  } by {
    keys_are_consistent(first, second, third, keys)
  }

  prove is_strict_weak_order(conditions, (first, second) => belongs_before(first, second, keys))

  conditions.sort_with((first, second) => comes_before(first, second, keys))
}

spec fn can_compare(conditions: [Figures], keys: [SortKey]) -> Bool {
  every first in conditions {
    every second in conditions { comes_before(first, second, keys) returns _ }
  }
}

// The first key that tells two conditions apart decides their order.
spec fn belongs_before(first: Figures, second: Figures, keys: [SortKey]) -> Bool {
  key = keys.first() else return false
  if is_ahead(first, second, key) { return true }
  not is_ahead(second, first, key) and belongs_before(first, second, keys[1..])
}

spec fn is_ahead(first: Figures, second: Figures, key: SortKey) -> Bool {
  a = key.field.read(first) else return false
  b = key.field.read(second) else return true
  if key.is_descending { is_less(b, a) } else { is_less(a, b) }
}

spec fn is_less(first: Reading, second: Reading) -> Bool {
  match first {
    :text(a) => second is :text(b) and unicode.lower(a) < unicode.lower(b)
    :length(a) => second is :length(b) and a < b
    :weight(a) => second is :weight(b) and a < b
    :moment(a) => second is :moment(b) and a < b
    :count(a) => second is :count(b) and a < b
  }
}

spec fn is_consistent(a: Figures, b: Figures, c: Figures, keys: [SortKey]) -> Bool {
  not (belongs_before(a, b, keys) and belongs_before(b, a, keys))
    and if belongs_before(a, c, keys) { belongs_before(a, b, keys) or belongs_before(b, c, keys) }
}

proof fn keys_are_consistent(a: Figures, b: Figures, c: Figures, keys: [SortKey]) {
  claim is_consistent(a, b, c, keys)

  if not keys.is_empty() { keys_are_consistent(a, b, c, keys[1..]) }
}

fn comes_before(first: Figures, second: Figures, keys: [SortKey]) -> Bool {
  claim result == belongs_before(first, second, keys)

  for at, key in keys {
    invariant belongs_before(first, second, keys) == belongs_before(first, second, keys[at..])

    match (key.field.read(first).map(rank), key.field.read(second).map(rank)) {
      (some(a), some(b)) => if a != b {
        return if key.is_descending { a > b } else { a < b }
      }
      (some(_), none) => return true
      (none, some(_)) => return false
      (none, none) => {}
    }
  }

  false
}

// Only readings of the same field are compared, so they have the same unit.
fn rank(reading: Reading) -> (Int, Text) {
  match reading {
    :text(text) => (0, unicode.lower(text))
    :length(length) => (length.units, "")
    :weight(weight) => (weight.units, "")
    :moment(moment) => (moment.units, "")
    :count(count) => (count, "")
  }
}
