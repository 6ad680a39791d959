// A search that the user typed, and its verdict on a loading condition.
import decimal { Unbounded }
import filters { Filter, Operand, Value }
import system
import ./fields { Field, Mistake }
import ./ranges { Expanded, Limits }
import ./stability { Figures }

// Only `parse` makes one, so its filter names only known fields, and compares like with like.
pub type Query { pub readonly filter: Filter, pub readonly named_fields: List<Field> }
  // `named_fields` has each field that the filter names, once, and no other.
  claim every field: Field {
    @named_fields.count_of(field) == if names(@filter, field) { 1 } else { 0 }
  }

// True if the field is named anywhere in the filter, even where it couldn't change the answer.
pub spec fn names(filter: Filter, field: Field) -> Bool {
  match filter {
    :all_of(parts) | :any_of(parts) | :none_of(parts) => any part in parts { names(part, field) }
    :compare(left, _, right) => stands_for(left, field) or stands_for(right, field)
    :one_of(operand, _) | :is_null(operand) => stands_for(operand, field)
    :exists(name, inner) => fields.find(name.text) == field or names(inner, field)
  }
}

spec fn stands_for(operand: Operand, field: Field) -> Bool {
  operand is :field(name) and fields.find(name.text) == field
}

pub fn Query.parse(typed: Str, limits: [Limits] = []) -> Query fails Mistake {
  filter = read_filter(typed, limits)
  mentions = mentions_in(filter, prefixes: [""])
  refuse_unknown(mentions, typed)
  check(filter)
  Query { filter, named_fields: distinct_fields(mentions) }
}

fn read_filter(typed: Str, limits: [Limits]) -> Filter fails Mistake {
  if typed.is_blank() { fail Mistake { message: "the search is blank" } }
  expanded = ranges.expand(typed, limits)
  filter = filters.parse(expanded.text) catch e {
    fail Mistake { message: "{with_typed_position(e.public_message(), typed, expanded)}: {typed}" }
  }

  // Only `paths` can tell whether the library is able to evaluate a filter.
  if filter.paths() is none {
    fail Mistake { message: "the search is nested too deeply, or has a ^ before a field" }
  }

  filter
}

// The parser gives a position only at the end of its message, and counts it in the expanded text.
fn with_typed_position(message: Str, typed: Str, expanded: Expanded) -> Text {
  (problem, position) = message.cut_text(" at byte ")
  offset = position?.to_int() else return message

  // A typed byte that isn't UTF-8 reaches the program as an escape of four bytes.
  before = system.raw_name_bytes(typed[..expanded.typed_offset(offset)])
  "{problem} at byte {before.size}"
}

// A name in a search. The filter language lets one be a part of others, so the x in `gm.x` or in
// `gm.any(x > 0)` has the prefix "gm.". No field has parts, and `check` refuses such a search.
type Mention { prefix: Text, word: Text }

spec fn has_field(mentions: [Mention], field: Field) -> Bool {
  any mention in mentions { fields.find(mention.word) == field }
}

// Returns the names in order, with repeats. `prefixes` has the search's own, which is empty, and
// then one for each `any(…)` that this filter is in.
fn mentions_in(filter: Filter, prefixes: [Text]) -> List<Mention> {
  claim every field: Field { has_field(result, field) == names(filter, field) }

  match filter {
    :all_of(parts) | :any_of(parts) | :none_of(parts) => {
      var found = List<Mention>()
      for at, part in parts {
        invariant every field: Field {
          has_field(found, field) == any done in parts[..at] { names(done, field) }
        }

        found += mentions_in(part, prefixes)
      }

      found
    }
    :compare(left, _, right) => mention_in(left, prefixes) + mention_in(right, prefixes)
    :one_of(operand, _) | :is_null(operand) => mention_in(operand, prefixes)
    :exists(name, inner) => {
      inside = "{prefix_of(name, prefixes)}{name.text}."
      mention_in(:field(name), prefixes) + mentions_in(inner, prefixes + [inside])
    }
  }
}

fn mention_in(operand: Operand, prefixes: [Text]) -> List<Mention> {
  :field(name) = operand else return []
  [Mention { prefix: prefix_of(name, prefixes), word: name.text }]
}

// Each ^ before a name steps out of one `any(…)`. `read_filter` has refused one that goes too far.
fn prefix_of(name: filters.Name, prefixes: [Text]) -> Text {
  prefixes[prefixes.size - 1 - name.levels_up]
}

fn refuse_unknown(mentions: [Mention], typed: Str) fails Mistake {
  for mention in mentions {
    if mention.spelling(typed) is some(name) { _ = fields.named(name) }
  }
}

// Returns none for the x in `gm.any(x > 0)`, since a message can't quote a gm.x that wasn't typed.
fn Mention.spelling(self, typed: Str) -> Text? {
  whole = @prefix + @word
  if @prefix.is_empty() or typed.contains(whole) { whole } else { none }
}

fn distinct_fields(mentions: [Mention]) -> List<Field> {
  claim every field: Field {
    result.count_of(field) == if has_field(mentions, field) { 1 } else { 0 }
  }

  var kept = List<Field>()
  for mention in mentions {
    if fields.find(mention.word) is some(field) { kept.push_unique(field) }
  }

  kept
}

// Refuses any test that no condition could answer. It would otherwise look like a real result.
fn check(filter: Filter) fails Mistake {
  match filter {
    :all_of(parts) | :any_of(parts) | :none_of(parts) => for part in parts { check(part) }
    :compare(left, comparison, right) => {
      check_alike(left, right)
      if comparison is :contains | :starts_with | :like and not is_text(left) {
        fail Mistake { message: "{comparison.name} is for text, and {label(left)} is a number" }
      }
    }
    :one_of(left, values) => {
      if values.is_empty() { fail Mistake { message: "the list after `in` is empty" } }
      for value in values { check_alike(left, :value(value)) }
    }
    :is_null(_) => fail Mistake {
      message: "null can't be used: a condition that lacks a field is listed as undecided",
    }
    :exists(name, _) => fail Mistake { message: "{name.text} is a single value, and has no parts" }
  }
}

fn check_alike(left: Operand, right: Operand) fails Mistake {
  if is_text(left) and is_text(right) or is_number(left) and is_number(right) { return }
  wanted = if is_text(left) { "text in quotes" } else { "a number" }
  fail Mistake { message: "{label(left)} has to be compared with {wanted}" }
}

fn is_text(operand: Operand) -> Bool {
  match operand {
    :field(name) => fields.find(name.text) is some(field) and field.is_text()
    :value(value) => value is :text(_)
  }
}

fn is_number(operand: Operand) -> Bool {
  match operand {
    :field(_) => not is_text(operand)
    :value(value) => value is :int(_) | :decimal(_)
  }
}

fn label(operand: Operand) -> Text {
  if operand is :field(name) { name.text } else { "a value" }
}

pub fn value_of(name: filters.Name, figures: Figures) -> Value? {
  // Nothing stands in for a field that the condition lacks.
  claim (result is not none)
    == (fields.find(name.text) is some(field) and field.read(figures) is not none)

  // However GM or KG is typed, the value that's tested has the free-surface correction in it.
  claim if name.text.lower_ascii() == "gm" or name.text.lower_ascii() == "gm_corrected" {
    if figures.km is some(km) and figures.kg_solid is some(kg) {
      result is some(:decimal(tested))
        and identical(tested, Unbounded.of(km - kg - figures.free_surface_correction))
    }
  }

  claim if name.text.lower_ascii() == "kg" or name.text.lower_ascii() == "kg_corrected" {
    if figures.kg_solid is some(kg) {
      result is some(:decimal(tested))
        and identical(tested, Unbounded.of(kg + figures.free_surface_correction))
    }
  }

  field = try fields.find(name.text)
  field.read(figures)?.value()
}

// Tests a Query's filter, or a part of it, on a condition that has every field that it asks about.
pub fn holds(filter: Filter, figures: Figures) -> Bool {
  // A test such as `gm >= 0.35` is answered from the value that `value_of` gives. The same claim
  // didn't prove for a whole number, or for every shape of filter, so those are left to tests.
  claim if filter is :compare(:field(name), comparison, :value(:decimal(limit)))
      and value_of(name, figures) is some(:decimal(tested)) {
    match comparison {
      :equal => result == (tested.compare(limit) == 0)
      :less => result == (tested.compare(limit) < 0)
      :at_most => result == (tested.compare(limit) <= 0)
      :greater => result == (tested.compare(limit) > 0)
      :at_least => result == (tested.compare(limit) >= 0)
      :contains | :starts_with | :like => true
    }
  }

  filter.evaluate(name => value_of(name, figures), (_, _) => none)
    else panic("a checked filter can be answered when its fields are known")
}

pub type Verdict = passed | failed | undecided(lacking: List<Field>)

pub fn Query.verdict(self, figures: Figures) -> Verdict {
  // A condition is undecided exactly when it lacks a field that was asked about.
  claim (result is :undecided(_)) == any field in @named_fields { field.read(figures) is none }

  // It's then said to lack each missing field that the search names, once, and no other.
  claim if result is :undecided(lacking) {
    every field: Field {
      lacking.count_of(field)
        == if names(@filter, field) and field.read(figures) is none { 1 } else { 0 }
    }
  }

  // Any other condition passes exactly when the filter is true of its fields.
  claim if result is not :undecided(_) { (result is :passed) == holds(@filter, figures) }

  // This comes first, since `a or b` would be true of a condition that has `a` and lacks `b`.
  lacking = @named_fields.filter(field => field.read(figures) is none)
  if not lacking.is_empty() { return :undecided(lacking) }
  if holds(@filter, figures) { :passed } else { :failed }
}
