// Says why a condition passed or failed a search.
import filters { Comparison, Filter, Operand, Value }
import json
import ./fields
import ./query { Query, holds }
import ./stability { Figures }

// Returns the tests that decided the search, each worded as a true statement about the condition,
// with its figures. The condition has to have every field that the search asks about.
pub fn explain(query: Query, figures: Figures) -> List<Text> { deciding(query.filter, figures) }

fn deciding(filter: Filter, figures: Figures) -> List<Text> {
  is_true = holds(filter, figures)
  match filter {
    :all_of(parts) | :any_of(parts) => deciding_parts(parts, is_true, figures)
    :none_of(parts) => deciding_parts(parts, not is_true, figures)
    :compare(left, comparison, right) => {
      ["{show(left, figures)} {relation(comparison, is_true)} {show(right, figures)}"]
    }
    :one_of(left, values) => {
      listed = values.map(show_value).join(", ")
      ["{show(left, figures)} {if is_true { "in" } else { "not in" }} ({listed})"]
    }
    :is_null(_) | :exists(_, _) => panic("a Query has no nulls or relations")
  }
}

fn deciding_parts(parts: [Filter], outcome: Bool, figures: Figures) -> List<Text> {
  parts.filter(part => holds(part, figures) == outcome).flat_map(part => deciding(part, figures))
}

table relation(comparison: Comparison, is_true: Bool) -> Str {
  :equal       | true  => "="
  :equal       | false => "!="
  :less        | true  => "<"
  :less        | false => ">="
  :at_most     | true  => "<="
  :at_most     | false => ">"
  :greater     | true  => ">"
  :greater     | false => "<="
  :at_least    | true  => ">="
  :at_least    | false => "<"
  :contains    | true  => "contains"
  :contains    | false => "not contains"
  :starts_with | true  => "starts_with"
  :starts_with | false => "not starts_with"
  :like        | true  => "like"
  :like        | false => "not like"
}

fn show(operand: Operand, figures: Figures) -> Text {
  match operand {
    :value(value) => show_value(value)
    :field(name) => {
      field = fields.find(name.text) else panic("a Query names only known fields")
      reading = field.read(figures) else panic("a decided condition has every field asked about")
      "{field.name} {if reading is :text(text) { json.quote(text) } else { reading.printed() }}"
    }
  }
}

fn show_value(value: Value) -> Text {
  match value {
    :int(number) => "{number}"
    :decimal(number) => "{number}"
    :text(text) => json.quote(text)
    else => panic("a Query's values are numbers and texts")
  }
}
