// Generated searches, and a model of what they find and why. It works on the cells that the report
// prints for a condition, and calls nothing of the program's.
import ./recipes { Stage }

// A condition's cells, by heading. A figure that it lacks is "?".
pub type Cells = Map<Text, Text>

// Those that can be missing come first, since they're then drawn more often.
pub type Figure =
  | gm_corrected
  | trim
  | draft
  | kg_corrected
  | lcg
  | draft_fwd
  | draft_aft
  | draft_max
  | displacement
  | deadweight
  | cargo
  | ballast
  | fuel
  | free_surface_moment
  | free_surface_correction
  | slack_tanks
  | distance
  | tonnes_apart

type OwnFigure = Figure where it is not :distance | :tonnes_apart
type ComparedFigure = Figure where it is :distance | :tonnes_apart

// Returns the figure in thousandths.
pub fn Figure.in_row(self, row: Cells) -> Int? {
  ((try row[@name].to_float()) * 1000).round().to_int()
}

pub data Word { own: OwnFigure, with_plan: ComparedFigure?, is_short: Bool, is_in_capitals: Bool }

// A word stands for distance or tonnes_apart only if there's a plan, so that no search is refused.
pub fn Word.figure(self, row: Cells) -> Figure {
  if row.has("distance") and @with_plan is some(compared) { compared } else { @own }
}

pub fn Word.typed(self, row: Cells) -> Text {
  name = @figure(row).name
  word = if @is_short { name.trim_suffix("_corrected") } else { name }
  if @is_in_capitals { word.upper_ascii() } else { word }
}

// Half of the numbers are a condition's own figure, or a thousandth to either side of it.
type Position = Int where 0 <= it <= 3
type Nudge = Int where -1 <= it <= 1
type Number = tenths(i8) | near(Position, Nudge)

fn Number.thousandths(self, figure: Figure, rows: [Cells]) -> Int {
  match self {
    :tenths(tenths) => 100 * Int(tenths)
    :near(at, nudge) => (figure.in_row(rows[at]) else 0) + nudge
  }
}

fn written(thousandths: Int) -> Text { "{F64(thousandths) / 1000}" }

table Relation | sign: Str | opposite: Str | if_less: Bool | if_equal: Bool | if_greater: Bool {
  at_least     | ">="      | "<"           | false         | true           | true
  differs      | "!="      | "="           | true          | false          | true
  less         | "<"       | ">="          | true          | false          | false
  at_most      | "<="      | ">"           | true          | true           | false
  greater      | ">"       | "<="          | false         | false          | true
  equal        | "="       | "!="          | false         | true           | false
}

type NameTest = contains | starts_with | like | equal

pub type Search =
  | compare(Word, Relation, Number)
  | number_first(Number, Relation, Word)
  | two_fields(Word, Relation, Word)
  | between(Word, Number, Number, is_negated: Bool)
  | within_limits(recipes.Limits, is_negated: Bool)
  | one_of(Word, Number, Number, is_negated: Bool)
  | named(NameTest, Stage)
  | both(Search, Search)
  | either(Search, Search)
  | opposite(Search)
  | constant(Bool)

// What a search is typed as, and what it says of one condition. The reasons are true statements
// about the condition, whichever way it went. They mean nothing if it lacks a figure.
pub data Outcome { typed: Text, figures: List<Figure>, is_true: Bool, reasons: List<Text> }

data Side { typed: Text, figures: List<Figure> = [], shown: Text, value: Int }

fn Word.side(self, row: Cells) -> Side {
  figure = @figure(row)
  shown = "{figure.name} {row[figure.name]}"
  Side { typed: @typed(row), figures: [figure], shown, value: figure.in_row(row) else 0 }
}

fn number_side(value: Int) -> Side { Side { typed: written(value), shown: written(value), value } }

fn compared(left: Side, relation: Relation, right: Side) -> Outcome {
  is_true = left.value < right.value and relation.if_less
    or left.value == right.value and relation.if_equal
    or left.value > right.value and relation.if_greater
  Outcome {
    typed: "{left.typed} {relation.sign} {right.typed}",
    figures: left.figures + right.figures,
    is_true,
    reasons: [
      "{left.shown} {if is_true { relation.sign } else { relation.opposite }} {right.shown}",
    ],
  }
}

// The parts that went the same way as the whole are the reason for it.
fn joined(a: Outcome, word: Str, b: Outcome) -> Outcome {
  is_true = if word == "and" { a.is_true and b.is_true } else { a.is_true or b.is_true }
  Outcome {
    typed: "({a.typed} {word} {b.typed})",
    figures: a.figures + b.figures,
    is_true,
    reasons: [a, b].filter(part => part.is_true == is_true).flat_map(part => part.reasons),
  }
}

fn not_if(is_negated: Bool) -> Str {
  if is_negated { "not " } else { "" }
}

fn in_range(side: Side, low: Int, high: Int, range: Str, is_negated: Bool) -> Outcome {
  inside = joined(
    compared(side, :at_least, number_side(low)),
    "and",
    compared(side, :at_most, number_side(high)),
  )
  typed = "{side.typed} {not_if(is_negated)}between {range}"
  Outcome { ..inside, typed, is_true: inside.is_true != is_negated }
}

fn in_list(side: Side, values: [Int], is_negated: Bool) -> Outcome {
  list = values.map(written).join(", ")
  is_listed = values.has(side.value)
  Outcome {
    typed: "{side.typed} {not_if(is_negated)}in ({list})",
    figures: side.figures,
    is_true: is_listed != is_negated,
    reasons: ["{side.shown} {not_if(not is_listed)}in ({list})"],
  }
}

// A name is a stage and a digit, as in "Arrival 9". Only `=` minds the case.
fn NameTest.outcome(self, stage: Stage, name: Str) -> Outcome {
  is_same_stage = name.lower_ascii().starts_with(stage.text.lower_ascii())
  (word, text, is_true) = match self {
    :contains => ("contains", "{stage.text[1..].upper_ascii()}", is_same_stage)
    :starts_with => ("starts_with", "{stage.text}", is_same_stage)
    :like => ("like", "%{stage.text[2..]} _", is_same_stage)
    :equal => ("=", "{stage.text} 9", name == "{stage.text} 9")
  }

  said = if is_true { Text(word) } else if self is :equal { "!=" } else { "not {word}" }
  reason = "name \"{name}\" {said} \"{text}\""
  Outcome { typed: "name {word} \"{text}\"", figures: [], is_true, reasons: [reason] }
}

// `rows` has all of the booklet's conditions, for the numbers that are near their figures.
pub fn Search.outcome(self, row: Cells, rows: [Cells]) -> Outcome {
  match self {
    :compare(word, relation, number) => {
      compared(word.side(row), relation, number_side(number.thousandths(word.figure(row), rows)))
    }
    :number_first(number, relation, word) => {
      compared(number_side(number.thousandths(word.figure(row), rows)), relation, word.side(row))
    }
    :two_fields(left, relation, right) => compared(left.side(row), relation, right.side(row))
    :between(word, first, second, is_negated) => {
      ends = [first, second].map(number => number.thousandths(word.figure(row), rows)).sorted()
      in_range(word.side(row), ends[0], ends[1], ends.map(written).join(" and "), is_negated)
    }
    :within_limits(limits, is_negated) => {
      figure = Figure.from_name(limits.field) else panic("limits are for a figure")
      side = Word { own: figure, with_plan: none, is_short: true, is_in_capitals: false }.side(row)
      in_range(side, limits.min, limits.max, "{limits.label} limits", is_negated)
    }
    :one_of(word, first, second, is_negated) => {
      values = [first, second].map(number => number.thousandths(word.figure(row), rows))
      in_list(word.side(row), values, is_negated)
    }
    :named(name_test, stage) => name_test.outcome(stage, row["name"])
    :both(a, b) => joined(a.outcome(row, rows), "and", b.outcome(row, rows))
    :either(a, b) => joined(a.outcome(row, rows), "or", b.outcome(row, rows))
    :opposite(a) => {
      inner = a.outcome(row, rows)
      Outcome { ..inner, typed: "not {inner.typed}", is_true: not inner.is_true }
    }
    :constant(is_true) => Outcome { typed: "{is_true}", figures: [], is_true, reasons: [] }
  }
}

// Returns the names of the figures that the search names and the condition lacks.
pub fn Outcome.lacking(self, row: Cells) -> List<Text> {
  var lacking = List<Text>()
  for figure in @figures {
    if row[figure.name] == "?" { lacking.push_unique(figure.name) }
  }

  lacking
}
