// A model of the whole report, given each condition's cells. It calls nothing of the program's.
// Cells are joined by " | ", since the files in test/ check how they line up.
import ./recipes { Recipe }
import ./search_model { Cells, Figure, Search, Word }

const legend = "Weights are in tonnes and lengths in metres. Trim is positive by the stern."
const usual_headings = "name displacement draft draft_fwd draft_aft trim gm_solid gm_corrected"

// With no word, the key is the name.
data Key { word: Word?, is_descending: Bool }
pub data Order { keys: [Key?; 3] }

fn Order.used(self) -> List<Key> { @keys.filter_map(key => key) }

pub fn Order.option(self, row: Cells) -> Text {
  typed = @used().map(key => {
    "{if key.is_descending { "-" } else { "" }}{key.word?.typed(row) else "name"}"
  })

  if typed.is_empty() { "" } else { "--sort {typed.join(",")}" }
}

// A name stands for the number of names that come before it.
fn Key.rank(self, row: Cells, rows: [Cells]) -> Int {
  value = match @word {
    some(word) => word.figure(row).in_row(row) else return Int.max_value()
    none => rows.count(other => other["name"].lower_ascii() < row["name"].lower_ascii())
  }

  if @is_descending { -value } else { value }
}

// Returns the conditions' positions in the booklet, in this order.
fn Order.positions(self, rows: [Cells]) -> List<Int> {
  List.filled_by(rows.size, at => at).sorted_by(at => { (@ranks(rows[at], rows), at) })
}

fn Order.ranks(self, row: Cells, rows: [Cells]) -> List<Int> {
  if @used().is_empty() and row.has("distance") {
    return [Figure.distance, :tonnes_apart].map(figure => figure.in_row(row) else Int.max_value())
  }

  @used().map(key => key.rank(row, rows))
}

fn Order.headings(self, row: Cells) -> List<Text> {
  var headings = usual_headings.words().map(word => Text(word))
  if row.has("distance") { headings.extend(["distance", "tonnes_apart"]) }
  for key in @used() { headings.push_unique(key.word?.figure(row).name else "name") }
  headings
}

// The user's plan is the first condition of `booklet`, and `row` has the cells that it gets there.
pub data Plan { booklet: Recipe, row: Cells }

pub fn Plan.json(self) -> Text { @booklet.condition_json(0) }

const compared_figures: List<Figure> = [:draft_fwd, :draft_aft, :gm_corrected]

fn Plan.difference(self, figure: Figure, row: Cells) -> Int? {
  (try figure.in_row(@row)) - (try figure.in_row(row))
}

fn cell(thousandths: Int) -> Text { (F64(thousandths) / 1000).to_fixed(3) }

fn plus(number: Int) -> Str {
  if number >= 0 { "+" } else { "" }
}

// Returns a condition's cells with the two that compare it with the plan.
pub fn Plan.compared(self, recipe: Recipe, at: Int, row: Cells) -> Cells {
  known = compared_figures.filter_map(figure => @difference(figure, row))
  var kilograms = 0
  planned = @booklet.parts(0)
  for position, part in recipe.parts(at) {
    kilograms += (planned[position].kilograms - part.kilograms).abs()
  }

  var cells = row
  cells["distance"] = if known.size == 3 { cell(known.sum(length => length.abs())) } else { "?" }
  cells["tonnes_apart"] = cell(kilograms)
  cells
}

fn Plan.lines_under(self, recipe: Recipe, at: Int, row: Cells) -> List<Text> {
  differences = compared_figures.map(figure => {
    "{figure.name} {@difference(figure, row).map(length => "{plus(length)}{cell(length)}") else "?"}"
  })

  var changes = List<Text>()
  planned = @booklet.parts(0)
  for position, part in recipe.parts(at) {
    if part == planned[position] { continue }
    added = planned[position].kilograms - part.kilograms
    weight = "{plus(added)}{F64(added) / 1000} t"
    if part.percent is some(was) and planned[position].percent is some(now) {
      changes.push("{part.name} {was}% to {now}% ({weight})")
    } else {
      changes.push("{part.name} {weight}")
    }
  }

  [
    "  plan:   {differences.join(", ")}",
    "  change: {if changes.is_empty() { "none" } else { changes.join(", ") }}",
  ]
}

fn Plan.section(self, notes: List<Text>) -> List<Text> {
  usual = Order { keys: [none, none, none] }
  heading: List<Text> = ["", "PLAN", usual.headings(@row).join(" | ")]
  heading + entry(@booklet, 0, @row, usual, notes, plan: none)
}

fn entry(
  recipe: Recipe,
  at: Int,
  row: Cells,
  order: Order,
  notes: List<Text>,
  plan: Plan?,
) -> List<Text> {
  slack =
    recipe.slack_tanks(at).map(tank => { "{tank.name} at {tank.percent}% (max {tank.moment} t·m)" })

  var lines: List<Text> = [order.headings(row).map(heading => row[heading]).join(" | ")]
  for note in notes { lines.push("  {note}") }
  for gap in recipe.gaps(at) { lines.push("  gap:    {gap}") }
  lines.push("  slack:  {if slack.is_empty() { "none" } else { slack.join(", ") }}")
  if plan is some(given) { lines += given.lines_under(recipe, at, row) }
  lines
}

pub fn listing(recipe: Recipe, rows: [Cells], order: Order, plan: Plan? = none) -> List<Text> {
  var lines: List<Text> = ["M: 4 conditions", legend]
  if plan is some(given) { lines += given.section([]) }
  lines.push("")
  if plan is not none { lines.push("CONDITIONS") }
  lines.push(order.headings(rows[0]).join(" | "))
  for at in order.positions(rows) { lines += entry(recipe, at, rows[at], order, [], plan) }
  lines
}

fn verdict(search: Search, row: Cells, rows: [Cells]) -> Text {
  outcome = search.outcome(row, rows)
  lacking = outcome.lacking(row)
  if not lacking.is_empty() { return "lacks:  {lacking.join(", ")}" }

  why = outcome.reasons.join(", ")
  word = if outcome.is_true { "passed" } else { "failed" }
  "{word}: {if why == "" { "the search is {outcome.is_true} of any figures" } else { why }}"
}

pub fn findings(
  recipe: Recipe,
  rows: [Cells],
  search: Search,
  order: Order,
  plan: Plan? = none,
) -> List<Text> {
  var matches = List<List<Text>>(), undecided = List<List<Text>>()
  for at in order.positions(rows) {
    note = verdict(search, rows[at], rows)
    listed = entry(recipe, at, rows[at], order, [note], plan)
    if note.starts_with("lacks:") {
      undecided.push(listed)
    } else if note.starts_with("passed:") {
      matches.push(listed)
    }
  }

  found = "{matches.size} match{if matches.size == 1 { "" } else { "es" }}"
  var lines: List<Text> = ["M: {found} and {undecided.size} undecided, of 4 conditions", legend]
  if plan is some(given) {
    lines += given.section([verdict(search, given.compared(given.booklet, 0, given.row), rows)])
  }

  for (title, entries) in [("MATCHES", matches), ("UNDECIDED", undecided)] {
    if entries.is_empty() { continue }
    lines.extend(["", title, order.headings(rows[0]).join(" | ")])
    for listed in entries { lines += listed }
  }

  lines
}
