// A model of the whole report, given each condition's cells. It calls nothing of the program's.
// Cells are joined by " | ", since the files in test/ check how they line up.
import ./plans { Plan }
import ./searches { Cells, Search, Word }

const legend = "Weights are in tonnes and lengths in metres. Trim is positive by the stern."
const usual_headings = "name displacement draft draft_fwd draft_aft trim gm_solid gm_corrected"

// With no word, the key is the name.
data Key { word: Word?, is_descending: Bool }
pub data Order { keys: [Key?; 3] }

fn Order.used(self) -> List<Key> { @keys.filter_map(key => key) }

pub fn Order.option(self) -> Text {
  typed = @used().map(key => {
    "{if key.is_descending { "-" } else { "" }}{key.word?.typed() else "name"}"
  })

  if typed.is_empty() { "" } else { "--sort {typed.join(",")}" }
}

// A name stands for the number of names that come before it.
fn Key.rank(self, row: Cells, rows: [Cells]) -> Int {
  value = match @word {
    some(word) => word.figure.in_row(row) else return Int.max_value()
    none => rows.count(other => other["name"].lower_ascii() < row["name"].lower_ascii())
  }

  if @is_descending { -value } else { value }
}

// Returns the conditions' positions in the booklet, in this order.
fn Order.positions(self, rows: [Cells]) -> List<Int> {
  List
    .filled_by(rows.size, at => at)
    .sorted_by(at => { (@used().map(key => key.rank(rows[at], rows)), at) })
}

fn Order.headings(self) -> List<Text> {
  var headings = usual_headings.words().map(word => Text(word))
  for key in @used() { headings.push_unique(key.word?.figure.name else "name") }
  headings
}

fn entry(plan: Plan, at: Int, row: Cells, order: Order, notes: List<Text>) -> List<Text> {
  slack =
    plan.slack_tanks(at).map(tank => { "{tank.name} at {tank.percent}% (max {tank.moment} t·m)" })

  var lines: List<Text> = [order.headings().map(heading => row[heading]).join(" | ")]
  for note in notes { lines.push("  {note}") }
  for gap in plan.gaps(at) { lines.push("  gap:    {gap}") }
  lines.push("  slack:  {if slack.is_empty() { "none" } else { slack.join(", ") }}")
  lines
}

pub fn listing(plan: Plan, rows: [Cells], order: Order) -> List<Text> {
  var lines: List<Text> = ["M: 4 conditions", legend, "", order.headings().join(" | ")]
  for at in order.positions(rows) { lines += entry(plan, at, rows[at], order, []) }
  lines
}

pub fn findings(plan: Plan, rows: [Cells], search: Search, order: Order) -> List<Text> {
  var matches = List<List<Text>>(), undecided = List<List<Text>>()
  for at in order.positions(rows) {
    outcome = search.outcome(rows[at], rows)
    lacking = outcome.lacking(rows[at])
    if not lacking.is_empty() {
      undecided.push(entry(plan, at, rows[at], order, ["lacks:  {lacking.join(", ")}"]))
    } else if outcome.is_true {
      why = outcome.reasons.join(", ")
      note = "passed: {if why == "" { "the search is true of any figures" } else { why }}"
      matches.push(entry(plan, at, rows[at], order, [note]))
    }
  }

  found = "{matches.size} match{if matches.size == 1 { "" } else { "es" }}"
  var lines: List<Text> = ["M: {found} and {undecided.size} undecided, of 4 conditions", legend]
  for (title, entries) in [("MATCHES", matches), ("UNDECIDED", undecided)] {
    if entries.is_empty() { continue }
    lines.extend(["", title, order.headings().join(" | ")])
    for listed in entries { lines += listed }
  }

  lines
}
