// Lays out conditions as a table, with lines of detail under each row.
import unicode { Align }
import ./booklet { Booklet }
import ./changes { Change }
import ./comparison { Comparison }
import ./fields { Field, Reading }
import ./order { SortKey }
import ./query { Query, Verdict }
import ./reasons
import ./search { Results }
import ./stability { Figures, Gap }
import ./tanks { Filling }
import ./units { Metres }

const legend = "Weights are in tonnes and lengths in metres. Trim is positive by the stern.\n"

type Column = field(Field) | gm_solid

const usual_columns: List<Column> = [
  :field(:name),
  :field(:displacement),
  :field(:draft),
  :field(:draft_fwd),
  :field(:draft_aft),
  :field(:trim),
  :gm_solid,
  :field(:gm_corrected),
]

// A condition, and the lines that say why it's listed where it is.
type Entry { figures: read Figures, notes: List<Text> = [] }

pub fn listing(booklet: Booklet, plan: Figures?, keys: [SortKey]) -> Text {
  count = booklet.conditions.size.with_noun("condition", "conditions")
  entries = booklet.conditions.map(figures => Entry { figures })
  title = if plan is none { none } else { "CONDITIONS" }
  opening(booklet, count, plan.map(figures => Entry { figures }))
    + section(title, entries, columns_for(plan, keys), condition_lines)
}

pub fn findings(
  booklet: Booklet,
  plan: Figures?,
  query: Query,
  results: Results,
  keys: [SortKey],
) -> Text {
  conditions = booklet.conditions
  matches = results.matches.map(at => judged(conditions[at], query, :passed))
  undecided = results.undecided.map(entry => {
    judged(conditions[entry.at], query, :undecided(entry.lacking))
  })

  found = matches.size.with_noun("match", "matches")
  count = conditions.size.with_noun("condition", "conditions")
  summary = "{found} and {undecided.size} undecided, of {count}"
  columns = columns_for(plan, keys)
  opening(booklet, summary, plan.map(figures => judged(figures, query, query.verdict(figures))))
    + section("MATCHES", matches, columns, condition_lines)
    + section("UNDECIDED", undecided, columns, condition_lines)
}

// What comes before the conditions: the heading, and the plan's own section if there's a plan.
fn opening(booklet: Booklet, summary: Str, plan: Entry?) -> Text {
  heading = "{booklet.ship.name}: {summary}\n{legend}"
  entry = plan else return heading
  heading + section("PLAN", [entry], usual_columns, own_lines)
}

fn judged(figures: Figures, query: Query, verdict: Verdict) -> Entry {
  from figures

  note = match verdict {
    :passed => "passed: {why(query, figures) else "the search is true of any figures"}"
    :failed => "failed: {why(query, figures) else "the search is false of any figures"}"
    :undecided(lacking) => "lacks:  {lacking.map(field => field.name).join(", ")}"
  }

  Entry { figures, notes: [note] }
}

fn why(query: Query, figures: Figures) -> Text? {
  deciding = reasons.explain(query, figures)
  if deciding.is_empty() { none } else { deciding.join(", ") }
}

// A field that the rows are sorted by gets a column too.
fn columns_for(plan: Figures?, keys: [SortKey]) -> List<Column> {
  var columns = copy usual_columns
  for field in comparison.added_fields(plan) { columns.push(:field(field)) }
  for key in keys { columns.push_unique(:field(key.field)) }
  columns
}

fn section(
  title: Str?,
  entries: [Entry],
  columns: [Column],
  lines_under: fn(Entry) -> List<Text>,
) -> Text {
  if entries.is_empty() { return "" }

  var rows: List<List<Text>> = [columns.map(column => column.heading())]
  for entry in entries { rows.push(columns.map(column => column.cell(entry.figures))) }
  alignments = List.filled_by(columns.size, at => if at == 0 { Align.left } else { Align.right })
  laid_out = unicode.format_table(rows, alignments)
  lines = laid_out.lines()

  var text = "\n"
  if title is some(words) { text.add("{words}\n") }
  text.add("{lines[0]}\n")
  for at, entry in entries {
    text.add("{lines[at + 1]}\n")
    for detail in lines_under(entry) { text.add("  {detail}\n") }
  }

  text
}

fn Column.heading(self) -> Text {
  if self is :field(field) { field.name } else { "gm_solid" }
}

fn Column.cell(self, figures: Figures) -> Text {
  reading = match self {
    :field(field) => field.read(figures)
    :gm_solid => figures.gm_solid().map(gm => Reading.length(gm))
  }

  reading?.printed() else "?"
}

fn own_lines(entry: Entry) -> List<Text> {
  var lines = entry.notes + entry.figures.gaps.map(gap => "gap:    {describe_gap(gap)}")
  lines.push("slack:  {listed(entry.figures.slack_tanks.map(describe_slack))}")
  lines
}

// A condition also says how any plan differs from it.
fn condition_lines(entry: Entry) -> List<Text> {
  var lines = own_lines(entry)
  if entry.figures.comparison is some(comparison) {
    lines.push("plan:   {describe_differences(comparison)}")
    lines.push("change: {listed(comparison.changes.map(describe_change))}")
  }

  lines
}

fn listed(parts: [Text]) -> Text {
  if parts.is_empty() { "none" } else { parts.join(", ") }
}

fn describe_slack(filling: Filling) -> Text {
  percent = filling.percent.text().without_trailing_zeros()
  moment = filling.free_surface_moment().text().without_trailing_zeros()
  "{filling.tank.name} at {percent}% (max {moment} t·m)"
}

fn describe_gap(gap: Gap) -> Text {
  match gap {
    :no_vcg(item) => "\"{item}\" has no vcg"
    :no_lcg(item) => "\"{item}\" has no lcg"
    :outside_hydrostatics => "the displacement is outside the hydrostatic table"
  }
}

fn describe_differences(comparison: Comparison) -> Text {
  "draft_fwd {describe_difference(comparison.draft_fwd)}, "
    + "draft_aft {describe_difference(comparison.draft_aft)}, "
    + "gm_corrected {describe_difference(comparison.gm_corrected)}"
}

fn describe_difference(difference: Metres?) -> Text {
  difference.map(known => signed(known)) else "?"
}

fn describe_change(change: Change) -> Text {
  weight = signed(change.weight).without_trailing_zeros()
  match change.part {
    :cargo_items => "cargo items {weight} t"
    :other_items => "other items {weight} t"
    :tank(name, from, to) => {
      was = from.text().without_trailing_zeros()
      now = to.text().without_trailing_zeros()
      "{name} {was}% to {now}% ({weight} t)"
    }
  }
}

fn signed<D: Decimal>(number: D) -> Text {
  if number.units < 0 { number.text() } else { "+{number.text()}" }
}
