// Lays out conditions as a table, with lines of detail under each row.
import unicode { Align }
import ./booklet { Booklet }
import ./query { Query }
import ./reasons
import ./search { Results }
import ./stability { Figures, Gap }
import ./tanks { Filling }
import ./units { Metres }

const legend = "Weights are in tonnes and lengths in metres. Trim is positive by the stern.\n"

const headings: List<Text> = [
  "Condition", "Displacement", "Draft", "Fwd", "Aft", "Trim", "Solid GM", "Corrected GM",
]

// A condition, and the lines that say why it's listed where it is.
type Entry { figures: read Figures, notes: List<Text> = [] }

pub fn listing(booklet: Booklet) -> Text {
  count = booklet.conditions.size.with_noun("condition", "conditions")
  entries = booklet.conditions.map(figures => Entry { figures })
  "{booklet.ship_name}: {count}\n{legend}{section(entries)}"
}

pub fn findings(booklet: Booklet, asked: Query, results: Results) -> Text {
  conditions = booklet.conditions
  matches = results.matches.map(at => {
    why = reasons.explain(asked, conditions[at])
    passed = if why.is_empty() { "every condition passes this search" } else { why.join(", ") }
    Entry { figures: conditions[at], notes: ["passed: {passed}"] }
  })

  undecided = results.undecided.map(entry => {
    lacking = entry.lacking.map(field => field.name).join(", ")
    Entry { figures: conditions[entry.at], notes: ["lacks:  {lacking}"] }
  })

  found = matches.size.with_noun("match", "matches")
  count = conditions.size.with_noun("condition", "conditions")
  var text = "{booklet.ship_name}: {found} and {undecided.size} undecided, of {count}\n{legend}"
  if not matches.is_empty() { text.add("\nMATCHES{section(matches)}") }
  if not undecided.is_empty() { text.add("\nUNDECIDED{section(undecided)}") }
  text
}

fn section(entries: [Entry]) -> Text {
  if entries.is_empty() { return "" }

  var rows: List<List<Text>> = [headings]
  for entry in entries { rows.push(cells(entry.figures)) }
  alignments = List.filled_by(rows[0].size, at => if at == 0 { Align.left } else { Align.right })
  laid_out = unicode.format_table(rows, alignments)
  lines = laid_out.lines()

  var text = "\n{lines[0]}\n"
  for at, entry in entries {
    text.add("{lines[at + 1]}\n")
    for detail in entry.notes + details(entry.figures) { text.add("  {detail}\n") }
  }

  text
}

fn cells(figures: Figures) -> List<Text> {
  [
    figures.name,
    "{figures.displacement}",
    length_cell(figures.draft),
    length_cell(figures.waterline?.forward),
    length_cell(figures.waterline?.aft),
    length_cell(figures.waterline?.trim()),
    length_cell(figures.gm_solid()),
    length_cell(figures.gm_corrected()),
  ]
}

fn length_cell(length: Metres?) -> Text {
  if length is some(known) { "{known}" } else { "?" }
}

fn details(figures: Figures) -> List<Text> {
  slack = figures.slack_tanks.map(describe_slack)
  var lines = figures.gaps.map(gap => "gap:    {describe_gap(gap)}")
  lines.push("slack:  {if slack.is_empty() { "none" } else { slack.join(", ") }}")
  lines
}

fn describe_slack(filling: Filling) -> Text {
  percent = filling.percent.text().without_trailing_zeros()
  moment = filling.free_surface_moment().text().without_trailing_zeros()
  "{filling.tank.name} at {percent}% (max {moment} t·m)"
}

fn describe_gap(gap: Gap) -> Text {
  match gap {
    :no_vcg(item) => "\"{item}\" has no vcg"
    :no_lcg(item) => "\"{item}\" has no lcg"
    :outside_hydrostatics => "the displacement is outside the hydrostatic table"
  }
}
