// Compares the command with the models, on generated booklets, plans, searches and sort orders.
import server/scenarios
import ../recipes { ConditionRecipe, Recipe }
import ../report_model { Order, Plan }
import ../search_model { Cells, Search }
import ../units { Tonnes }
import ./helpers { run }

const every_column = "name,deadweight,cargo,ballast,fuel,draft_max,lcg,kg,free_surface_moment,"
  + "free_surface_correction,slack_tanks"

fn cells(line: Str) -> List<Text> {
  line.split_text("  ").filter(cell => not cell.is_blank()).map(cell => Text(cell.trim()))
}

// Returns each condition's printed cells by heading, in the booklet's order.
fn listed_cells(recipe: Recipe) -> List<Cells> {
  result = run(recipe.json(), "--sort {every_column}")
  expect result.exit_code == 0 and result.stderr == ""
  table_rows = result.stdout.lines()[3..].filter(line => not line.starts_with("  ")).map(cells)
  headings = table_rows[0]
  expect table_rows.size == 1 + recipe.conditions.size and headings.size == 18

  List.filled_by(recipe.conditions.size, at => {
    row = table_rows.first_where(row => row[0] == recipe.name(at)) else panic("a row is missing")
    Map.of_pairs(List.filled_by(headings.size, column => (headings[column], row[column])))
  })
}

test "the figures are the textbook's, to a few millimetres" (recipe: Recipe) with scenarios {
  for at, row in listed_cells(recipe) {
    exact = recipe.figures(at)
    for heading, cell in row {
      if heading == "name" { continue }
      expect (cell == "?") == not exact.has(heading)
      wanted = exact.get(heading) else continue
      excess = (cell.to_float() else panic("{cell} isn't a number")) - wanted
      match heading {
        "draft" | "draft_fwd" | "draft_aft" | "draft_max" | "trim" | "lcg" =>
          expect excess.abs() < 0.003
        "gm_solid" | "gm_corrected" => expect -0.003 < excess <= 1e-9  // GM is never rounded up.
        "kg_corrected" => expect -1e-9 <= excess < 0.002
        "free_surface_correction" => expect -1e-9 <= excess < 0.001
        else => expect excess.abs() < 1e-6
      }
    }
  }
}

fn report_lines(recipe: Recipe, arguments: Str, plan: Plan? = none) -> List<Text> {
  result = run(recipe.json(), arguments, plan?.json())
  expect result.exit_code == 0 and result.stderr == ""
  result.stdout.lines().map(line => {
    if line.starts_with("  ") { Text(line) } else { cells(line).join(" | ") }
  })
}

test "every line of a listing is the model's" (recipe: Recipe, order: Order) with scenarios {
  rows = listed_cells(recipe)
  expect report_lines(recipe, order.option(rows[0])) == report_model.listing(recipe, rows, order)
}

test "every line of a search's report is the model's" (recipe: Recipe, search: Search, order: Order)
    with scenarios {
  rows = listed_cells(recipe)
  typed = search.outcome(rows[0], rows).typed
  expect report_lines(recipe, "'{typed}' {order.option(rows[0])}")
    == report_model.findings(recipe, rows, search, order)
}

// The plan is a copy of the first condition if none was drawn. The model starts from what's printed
// with no --plan, both for the conditions and for the plan, which is listed as a condition of
// another booklet. So --plan can't change a figure unseen.
fn plan_for(recipe: Recipe, drawn: ConditionRecipe?) -> Plan {
  var booklet = recipe
  if drawn is some(condition) { booklet.conditions[0] = condition }
  Plan { row: listed_cells(booklet)[0], booklet }
}

fn compared_cells(recipe: Recipe, plan: Plan) -> List<Cells> {
  rows = listed_cells(recipe)
  List.filled_by(rows.size, at => plan.compared(recipe, at, rows[at]))
}

test "every line of a listing with a plan is the model's" (
  recipe: Recipe,
  drawn: ConditionRecipe?,
  order: Order,
) with scenarios {
  plan = plan_for(recipe, drawn)
  rows = compared_cells(recipe, plan)
  expect report_lines(recipe, order.option(rows[0]), plan)
    == report_model.listing(recipe, rows, order, plan)
}

test "every line of a search's report with a plan is the model's" (
  recipe: Recipe,
  drawn: ConditionRecipe?,
  search: Search,
  order: Order,
) with scenarios {
  plan = plan_for(recipe, drawn)
  rows = compared_cells(recipe, plan)
  typed = search.outcome(rows[0], rows).typed
  expect report_lines(recipe, "'{typed}' {order.option(rows[0])}", plan)
    == report_model.findings(recipe, rows, search, order, plan)
}

fn tonnes(text: Str) -> Tonnes { Tonnes.read(text) else panic("{text} isn't a weight") }

test "a change line adds up to the difference in the printed displacements" (
  recipe: Recipe,
  drawn: ConditionRecipe,
) with scenarios {
  lines = report_lines(recipe, "", plan_for(recipe, drawn))
  displacements = lines
    .filter(line => line.contains(" | ") and not line.starts_with("name"))
    .map(line => tonnes(line.split_text(" | ").list()[1]))
  changes = lines.filter(line => line.starts_with("  change:"))
  expect displacements.size == 5 and changes.size == 4

  for at, line in changes {
    words = line.words().map(word => word.trim_prefix("("))
    weights = words.filter(word => word[0] is '+' | '-').map(word => tonnes(word.trim_prefix("+")))
    expect weights.sum(weight => weight) == displacements[0] - displacements[1 + at]
  }
}

test "a plan doesn't change what a search says of a condition's own fields" (
  recipe: Recipe,
  drawn: ConditionRecipe,
  search: Search,
) with scenarios {
  rows = listed_cells(recipe)
  arguments = "'{search.outcome(rows[0], rows).typed}' --sort name"
  with_plan = report_lines(recipe, arguments, plan_for(recipe, drawn))

  // This takes out the plan's own table, its two lines and its two columns.
  end_of_plan = 3 + (with_plan[3..].find_where(line => line == "") else with_plan.size - 3)
  rest = (with_plan[..2] + with_plan[end_of_plan..])
    .filter(line => not line.starts_with("  plan:") and not line.starts_with("  change:"))
    .map(line => line.split_text(" | ").list().first_items(8).join(" | "))
  expect rest == report_lines(recipe, arguments)
}
