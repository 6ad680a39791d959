// These tests run the real main on a simulated machine.
import server/scenarios { run_command, start_command, write_file }
import ./command/helpers { coaster, on_machine, refused, run }
import ./command/mv_test { booklet_of, voyage_12 }
import ./recipes { ConditionRecipe, Recipe }
import ./report_model { Order, Plan }
import ./search_model { Cells, Search }
import ./units { Tonnes }

test "a booklet that's missing or wrong ends with 1" with scenarios {
  on_machine(() => {
    expect run_command("x") == refused(1, "x: no such file or folder")
  })

  expect run("\{}") == refused(1, `booklet.json: line 1: "ship": is needed`)
}

test "a plan that's missing or has no tanks ends with 1, and a second one with 2" with scenarios {
  expect run(coaster, "--plan x") == refused(1, "x: no such file or folder")
  expect run(booklet_of([]), plan: `{"name": "Dry", "items": []}`)
    == refused(1, `plan.json: line 1: "tanks": is needed`)
  expect run(booklet_of([]), "--plan plan.json", voyage_12)
    == refused(2, "--plan was given twice (see --help)")
}

test "a reader that goes away ends the tool with 141" with scenarios {
  on_machine(() => {
    write_file("booklet.json", coaster)
    process = start_command("booklet.json")
    process.close_output()
    expect process.wait_for_exit(1m) == 141
  })
}

// The rest compares the command with the models in recipes.tests and the two *_model.tests.

const every_column = "name,deadweight,cargo,ballast,fuel,draft_max,lcg,kg,free_surface_moment,"
  + "free_surface_correction,slack_tanks"

fn cells(line: Str) -> List<Text> {
  line.split_text("  ").filter(cell => not cell.is_blank()).map(cell => Text(cell.trim()))
}

// Saves the booklet, and returns each condition's printed cells by heading, in the booklet's order.
fn listed_cells(recipe: Recipe) -> List<Cells> {
  write_file("booklet.json", recipe.json())
  result = run_command("booklet.json --sort {every_column}")
  expect result.exit_code == 0 and result.stderr == ""
  table_rows = result.stdout.lines()[3..].filter(line => not line.starts_with("  ")).map(cells)
  headings = table_rows[0]
  expect table_rows.size == 1 + recipe.conditions.size and headings.size == 18

  List.filled_by(recipe.conditions.size, at => {
    row = table_rows.first_where(row => row[0] == recipe.name(at)) else panic("a row is missing")
    Map.of_pairs(List.filled_by(headings.size, column => (headings[column], row[column])))
  })
}

test "the figures are the textbook's, to a few millimetres" (recipe: Recipe) with scenarios {
  on_machine(() => {
    for at, row in listed_cells(recipe) {
      exact = recipe.figures(at)
      for heading, cell in row {
        if heading == "name" { continue }
        expect (cell == "?") == not exact.has(heading)
        wanted = exact.get(heading) else continue
        excess = (cell.to_float() else panic("{cell} isn't a number")) - wanted
        match heading {
          "draft" | "draft_fwd" | "draft_aft" | "draft_max" | "trim" | "lcg" =>
            expect excess.abs() < 0.003
          "gm_solid" | "gm_corrected" => expect -0.003 < excess <= 1e-9  // GM is never rounded up.
          "kg_corrected" => expect -1e-9 <= excess < 0.002
          "free_surface_correction" => expect -1e-9 <= excess < 0.001
          else => expect excess.abs() < 1e-6
        }
      }
    }
  })
}

fn report_lines(arguments: Str) -> List<Text> {
  result = run_command("booklet.json {arguments}")
  expect result.exit_code == 0 and result.stderr == ""
  result.stdout.lines().map(line => {
    if line.starts_with("  ") { Text(line) } else { cells(line).join(" | ") }
  })
}

test "every line of a listing is the model's" (recipe: Recipe, asked_order: Order) with scenarios {
  on_machine(() => {
    rows = listed_cells(recipe)
    expect report_lines(asked_order.option(rows[0]))
      == report_model.listing(recipe, rows, asked_order)
  })
}

test "every line of a search's report is the model's" (
  recipe: Recipe,
  asked: Search,
  asked_order: Order,
) with scenarios {
  on_machine(() => {
    rows = listed_cells(recipe)
    typed = asked.outcome(rows[0], rows).typed
    expect report_lines("'{typed}' {asked_order.option(rows[0])}")
      == report_model.findings(recipe, rows, asked, asked_order)
  })
}

// Saves the booklet and the user's plan, which is a copy of the first condition if none was drawn.
// The model starts from what's printed with no --plan, both for the conditions and for the plan,
// which is listed as a condition of another booklet. So --plan can't change a figure unseen.
fn save_with_plan(recipe: Recipe, drawn: ConditionRecipe?) -> (Plan, List<Cells>) {
  var with_plan = recipe
  if drawn is some(condition) { with_plan.conditions[0] = condition }
  write_file("mine.json", with_plan.condition_json(0))
  plan = Plan { booklet: with_plan, row: listed_cells(with_plan)[0] }
  rows = listed_cells(recipe)
  (plan, List.filled_by(rows.size, at => plan.compared(recipe, at, rows[at])))
}

test "every line of a listing with a plan is the model's" (
  recipe: Recipe,
  drawn: ConditionRecipe?,
  asked_order: Order,
) with scenarios {
  on_machine(() => {
    (plan, rows) = save_with_plan(recipe, drawn)
    expect report_lines("--plan mine.json {asked_order.option(rows[0])}")
      == report_model.listing(recipe, rows, asked_order, plan)
  })
}

test "every line of a search's report with a plan is the model's" (
  recipe: Recipe,
  drawn: ConditionRecipe?,
  asked: Search,
  asked_order: Order,
) with scenarios {
  on_machine(() => {
    (plan, rows) = save_with_plan(recipe, drawn)
    typed = asked.outcome(rows[0], rows).typed
    expect report_lines("'{typed}' --plan mine.json {asked_order.option(rows[0])}")
      == report_model.findings(recipe, rows, asked, asked_order, plan)
  })
}

fn tonnes(text: Str) -> Tonnes { Tonnes.read(text) else panic("{text} isn't a weight") }

test "a change line adds up to the difference in the printed displacements" (
  recipe: Recipe,
  drawn: ConditionRecipe,
) with scenarios {
  on_machine(() => {
    _ = save_with_plan(recipe, drawn)
    lines = report_lines("--plan mine.json")
    displacements = lines
      .filter(line => line.contains(" | ") and not line.starts_with("name"))
      .map(line => tonnes(line.split_text(" | ").list()[1]))
    changes = lines.filter(line => line.starts_with("  change:"))
    expect displacements.size == 5 and changes.size == 4

    for at, line in changes {
      words = line.words().map(word => word.trim_prefix("("))
      weights =
        words.filter(word => word[0] is '+' | '-').map(word => tonnes(word.trim_prefix("+")))
      expect weights.sum(weight => weight) == displacements[0] - displacements[1 + at]
    }
  })
}

test "a plan doesn't change what a search of the old fields says of any condition" (
  recipe: Recipe,
  drawn: ConditionRecipe,
  asked: Search,
) with scenarios {
  on_machine(() => {
    _ = save_with_plan(recipe, drawn)
    rows = listed_cells(recipe)
    arguments = "'{asked.outcome(rows[0], rows).typed}' --sort name"
    with_plan = report_lines("{arguments} --plan mine.json")

    // This takes out the plan's own table, its two lines and its two columns.
    end_of_plan = 3 + (with_plan[3..].find_where(line => line == "") else with_plan.size - 3)
    rest = (with_plan[..2] + with_plan[end_of_plan..])
      .filter(line => not line.starts_with("  plan:") and not line.starts_with("  change:"))
      .map(line => line.split_text(" | ").list().first_items(8).join(" | "))
    expect rest == report_lines(arguments)
  })
}
