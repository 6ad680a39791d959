// These tests run the real main on a simulated machine.
import server/scenarios { CommandResult, run_command, start_command, write_file }
import ./command/mv_test { booklet_of, timber_load, timber_with, voyage_12 }
import ./recipes { ConditionRecipe, Recipe }
import ./report_model { Order, Plan }
import ./search_model { Cells, Search }
import ./units { Metres, Tonnes }

const coaster: [u8] = embed "../examples/coaster.json"
const example_plan: [u8] = embed "../examples/plan.json"

fn with_booklet(scene: fn()) {
  scenarios.run(main, autostart: false, () => {
    write_file("booklet.json", coaster)
    scene()
  })
}

fn printed(expected: [u8]) -> CommandResult { CommandResult { stdout: expected.utf8_lossy() } }

fn refused(exit_code: u8, message: Str) -> CommandResult {
  CommandResult { exit_code, stderr: "screener: {message}\n" }
}

test "a booklet that's missing or wrong ends with 1" with scenarios {
  with_booklet(() => {
    write_file("empty.json", "\{}")
    expect run_command("x") == refused(1, "x: no such file or folder")
    expect run_command("empty.json") == refused(1, `empty.json: line 1: "ship": is needed`)
  })
}

test "a reader that goes away ends the tool with 141" with scenarios {
  with_booklet(() => {
    process = start_command("booklet.json")
    process.close_output()
    expect process.wait_for_exit(1m) == 141
  })
}

// These give the command a booklet with a slip of the kind that's made in typing one in.

const small_ship = """
  \{"ship": \{"name": "MV Test", "lbp": 80,
    "lightship": \{"weight": 1000, "vcg": 5, "lcg": 38},
    "hydrostatics": [
      \{"displacement": 1000, "draft": 2, "km": 8, "lcb": 41, "lcf": 41, "mct": 50},
      \{"displacement": 2000, "draft": 3, "km": 7, "lcb": 41, "lcf": 41, "mct": 50},
      \{"displacement": 3000, "draft": 4, "km": 6, "lcb": 41, "lcf": 41, "mct": 50}]},
   "tanks": [\{"name": "DB 1", "kind": "ballast", "capacity": 200, "density": 1, "levels": [
      \{"percent": 0, "vcg": 0, "lcg": 40, "inertia": 0},
      \{"percent": 50, "vcg": 0.5, "lcg": 40, "inertia": 800},
      \{"percent": 100, "vcg": 1, "lcg": 40, "inertia": 0}]}],
   "conditions": [\{"name": "Departure",
     "items": [\{"name": "Timber", "kind": "cargo", "weight": 900, "vcg": 8, "lcg": 42}],
     "tanks": [\{"tank": "DB 1", "percent": 50}]}]}
  """

// Runs the command on a booklet, after replacing each text with the one that's paired with it.
fn run_edited(original: [u8], edits: [(Str, Str)], arguments: Str = "") -> CommandResult {
  var edited = original.utf8_lossy()
  for (from, to) in edits {
    expect edited.contains(from)
    edited = edited.replace(from, to)
  }

  write_file("b.json", edited)
  run_command("b.json {arguments}")
}

test "ballast or fuel that's given as an item is refused" with scenarios {
  with_booklet(() => {
    advice = "can't be ballast or fuel, which go in a tank. "
      + "Solid ballast or drummed fuel is of kind other"
    water = `{"name": "DB 1 water", "kind": "ballast", "weight": 100, "vcg": 0.5, "lcg": 40}`
    no_oil = `{"name": "Gas oil", "kind": "fuel", "weight": 0}`
    expected = refused(1, `b.json: line 12: "conditions[0].items[1]": ` + advice)
    expect run_edited(
      small_ship,
      [("42}", "42}, {water}"), (`{"tank": "DB 1", "percent": 50}`, "")],
      "'gm >= 0.35'",
    ) == expected
    expect run_edited(small_ship, [("42}", "42}, {no_oil}")]) == expected

    // Without its free surface, the ballast exchange would pass with 0.358. Its GM is -0.001.
    exchange = `"Containers, ballast exchange", "items": [`
    db_2 = `{"name": "DB 2", "kind": "ballast", "weight": 73.8, "vcg": 0.083, "lcg": 38},`
    expect run_edited(
      coaster,
      [(exchange, exchange + db_2), (`{"tank": "DB 2", "percent": 15},`, "")],
      "'gm >= 0.35'",
    ) == refused(1, `b.json: line 104: "conditions[5].items[0]": ` + advice)
  })
}

test "a vcg below the keel is refused" with scenarios {
  with_booklet(() => {
    (from, to, place) = each(
      (`"vcg": 5`, `"vcg": -5`, `line 2: "ship.lightship.vcg"`),
      (`"vcg": 1,`, `"vcg": -0.001,`, `line 10: "tanks[0].levels[2].vcg"`),
      (`"vcg": 8`, `"vcg": -8`, `line 12: "conditions[0].items[0].vcg"`),
      (`900, "vcg": 8`, `0, "vcg": -8`, `line 12: "conditions[0].items[0].vcg"`),
    )
    expect run_edited(small_ship, [(from, to)], each("", "'gm >= 0.35'"))
      == refused(1, "b.json: {place}: must be 0 to 1000")

    // With its deck containers there, the ballast exchange would pass with 3.764.
    expect run_edited(coaster, [(`"vcg": 11.6`, `"vcg": -11.6`)], "'gm >= 0.35'")
      == refused(1, `b.json: line 97: "conditions[4].items[2].vcg": must be 0 to 1000`)
  })
}

const measure_from_aft = "must be measured forward of the aft perpendicular, "
  + "and lie from a quarter to three quarters of the lbp"

// Keeps the first four hydrostatic rows, and takes 48 from every lcg, lcb and lcf.
fn coaster_from_midships() -> Text {
  whole = coaster.utf8_lossy()
  (first_rows, some(rest)) =
    whole.cut_text(",\n      \{\"displacement\": 5000") else panic("it has a fifth row")
  kept = "{first_rows}{rest[rest.find(']') else panic("the table ends")..]}"
  parts = kept.split_text(`"lc`).map(part => Text(part))
  var moved = copy parts[0]
  for part in parts[1..] {
    end = part.skip(4, ascii_set("0123456789."))  // The number follows `g": `, `b": ` or `f": `.
    figure = Metres.read(part[4..end]) else panic("it's a number")
    moved.add("\"lc{part[..4]}{figure - 48}{part[end..]}")
  }

  moved
}

test "a booklet that's measured from midships is refused" with scenarios {
  with_booklet(() => {
    // With the lightship's lcg as it was, the table alone gives it away.
    rows = (`"lcb": 41, "lcf": 41`, `"lcb": 1, "lcf": 1`)
    expect run_edited(small_ship, [rows])
      == refused(1, `b.json: "ship.hydrostatics[0].lcb": ` + measure_from_aft)

    others = [(`"lcg": 38`, `"lcg": -2`), (`"lcg": 40`, `"lcg": 0`), (`"lcg": 42`, `"lcg": 2`)]
    expect run_edited(small_ship, [rows] + others)
      == refused(1, `b.json: line 2: "ship.lightship.lcg": ` + measure_from_aft)

    expect run_edited(small_ship, [(`41, "mct": 50}]`, `60.001, "mct": 50}]`)])
      == refused(1, `b.json: "ship.hydrostatics[2].lcf": ` + measure_from_aft)

    // Ballast departure's drafts would be 1.324 and 3.101. They're 2.213 and 3.990.
    expect run_edited(coaster_from_midships(), [])
      == refused(1, `b.json: line 5: "ship.lightship.lcg": ` + measure_from_aft)
  })
}

test "figures at the very limits are accepted, and an item may overhang the stern" with scenarios {
  with_booklet(() => {
    timber = `{"name": "Timber", "kind": "cargo", "weight": 900, "vcg": 8, "lcg": 42}`
    iron = `{"name": "Pig iron ballast", "kind": "other", "weight": 900, "vcg": 0.001, "lcg": 46}`
    ramp = `{"name": "Stern ramp", "kind": "other", "weight": 100, "vcg": 10, "lcg": -4}`
    expected = """
      MV Test: 1 condition
      Weights are in tonnes and lengths in metres. Trim is positive by the stern.

      name     displacement  draft  draft_fwd  draft_aft   trim  gm_solid  gm_corrected
      Docking      2000.000  3.000      1.100      4.900  3.800     3.999         3.999
        slack:  none

      """
    expect run_edited(small_ship, [
      (`"lcg": 38`, `"lcg": 20`),
      (`8, "lcb": 41, "lcf": 41`, `8, "lcb": 20, "lcf": 60`),
      (`7, "lcb": 41, "lcf": 41`, `7, "lcb": 40, "lcf": 40`),
      (`6, "lcb": 41, "lcf": 41`, `6, "lcb": 60, "lcf": 20`),
      ("Departure", "Docking"),
      (timber, "{iron}, {ramp}"),
      (`{"tank": "DB 1", "percent": 50}`, ""),
    ]) == printed(expected)
  })
}

test "a draft that isn't more than the row before's is refused" with scenarios {
  with_booklet(() => {
    problem = `"ship.hydrostatics": must have a draft in each row that's more than the row before's`
    expect run_edited(small_ship, [(`"draft": 4`, `"draft": 3`)])
      == refused(1, "b.json: line 3: " + problem)

    // The ballast exchange would float at 0.868 m, and not at 5.142.
    expect run_edited(coaster, [(`"draft": 5.1`, `"draft": 0.51`)])
      == refused(1, "b.json: line 6: " + problem)
  })
}

fn run_with_plan(conditions: [Text], mine: Str, arguments: Str = "") -> CommandResult {
  write_file("mine.json", mine)
  run_edited(booklet_of(conditions), [], "{arguments} --plan mine.json")
}

test "a plan is refused for all that a condition is, and its file is named" with scenarios {
  with_booklet(() => {
    (from, to, problem) = each(
      (`"cargo"`, `"ballast"`, `line 2: "items[0]": can't be ballast or fuel, which go in a tank`),
      (`"vcg": 7`, `"vcg": -7`, `line 2: "items[0].vcg": must be 0 to 1000`),
      (`"vcg"`, `"vgc"`, `"items[0]": line 2: vgc isn't allowed here`),
      ("50}", "99.999}", `line 3: "tanks[1].percent": must have at most 2 digits after the point`),
      ("DB 1", "DB 9", `condition "Timber": there's no tank named "DB 9"`),
      ("DB 1", "Fuel", `condition "Timber" has two fillings for the tank named "Fuel"`),
      ("900", "5000000", `condition "Timber": its displacement is over 5,000,000 t`),
      ("]}", "", "line 3: must be JSON, but ends too soon"),
    )
    result = run_with_plan([timber_load], timber_load.replace(from, to))
    expect result.exit_code == 1 and result.stdout == ""
    expect result.stderr.starts_with("screener: mine.json: {problem}")
  })
}

test "a plan that's missing or has no tanks ends with 1, and a second one with 2" with scenarios {
  with_booklet(() => {
    expect run_command("booklet.json --plan x") == refused(1, "x: no such file or folder")
    expect run_with_plan([], `{"name": "Dry", "items": []}`)
      == refused(1, `mine.json: line 1: "tanks": is needed`)
    expect run_with_plan([], voyage_12, "--plan mine.json")
      == refused(2, "--plan was given twice (see --help)")
  })
}

// These give the command a slip in copying that would otherwise pass a search.

const copy_every_row = "must be at most 1 m more than the row before's. It's best to copy every row"

// Returns the example booklet without the hydrostatic rows for these displacements.
fn coaster_without(displacements: [Int]) -> Text {
  whole = coaster.utf8_lossy()
  kept = whole.lines().filter(line => {
    not displacements.any(weight => line.contains("\"displacement\": {weight},"))
  })

  kept.join("\n")
}

test "a hydrostatic table with rows left out is refused" with scenarios {
  with_booklet(() => {
    // The plan would pass with a GM of 0.777. It's 0.673.
    write_file("mine.json", example_plan)
    expect run_edited(coaster_without([5800, 6600]), [], "'gm >= 0.7' --plan mine.json")
      == refused(1, `b.json: "ship.hydrostatics[5].draft": ` + copy_every_row)

    expect run_edited(booklet_of([timber_load]), [(`"draft": 4`, `"draft": 4.001`)], "'gm >= 0.7'")
      == refused(1, `b.json: "ship.hydrostatics[2].draft": ` + copy_every_row)
  })
}

test "a vcg of 0 that stands for an unknown one is refused" with scenarios {
  with_booklet(() => {
    advice = "can't have a vcg of 0 if it weighs anything. Leave out a vcg that you don't know"

    // The plan would pass with a GM of 2.453. It should have none.
    write_file("mine.json", example_plan.utf8_lossy().replace(`"vcg": 11.6`, `"vcg": 0`))
    expect run_command("booklet.json 'gm >= 0.7' --plan mine.json")
      == refused(1, `mine.json: line 4: "items[2]": ` + advice)

    expect run_with_plan([timber_load], voyage_12.replace("9.5", "0"), "'gm >= 1.25'")
      == refused(1, `mine.json: line 3: "items[1]": ` + advice)
    expect run_edited(small_ship, [(`900, "vcg": 8`, each(`900, "vcg": 0`, `0.001, "vcg": -0.0`))])
      == refused(1, `b.json: line 12: "conditions[0].items[0]": ` + advice)
    expect run_edited(booklet_of([timber_load]), [(`"vcg": 5`, `"vcg": 0`)])
      == refused(1, `b.json: line 2: "ship.lightship.vcg": must be more than 0`)
  })
}

const per_centimetre =
  "must be per centimetre of trim, and at most " + "the displacement × the lbp ÷ (100 × the draft)"

test "an mct that's per metre is refused" with scenarios {
  with_booklet(() => {
    // Ballast departure would pass with a trim of 0.018. It's 1.777.
    per_metre = coaster.utf8_lossy().lines().map(line => {
      if line.contains("mct") { line.replace("}", "00}") } else { Text(line) }
    })

    typed = "'trim between aft limits'"
    expect run_edited(per_metre.join("\n"), [], typed)
      == refused(1, `b.json: "ship.hydrostatics[0].mct": ` + per_centimetre)

    // This row's limit is 533⅓.
    row = `"km": 7, "lcb": 41, "lcf": 40, "mct": `
    expect run_edited(booklet_of([timber_load]), [("{row}50", "{row}533.334")], typed)
      == refused(1, `b.json: "ship.hydrostatics[1].mct": ` + per_centimetre)
  })
}

test "zeros in an empty tank's level are refused, even if nothing fills it" with scenarios {
  with_booklet(() => {
    advice = "can't have both a vcg and an lcg of 0 at 0 percent. "
      + "Give the centre of the tank's bottom"

    // The plan would pass with a trim of 0.081. It's -0.030.
    db_1 = `{"tank": "DB 1"`
    fore_peak = `{"tank": "Fore peak", "percent": 15}, `
    write_file("mine.json", example_plan.utf8_lossy().replace(db_1, fore_peak + db_1))
    expect run_edited(coaster, [("91.5", "0")], "'trim between aft limits' --plan mine.json")
      == refused(1, `b.json: line 22: "tanks[0].levels": ` + advice)

    no_fuel = booklet_of([timber_with("Timber", `{"tank": "DB 1", "percent": 100}`)])
    expect run_edited(no_fuel, [(`"vcg": 0, "lcg": 20`, `"vcg": 0, "lcg": 0`)])
      == refused(1, `b.json: line 12: "tanks[1].levels": ` + advice)
  })
}

test "a booklet that's just short of each of those slips is accepted" with scenarios {
  with_booklet(() => {
    expected = """
      MV Test: 1 condition
      Weights are in tonnes and lengths in metres. Trim is positive by the stern.

      name    displacement  draft  draft_fwd  draft_aft   trim  gm_solid  gm_corrected
      Timber      1943.000  2.943      2.916      2.970  0.054     1.201         0.742
        slack:  DB 1 at 10% (max 800 t·m), Fuel at 20% (max 90 t·m)

      """
    hold = `{"name": "Empty hold", "kind": "cargo", "weight": 0, "vcg": 0, "lcg": 0}`
    bar = `{"name": "Keel bar", "kind": "other", "weight": 5, "vcg": 0.001, "lcg": 40}`
    fillings = `{"tank": "DB 1", "percent": 10}, {"tank": "Fuel", "percent": 20}`
    expect run_edited(booklet_of([timber_with("Timber", fillings)]), [
      (`8, "lcb": 41, "lcf": 40, "mct": 50`, `8, "lcb": 41, "lcf": 40, "mct": 400`),
      (`7, "lcb": 41, "lcf": 40, "mct": 50`, `7, "lcb": 41, "lcf": 40, "mct": 533.333`),
      (`6, "lcb": 41, "lcf": 40, "mct": 50`, `6, "lcb": 41, "lcf": 40, "mct": 600`),
      (`"vcg": 0, "lcg": 20`, `"vcg": 4, "lcg": 0`),
      (`"vcg": 0.5, "lcg": 20`, `"vcg": 4.5, "lcg": 0`),
      (`"vcg": 1, "lcg": 20`, `"vcg": 5, "lcg": 0`),
      ("42}", "42}, {hold}, {bar}"),
    ]) == printed(expected)
  })
}

// The rest compares the command with the models in recipes.tests and the two *_model.tests.

const every_column = "name,deadweight,cargo,ballast,fuel,draft_max,lcg,kg,free_surface_moment,"
  + "free_surface_correction,slack_tanks"

fn cells(line: Str) -> List<Text> {
  line.split_text("  ").filter(cell => not cell.is_blank()).map(cell => Text(cell.trim()))
}

// Saves the booklet, and returns each condition's printed cells by heading, in the booklet's order.
fn listed_cells(recipe: Recipe) -> List<Cells> {
  write_file("booklet.json", recipe.json())
  result = run_command("booklet.json --sort {every_column}")
  expect result.exit_code == 0 and result.stderr == ""
  table_rows = result.stdout.lines()[3..].filter(line => not line.starts_with("  ")).map(cells)
  headings = table_rows[0]
  expect table_rows.size == 1 + recipe.conditions.size and headings.size == 18

  List.filled_by(recipe.conditions.size, at => {
    row = table_rows.first_where(row => row[0] == recipe.name(at)) else panic("a row is missing")
    Map.of_pairs(List.filled_by(headings.size, column => (headings[column], row[column])))
  })
}

test "the figures are the textbook's, to a few millimetres" (recipe: Recipe) with scenarios {
  with_booklet(() => {
    for at, row in listed_cells(recipe) {
      exact = recipe.figures(at)
      for heading, cell in row {
        if heading == "name" { continue }
        expect (cell == "?") == not exact.has(heading)
        wanted = exact.get(heading) else continue
        excess = (cell.to_float() else panic("{cell} isn't a number")) - wanted
        match heading {
          "draft" | "draft_fwd" | "draft_aft" | "draft_max" | "trim" | "lcg" =>
            expect excess.abs() < 0.003
          "gm_solid" | "gm_corrected" => expect -0.003 < excess <= 1e-9  // GM is never rounded up.
          "kg_corrected" => expect -1e-9 <= excess < 0.002
          "free_surface_correction" => expect -1e-9 <= excess < 0.001
          else => expect excess.abs() < 1e-6
        }
      }
    }
  })
}

fn report_lines(arguments: Str) -> List<Text> {
  result = run_command("booklet.json {arguments}")
  expect result.exit_code == 0 and result.stderr == ""
  result.stdout.lines().map(line => {
    if line.starts_with("  ") { Text(line) } else { cells(line).join(" | ") }
  })
}

test "every line of a listing is the model's" (recipe: Recipe, asked_order: Order) with scenarios {
  with_booklet(() => {
    rows = listed_cells(recipe)
    expect report_lines(asked_order.option(rows[0]))
      == report_model.listing(recipe, rows, asked_order)
  })
}

test "every line of a search's report is the model's" (
  recipe: Recipe,
  asked: Search,
  asked_order: Order,
) with scenarios {
  with_booklet(() => {
    rows = listed_cells(recipe)
    typed = asked.outcome(rows[0], rows).typed
    expect report_lines("'{typed}' {asked_order.option(rows[0])}")
      == report_model.findings(recipe, rows, asked, asked_order)
  })
}

// Saves the booklet and the user's plan, which is a copy of the first condition if none was drawn.
// The model starts from what's printed with no --plan, both for the conditions and for the plan,
// which is listed as a condition of another booklet. So --plan can't change a figure unseen.
fn save_with_plan(recipe: Recipe, drawn: ConditionRecipe?) -> (Plan, List<Cells>) {
  var with_plan = recipe
  if drawn is some(condition) { with_plan.conditions[0] = condition }
  write_file("mine.json", with_plan.condition_json(0))
  plan = Plan { booklet: with_plan, row: listed_cells(with_plan)[0] }
  rows = listed_cells(recipe)
  (plan, List.filled_by(rows.size, at => plan.compared(recipe, at, rows[at])))
}

test "every line of a listing with a plan is the model's" (
  recipe: Recipe,
  drawn: ConditionRecipe?,
  asked_order: Order,
) with scenarios {
  with_booklet(() => {
    (plan, rows) = save_with_plan(recipe, drawn)
    expect report_lines("--plan mine.json {asked_order.option(rows[0])}")
      == report_model.listing(recipe, rows, asked_order, plan)
  })
}

test "every line of a search's report with a plan is the model's" (
  recipe: Recipe,
  drawn: ConditionRecipe?,
  asked: Search,
  asked_order: Order,
) with scenarios {
  with_booklet(() => {
    (plan, rows) = save_with_plan(recipe, drawn)
    typed = asked.outcome(rows[0], rows).typed
    expect report_lines("'{typed}' --plan mine.json {asked_order.option(rows[0])}")
      == report_model.findings(recipe, rows, asked, asked_order, plan)
  })
}

fn tonnes(text: Str) -> Tonnes { Tonnes.read(text) else panic("{text} isn't a weight") }

test "a change line adds up to the difference in the printed displacements" (
  recipe: Recipe,
  drawn: ConditionRecipe,
) with scenarios {
  with_booklet(() => {
    _ = save_with_plan(recipe, drawn)
    lines = report_lines("--plan mine.json")
    displacements = lines
      .filter(line => line.contains(" | ") and not line.starts_with("name"))
      .map(line => tonnes(line.split_text(" | ").list()[1]))
    changes = lines.filter(line => line.starts_with("  change:"))
    expect displacements.size == 5 and changes.size == 4

    for at, line in changes {
      words = line.words().map(word => word.trim_prefix("("))
      weights =
        words.filter(word => word[0] is '+' | '-').map(word => tonnes(word.trim_prefix("+")))
      expect weights.sum(weight => weight) == displacements[0] - displacements[1 + at]
    }
  })
}

test "a plan doesn't change what a search of the old fields says of any condition" (
  recipe: Recipe,
  drawn: ConditionRecipe,
  asked: Search,
) with scenarios {
  with_booklet(() => {
    _ = save_with_plan(recipe, drawn)
    rows = listed_cells(recipe)
    arguments = "'{asked.outcome(rows[0], rows).typed}' --sort name"
    with_plan = report_lines("{arguments} --plan mine.json")

    // This takes out the plan's own table, its two lines and its two columns.
    end_of_plan = 3 + (with_plan[3..].find_where(line => line == "") else with_plan.size - 3)
    rest = (with_plan[..2] + with_plan[end_of_plan..])
      .filter(line => not line.starts_with("  plan:") and not line.starts_with("  change:"))
      .map(line => line.split_text(" | ").list().first_items(8).join(" | "))
    expect rest == report_lines(arguments)
  })
}
