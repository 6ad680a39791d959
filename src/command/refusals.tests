// The slips that refuse a booklet or a plan, and the figures that are just short of one.
import server/scenarios
import ../units { Metres }
import ./helpers { coaster, coaster_plan, edited, printed, refused, run }
import ./mv_test { booklet_of, timber_load, timber_with, voyage_12 }

const timber_booklet = booklet_of([timber_load])

// ## Items, and heights

test "ballast or fuel that's given as an item is refused" with scenarios {
  advice = "can't be ballast or fuel, which go in a tank. "
    + "Solid ballast or drummed fuel is of kind other"
  water = `{"name": "DB 1 water", "kind": "ballast", "weight": 100, "vcg": 0.5, "lcg": 40}`
  no_oil = `{"name": "Gas oil", "kind": "fuel", "weight": 0}`
  expected = refused(1, `booklet.json: line 16: "conditions[0].items[1]": ` + advice)
  as_item =
    edited(timber_booklet, [("42}", "42}, {water}"), (`{"tank": "DB 1", "percent": 100},`, "")])
  expect run(as_item, "'gm >= 0.35'") == expected
  expect run(edited(timber_booklet, [("42}", "42}, {no_oil}")])) == expected

  // Without its free surface, the ballast exchange would pass with 0.358. Its GM is -0.001.
  exchange = `"Containers, ballast exchange", "items": [`
  db_2 = `{"name": "DB 2", "kind": "ballast", "weight": 73.8, "vcg": 0.083, "lcg": 38},`
  booklet = edited(coaster, [(exchange, exchange + db_2), (`{"tank": "DB 2", "percent": 15},`, "")])
  expect run(booklet, "'gm >= 0.35'")
    == refused(1, `booklet.json: line 104: "conditions[5].items[0]": ` + advice)
}

test "a vcg below the keel is refused" with scenarios {
  (from, to, place) = each(
    (`"vcg": 5`, `"vcg": -5`, `line 2: "ship.lightship.vcg"`),
    (`"vcg": 1,`, `"vcg": -0.001,`, `line 11: "tanks[0].levels[2].vcg"`),
    (`"vcg": 7`, `"vcg": -7`, `line 16: "conditions[0].items[0].vcg"`),
    (`900, "vcg": 7`, `0, "vcg": -7`, `line 16: "conditions[0].items[0].vcg"`),
  )
  expect run(edited(timber_booklet, [(from, to)]), each("", "'gm >= 0.35'"))
    == refused(1, "booklet.json: {place}: must be 0 to 1000")

  // With its deck containers there, the ballast exchange would pass with 3.764.
  expect run(edited(coaster, [(`"vcg": 11.6`, `"vcg": -11.6`)]), "'gm >= 0.35'")
    == refused(1, `booklet.json: line 97: "conditions[4].items[2].vcg": must be 0 to 1000`)
}

test "a vcg of 0 that stands for an unknown one is refused" with scenarios {
  advice = "can't have a vcg of 0 if it weighs anything. Leave out a vcg that you don't know"

  // The plan would pass with a GM of 2.453. It should have none.
  plan = edited(coaster_plan, [(`"vcg": 11.6`, `"vcg": 0`)])
  expect run(coaster, "'gm >= 0.7'", plan) == refused(1, `plan.json: line 4: "items[2]": ` + advice)

  expect run(timber_booklet, "'gm >= 1.25'", voyage_12.replace("9.5", "0"))
    == refused(1, `plan.json: line 3: "items[1]": ` + advice)

  on_the_keel = each(`900, "vcg": 0`, `0.001, "vcg": -0.0`)
  expect run(edited(timber_booklet, [(`900, "vcg": 7`, on_the_keel)]))
    == refused(1, `booklet.json: line 16: "conditions[0].items[0]": ` + advice)
  expect run(edited(timber_booklet, [(`"vcg": 5`, `"vcg": 0`)]))
    == refused(1, `booklet.json: line 2: "ship.lightship.vcg": must be more than 0`)
}

// ## The ship's centres

const measure_from_aft = "must be measured forward of the aft perpendicular, "
  + "and lie from a quarter to three quarters of the lbp"

// Keeps the first four hydrostatic rows, and takes 48 from every lcg, lcb and lcf.
fn coaster_from_midships() -> Text {
  (first_rows, some(rest)) =
    coaster.cut_text(",\n      \{\"displacement\": 5000") else panic("it has a fifth row")
  kept = "{first_rows}{rest[rest.find(']') else panic("the table ends")..]}"
  parts = kept.split_text(`"lc`).map(part => Text(part))
  var moved = copy parts[0]
  for part in parts[1..] {
    end = part.skip(4, ascii_set("0123456789."))  // The number follows `g": `, `b": ` or `f": `.
    figure = Metres.read(part[4..end]) else panic("it's a number")
    moved.add("\"lc{part[..4]}{figure - 48}{part[end..]}")
  }

  moved
}

test "a booklet that's measured from midships is refused" with scenarios {
  // With the lightship's lcg as it was, the table alone gives it away.
  rows = (`"lcb": 41, "lcf": 40`, `"lcb": 1, "lcf": 1`)
  expect run(edited(timber_booklet, [rows]))
    == refused(1, `booklet.json: "ship.hydrostatics[0].lcb": ` + measure_from_aft)

  others = [(`"lcg": 38`, `"lcg": -2`), (`"lcg": 40`, `"lcg": 0`), (`"lcg": 42`, `"lcg": 2`)]
  expect run(edited(timber_booklet, [rows] + others))
    == refused(1, `booklet.json: line 2: "ship.lightship.lcg": ` + measure_from_aft)

  expect run(edited(timber_booklet, [(`40, "mct": 50}]`, `60.001, "mct": 50}]`)]))
    == refused(1, `booklet.json: "ship.hydrostatics[2].lcf": ` + measure_from_aft)

  // Ballast departure's drafts would be 1.324 and 3.101. They're 2.213 and 3.990.
  expect run(coaster_from_midships())
    == refused(1, `booklet.json: line 5: "ship.lightship.lcg": ` + measure_from_aft)
}

// ## The hydrostatic table

test "a draft that isn't more than the row before's is refused" with scenarios {
  problem = `"ship.hydrostatics": must have a draft in each row that's more than the row before's`
  expect run(edited(timber_booklet, [(`"draft": 4`, `"draft": 3`)]))
    == refused(1, "booklet.json: line 3: " + problem)

  // The ballast exchange would float at 0.868 m, and not at 5.142.
  expect run(edited(coaster, [(`"draft": 5.1`, `"draft": 0.51`)]))
    == refused(1, "booklet.json: line 6: " + problem)
}

const copy_every_row = "must be at most 1 m more than the row before's. It's best to copy every row"

// Returns the example booklet without the hydrostatic rows for these displacements.
fn coaster_without(displacements: [Int]) -> Text {
  kept = coaster.lines().filter(line => {
    not displacements.any(weight => line.contains("\"displacement\": {weight},"))
  })

  kept.join("\n")
}

test "a hydrostatic table with rows left out is refused" with scenarios {
  // The plan would pass with a GM of 0.777. It's 0.673.
  expect run(coaster_without([5800, 6600]), "'gm >= 0.7'", coaster_plan)
    == refused(1, `booklet.json: "ship.hydrostatics[5].draft": ` + copy_every_row)

  expect run(edited(timber_booklet, [(`"draft": 4`, `"draft": 4.001`)]), "'gm >= 0.7'")
    == refused(1, `booklet.json: "ship.hydrostatics[2].draft": ` + copy_every_row)
}

const per_centimetre =
  "must be per centimetre of trim, and at most the displacement × the lbp ÷ (100 × the draft)"

test "an mct that's per metre is refused" with scenarios {
  // Ballast departure would pass with a trim of 0.018. It's 1.777.
  per_metre = coaster.lines().map(line => {
    if line.contains("mct") { line.replace("}", "00}") } else { Text(line) }
  })

  typed = "'trim between aft limits'"
  expect run(per_metre.join("\n"), typed)
    == refused(1, `booklet.json: "ship.hydrostatics[0].mct": ` + per_centimetre)

  // This row's limit is 533⅓.
  row = `"km": 7, "lcb": 41, "lcf": 40, "mct": `
  expect run(edited(timber_booklet, [("{row}50", "{row}533.334")]), typed)
    == refused(1, `booklet.json: "ship.hydrostatics[1].mct": ` + per_centimetre)
}

// ## A tank's table

test "zeros in an empty tank's level are refused, even if nothing fills it" with scenarios {
  advice =
    "can't have both a vcg and an lcg of 0 at 0 percent. " + "Give the centre of the tank's bottom"

  // The plan would pass with a trim of 0.081. It's -0.030.
  db_1 = `{"tank": "DB 1"`
  fore_peak = `{"tank": "Fore peak", "percent": 15}, `
  plan = edited(coaster_plan, [(db_1, fore_peak + db_1)])
  expect run(edited(coaster, [("91.5", "0")]), "'trim between aft limits'", plan)
    == refused(1, `booklet.json: line 22: "tanks[0].levels": ` + advice)

  no_fuel = booklet_of([timber_with("Timber", `{"tank": "DB 1", "percent": 100}`)])
  expect run(edited(no_fuel, [(`"vcg": 0, "lcg": 20`, `"vcg": 0, "lcg": 0`)]))
    == refused(1, `booklet.json: line 12: "tanks[1].levels": ` + advice)
}

// ## A plan

test "a plan is refused for all that a condition is, and its file is named" with scenarios {
  (from, to, problem) = each(
    (`"cargo"`, `"ballast"`, `line 2: "items[0]": can't be ballast or fuel, which go in a tank`),
    (`"vcg": 7`, `"vcg": -7`, `line 2: "items[0].vcg": must be 0 to 1000`),
    (`"vcg"`, `"vgc"`, `"items[0]": line 2: vgc isn't allowed here`),
    ("50}", "99.999}", `line 3: "tanks[1].percent": must have at most 2 digits after the point`),
    ("DB 1", "DB 9", `condition "Timber": there's no tank named "DB 9"`),
    ("DB 1", "Fuel", `condition "Timber" has two fillings for the tank named "Fuel"`),
    ("900", "5000000", `condition "Timber": its displacement is over 5,000,000 t`),
    ("]}", "", "line 3: must be JSON, but ends too soon"),
  )
  result = run(timber_booklet, plan: timber_load.replace(from, to))
  expect result.exit_code == 1 and result.stdout == ""
  expect result.stderr.starts_with("screener: plan.json: {problem}")
}

// ## What's still accepted

test "figures at the very limits are accepted, and an item may overhang the stern" with scenarios {
  timber = `{"name": "Timber", "kind": "cargo", "weight": 900, "vcg": 7, "lcg": 42}`
  iron = `{"name": "Pig iron ballast", "kind": "other", "weight": 900, "vcg": 0.001, "lcg": 46}`
  ramp = `{"name": "Stern ramp", "kind": "other", "weight": 100, "vcg": 10, "lcg": -4}`
  expected = """
    MV Test: 1 condition
    Weights are in tonnes and lengths in metres. Trim is positive by the stern.

    name     displacement  draft  draft_fwd  draft_aft   trim  gm_solid  gm_corrected
    Docking      2000.000  3.000      1.100      4.900  3.800     3.999         3.999
      slack:  none

    """
  booklet = edited(booklet_of([timber_with("Docking", fillings: "")]), [
    (`"lcg": 38`, `"lcg": 20`),
    (`8, "lcb": 41, "lcf": 40`, `8, "lcb": 20, "lcf": 60`),
    (`7, "lcb": 41, "lcf": 40`, `7, "lcb": 40, "lcf": 40`),
    (`6, "lcb": 41, "lcf": 40`, `6, "lcb": 60, "lcf": 20`),
    (timber, "{iron}, {ramp}"),
  ])
  expect run(booklet) == printed(expected)
}

test "a booklet that's just short of each slip in a row, a vcg or a tank is accepted"
    with scenarios {
  expected = """
    MV Test: 1 condition
    Weights are in tonnes and lengths in metres. Trim is positive by the stern.

    name    displacement  draft  draft_fwd  draft_aft   trim  gm_solid  gm_corrected
    Timber      1943.000  2.943      2.916      2.970  0.054     1.201         0.742
      slack:  DB 1 at 10% (max 800 t·m), Fuel at 20% (max 90 t·m)

    """
  hold = `{"name": "Empty hold", "kind": "cargo", "weight": 0, "vcg": 0, "lcg": 0}`
  bar = `{"name": "Keel bar", "kind": "other", "weight": 5, "vcg": 0.001, "lcg": 40}`
  fillings = `{"tank": "DB 1", "percent": 10}, {"tank": "Fuel", "percent": 20}`
  booklet = edited(booklet_of([timber_with("Timber", fillings)]), [
    (`8, "lcb": 41, "lcf": 40, "mct": 50`, `8, "lcb": 41, "lcf": 40, "mct": 400`),
    (`7, "lcb": 41, "lcf": 40, "mct": 50`, `7, "lcb": 41, "lcf": 40, "mct": 533.333`),
    (`6, "lcb": 41, "lcf": 40, "mct": 50`, `6, "lcb": 41, "lcf": 40, "mct": 600`),
    (`"vcg": 0, "lcg": 20`, `"vcg": 4, "lcg": 0`),
    (`"vcg": 0.5, "lcg": 20`, `"vcg": 4.5, "lcg": 0`),
    (`"vcg": 1, "lcg": 20`, `"vcg": 5, "lcg": 0`),
    ("42}", "42}, {hold}, {bar}"),
  ])
  expect run(booklet) == printed(expected)
}
