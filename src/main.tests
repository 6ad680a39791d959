// These tests run the real main on a simulated machine.
import server/scenarios { CommandResult, run_command, start_command, write_file }
import ./recipes { ConditionRecipe, Recipe }
import ./report_model { Order, Plan }
import ./search_model { Cells, Search }
import ./units { Metres, Tonnes }

const coaster: [u8] = embed "../examples/coaster.json"
const example_plan: [u8] = embed "../examples/plan.json"
const listing: [u8] = embed "../test/listing.out"

fn with_booklet(scene: fn()) {
  scenarios.run(main, autostart: false, () => {
    write_file("booklet.json", coaster)
    scene()
  })
}

fn printed(expected: [u8]) -> CommandResult { CommandResult { stdout: expected.utf8_lossy() } }

fn refused(exit_code: u8, message: Str) -> CommandResult {
  CommandResult { exit_code, stderr: "screener: {message}\n" }
}

test "a booklet that's missing or wrong ends with 1" with scenarios {
  with_booklet(() => {
    write_file("empty.json", "\{}")
    expect run_command("x") == refused(1, "x: no such file or folder")
    expect run_command("empty.json") == refused(1, `empty.json: line 1: "ship": is needed`)
  })
}

test "a reader that goes away ends the tool with 141" with scenarios {
  with_booklet(() => {
    process = start_command("booklet.json")
    process.close_output()
    expect process.wait_for_exit(1m) == 141
  })
}

// These give the command a booklet with a slip of the kind that's made in typing one in.

const small_ship = """
  \{"ship": \{"name": "MV Test", "lbp": 80,
    "lightship": \{"weight": 1000, "vcg": 5, "lcg": 38},
    "hydrostatics": [
      \{"displacement": 1000, "draft": 2, "km": 8, "lcb": 41, "lcf": 41, "mct": 50},
      \{"displacement": 2000, "draft": 3, "km": 7, "lcb": 41, "lcf": 41, "mct": 50},
      \{"displacement": 3000, "draft": 4, "km": 6, "lcb": 41, "lcf": 41, "mct": 50}]},
   "tanks": [\{"name": "DB 1", "kind": "ballast", "capacity": 200, "density": 1, "levels": [
      \{"percent": 0, "vcg": 0, "lcg": 40, "inertia": 0},
      \{"percent": 50, "vcg": 0.5, "lcg": 40, "inertia": 800},
      \{"percent": 100, "vcg": 1, "lcg": 40, "inertia": 0}]}],
   "conditions": [\{"name": "Departure",
     "items": [\{"name": "Timber", "kind": "cargo", "weight": 900, "vcg": 8, "lcg": 42}],
     "tanks": [\{"tank": "DB 1", "percent": 50}]}]}
  """

// Runs the command on a booklet, after replacing each text with the one that's paired with it.
fn run_edited(original: [u8], edits: [(Str, Str)], arguments: Str = "") -> CommandResult {
  var edited = original.utf8_lossy()
  for (from, to) in edits {
    expect edited.contains(from)
    edited = edited.replace(from, to)
  }

  write_file("b.json", edited)
  run_command("b.json {arguments}")
}

test "ballast or fuel that's given as an item is refused" with scenarios {
  with_booklet(() => {
    advice = "can't be ballast or fuel, which go in a tank. "
      + "Solid ballast or drummed fuel is of kind other"
    water = `{"name": "DB 1 water", "kind": "ballast", "weight": 100, "vcg": 0.5, "lcg": 40}`
    no_oil = `{"name": "Gas oil", "kind": "fuel", "weight": 0}`
    expected = refused(1, `b.json: line 12: "conditions[0].items[1]": ` + advice)
    expect run_edited(
      small_ship,
      [("42}", "42}, {water}"), (`{"tank": "DB 1", "percent": 50}`, "")],
      "'gm >= 0.35'",
    ) == expected
    expect run_edited(small_ship, [("42}", "42}, {no_oil}")]) == expected

    // Without its free surface, the ballast exchange would pass with 0.358. Its GM is -0.001.
    exchange = `"Containers, ballast exchange", "items": [`
    db_2 = `{"name": "DB 2", "kind": "ballast", "weight": 73.8, "vcg": 0.083, "lcg": 38},`
    expect run_edited(
      coaster,
      [(exchange, exchange + db_2), (`{"tank": "DB 2", "percent": 15},`, "")],
      "'gm >= 0.35'",
    ) == refused(1, `b.json: line 104: "conditions[5].items[0]": ` + advice)
  })
}

test "a vcg below the keel is refused" with scenarios {
  with_booklet(() => {
    (from, to, place) = each(
      (`"vcg": 5`, `"vcg": -5`, `line 2: "ship.lightship.vcg"`),
      (`"vcg": 1,`, `"vcg": -0.001,`, `line 10: "tanks[0].levels[2].vcg"`),
      (`"vcg": 8`, `"vcg": -8`, `line 12: "conditions[0].items[0].vcg"`),
      (`900, "vcg": 8`, `0, "vcg": -8`, `line 12: "conditions[0].items[0].vcg"`),
    )
    expect run_edited(small_ship, [(from, to)], each("", "'gm >= 0.35'"))
      == refused(1, "b.json: {place}: must be 0 to 1000")

    // With its deck containers there, the ballast exchange would pass with 3.764.
    expect run_edited(coaster, [(`"vcg": 11.6`, `"vcg": -11.6`)], "'gm >= 0.35'")
      == refused(1, `b.json: line 97: "conditions[4].items[2].vcg": must be 0 to 1000`)
  })
}

const measure_from_aft = "must be measured forward of the aft perpendicular, "
  + "and lie from a quarter to three quarters of the lbp"

// Keeps the first four hydrostatic rows, and takes 48 from every lcg, lcb and lcf.
fn coaster_from_midships() -> Text {
  whole = coaster.utf8_lossy()
  (first_rows, some(rest)) =
    whole.cut_text(",\n      \{\"displacement\": 5000") else panic("it has a fifth row")
  kept = "{first_rows}{rest[rest.find(']') else panic("the table ends")..]}"
  parts = kept.split_text(`"lc`).map(part => Text(part))
  var moved = copy parts[0]
  for part in parts[1..] {
    end = part.skip(4, ascii_set("0123456789."))  // The number follows `g": `, `b": ` or `f": `.
    figure = Metres.read(part[4..end]) else panic("it's a number")
    moved.add("\"lc{part[..4]}{figure - 48}{part[end..]}")
  }

  moved
}

test "a booklet that's measured from midships is refused" with scenarios {
  with_booklet(() => {
    // With the lightship's lcg as it was, the table alone gives it away.
    rows = (`"lcb": 41, "lcf": 41`, `"lcb": 1, "lcf": 1`)
    expect run_edited(small_ship, [rows])
      == refused(1, `b.json: "ship.hydrostatics[0].lcb": ` + measure_from_aft)

    others = [(`"lcg": 38`, `"lcg": -2`), (`"lcg": 40`, `"lcg": 0`), (`"lcg": 42`, `"lcg": 2`)]
    expect run_edited(small_ship, [rows] + others)
      == refused(1, `b.json: line 2: "ship.lightship.lcg": ` + measure_from_aft)

    expect run_edited(small_ship, [(`41, "mct": 50}]`, `60.001, "mct": 50}]`)])
      == refused(1, `b.json: "ship.hydrostatics[2].lcf": ` + measure_from_aft)

    // Ballast departure's drafts would be 1.324 and 3.101. They're 2.213 and 3.990.
    expect run_edited(coaster_from_midships(), [])
      == refused(1, `b.json: line 5: "ship.lightship.lcg": ` + measure_from_aft)
  })
}

test "figures at the very limits are accepted, and an item may overhang the stern" with scenarios {
  with_booklet(() => {
    timber = `{"name": "Timber", "kind": "cargo", "weight": 900, "vcg": 8, "lcg": 42}`
    iron = `{"name": "Pig iron ballast", "kind": "other", "weight": 900, "vcg": 0.001, "lcg": 46}`
    ramp = `{"name": "Stern ramp", "kind": "other", "weight": 100, "vcg": 10, "lcg": -4}`
    expected = """
      MV Test: 1 condition
      Weights are in tonnes and lengths in metres. Trim is positive by the stern.

      name     displacement  draft  draft_fwd  draft_aft   trim  gm_solid  gm_corrected
      Docking      2000.000  3.000      1.100      4.900  3.800     3.999         3.999
        slack:  none

      """
    expect run_edited(small_ship, [
      (`"lcg": 38`, `"lcg": 20`),
      (`8, "lcb": 41, "lcf": 41`, `8, "lcb": 20, "lcf": 60`),
      (`7, "lcb": 41, "lcf": 41`, `7, "lcb": 40, "lcf": 40`),
      (`6, "lcb": 41, "lcf": 41`, `6, "lcb": 60, "lcf": 20`),
      ("Departure", "Docking"),
      (timber, "{iron}, {ramp}"),
      (`{"tank": "DB 1", "percent": 50}`, ""),
    ]) == printed(expected)
  })
}

test "a draft that isn't more than the row before's is refused" with scenarios {
  with_booklet(() => {
    problem = `"ship.hydrostatics": must have a draft in each row that's more than the row before's`
    expect run_edited(small_ship, [(`"draft": 4`, `"draft": 3`)])
      == refused(1, "b.json: line 3: " + problem)

    // The ballast exchange would float at 0.868 m, and not at 5.142.
    expect run_edited(coaster, [(`"draft": 5.1`, `"draft": 0.51`)])
      == refused(1, "b.json: line 6: " + problem)
  })
}

// These give the command a plan of the user's own.

const test_ship = """
  "ship": \{"name": "MV Test", "lbp": 80,
    "lightship": \{"weight": 1000, "vcg": 5, "lcg": 38},
    "hydrostatics": [
      \{"displacement": 1000, "draft": 2, "km": 8, "lcb": 41, "lcf": 40, "mct": 50},
      \{"displacement": 2000, "draft": 3, "km": 7, "lcb": 41, "lcf": 40, "mct": 50},
      \{"displacement": 3000, "draft": 4, "km": 6, "lcb": 41, "lcf": 40, "mct": 50}]},
  "tanks": [
    \{"name": "DB 1", "kind": "ballast", "capacity": 200, "density": 1, "levels": [
      \{"percent": 0, "vcg": 0, "lcg": 40, "inertia": 0},
      \{"percent": 50, "vcg": 0.5, "lcg": 40, "inertia": 800},
      \{"percent": 100, "vcg": 1, "lcg": 40, "inertia": 0}]},
    \{"name": "Fuel", "kind": "fuel", "capacity": 100, "density": 0.9, "levels": [
      \{"percent": 0, "vcg": 0, "lcg": 20, "inertia": 0},
      \{"percent": 50, "vcg": 0.5, "lcg": 20, "inertia": 100},
      \{"percent": 100, "vcg": 1, "lcg": 20, "inertia": 0}]}]
  """

const machinery_load = """
  \{"name": "Machinery", "items": [\{"name": "Press", "kind": "cargo", "weight": 800, "lcg": 42}],
   "tanks": [\{"tank": "DB 1", "percent": 100}]}
  """

const ballast_load = """
  \{"name": "Ballast", "items": [],
   "tanks": [\{"tank": "DB 1", "percent": 100}, \{"tank": "Fuel", "percent": 100}]}
  """

const coils_load = """
  \{"name": "Coils",
   "items": [\{"name": "Coils", "kind": "cargo", "weight": 850, "vcg": 1.5, "lcg": 42}],
   "tanks": [\{"tank": "DB 1", "percent": 50}, \{"tank": "Fuel", "percent": 100}]}
  """

const timber_load = """
  \{"name": "Timber",
   "items": [\{"name": "Timber", "kind": "cargo", "weight": 900, "vcg": 7, "lcg": 42}],
   "tanks": [\{"tank": "DB 1", "percent": 100}, \{"tank": "Fuel", "percent": 50}]}
  """

const voyage_12 = """
  \{"name": "Voyage 12", "items": [
    \{"name": "Logs", "kind": "cargo", "weight": 600, "vcg": 6, "lcg": 43},
    \{"name": "Deck logs", "kind": "cargo", "weight": 250, "vcg": 9.5, "lcg": 40},
    \{"name": "Stores", "kind": "other", "weight": 10.5, "vcg": 8, "lcg": 10}],
   "tanks": [\{"tank": "Fuel", "percent": 100}, \{"tank": "DB 1", "percent": 50}]}
  """

fn booklet_of(conditions: [Text]) -> Text {
  limits = `"limits": [{"field": "trim", "name": "aft", "min": 0, "max": 1.5}]`
  "\{{test_ship}, {limits}, \"conditions\": [{conditions.join(", ")}]}"
}

fn run_on(conditions: [Text], arguments: Str = "") -> CommandResult {
  write_file("b.json", booklet_of(conditions))
  run_command("b.json {arguments}")
}

fn run_with_plan(conditions: [Text], mine: Str, arguments: Str = "") -> CommandResult {
  write_file("mine.json", mine)
  run_on(conditions, "{arguments} --plan mine.json")
}

test "the plan has just the usual columns, and isn't counted" with scenarios {
  with_booklet(() => {
    expected = """
      MV Test: 0 conditions
      Weights are in tonnes and lengths in metres. Trim is positive by the stern.

      PLAN
      name       displacement  draft  draft_fwd  draft_aft   trim  gm_solid  gm_corrected
      Voyage 12      2050.500  3.050      2.613      3.486  0.873     1.487         1.096
        slack:  DB 1 at 50% (max 800 t·m)

      """
    expect run_with_plan([], voyage_12, each("", "--sort cargo")) == printed(expected)
  })
}

test "a search tests the plan too, and a plan that fails it ends with 0" with scenarios {
  with_booklet(() => {
    no_vcg = voyage_12.replace(`"vcg": 6, `, "")
    (mine, typed, note) = each(
      (voyage_12, "gm > 1 or trim > 1", "passed: gm_corrected 1.096 > 1"),
      (voyage_12, "true", "passed: the search is true of any figures"),
      (voyage_12, "gm >= 1.25 and trim > 0", "failed: gm_corrected 1.096 < 1.25"),
      (voyage_12, "gm > 2 or trim > 1", "failed: gm_corrected 1.096 <= 2, trim 0.873 <= 1"),
      (voyage_12, "gm > 1 and false", "failed: the search is false of any figures"),
      (no_vcg[..], "gm > 1 or trim > 0", "lacks:  gm_corrected"),
    )
    result = run_with_plan([timber_load], mine, "'{typed}'")
    expect result.exit_code == 0 and result.stdout.lines()[6] == "  {note}"
  })
}

test "each condition says how the plan differs from it" with scenarios {
  with_booklet(() => {
    no_lcg = timber_load.replace(`, "lcg": 42`, "")
    (mine, lines) = each(
      (
        voyage_12,
        [
          "  plan:   draft_fwd -0.207, draft_aft +0.017, gm_corrected -0.345",
          "  change: cargo items -50 t, other items +10.5 t, DB 1 100% to 50% (-100 t), Fuel 50% to 100% (+45 t)",
        ],
      ),
      (no_lcg[..], ["  plan:   draft_fwd ?, draft_aft ?, gm_corrected +0.000", "  change: none"]),
    )
    expect run_with_plan([timber_load], mine).stdout.lines().last_items(2) == lines
  })
}

test "with a plan, the nearest condition comes first" with scenarios {
  with_booklet(() => {
    expected = """
      MV Test: 4 conditions
      Weights are in tonnes and lengths in metres. Trim is positive by the stern.

      PLAN
      name       displacement  draft  draft_fwd  draft_aft   trim  gm_solid  gm_corrected
      Voyage 12      2050.500  3.050      2.613      3.486  0.873     1.487         1.096
        slack:  DB 1 at 50% (max 800 t·m)

      CONDITIONS
      name       displacement  draft  draft_fwd  draft_aft   trim  gm_solid  gm_corrected  distance  tonnes_apart
      Timber         2145.000  3.145      2.820      3.469  0.649     1.483         1.441     0.569       205.500
        slack:  Fuel at 50% (max 90 t·m)
        plan:   draft_fwd -0.207, draft_aft +0.017, gm_corrected -0.345
        change: cargo items -50 t, other items +10.5 t, DB 1 100% to 50% (-100 t), Fuel 50% to 100% (+45 t)
      Coils          2040.000  3.040      2.626      3.454  0.828     3.815         3.422     2.371        10.500
        slack:  DB 1 at 50% (max 800 t·m)
        plan:   draft_fwd -0.013, draft_aft +0.032, gm_corrected -2.326
        change: other items +10.5 t
      Ballast        1290.000  2.290      1.781      2.799  1.018     3.609         3.609     4.032       960.500
        slack:  none
        plan:   draft_fwd +0.832, draft_aft +0.687, gm_corrected -2.513
        change: cargo items +850 t, other items +10.5 t, DB 1 100% to 50% (-100 t)
      Machinery      2000.000  3.000      2.760      3.240  0.480         ?             ?         ?       250.500
        gap:    "Press" has no vcg
        slack:  none
        plan:   draft_fwd -0.147, draft_aft +0.246, gm_corrected ?
        change: cargo items +50 t, other items +10.5 t, DB 1 100% to 50% (-100 t), Fuel 0% to 100% (+90 t)

      """
    expect run_with_plan([machinery_load, ballast_load, coils_load, timber_load], voyage_12)
      == printed(expected)
  })
}

test "distance can be searched, and a condition that lacks it is undecided" with scenarios {
  with_booklet(() => {
    expected = """
      MV Test: 2 matches and 1 undecided, of 4 conditions
      Weights are in tonnes and lengths in metres. Trim is positive by the stern.

      PLAN
      name       displacement  draft  draft_fwd  draft_aft   trim  gm_solid  gm_corrected
      Voyage 12      2050.500  3.050      2.613      3.486  0.873     1.487         1.096
        failed: gm_corrected 1.096 < 1.25
        slack:  DB 1 at 50% (max 800 t·m)

      MATCHES
      name    displacement  draft  draft_fwd  draft_aft   trim  gm_solid  gm_corrected  distance  tonnes_apart
      Timber      2145.000  3.145      2.820      3.469  0.649     1.483         1.441     0.569       205.500
        passed: gm_corrected 1.441 >= 1.25, distance 0.569 < 3
        slack:  Fuel at 50% (max 90 t·m)
        plan:   draft_fwd -0.207, draft_aft +0.017, gm_corrected -0.345
        change: cargo items -50 t, other items +10.5 t, DB 1 100% to 50% (-100 t), Fuel 50% to 100% (+45 t)
      Coils       2040.000  3.040      2.626      3.454  0.828     3.815         3.422     2.371        10.500
        passed: gm_corrected 3.422 >= 1.25, distance 2.371 < 3
        slack:  DB 1 at 50% (max 800 t·m)
        plan:   draft_fwd -0.013, draft_aft +0.032, gm_corrected -2.326
        change: other items +10.5 t

      UNDECIDED
      name       displacement  draft  draft_fwd  draft_aft   trim  gm_solid  gm_corrected  distance  tonnes_apart
      Machinery      2000.000  3.000      2.760      3.240  0.480         ?             ?         ?       250.500
        lacks:  gm_corrected, distance
        gap:    "Press" has no vcg
        slack:  none
        plan:   draft_fwd -0.147, draft_aft +0.246, gm_corrected ?
        change: cargo items +50 t, other items +10.5 t, DB 1 100% to 50% (-100 t), Fuel 0% to 100% (+90 t)

      """
    expect run_with_plan(
      [machinery_load, ballast_load, coils_load, timber_load],
      voyage_12,
      "'gm_corrected >= 1.25 and distance < 3'",
    ) == printed(expected)
  })
}

test "--sort replaces the order, and the plan may share a condition's name" with scenarios {
  with_booklet(() => {
    expected = """
      MV Test: 2 matches and 0 undecided, of 3 conditions
      Weights are in tonnes and lengths in metres. Trim is positive by the stern.

      PLAN
      name    displacement  draft  draft_fwd  draft_aft   trim  gm_solid  gm_corrected
      Timber      2145.000  3.145      2.820      3.469  0.649     1.483         1.441
        passed: tonnes_apart 0.000 <= 195
        slack:  Fuel at 50% (max 90 t·m)

      MATCHES
      name    displacement  draft  draft_fwd  draft_aft   trim  gm_solid  gm_corrected  distance  tonnes_apart    cargo
      Timber      2145.000  3.145      2.820      3.469  0.649     1.483         1.441     0.000         0.000  900.000
        passed: tonnes_apart 0.000 <= 195
        slack:  Fuel at 50% (max 90 t·m)
        plan:   draft_fwd +0.000, draft_aft +0.000, gm_corrected +0.000
        change: none
      Coils       2040.000  3.040      2.626      3.454  0.828     3.815         3.422     2.190       195.000  850.000
        passed: tonnes_apart 195.000 <= 195
        slack:  DB 1 at 50% (max 800 t·m)
        plan:   draft_fwd +0.194, draft_aft +0.015, gm_corrected -1.981
        change: cargo items +50 t, DB 1 50% to 100% (+100 t), Fuel 100% to 50% (-45 t)

      """
    expect run_with_plan(
      [ballast_load, coils_load, timber_load],
      timber_load,
      "'tonnes_apart <= 195' --sort -cargo",
    ) == printed(expected)
  })
}

test "if the plan lacks its GM, the order is by tonnes_apart" with scenarios {
  with_booklet(() => {
    mine = """
      \{"name": "Unsurveyed",
       "items": [\{"name": "Crates", "kind": "cargo", "weight": 900, "lcg": 42}],
       "tanks": [\{"tank": "DB 1", "percent": 100}, \{"tank": "Fuel", "percent": 50}]}
      """
    expected = """
      MV Test: 2 matches and 0 undecided, of 2 conditions
      Weights are in tonnes and lengths in metres. Trim is positive by the stern.

      PLAN
      name        displacement  draft  draft_fwd  draft_aft   trim  gm_solid  gm_corrected
      Unsurveyed      2145.000  3.145      2.820      3.469  0.649         ?             ?
        lacks:  gm_corrected
        gap:    "Crates" has no vcg
        slack:  Fuel at 50% (max 90 t·m)

      MATCHES
      name    displacement  draft  draft_fwd  draft_aft   trim  gm_solid  gm_corrected  distance  tonnes_apart
      Timber      2145.000  3.145      2.820      3.469  0.649     1.483         1.441         ?         0.000
        passed: gm_corrected 1.441 > 1
        slack:  Fuel at 50% (max 90 t·m)
        plan:   draft_fwd +0.000, draft_aft +0.000, gm_corrected ?
        change: none
      Coils       2040.000  3.040      2.626      3.454  0.828     3.815         3.422         ?       195.000
        passed: gm_corrected 3.422 > 1
        slack:  DB 1 at 50% (max 800 t·m)
        plan:   draft_fwd +0.194, draft_aft +0.015, gm_corrected ?
        change: cargo items +50 t, DB 1 50% to 100% (+100 t), Fuel 100% to 50% (-45 t)

      """
    expect run_with_plan([coils_load, timber_load], mine, "'gm_corrected > 1'") == printed(expected)
  })
}

test "a density of the plan's own counts, and how its items are split doesn't" with scenarios {
  with_booklet(() => {
    mine = """
      \{"name": "Sea water", "items": [
        \{"name": "Timber, hold", "kind": "cargo", "weight": 500, "vcg": 5, "lcg": 42},
        \{"name": "Timber, deck", "kind": "cargo", "weight": 400, "vcg": 9.5, "lcg": 42}],
       "tanks": [
        \{"tank": "DB 1", "percent": 100, "density": 1.025},
        \{"tank": "Fuel", "percent": 45, "density": 1}]}
      """
    expected = """
      MV Test: 1 condition
      Weights are in tonnes and lengths in metres. Trim is positive by the stern.

      PLAN
      name       displacement  draft  draft_fwd  draft_aft   trim  gm_solid  gm_corrected
      Sea water      2150.000  3.150      2.825      3.475  0.650     1.489         1.442
        slack:  Fuel at 45% (max 100 t·m)

      CONDITIONS
      name    displacement  draft  draft_fwd  draft_aft   trim  gm_solid  gm_corrected  distance  tonnes_apart
      Timber      2145.000  3.145      2.820      3.469  0.649     1.483         1.441     0.012         5.000
        slack:  Fuel at 50% (max 90 t·m)
        plan:   draft_fwd +0.005, draft_aft +0.006, gm_corrected +0.001
        change: DB 1 100% to 100% (+5 t), Fuel 50% to 45% (+0 t)

      """
    expect run_with_plan([timber_load], mine) == printed(expected)
  })
}

test "distance and tonnes_apart need a plan" with scenarios {
  with_booklet(() => {
    field = each("distance", "tonnes_apart")
    arguments = each("'{field} < 1'", "'true or 1 > {field.upper_ascii()}'", "--sort gm,-{field}")
    expect run_command("booklet.json {arguments}")
      == refused(2, "{field} compares each condition with a plan: give one with --plan")
  })
}

test "limits may name those fields, and the booklet still opens without a plan" with scenarios {
  with_booklet(() => {
    field = each("distance", "tonnes_apart")
    near = `{"field": "FIELD", "name": "near", "min": 0, "max": 0.5},`.replace("FIELD", field)
    edits = [(`"limits": [`, (`"limits": [` + near)[..])]
    typed = "'{field} between near limits'"
    expect run_edited(coaster, edits) == printed(listing)
    expect run_edited(coaster, edits, typed)
      == refused(2, "{field} compares each condition with a plan: give one with --plan")

    write_file("mine.json", `{"name": "Mine", "items": [], "tanks": []}`)
    expect run_edited(coaster, edits, "{typed} --plan mine.json").stdout.lines()[6]
      == "  passed: {field} 0.000 >= 0, {field} 0.000 <= 0.5"
  })
}

test "a plan is refused for all that a condition is, and its file is named" with scenarios {
  with_booklet(() => {
    (from, to, problem) = each(
      (`"cargo"`, `"ballast"`, `line 2: "items[0]": can't be ballast or fuel, which go in a tank`),
      (`"vcg": 7`, `"vcg": -7`, `line 2: "items[0].vcg": must be 0 to 1000`),
      (`"vcg"`, `"vgc"`, `"items[0]": line 2: vgc isn't allowed here`),
      ("50}", "99.999}", `line 3: "tanks[1].percent": must have at most 2 digits after the point`),
      ("DB 1", "DB 9", `condition "Timber": there's no tank named "DB 9"`),
      ("DB 1", "Fuel", `condition "Timber" has two fillings for the tank named "Fuel"`),
      ("900", "5000000", `condition "Timber": its displacement is over 5,000,000 t`),
      ("]}", "", "line 3: must be JSON, but ends too soon"),
    )
    result = run_with_plan([timber_load], timber_load.replace(from, to))
    expect result.exit_code == 1 and result.stdout == ""
    expect result.stderr.starts_with("screener: mine.json: {problem}")
  })
}

test "a plan that's missing or has no tanks ends with 1, and a second one with 2" with scenarios {
  with_booklet(() => {
    expect run_command("booklet.json --plan x") == refused(1, "x: no such file or folder")
    expect run_with_plan([], `{"name": "Dry", "items": []}`)
      == refused(1, `mine.json: line 1: "tanks": is needed`)
    expect run_with_plan([], voyage_12, "--plan mine.json")
      == refused(2, "--plan was given twice (see --help)")
  })
}

// These give a tank's contents in tonnes.

fn timber_with(name: Str, fillings: Str) -> Text {
  timber = `{"name": "Timber", "kind": "cargo", "weight": 900, "vcg": 7, "lcg": 42}`
  "\{\"name\": \"{name}\", \"items\": [{timber}], \"tanks\": [{fillings}]}"
}

test "a weight gives the figures that its percent does" with scenarios {
  with_booklet(() => {
    expected = """
      MV Test: 3 conditions
      Weights are in tonnes and lengths in metres. Trim is positive by the stern.

      name        displacement  draft  draft_fwd  draft_aft   trim  gm_solid  gm_corrected
      By percent      2145.000  3.145      2.820      3.469  0.649     1.483         1.441
        slack:  Fuel at 50% (max 90 t·m)
      By weight       2145.000  3.145      2.820      3.469  0.649     1.483         1.441
        slack:  Fuel at 50% (max 90 t·m)
      Dry             1900.000  2.900      2.690      3.110  0.420     1.152         1.152
        slack:  none

      """
    conditions = [
      timber_with(
        "By percent",
        `{"tank": "DB 1", "percent": 100}, {"tank": "Fuel", "percent": 50}`,
      ),
      timber_with("By weight", `{"tank": "DB 1", "weight": 200}, {"tank": "Fuel", "weight": 45}`),
      timber_with("Dry", `{"tank": "DB 1", "weight": 0}, {"tank": "Fuel", "weight": 0}`),
    ]
    expect run_on(conditions) == printed(expected)
  })
}

test "a weight counts exactly, and is shown as the nearest percent" with scenarios {
  with_booklet(() => {
    expected = """
      MV Test: 4 conditions
      Weights are in tonnes and lengths in metres. Trim is positive by the stern.

      name        displacement  draft  draft_fwd  draft_aft   trim  gm_solid  gm_corrected    fuel  ballast
      Two thirds      1960.000  2.960      2.624      3.296  0.672     1.254         1.208  60.000    0.000
        slack:  Fuel at 66.67% (max 90 t·m)
      A third         1930.000  2.930      2.657      3.203  0.546     1.209         1.162  30.000    0.000
        slack:  Fuel at 33.33% (max 90 t·m)
      Half down       1924.690  2.925      2.712      3.137  0.425     1.202         0.786   0.000   24.690
        slack:  DB 1 at 12.34% (max 800 t·m)
      Half up         1924.710  2.925      2.712      3.137  0.425     1.202         0.786   0.000   24.710
        slack:  DB 1 at 12.36% (max 800 t·m)

      """
    conditions = [
      timber_with("A third", `{"tank": "Fuel", "weight": 30}`),
      timber_with("Two thirds", `{"tank": "Fuel", "weight": 60}`),
      timber_with("Half down", `{"tank": "DB 1", "weight": 24.69}`),
      timber_with("Half up", `{"tank": "DB 1", "weight": 24.71}`),
    ]
    expect run_on(conditions, "--sort -fuel,ballast") == printed(expected)
  })
}

test "a weight's percent goes by the filling's own density" with scenarios {
  with_booklet(() => {
    expected = """
      MV Test: 3 matches and 0 undecided, of 3 conditions
      Weights are in tonnes and lengths in metres. Trim is positive by the stern.

      MATCHES
      name             displacement  draft  draft_fwd  draft_aft   trim  gm_solid  gm_corrected
      Sea water, full      2105.000  3.105      2.874      3.335  0.461     1.429         1.429
        passed: ballast 205.000 >= 200, gm_corrected 1.429 > 0.9
        slack:  none
      Sea water            2100.000  3.100      2.870      3.330  0.460     1.426         1.035
        passed: ballast 200.000 >= 200, gm_corrected 1.035 > 0.9
        slack:  DB 1 at 97.56% (max 820 t·m)
      Fresh water          2100.000  3.100      2.870      3.330  0.460     1.423         1.423
        passed: ballast 200.000 >= 200, gm_corrected 1.423 > 0.9
        slack:  none

      """
    conditions = [
      timber_with("Sea water, full", `{"tank": "DB 1", "weight": 205, "density": 1.025}`),
      timber_with("Sea water", `{"tank": "DB 1", "weight": 200, "density": 1.025}`),
      timber_with("Fresh water", `{"tank": "DB 1", "weight": 200}`),
    ]
    expect run_on(conditions, "'ballast >= 200 and gm > 0.9'") == printed(expected)
  })
}

test "a plan by weight differs from the percent that it rounds to" with scenarios {
  with_booklet(() => {
    expected = """
      MV Test: 2 conditions
      Weights are in tonnes and lengths in metres. Trim is positive by the stern.

      PLAN
      name       displacement  draft  draft_fwd  draft_aft   trim  gm_solid  gm_corrected
      Voyage 12      2130.000  3.130      2.837      3.423  0.586     1.466         1.423
        slack:  Fuel at 33.33% (max 90 t·m)

      CONDITIONS
      name       displacement  draft  draft_fwd  draft_aft   trim  gm_solid  gm_corrected  distance  tonnes_apart
      Arrival        2129.997  3.130      2.837      3.423  0.586     1.466         1.423     0.000         0.003
        slack:  Fuel at 33.33% (max 90 t·m)
        plan:   draft_fwd +0.000, draft_aft +0.000, gm_corrected +0.000
        change: Fuel 33.33% to 33.33% (+0.003 t)
      Departure      2190.000  3.190      2.771      3.609  0.838     1.517         1.517     0.346        60.000
        slack:  none
        plan:   draft_fwd +0.066, draft_aft -0.186, gm_corrected -0.094
        change: Fuel 100% to 33.33% (-60 t)

      """
    conditions = [
      timber_with(
        "Departure",
        `{"tank": "DB 1", "percent": 100}, {"tank": "Fuel", "percent": 100}`,
      ),
      timber_with("Arrival", `{"tank": "DB 1", "weight": 200}, {"tank": "Fuel", "percent": 33.33}`),
    ]
    mine =
      timber_with("Voyage 12", `{"tank": "DB 1", "percent": 100}, {"tank": "Fuel", "weight": 30}`)
    expect run_with_plan(conditions, mine) == printed(expected)
  })
}

test "a tank that's a kilogram from full or from empty can't pass on its solid GM" with scenarios {
  with_booklet(() => {
    (weight, percent) = each(("199.999", "99.99"), ("0.001", "0.01"))
    nearly = timber_with("Nearly", `{"tank": "DB 1", "weight": W}`.replace("W", weight))
    lines = run_with_plan([nearly], nearly, "'gm > 1.1'").stdout.lines().map(line => Text(line))
    expect lines[0] == "MV Test: 0 matches and 0 undecided, of 1 condition"
    expect lines[6].starts_with("  failed: gm_corrected")
    expect lines[7] == "  slack:  DB 1 at {percent}% (max 800 t·m)"
  })
}

test "a kilogram from full or from empty, a tank costs its whole free surface" with scenarios {
  with_booklet(() => {
    expected = """
      MV Test: 3 conditions
      Weights are in tonnes and lengths in metres. Trim is positive by the stern.

      name         displacement  draft  draft_fwd  draft_aft   trim  gm_solid  gm_corrected
      Pressed          2100.000  3.100      2.870      3.330  0.460     1.423         1.423
        slack:  none
      Nearly full      2099.999  3.100      2.870      3.330  0.460     1.423         1.042
        slack:  DB 1 at 99.99% (max 800 t·m)
      Nearly dry       1900.001  2.900      2.690      3.110  0.420     1.151         0.729
        slack:  DB 1 at 0.01% (max 800 t·m)

      """
    conditions = [
      timber_with("Pressed", `{"tank": "DB 1", "weight": 200}`),
      timber_with("Nearly full", `{"tank": "DB 1", "weight": 199.999}`),
      timber_with("Nearly dry", `{"tank": "DB 1", "weight": 0.001}`),
    ]
    expect run_on(conditions) == printed(expected)
  })
}

test "a filling with both, neither or too much is refused, in the booklet or the plan"
    with scenarios {
  with_booklet(() => {
    (filling, problem) = each(
      (
        `{"tank": "Fuel", "weight": 85.251, "density": 0.8525}`,
        `"Fuel" can't hold 85.251 t, since its full weight is 85.250 t`,
      ),
      (
        `{"tank": "DB 1", "percent": 50, "weight": 100}`,
        `"DB 1" needs a percent or a weight, but not both`,
      ),
      (`{"tank": "DB 1"}`, `"DB 1" needs a percent or a weight`),
    )
    departure = timber_with("Departure", `{"tank": "Fuel", "percent": 100}`)
    expect run_on([departure, timber_with("Arrival", filling)])
      == refused(1, `b.json: condition "Arrival": the tank ` + problem)
    expect run_with_plan([departure], timber_with("Voyage 12", filling))
      == refused(1, `mine.json: condition "Voyage 12": the tank ` + problem)
  })
}

test "a negative weight in a plan's tank is refused" with scenarios {
  with_booklet(() => {
    expect run_with_plan([timber_load], timber_with("Voyage 12", `{"tank": "Fuel", "weight": -1}`))
      == refused(1, `mine.json: line 1: "tanks[0].weight": must be 0 to 5000000`)
  })
}

// These give the command a slip in copying that would otherwise pass a search.

const copy_every_row = "must be at most 1 m more than the row before's. It's best to copy every row"

// Returns the example booklet without the hydrostatic rows for these displacements.
fn coaster_without(displacements: [Int]) -> Text {
  whole = coaster.utf8_lossy()
  kept = whole.lines().filter(line => {
    not displacements.any(weight => line.contains("\"displacement\": {weight},"))
  })

  kept.join("\n")
}

test "a hydrostatic table with rows left out is refused" with scenarios {
  with_booklet(() => {
    // The plan would pass with a GM of 0.777. It's 0.673.
    write_file("mine.json", example_plan)
    expect run_edited(coaster_without([5800, 6600]), [], "'gm >= 0.7' --plan mine.json")
      == refused(1, `b.json: "ship.hydrostatics[5].draft": ` + copy_every_row)

    expect run_edited(booklet_of([timber_load]), [(`"draft": 4`, `"draft": 4.001`)], "'gm >= 0.7'")
      == refused(1, `b.json: "ship.hydrostatics[2].draft": ` + copy_every_row)
  })
}

test "a vcg of 0 that stands for an unknown one is refused" with scenarios {
  with_booklet(() => {
    advice = "can't have a vcg of 0 if it weighs anything. Leave out a vcg that you don't know"

    // The plan would pass with a GM of 2.453. It should have none.
    write_file("mine.json", example_plan.utf8_lossy().replace(`"vcg": 11.6`, `"vcg": 0`))
    expect run_command("booklet.json 'gm >= 0.7' --plan mine.json")
      == refused(1, `mine.json: line 4: "items[2]": ` + advice)

    expect run_with_plan([timber_load], voyage_12.replace("9.5", "0"), "'gm >= 1.25'")
      == refused(1, `mine.json: line 3: "items[1]": ` + advice)
    expect run_edited(small_ship, [(`900, "vcg": 8`, each(`900, "vcg": 0`, `0.001, "vcg": -0.0`))])
      == refused(1, `b.json: line 12: "conditions[0].items[0]": ` + advice)
    expect run_edited(booklet_of([timber_load]), [(`"vcg": 5`, `"vcg": 0`)])
      == refused(1, `b.json: line 2: "ship.lightship.vcg": must be more than 0`)
  })
}

const per_centimetre =
  "must be per centimetre of trim, and at most " + "the displacement × the lbp ÷ (100 × the draft)"

test "an mct that's per metre is refused" with scenarios {
  with_booklet(() => {
    // Ballast departure would pass with a trim of 0.018. It's 1.777.
    per_metre = coaster.utf8_lossy().lines().map(line => {
      if line.contains("mct") { line.replace("}", "00}") } else { Text(line) }
    })

    typed = "'trim between aft limits'"
    expect run_edited(per_metre.join("\n"), [], typed)
      == refused(1, `b.json: "ship.hydrostatics[0].mct": ` + per_centimetre)

    // This row's limit is 533⅓.
    row = `"km": 7, "lcb": 41, "lcf": 40, "mct": `
    expect run_edited(booklet_of([timber_load]), [("{row}50", "{row}533.334")], typed)
      == refused(1, `b.json: "ship.hydrostatics[1].mct": ` + per_centimetre)
  })
}

test "zeros in an empty tank's level are refused, even if nothing fills it" with scenarios {
  with_booklet(() => {
    advice = "can't have both a vcg and an lcg of 0 at 0 percent. "
      + "Give the centre of the tank's bottom"

    // The plan would pass with a trim of 0.081. It's -0.030.
    db_1 = `{"tank": "DB 1"`
    fore_peak = `{"tank": "Fore peak", "percent": 15}, `
    write_file("mine.json", example_plan.utf8_lossy().replace(db_1, fore_peak + db_1))
    expect run_edited(coaster, [("91.5", "0")], "'trim between aft limits' --plan mine.json")
      == refused(1, `b.json: line 22: "tanks[0].levels": ` + advice)

    no_fuel = booklet_of([timber_with("Timber", `{"tank": "DB 1", "percent": 100}`)])
    expect run_edited(no_fuel, [(`"vcg": 0, "lcg": 20`, `"vcg": 0, "lcg": 0`)])
      == refused(1, `b.json: line 12: "tanks[1].levels": ` + advice)
  })
}

test "a booklet that's just short of each of those slips is accepted" with scenarios {
  with_booklet(() => {
    expected = """
      MV Test: 1 condition
      Weights are in tonnes and lengths in metres. Trim is positive by the stern.

      name    displacement  draft  draft_fwd  draft_aft   trim  gm_solid  gm_corrected
      Timber      1943.000  2.943      2.916      2.970  0.054     1.201         0.742
        slack:  DB 1 at 10% (max 800 t·m), Fuel at 20% (max 90 t·m)

      """
    hold = `{"name": "Empty hold", "kind": "cargo", "weight": 0, "vcg": 0, "lcg": 0}`
    bar = `{"name": "Keel bar", "kind": "other", "weight": 5, "vcg": 0.001, "lcg": 40}`
    fillings = `{"tank": "DB 1", "percent": 10}, {"tank": "Fuel", "percent": 20}`
    expect run_edited(booklet_of([timber_with("Timber", fillings)]), [
      (`8, "lcb": 41, "lcf": 40, "mct": 50`, `8, "lcb": 41, "lcf": 40, "mct": 400`),
      (`7, "lcb": 41, "lcf": 40, "mct": 50`, `7, "lcb": 41, "lcf": 40, "mct": 533.333`),
      (`6, "lcb": 41, "lcf": 40, "mct": 50`, `6, "lcb": 41, "lcf": 40, "mct": 600`),
      (`"vcg": 0, "lcg": 20`, `"vcg": 4, "lcg": 0`),
      (`"vcg": 0.5, "lcg": 20`, `"vcg": 4.5, "lcg": 0`),
      (`"vcg": 1, "lcg": 20`, `"vcg": 5, "lcg": 0`),
      ("42}", "42}, {hold}, {bar}"),
    ]) == printed(expected)
  })
}

// The rest compares the command with the models in recipes.tests and the two *_model.tests.

const every_column = "name,deadweight,cargo,ballast,fuel,draft_max,lcg,kg,free_surface_moment,"
  + "free_surface_correction,slack_tanks"

fn cells(line: Str) -> List<Text> {
  line.split_text("  ").filter(cell => not cell.is_blank()).map(cell => Text(cell.trim()))
}

// Saves the booklet, and returns each condition's printed cells by heading, in the booklet's order.
fn listed_cells(recipe: Recipe) -> List<Cells> {
  write_file("booklet.json", recipe.json())
  result = run_command("booklet.json --sort {every_column}")
  expect result.exit_code == 0 and result.stderr == ""
  table_rows = result.stdout.lines()[3..].filter(line => not line.starts_with("  ")).map(cells)
  headings = table_rows[0]
  expect table_rows.size == 1 + recipe.conditions.size and headings.size == 18

  List.filled_by(recipe.conditions.size, at => {
    row = table_rows.first_where(row => row[0] == recipe.name(at)) else panic("a row is missing")
    Map.of_pairs(List.filled_by(headings.size, column => (headings[column], row[column])))
  })
}

test "the figures are the textbook's, to a few millimetres" (recipe: Recipe) with scenarios {
  with_booklet(() => {
    for at, row in listed_cells(recipe) {
      exact = recipe.figures(at)
      for heading, cell in row {
        if heading == "name" { continue }
        expect (cell == "?") == not exact.has(heading)
        wanted = exact.get(heading) else continue
        excess = (cell.to_float() else panic("{cell} isn't a number")) - wanted
        match heading {
          "draft" | "draft_fwd" | "draft_aft" | "draft_max" | "trim" | "lcg" =>
            expect excess.abs() < 0.003
          "gm_solid" | "gm_corrected" => expect -0.003 < excess <= 1e-9  // GM is never rounded up.
          "kg_corrected" => expect -1e-9 <= excess < 0.002
          "free_surface_correction" => expect -1e-9 <= excess < 0.001
          else => expect excess.abs() < 1e-6
        }
      }
    }
  })
}

fn report_lines(arguments: Str) -> List<Text> {
  result = run_command("booklet.json {arguments}")
  expect result.exit_code == 0 and result.stderr == ""
  result.stdout.lines().map(line => {
    if line.starts_with("  ") { Text(line) } else { cells(line).join(" | ") }
  })
}

test "every line of a listing is the model's" (recipe: Recipe, asked_order: Order) with scenarios {
  with_booklet(() => {
    rows = listed_cells(recipe)
    expect report_lines(asked_order.option(rows[0]))
      == report_model.listing(recipe, rows, asked_order)
  })
}

test "every line of a search's report is the model's" (
  recipe: Recipe,
  asked: Search,
  asked_order: Order,
) with scenarios {
  with_booklet(() => {
    rows = listed_cells(recipe)
    typed = asked.outcome(rows[0], rows).typed
    expect report_lines("'{typed}' {asked_order.option(rows[0])}")
      == report_model.findings(recipe, rows, asked, asked_order)
  })
}

// Saves the booklet and the user's plan, which is a copy of the first condition if none was drawn.
// The model starts from what's printed with no --plan, both for the conditions and for the plan,
// which is listed as a condition of another booklet. So --plan can't change a figure unseen.
fn save_with_plan(recipe: Recipe, drawn: ConditionRecipe?) -> (Plan, List<Cells>) {
  var with_plan = recipe
  if drawn is some(condition) { with_plan.conditions[0] = condition }
  write_file("mine.json", with_plan.condition_json(0))
  plan = Plan { booklet: with_plan, row: listed_cells(with_plan)[0] }
  rows = listed_cells(recipe)
  (plan, List.filled_by(rows.size, at => plan.compared(recipe, at, rows[at])))
}

test "every line of a listing with a plan is the model's" (
  recipe: Recipe,
  drawn: ConditionRecipe?,
  asked_order: Order,
) with scenarios {
  with_booklet(() => {
    (plan, rows) = save_with_plan(recipe, drawn)
    expect report_lines("--plan mine.json {asked_order.option(rows[0])}")
      == report_model.listing(recipe, rows, asked_order, plan)
  })
}

test "every line of a search's report with a plan is the model's" (
  recipe: Recipe,
  drawn: ConditionRecipe?,
  asked: Search,
  asked_order: Order,
) with scenarios {
  with_booklet(() => {
    (plan, rows) = save_with_plan(recipe, drawn)
    typed = asked.outcome(rows[0], rows).typed
    expect report_lines("'{typed}' --plan mine.json {asked_order.option(rows[0])}")
      == report_model.findings(recipe, rows, asked, asked_order, plan)
  })
}

fn tonnes(text: Str) -> Tonnes { Tonnes.read(text) else panic("{text} isn't a weight") }

test "a change line adds up to the difference in the printed displacements" (
  recipe: Recipe,
  drawn: ConditionRecipe,
) with scenarios {
  with_booklet(() => {
    _ = save_with_plan(recipe, drawn)
    lines = report_lines("--plan mine.json")
    displacements = lines
      .filter(line => line.contains(" | ") and not line.starts_with("name"))
      .map(line => tonnes(line.split_text(" | ").list()[1]))
    changes = lines.filter(line => line.starts_with("  change:"))
    expect displacements.size == 5 and changes.size == 4

    for at, line in changes {
      words = line.words().map(word => word.trim_prefix("("))
      weights =
        words.filter(word => word[0] is '+' | '-').map(word => tonnes(word.trim_prefix("+")))
      expect weights.sum(weight => weight) == displacements[0] - displacements[1 + at]
    }
  })
}

test "a plan doesn't change what a search of the old fields says of any condition" (
  recipe: Recipe,
  drawn: ConditionRecipe,
  asked: Search,
) with scenarios {
  with_booklet(() => {
    _ = save_with_plan(recipe, drawn)
    rows = listed_cells(recipe)
    arguments = "'{asked.outcome(rows[0], rows).typed}' --sort name"
    with_plan = report_lines("{arguments} --plan mine.json")

    // This takes out the plan's own table, its two lines and its two columns.
    end_of_plan = 3 + (with_plan[3..].find_where(line => line == "") else with_plan.size - 3)
    rest = (with_plan[..2] + with_plan[end_of_plan..])
      .filter(line => not line.starts_with("  plan:") and not line.starts_with("  change:"))
      .map(line => line.split_text(" | ").list().first_items(8).join(" | "))
    expect rest == report_lines(arguments)
  })
}
