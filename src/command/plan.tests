// The user's own plan: its section of the report, and how each condition is compared with it.
import server/scenarios
import ./helpers { coaster, coaster_listing, edited, printed, refused, run }
import ./mv_test { ballast_load, booklet_of, coils_load, machinery_load, timber_load, voyage_12 }

test "the plan has just the usual columns, and isn't counted" with scenarios {
  expected = """
    MV Test: 0 conditions
    Weights are in tonnes and lengths in metres. Trim is positive by the stern.

    PLAN
    name       displacement  draft  draft_fwd  draft_aft   trim  gm_solid  gm_corrected
    Voyage 12      2050.500  3.050      2.613      3.486  0.873     1.487         1.096
      slack:  DB 1 at 50% (max 800 t·m)

    """
  expect run(booklet_of([]), each("", "--sort cargo"), voyage_12) == printed(expected)
}

test "a search tests the plan too, and a plan that fails it ends with 0" with scenarios {
  no_vcg = voyage_12.replace(`"vcg": 6, `, "")
  (plan, typed, note) = each(
    (voyage_12, "gm > 1 or trim > 1", "passed: gm_corrected 1.096 > 1"),
    (voyage_12, "true", "passed: the search is true of any figures"),
    (voyage_12, "gm >= 1.25 and trim > 0", "failed: gm_corrected 1.096 < 1.25"),
    (voyage_12, "gm > 2 or trim > 1", "failed: gm_corrected 1.096 <= 2, trim 0.873 <= 1"),
    (voyage_12, "gm > 1 and false", "failed: the search is false of any figures"),
    (no_vcg[..], "gm > 1 or trim > 0", "lacks:  gm_corrected"),
  )
  result = run(booklet_of([timber_load]), "'{typed}'", plan)
  expect result.exit_code == 0 and result.stdout.lines()[6] == "  {note}"
}

test "the plan is shown even if nothing matches" with scenarios {
  expected = """
    MV Test: 0 matches and 0 undecided, of 2 conditions
    Weights are in tonnes and lengths in metres. Trim is positive by the stern.

    PLAN
    name       displacement  draft  draft_fwd  draft_aft   trim  gm_solid  gm_corrected
    Voyage 12      2050.500  3.050      2.613      3.486  0.873     1.487         1.096
      failed: gm_corrected 1.096 < 4
      slack:  DB 1 at 50% (max 800 t·m)

    """
  expect run(booklet_of([timber_load, coils_load]), "'gm >= 4'", voyage_12) == printed(expected)
}

test "each condition says how the plan differs from it" with scenarios {
  no_lcg = timber_load.replace(`, "lcg": 42`, "")
  (plan, lines) = each(
    (
      voyage_12,
      [
        "  plan:   draft_fwd -0.207, draft_aft +0.017, gm_corrected -0.345",
        "  change: cargo items -50 t, other items +10.5 t, DB 1 100% to 50% (-100 t), Fuel 50% to 100% (+45 t)",
      ],
    ),
    (no_lcg[..], ["  plan:   draft_fwd ?, draft_aft ?, gm_corrected +0.000", "  change: none"]),
  )
  expect run(booklet_of([timber_load]), plan: plan).stdout.lines().last_items(2) == lines
}

test "a density of the plan's own counts, and how its items are split doesn't" with scenarios {
  plan = """
    \{"name": "Sea water", "items": [
      \{"name": "Timber, hold", "kind": "cargo", "weight": 500, "vcg": 5, "lcg": 42},
      \{"name": "Timber, deck", "kind": "cargo", "weight": 400, "vcg": 9.5, "lcg": 42}],
     "tanks": [
      \{"tank": "DB 1", "percent": 100, "density": 1.025},
      \{"tank": "Fuel", "percent": 45, "density": 1}]}
    """
  expected = """
    MV Test: 1 condition
    Weights are in tonnes and lengths in metres. Trim is positive by the stern.

    PLAN
    name       displacement  draft  draft_fwd  draft_aft   trim  gm_solid  gm_corrected
    Sea water      2150.000  3.150      2.825      3.475  0.650     1.489         1.442
      slack:  Fuel at 45% (max 100 t·m)

    CONDITIONS
    name    displacement  draft  draft_fwd  draft_aft   trim  gm_solid  gm_corrected  distance  tonnes_apart
    Timber      2145.000  3.145      2.820      3.469  0.649     1.483         1.441     0.012         5.000
      slack:  Fuel at 50% (max 90 t·m)
      plan:   draft_fwd +0.005, draft_aft +0.006, gm_corrected +0.001
      change: DB 1 100% to 100% (+5 t), Fuel 50% to 45% (+0 t)

    """
  expect run(booklet_of([timber_load]), plan: plan) == printed(expected)
}

test "with a plan, the nearest condition comes first" with scenarios {
  expected = """
    MV Test: 4 conditions
    Weights are in tonnes and lengths in metres. Trim is positive by the stern.

    PLAN
    name       displacement  draft  draft_fwd  draft_aft   trim  gm_solid  gm_corrected
    Voyage 12      2050.500  3.050      2.613      3.486  0.873     1.487         1.096
      slack:  DB 1 at 50% (max 800 t·m)

    CONDITIONS
    name       displacement  draft  draft_fwd  draft_aft   trim  gm_solid  gm_corrected  distance  tonnes_apart
    Timber         2145.000  3.145      2.820      3.469  0.649     1.483         1.441     0.569       205.500
      slack:  Fuel at 50% (max 90 t·m)
      plan:   draft_fwd -0.207, draft_aft +0.017, gm_corrected -0.345
      change: cargo items -50 t, other items +10.5 t, DB 1 100% to 50% (-100 t), Fuel 50% to 100% (+45 t)
    Coils          2040.000  3.040      2.626      3.454  0.828     3.815         3.422     2.371        10.500
      slack:  DB 1 at 50% (max 800 t·m)
      plan:   draft_fwd -0.013, draft_aft +0.032, gm_corrected -2.326
      change: other items +10.5 t
    Ballast        1290.000  2.290      1.781      2.799  1.018     3.609         3.609     4.032       960.500
      slack:  none
      plan:   draft_fwd +0.832, draft_aft +0.687, gm_corrected -2.513
      change: cargo items +850 t, other items +10.5 t, DB 1 100% to 50% (-100 t)
    Machinery      2000.000  3.000      2.760      3.240  0.480         ?             ?         ?       250.500
      gap:    "Press" has no vcg
      slack:  none
      plan:   draft_fwd -0.147, draft_aft +0.246, gm_corrected ?
      change: cargo items +50 t, other items +10.5 t, DB 1 100% to 50% (-100 t), Fuel 0% to 100% (+90 t)

    """
  expect run(booklet_of([machinery_load, ballast_load, coils_load, timber_load]), plan: voyage_12)
    == printed(expected)
}

test "if the plan lacks its GM, the order is by tonnes_apart" with scenarios {
  plan = """
    \{"name": "Unsurveyed",
     "items": [\{"name": "Crates", "kind": "cargo", "weight": 900, "lcg": 42}],
     "tanks": [\{"tank": "DB 1", "percent": 100}, \{"tank": "Fuel", "percent": 50}]}
    """
  expected = """
    MV Test: 2 matches and 0 undecided, of 2 conditions
    Weights are in tonnes and lengths in metres. Trim is positive by the stern.

    PLAN
    name        displacement  draft  draft_fwd  draft_aft   trim  gm_solid  gm_corrected
    Unsurveyed      2145.000  3.145      2.820      3.469  0.649         ?             ?
      lacks:  gm_corrected
      gap:    "Crates" has no vcg
      slack:  Fuel at 50% (max 90 t·m)

    MATCHES
    name    displacement  draft  draft_fwd  draft_aft   trim  gm_solid  gm_corrected  distance  tonnes_apart
    Timber      2145.000  3.145      2.820      3.469  0.649     1.483         1.441         ?         0.000
      passed: gm_corrected 1.441 > 1
      slack:  Fuel at 50% (max 90 t·m)
      plan:   draft_fwd +0.000, draft_aft +0.000, gm_corrected ?
      change: none
    Coils       2040.000  3.040      2.626      3.454  0.828     3.815         3.422         ?       195.000
      passed: gm_corrected 3.422 > 1
      slack:  DB 1 at 50% (max 800 t·m)
      plan:   draft_fwd +0.194, draft_aft +0.015, gm_corrected ?
      change: cargo items +50 t, DB 1 50% to 100% (+100 t), Fuel 100% to 50% (-45 t)

    """
  expect run(booklet_of([coils_load, timber_load]), "'gm_corrected > 1'", plan) == printed(expected)
}

test "--sort replaces the order, and the plan may share a condition's name" with scenarios {
  expected = """
    MV Test: 2 matches and 0 undecided, of 3 conditions
    Weights are in tonnes and lengths in metres. Trim is positive by the stern.

    PLAN
    name    displacement  draft  draft_fwd  draft_aft   trim  gm_solid  gm_corrected
    Timber      2145.000  3.145      2.820      3.469  0.649     1.483         1.441
      passed: tonnes_apart 0.000 <= 195
      slack:  Fuel at 50% (max 90 t·m)

    MATCHES
    name    displacement  draft  draft_fwd  draft_aft   trim  gm_solid  gm_corrected  distance  tonnes_apart    cargo
    Timber      2145.000  3.145      2.820      3.469  0.649     1.483         1.441     0.000         0.000  900.000
      passed: tonnes_apart 0.000 <= 195
      slack:  Fuel at 50% (max 90 t·m)
      plan:   draft_fwd +0.000, draft_aft +0.000, gm_corrected +0.000
      change: none
    Coils       2040.000  3.040      2.626      3.454  0.828     3.815         3.422     2.190       195.000  850.000
      passed: tonnes_apart 195.000 <= 195
      slack:  DB 1 at 50% (max 800 t·m)
      plan:   draft_fwd +0.194, draft_aft +0.015, gm_corrected -1.981
      change: cargo items +50 t, DB 1 50% to 100% (+100 t), Fuel 100% to 50% (-45 t)

    """
  expect run(
    booklet_of([ballast_load, coils_load, timber_load]),
    "'tonnes_apart <= 195' --sort -cargo",
    timber_load,
  ) == printed(expected)
}

test "distance can be searched, and a condition that lacks it is undecided" with scenarios {
  expected = """
    MV Test: 2 matches and 1 undecided, of 4 conditions
    Weights are in tonnes and lengths in metres. Trim is positive by the stern.

    PLAN
    name       displacement  draft  draft_fwd  draft_aft   trim  gm_solid  gm_corrected
    Voyage 12      2050.500  3.050      2.613      3.486  0.873     1.487         1.096
      failed: gm_corrected 1.096 < 1.25
      slack:  DB 1 at 50% (max 800 t·m)

    MATCHES
    name    displacement  draft  draft_fwd  draft_aft   trim  gm_solid  gm_corrected  distance  tonnes_apart
    Timber      2145.000  3.145      2.820      3.469  0.649     1.483         1.441     0.569       205.500
      passed: gm_corrected 1.441 >= 1.25, distance 0.569 < 3
      slack:  Fuel at 50% (max 90 t·m)
      plan:   draft_fwd -0.207, draft_aft +0.017, gm_corrected -0.345
      change: cargo items -50 t, other items +10.5 t, DB 1 100% to 50% (-100 t), Fuel 50% to 100% (+45 t)
    Coils       2040.000  3.040      2.626      3.454  0.828     3.815         3.422     2.371        10.500
      passed: gm_corrected 3.422 >= 1.25, distance 2.371 < 3
      slack:  DB 1 at 50% (max 800 t·m)
      plan:   draft_fwd -0.013, draft_aft +0.032, gm_corrected -2.326
      change: other items +10.5 t

    UNDECIDED
    name       displacement  draft  draft_fwd  draft_aft   trim  gm_solid  gm_corrected  distance  tonnes_apart
    Machinery      2000.000  3.000      2.760      3.240  0.480         ?             ?         ?       250.500
      lacks:  gm_corrected, distance
      gap:    "Press" has no vcg
      slack:  none
      plan:   draft_fwd -0.147, draft_aft +0.246, gm_corrected ?
      change: cargo items +50 t, other items +10.5 t, DB 1 100% to 50% (-100 t), Fuel 0% to 100% (+90 t)

    """
  expect run(
    booklet_of([machinery_load, ballast_load, coils_load, timber_load]),
    "'gm_corrected >= 1.25 and distance < 3'",
    voyage_12,
  ) == printed(expected)
}

test "distance and tonnes_apart need a plan" with scenarios {
  field = each("distance", "tonnes_apart")
  arguments = each("'{field} < 1'", "'true or 1 > {field.upper_ascii()}'", "--sort gm,-{field}")
  expect run(coaster, arguments)
    == refused(2, "{field} compares each condition with a plan: give one with --plan")
}

test "limits may name those fields, and the booklet still opens without a plan" with scenarios {
  field = each("distance", "tonnes_apart")
  near = `{"field": "FIELD", "name": "near", "min": 0, "max": 0.5},`.replace("FIELD", field)
  booklet = edited(coaster, [(`"limits": [`, `"limits": [` + near)])
  typed = "'{field} between near limits'"
  expect run(booklet) == printed(coaster_listing)
  expect run(booklet, typed)
    == refused(2, "{field} compares each condition with a plan: give one with --plan")

  plan = `{"name": "Light ship", "items": [], "tanks": []}`
  expect run(booklet, typed, plan).stdout.lines()[6]
    == "  passed: {field} 0.000 >= 0, {field} 0.000 <= 0.5"
}
