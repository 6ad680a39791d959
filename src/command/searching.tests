// Which conditions a search lists, and how a mistake in it is reported.
import server/scenarios
import ./helpers { coaster, coaster_listing, outline, printed, refused, run }
import ./mv_test { ballast_load, booklet_of, coils_load, machinery_load, timber_load }

const findings: Str = embed "../../test/findings.out"

test "with no search, every condition is listed" with scenarios {
  expect run(coaster) == printed(coaster_listing)
}

test "the spec's example" with scenarios {
  expect run(coaster, "'gm_corrected >= 0.35 and trim between aft limits'") == printed(findings)
}

test "matches and undecided conditions are listed apart" with scenarios {
  // In the ballast exchange, the solid GM is 0.395 and the corrected GM is -0.001.
  expect outline(run(coaster, "'gm >= 0.35 and draft < 5.6 and cargo > 0'")) == [
    "MV Example: 1 match and 1 undecided, of 8 conditions",
    "MATCHES",
    "Containers departure",
    "UNDECIDED",
    "Project cargo",
  ]
  expect outline(run(coaster, "'draft > 7'"))
    == ["MV Example: 0 matches and 0 undecided, of 8 conditions"]
}

test "named limits include their ends" with scenarios {
  expected = """
    MV Test: 2 matches and 1 undecided, of 4 conditions
    Weights are in tonnes and lengths in metres. Trim is positive by the stern.

    MATCHES
    name    displacement  draft  draft_fwd  draft_aft   trim  gm_solid  gm_corrected
    Coils       2040.000  3.040      2.626      3.454  0.828     3.815         3.422
      passed: gm_corrected 3.422 >= 0.35, trim 0.828 >= 0.5, trim 0.828 <= 0.828
      slack:  DB 1 at 50% (max 800 t·m)
    Timber      2145.000  3.145      2.820      3.469  0.649     1.483         1.441
      passed: gm_corrected 1.441 >= 0.35, trim 0.649 >= 0.5, trim 0.649 <= 0.828
      slack:  Fuel at 50% (max 90 t·m)

    UNDECIDED
    name       displacement  draft  draft_fwd  draft_aft   trim  gm_solid  gm_corrected
    Machinery      2000.000  3.000      2.760      3.240  0.480         ?             ?
      lacks:  gm_corrected
      gap:    "Press" has no vcg
      slack:  none

    """
  booklet = booklet_of([machinery_load, ballast_load, coils_load, timber_load])
  expect run(booklet, "'gm_corrected >= 0.35 and trim between aft limits'") == printed(expected)
}

test "each match is given the part of the search that it passed" with scenarios {
  expected = """
    MV Test: 2 matches and 1 undecided, of 4 conditions
    Weights are in tonnes and lengths in metres. Trim is positive by the stern.

    MATCHES
    name     displacement  draft  draft_fwd  draft_aft   trim  gm_solid  gm_corrected
    Ballast      1290.000  2.290      1.781      2.799  1.018     3.609         3.609
      passed: trim 1.018 > 1
      slack:  none
    Coils        2040.000  3.040      2.626      3.454  0.828     3.815         3.422
      passed: gm_corrected 3.422 > 3, slack_tanks 1 in (1, 2)
      slack:  DB 1 at 50% (max 800 t·m)

    UNDECIDED
    name       displacement  draft  draft_fwd  draft_aft   trim  gm_solid  gm_corrected
    Machinery      2000.000  3.000      2.760      3.240  0.480         ?             ?
      lacks:  gm_corrected
      gap:    "Press" has no vcg
      slack:  none

    """
  booklet = booklet_of([machinery_load, ballast_load, coils_load, timber_load])
  expect run(booklet, "'trim not between 0.5 and 1 or GM > 3 and slack_tanks in (1, 2)'")
    == printed(expected)
}

test "like ignores case, as sorting by name does" with scenarios {
  expected = """
    MV Test: 3 matches and 0 undecided, of 4 conditions
    Weights are in tonnes and lengths in metres. Trim is positive by the stern.

    MATCHES
    name          displacement  draft  draft_fwd  draft_aft   trim  gm_solid  gm_corrected
    LC1 arrival       2000.000  3.000      2.760      3.240  0.480         ?             ?
      passed: name "LC1 arrival" like "lc%arrival"
      gap:    "Press" has no vcg
      slack:  none
    lc10 Arrival      2040.000  3.040      2.626      3.454  0.828     3.815         3.422
      passed: name "lc10 Arrival" like "lc%arrival"
      slack:  DB 1 at 50% (max 800 t·m)
    LC5 arrival       2145.000  3.145      2.820      3.469  0.649     1.483         1.441
      passed: name "LC5 arrival" like "lc%arrival"
      slack:  Fuel at 50% (max 90 t·m)

    """
  booklet = booklet_of([
    timber_load.replace("Timber", "LC5 arrival"),
    coils_load.replace("Coils", "lc10 Arrival"),
    ballast_load.replace("Ballast", "LC2 departure"),
    machinery_load.replace("Machinery", "LC1 arrival"),
  ])
  expect run(booklet, `'name like "lc%arrival"' -s name`) == printed(expected)
}

test "a search that's always true doesn't say that the undecided pass" with scenarios {
  lines = run(coaster, "'gm > 9 or true'").stdout.lines().map(line => Text(line))
  expect lines[0] == "MV Example: 7 matches and 1 undecided, of 8 conditions"
  expect lines.count(line => line == "  passed: the search is true of any figures") == 7
}

test "a mistake in the search ends with 2" with scenarios {
  expect run(coaster, "'gm > high'").exit_code == 2
  expect run(coaster, "gm") == refused(2, "gm has to be compared with a number")
  expect run(booklet_of([timber_load, coils_load]), "'gm_solid >= 0.35'")
    == refused(2, "gm_solid can't be used: a search always tests the corrected values")
}

test "a mistake in the search is shown in the words that were typed" with scenarios {
  typed = "trim between aft limits and gm >> 1"
  expect run(coaster, "'{typed}'") == refused(2, "expected a name or a value at byte 32: {typed}")
}
