// Which conditions a search lists, and how a mistake in it is reported.
import server/scenarios
import ./helpers { coaster, coaster_listing, outline, printed, refused, run }

const findings: Str = embed "../../test/findings.out"

test "with no search, every condition is listed" with scenarios {
  expect run(coaster) == printed(coaster_listing)
}

test "the spec's example" with scenarios {
  expect run(coaster, "'gm_corrected >= 0.35 and trim between aft limits'") == printed(findings)
}

test "matches and undecided conditions are listed apart" with scenarios {
  // In the ballast exchange, the solid GM is 0.395 and the corrected GM is -0.001.
  expect outline(run(coaster, "'gm >= 0.35 and draft < 5.6 and cargo > 0'")) == [
    "MV Example: 1 match and 1 undecided, of 8 conditions",
    "MATCHES",
    "Containers departure",
    "UNDECIDED",
    "Project cargo",
  ]
  expect outline(run(coaster, "'draft > 7'"))
    == ["MV Example: 0 matches and 0 undecided, of 8 conditions"]
}

test "a search that's always true doesn't say that the undecided pass" with scenarios {
  lines = run(coaster, "'gm > 9 or true'").stdout.lines().map(line => Text(line))
  expect lines[0] == "MV Example: 7 matches and 1 undecided, of 8 conditions"
  expect lines.count(line => line == "  passed: the search is true of any figures") == 7
}

test "a mistake in the search ends with 2" with scenarios {
  expect run(coaster, "'gm > high'").exit_code == 2
  expect run(coaster, "gm") == refused(2, "gm has to be compared with a number")
}

test "a mistake in the search is shown in the words that were typed" with scenarios {
  typed = "trim between aft limits and gm >> 1"
  expect run(coaster, "'{typed}'") == refused(2, "expected a name or a value at byte 32: {typed}")
}
