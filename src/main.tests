// These tests run the real main on a simulated machine.
import server/scenarios { CommandResult, run_command, start_command, write_file }

const coaster: [u8] = embed "../examples/coaster.json"
const listing: [u8] = embed "../test/listing.out"
const findings: [u8] = embed "../test/findings.out"

fn with_booklet(scene: fn()) {
  scenarios.run(main, autostart: false, () => {
    write_file("coaster.json", coaster)
    scene()
  })
}

fn printed(expected: [u8]) -> CommandResult { CommandResult { stdout: expected.utf8_lossy() } }

fn refused(exit_code: u8, message: Str) -> CommandResult {
  CommandResult { exit_code, stderr: "screener: {message}\n" }
}

test "every condition is listed" with scenarios {
  with_booklet(() => { expect run_command("coaster.json") == printed(listing) })
}

// Returns the report's first line and headings, and the name in each row.
fn outline(arguments: Str) -> List<Text> {
  result = run_command("coaster.json {arguments}")
  expect result.exit_code == 0 and result.stderr == ""
  lines = result.stdout.lines().filter(line => {
    not ["  ", "name ", "Weights "].any(start => line.starts_with(start)) and line != ""
  })

  lines.map(line => Text(line.cut_text("  ").0))
}

test "matches and undecided conditions are listed apart" with scenarios {
  with_booklet(() => {
    // In the ballast exchange, the solid GM is 0.395 and the corrected GM is -0.001.
    expect outline("'gm >= 0.35 and draft < 5.6 and cargo > 0'") == [
      "MV Example: 1 match and 1 undecided, of 8 conditions",
      "MATCHES",
      "Containers departure",
      "UNDECIDED",
      "Project cargo",
    ]
    expect outline("'draft > 7'") == ["MV Example: 0 matches and 0 undecided, of 8 conditions"]
  })
}

test "the spec's example" with scenarios {
  with_booklet(() => {
    expect run_command("coaster.json 'gm_corrected >= 0.35 and trim between aft limits'")
      == printed(findings)
  })
}

test "matches are sorted as asked, and the sort field is shown" with scenarios {
  with_booklet(() => {
    expect outline("'cargo > 4000' --sort -cargo,gm")[2..]
      == ["Grain arrival", "Grain departure", "Steel coils"]
    expect run_command("coaster.json -s fuel").stdout.contains("gm_corrected     fuel\n")
    expect run_command("coaster.json --sort 'gm desc'")
      == refused(2, "--sort: expected the end at byte 3")
  })
}

test "a match that lacks the sort field is still a match" with scenarios {
  with_booklet(() => {
    expect outline("'trim > 1' --sort -gm")[1..]
      == ["MATCHES", "Ballast arrival", "Ballast departure", "Project cargo"]
  })
}

test "a mistake in the search ends with 2" with scenarios {
  with_booklet(() => {
    expect run_command("coaster.json 'gm > high'").exit_code == 2
    expect run_command("coaster.json gm") == refused(2, "gm has to be compared with a number")
  })
}

test "a booklet that's missing or wrong ends with 1" with scenarios {
  with_booklet(() => {
    write_file("empty.json", "\{}")
    expect run_command("x") == refused(1, "x: no such file or folder")
    expect run_command("empty.json") == refused(1, `empty.json: line 1: "ship": is needed`)
  })
}

test "a reader that goes away ends the tool with 141" with scenarios {
  with_booklet(() => {
    process = start_command("coaster.json")
    process.close_output()
    expect process.wait_for_exit(1m) == 141
  })
}
