// These tests run the real main on a simulated machine.
import server/scenarios { CommandResult, run_command, start_command, write_file }

const coaster: [u8] = embed "../examples/coaster.json"
const listing: [u8] = embed "../test/listing.out"

fn with_booklet(scene: fn()) {
  scenarios.run(main, autostart: false, () => {
    write_file("coaster.json", coaster)
    scene()
  })
}

fn printed(expected: [u8]) -> CommandResult { CommandResult { stdout: expected.utf8_lossy() } }

fn refused(exit_code: u8, message: Str) -> CommandResult {
  CommandResult { exit_code, stderr: "screener: {message}\n" }
}

test "every condition is listed" with scenarios {
  with_booklet(() => { expect run_command("coaster.json") == printed(listing) })
}

test "a booklet that's missing or wrong ends with 1" with scenarios {
  with_booklet(() => {
    write_file("empty.json", "\{}")
    expect run_command("x") == refused(1, "x: no such file or folder")
    expect run_command("empty.json") == refused(1, `empty.json: line 1: "ship": is needed`)
  })
}

test "a reader that goes away ends the tool with 141" with scenarios {
  with_booklet(() => {
    process = start_command("coaster.json")
    process.close_output()
    expect process.wait_for_exit(1m) == 141
  })
}
