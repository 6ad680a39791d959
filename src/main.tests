// Opening the files and writing the report. The command's other tests are in command/, by subject.
import server/scenarios { run_command, start_command, write_file }
import ./command/helpers { coaster, on_machine, refused, run }
import ./command/mv_test { booklet_of, voyage_12 }

test "a booklet that's missing or wrong ends with 1" with scenarios {
  on_machine(() => {
    expect run_command("x") == refused(1, "x: no such file or folder")
  })

  expect run("\{}") == refused(1, `booklet.json: line 1: "ship": is needed`)
}

test "a plan that's missing or has no tanks ends with 1, and a second one with 2" with scenarios {
  expect run(coaster, "--plan x") == refused(1, "x: no such file or folder")
  expect run(booklet_of([]), plan: `{"name": "Dry", "items": []}`)
    == refused(1, `plan.json: line 1: "tanks": is needed`)
  expect run(booklet_of([]), "--plan plan.json", voyage_12)
    == refused(2, "--plan was given twice (see --help)")
}

test "a mistake in the plan is reported before one in the search" with scenarios {
  expect run(booklet_of([]), "'gm >> 1'", voyage_12.replace("DB 1", "DB 9"))
    == refused(1, `plan.json: condition "Voyage 12": there's no tank named "DB 9"`)
}

test "a reader that goes away ends the tool with 141" with scenarios {
  on_machine(() => {
    write_file("booklet.json", coaster)
    process = start_command("booklet.json")
    process.close_output()
    expect process.wait_for_exit(1m) == 141
  })
}
