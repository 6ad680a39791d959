// The tests in this folder run the real main on a simulated machine, and share these helpers.
import server/scenarios { CommandResult, run_command, write_file }
import ../main

pub const coaster: Str = embed "../../examples/coaster.json"
pub const coaster_plan: Str = embed "../../examples/plan.json"
pub const coaster_listing: Str = embed "../../test/listing.out"

pub fn on_machine(scene: fn()) { scenarios.run(main.main, autostart: false, scene: scene) }

// Runs the command on a new machine, with the booklet as booklet.json and any plan as plan.json.
pub fn run(booklet: Str, arguments: Str = "", plan: Str? = none) -> CommandResult {
  var result = CommandResult {}
  on_machine(() => {
    write_file("booklet.json", booklet)
    var command_line = "booklet.json {arguments}"
    if plan is some(source) {
      write_file("plan.json", source)
      command_line.add(" --plan plan.json")
    }

    result = run_command(command_line)
  })

  result
}

// Replaces each text, which has to be there, with the one that's paired with it.
pub fn edited(original: Str, edits: [(Str, Str)]) -> Text {
  var text = Text(original)
  for (from, to) in edits {
    expect text.contains(from)
    text = text.replace(from, to)
  }

  text
}

pub fn printed(stdout: Str) -> CommandResult { CommandResult { stdout } }

pub fn refused(exit_code: u8, message: Str) -> CommandResult {
  CommandResult { exit_code, stderr: "screener: {message}\n" }
}

// Returns a report's first line and headings, and the name in each row.
pub fn outline(result: CommandResult) -> List<Text> {
  expect result.exit_code == 0 and result.stderr == ""
  lines = result.stdout.lines().filter(line => {
    not ["  ", "name ", "Weights "].any(start => line.starts_with(start)) and line != ""
  })

  lines.map(line => Text(line.cut_text("  ").0))
}
