// The command: reads the arguments and the booklet, and prints the report.
import cli
import io
import system
import ./booklet
import ./report

// Lists a stability booklet's loading conditions.
data Options {
  file: cli.File,  // the booklet, in JSON
}

Options is cli.Cli { file as "BOOKLET" }

fn complain(exit_code: u8, message: Str) -> u8 {
  io.report(exit_code, "screener: {system.unquoted_line(message)}")
}

fn main() -> u8 {
  options = cli.read<Options>("screener") catch e { return cli.report(e) }
  source = io.read(options.file.path()) catch e { return complain(1, e.unquoted()) }
  contents = booklet.read(source) catch e {
    return complain(1, "{options.file.text()}: {e.message}")
  }

  output = report.listing(contents)
  io.with_stdout(print => print(output)) catch e {
    return complain(3, "the output is incomplete: {e.text()}")
  }

  0
}
