// The command: reads the arguments, the booklet and any plan, and prints the report.
import cli
import io
import system
import ./booklet { Booklet }
import ./comparison
import ./fields { Field, Mistake }
import ./order
import ./query { Query }
import ./report
import ./search
import ./stability { Figures }

// Searches a stability booklet's loading conditions. With no search, lists them all.
data Options {
  file: cli.File,      // the booklet, in JSON
  search: Text?,       // such as "gm_corrected >= 0.35 and trim between aft limits"
  sort: cli.AnyText?,  // such as "-gm,trim", where a minus means largest first
  plan: cli.File?,     // your own condition, in JSON, to compare the booklet's with
}

Options is cli.Cli {
  file as "BOOKLET", search as "SEARCH", sort as "-s --sort FIELDS", plan as "--plan FILE"
}

fn answer(take booklet: Booklet, plan: Figures?, options: Options) -> Text {
  usual_order = if plan is none { "" } else { "distance,tonnes_apart" }
  keys = order.parse(options.sort?.text() else usual_order) catch e {
    fail Mistake { message: "--sort: {e.message}" }
  }

  if plan is none { refuse_plan_fields(keys.map(key => key.field)) }
  order.sort(edit booklet.conditions, keys)

  text = options.search else return report.listing(booklet, plan, keys)
  query = Query.parse(text, booklet.limits)
  if plan is none { refuse_plan_fields(query.named_fields) }
  report.findings(booklet, plan, query, search.run(query, booklet.conditions), keys)
}

fn refuse_plan_fields(used: [Field]) fails Mistake {
  if used.first_where(field => field.needs_plan()) is some(field) {
    fail Mistake {
      message: "{field.name} compares each condition with a plan: give one with --plan",
    }
  }
}

fn complain(exit_code: u8, message: Str) -> u8 {
  io.report(exit_code, "screener: {system.unquoted_line(message)}")
}

fn main() -> u8 {
  options = cli.read<Options>("screener", reject_repeats: true) catch e { return cli.report(e) }
  source = io.read(options.file.path()) catch e { return complain(1, e.unquoted()) }
  var booklet = Booklet.read(source) catch e {
    return complain(1, "{options.file.text()}: {e.message}")
  }

  var plan: Figures? = none
  if options.plan is some(file) {
    plan_source = io.read(file.path()) catch e { return complain(1, e.unquoted()) }
    var planned = booklet.read_plan(plan_source) catch e {
      return complain(1, "{file.text()}: {e.message}")
    }

    comparison.compare_all(edit booklet.conditions, edit planned, booklet.tanks)
    plan = planned
  }

  output = answer(booklet, plan, options) catch e { return complain(2, e.message) }
  io.with_stdout(print => print(output)) catch e {
    return complain(3, "the output is incomplete: {e.text()}")
  }

  0
}
