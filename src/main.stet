// The command: reads the arguments, the booklet and any plan, and prints the report.
import cli
import io
import system
import ./booklet { Booklet }
import ./comparison
import ./fields { Field, Mistake }
import ./order { SortKey }
import ./query { Query }
import ./refusals { Invalid }
import ./report
import ./search
import ./stability { Figures }

// Searches a stability booklet's loading conditions. With no search, lists them all.
data Options {
  file: cli.File,      // the booklet, in JSON
  search: Text?,       // such as "gm_corrected >= 0.35 and trim between aft limits"
  sort: cli.AnyText?,  // such as "-gm,trim", where a minus means largest first
  plan: cli.File?,     // your own condition, in JSON, to compare the booklet's with
}

Options is cli.Cli {
  file as "BOOKLET", search as "SEARCH", sort as "-s --sort FIELDS", plan as "--plan FILE"
}

// Reads a file and decodes it. A refusal names the file.
fn load<T: Owned>(path: Path, name: Str, decode: fn([u8]) -> T fails Invalid) -> T fails Invalid {
  source = io.read(path) catch e { fail Invalid { message: e.unquoted() } }
  decode(source) catch e { fail Invalid { message: "{name}: {e.message}" } }
}

// Returns the booklet and any plan, with each condition compared with that plan.
fn load_files(options: Options) -> (Booklet, Figures?) fails Invalid {
  var booklet = load(options.file.path(), options.file.text(), source => Booklet.read(source))
  plan_file = options.plan else return (booklet, none)
  var plan = load(plan_file.path(), plan_file.text(), source => booklet.read_plan(source))
  comparison.compare_all(edit booklet.conditions, edit plan, booklet.tanks)
  (booklet, plan)
}

fn answer(take booklet: Booklet, plan: Figures?, options: Options) -> Text fails Mistake {
  added = comparison.added_fields(plan)
  keys = sort_keys(options.sort, usual: added)
  refuse_unavailable(keys.map(key => key.field), added)
  order.sort(edit booklet.conditions, keys)

  text = options.search else return report.listing(booklet, plan, keys)
  query = Query.parse(text, booklet.limits)
  refuse_unavailable(query.named_fields, added)
  report.findings(booklet, plan, query, search.run(query, booklet.conditions), keys)
}

fn sort_keys(typed: cli.AnyText?, usual: [Field]) -> List<SortKey> fails Mistake {
  sort = typed else return usual.map(field => SortKey { field, is_descending: false })
  order.parse(sort.text()) catch e { fail Mistake { message: "--sort: {e.message}" } }
}

// Refuses a field that needs a plan, unless one has added it.
fn refuse_unavailable(used: [Field], added: [Field]) fails Mistake {
  if used.first_where(field => field.needs_plan() and not added.has(field)) is some(field) {
    fail Mistake {
      message: "{field.name} compares each condition with a plan: give one with --plan",
    }
  }
}

fn complain(exit_code: u8, message: Str) -> u8 {
  io.report(exit_code, "screener: {system.unquoted_line(message)}")
}

fn main() -> u8 {
  options = cli.read<Options>("screener", reject_repeats: true) catch e { return cli.report(e) }
  (booklet, plan) = load_files(options) catch e { return complain(1, e.message) }
  output = answer(booklet, plan, options) catch e { return complain(2, e.message) }
  io.with_stdout(print => print(output)) catch e {
    return complain(3, "the output is incomplete: {e.text()}")
  }

  0
}
