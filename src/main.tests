// These tests run the real main on a simulated machine.
import server/scenarios { CommandResult, run_command, start_command, write_file }

const coaster: [u8] = embed "../examples/coaster.json"
const listing: [u8] = embed "../test/listing.out"
const findings: [u8] = embed "../test/findings.out"

fn with_booklet(scene: fn()) {
  scenarios.run(main, autostart: false, () => {
    write_file("booklet.json", coaster)
    scene()
  })
}

fn printed(expected: [u8]) -> CommandResult { CommandResult { stdout: expected.utf8_lossy() } }

fn refused(exit_code: u8, message: Str) -> CommandResult {
  CommandResult { exit_code, stderr: "screener: {message}\n" }
}

test "every condition is listed" with scenarios {
  with_booklet(() => { expect run_command("booklet.json") == printed(listing) })
}

// Returns the report's first line and headings, and the name in each row.
fn outline(arguments: Str) -> List<Text> {
  result = run_command("booklet.json {arguments}")
  expect result.exit_code == 0 and result.stderr == ""
  lines = result.stdout.lines().filter(line => {
    not ["  ", "name ", "Weights "].any(start => line.starts_with(start)) and line != ""
  })

  lines.map(line => Text(line.cut_text("  ").0))
}

test "matches and undecided conditions are listed apart" with scenarios {
  with_booklet(() => {
    // In the ballast exchange, the solid GM is 0.395 and the corrected GM is -0.001.
    expect outline("'gm >= 0.35 and draft < 5.6 and cargo > 0'") == [
      "MV Example: 1 match and 1 undecided, of 8 conditions",
      "MATCHES",
      "Containers departure",
      "UNDECIDED",
      "Project cargo",
    ]
    expect outline("'draft > 7'") == ["MV Example: 0 matches and 0 undecided, of 8 conditions"]
  })
}

test "the spec's example" with scenarios {
  with_booklet(() => {
    expect run_command("booklet.json 'gm_corrected >= 0.35 and trim between aft limits'")
      == printed(findings)
  })
}

test "matches are sorted as asked, and the sort field is shown" with scenarios {
  with_booklet(() => {
    expect outline("'cargo > 4000' --sort -cargo,gm")[2..]
      == ["Grain arrival", "Grain departure", "Steel coils"]
    expect run_command("booklet.json -s fuel").stdout.contains("gm_corrected     fuel\n")
    expect run_command("booklet.json --sort 'gm desc'")
      == refused(2, "--sort: expected the end at byte 3")
  })
}

test "a match that lacks the sort field is still a match" with scenarios {
  with_booklet(() => {
    expect outline("'trim > 1' --sort -gm")[1..]
      == ["MATCHES", "Ballast arrival", "Ballast departure", "Project cargo"]
  })
}

test "a mistake in the search ends with 2" with scenarios {
  with_booklet(() => {
    expect run_command("booklet.json 'gm > high'").exit_code == 2
    expect run_command("booklet.json gm") == refused(2, "gm has to be compared with a number")
  })
}

test "a booklet that's missing or wrong ends with 1" with scenarios {
  with_booklet(() => {
    write_file("empty.json", "\{}")
    expect run_command("x") == refused(1, "x: no such file or folder")
    expect run_command("empty.json") == refused(1, `empty.json: line 1: "ship": is needed`)
  })
}

test "a reader that goes away ends the tool with 141" with scenarios {
  with_booklet(() => {
    process = start_command("booklet.json")
    process.close_output()
    expect process.wait_for_exit(1m) == 141
  })
}

// The rest compares the command with a model, which is written from the spec and the textbook
// formulas, in floats. It calls nothing of the program's.

type Tenths = Int where 0 <= it <= 100
type Area = Int where 1 <= it <= 2000
type Fill = empty | pressed | part(Tenths)
data TankPlan { low_inertia: Area, middle_inertia: Area, high_inertia: Area }
data CargoPlan { weight: Area, vcg: Tenths?, lcg: Tenths? }
data ConditionPlan { cargo: [CargoPlan; 2], fills: [Fill; 2] }
data Plan { tanks: [TankPlan; 2], conditions: [ConditionPlan; 3] }

fn Fill.percent(self) -> Int {
  match self {
    :empty => 0
    :pressed => 100
    :part(percent) => percent
  }
}

fn object(members: [Text]) -> Text { "\{{members.join(", ").replace("'", "\"")}}" }

fn Plan.json(self) -> Text {
  var tanks = List<Text>(), conditions = List<Text>()
  for at, tank in @tanks {
    rows = [(0, tank.low_inertia), (50, tank.middle_inertia), (100, tank.high_inertia)]
    levels = rows.map(((percent, inertia)) => {
      object([
        "'percent': {percent}, 'vcg': {percent / 50}, 'lcg': {20 + 50 * at}, 'inertia': {inertia}",
      ])
    })

    tanks.push(object([
      "'name': 'T{at}', 'kind': 'ballast', 'capacity': 800, 'density': 1.025",
      "'levels': [{levels.join(", ")}]",
    ]))
  }

  for at, condition in @conditions {
    items = condition.cargo.map(cargo => {
      var members: List<Text> = ["'name': 'Cargo', 'kind': 'cargo', 'weight': {cargo.weight}"]
      if cargo.vcg is some(vcg) { members.push("'vcg': {F64(vcg) / 10}") }
      if cargo.lcg is some(lcg) { members.push("'lcg': {lcg}") }
      object(members)
    })

    fills = [0, 1].map(tank => object([
      "'tank': 'T{tank}', 'percent': {condition.fills[tank].percent()}",
    ]))
    conditions.push(object([
      "'name': 'C{at}', 'items': [{items.join(", ")}], 'tanks': [{fills.join(", ")}]",
    ]))
  }

  lightship = object(["'weight': 2000, 'vcg': 6, 'lcg': 47"])
  light = object(["'displacement': 2000, 'draft': 2, 'km': 8, 'lcb': 50, 'lcf': 48, 'mct': 80"])
  deep = object(["'displacement': 6000, 'draft': 5, 'km': 6, 'lcb': 48, 'lcf': 44, 'mct': 110"])
  ship =
    object(["'name': 'M', 'lbp': 100, 'lightship': {lightship}, 'hydrostatics': [{light}, {deep}]"])
  object(["'ship': {ship}, 'tanks': [{tanks.join(", ")}], 'conditions': [{conditions.join(", ")}]"])
}

// Returns the report's columns of numbers, in its order.
fn Plan.model(self, condition: ConditionPlan) -> List<F64?> {
  var weight = 2000.0, vertical = 2000.0 * 6, longitudinal = 2000.0 * 47, free_surface = 0.0
  for cargo in condition.cargo {
    weight += F64(cargo.weight)
    vertical += F64(cargo.weight) * F64(cargo.vcg else 0) / 10
    longitudinal += F64(cargo.weight) * F64(cargo.lcg else 0)
  }

  for at, tank in @tanks {
    percent = F64(condition.fills[at].percent())
    water = 820 * percent / 100
    weight += water
    vertical += water * percent / 50
    longitudinal += water * F64(20 + 50 * at)
    if percent != 0 and percent != 100 {
      free_surface += 1.025
        * F64(max(tank.low_inertia, max(tank.middle_inertia, tank.high_inertia)))
    }
  }

  if weight > 6000 { return [weight, none, none, none, none, none, none] }
  t = (weight - 2000) / 4000
  draft = 2 + 3 * t
  trim = (weight * (50 - 2 * t) - longitudinal) / (100 * (80 + 30 * t))
  aft = draft + trim * (48 - 4 * t) / 100
  gm = 8 - 2 * t - vertical / weight

  trimmed: List<F64?> = if condition.cargo.all(cargo => cargo.lcg is not none) {
    [aft - trim, aft, trim]
  } else {
    [none, none, none]
  }

  gms: List<F64?> = if condition.cargo.all(cargo => cargo.vcg is not none) {
    [gm, gm - free_surface / weight]
  } else {
    [none, none]
  }

  afloat: List<F64?> = [weight, draft]
  afloat + trimmed + gms
}

// Returns the numbers in each row of the listing.
fn listed_figures() -> List<List<F64?>> {
  result = run_command("booklet.json")
  rows = result.stdout.lines().filter(line => line.starts_with("C"))
  expect rows.size == 3
  rows.map(row => row.words().list()[1..].map(word => word.to_float()))
}

test "the figures are the textbook's, to a few millimetres" (plan: Plan) with scenarios {
  with_booklet(() => {
    write_file("booklet.json", plan.json())
    for at, row in listed_figures() {
      for column, exact in plan.model(plan.conditions[at]) {
        expect (row[column] is none) == (exact is none)
        if row[column] is some(shown) and exact is some(wanted) {
          expect (shown - wanted).abs() < 0.003
          if column >= 5 { expect shown <= wanted + 1e-9 }  // GM is never rounded up.
        }
      }
    }
  })
}

table Asked | column: Size {
  draft     | 1
  trim      | 4
  gm        | 6
}

type Search =
  | at_least(Asked, i8)
  | differs(Asked, i8)
  | between(Asked, i8, u8)
  | both(Search, Search)
  | either(Search, Search)
  | opposite(Search)

fn metres(tenths: Int) -> F64 { F64(tenths) / 10 }

fn Search.typed(self) -> Text {
  match self {
    :at_least(field, n) => "{field.name} >= {metres(n)}"
    :differs(field, n) => "{field.name} != {metres(n)}"
    :between(field, n, width) => "{field.name} between {metres(n)} and {metres(Int(n) + width)}"
    :both(a, b) => "({a.typed()} and {b.typed()})"
    :either(a, b) => "({a.typed()} or {b.typed()})"
    :opposite(a) => "not {a.typed()}"
  }
}

// Returns none if the row lacks any field that the search names.
fn Search.model(self, row: [F64?]) -> Bool? {
  match self {
    :at_least(field, n) => (try row[field.column]) >= metres(n)
    :differs(field, n) => (try row[field.column]) != metres(n)
    :between(field, n, width) => metres(n) <= (try row[field.column]) <= metres(Int(n) + width)
    :both(a, b) => [try a.model(row), try b.model(row)] == [true, true]
    :either(a, b) => [try a.model(row), try b.model(row)] != [false, false]
    :opposite(a) => not (try a.model(row))
  }
}

test "a search finds what the model finds, in order" (plan: Plan, asked: Search, key: Asked)
    with scenarios {
  with_booklet(() => {
    write_file("booklet.json", plan.json())
    rows = listed_figures()
    sorted = [0, 1, 2].sorted_by(at => -(rows[at][key.column] else -1e9))
    matches = sorted.filter(at => asked.model(rows[at]) == true).map(at => "C{at}")
    undecided = sorted.filter(at => asked.model(rows[at]) is none).map(at => "C{at}")

    var expected = List<Text>()
    if not matches.is_empty() {
      expected.push("MATCHES")
      expected += matches
    }

    if not undecided.is_empty() {
      expected.push("UNDECIDED")
      expected += undecided
    }

    expect outline("'{asked.typed()}' --sort -{key.name}")[1..] == expected
  })
}
