import ./barge { ballast, cargo, loaded }

// Its solid GM is 0.675, and its corrected GM is 0.475. The tank's actual moment would give 0.575.
fn slack() -> Figures { loaded(cargo(2750), [ballast(25)]) }

fn mistake(text: Str, limits: [Limits] = []) -> Text {
  _ = Query.parse(text, limits) catch e { return e.message }
  "accepted"
}

test "each field has its figure" {
  text = each(
    "name = 'Loaded' and name contains 'load' and name not like 'x%'",
    "displacement = 5000 and deadweight = 3000 and cargo = 2750 and ballast = 250 and fuel = 0",
    "draft = 2.5 and draft_fwd = 2.375 and draft_aft = 2.625 and draft_max = draft_aft",
    "trim = 0.25 and lcg = 49.5 and slack_tanks in (1, 2)",
    "gm_corrected = 0.475 and GM = 0.475 and kg_corrected = 7.025 and kg = 7.025",
    "free_surface_moment = 1000 and free_surface_correction = 0.2",
  )
  expect Query.parse(text).verdict(slack()) == :passed
}

test "a ship that's down by the head is deepest forward" {
  expect Query.parse("trim = -0.3 and draft_max = 2.65").verdict(loaded(cargo(3000, lcg: 51)))
    == :passed
}

test "the corrected GM is tested, exactly" {
  expect Query.parse(each("gm >= 0.5", "gm > 0.475", "gm >= 0.4750001")).verdict(slack()) == :failed
  expect Query.parse(each("gm >= 0.475", "gm < 1e999", "gm > -1e-999")).verdict(slack()) == :passed
}

test "between includes both ends" {
  expect Query.parse(each("trim between 0.25 and 1", "trim between 0 and 0.25")).verdict(slack())
    == :passed
  expect Query.parse(each("trim not between 0.25 and 0.25", "trim between 0.251 and 1"))
      .verdict(slack())
    == :failed
}

test "with no parentheses, not comes before and, which comes before or" {
  (text, expected) = each(
    ("gm > 0 or gm > 1 and trim > 1", Verdict.passed),
    ("gm > 1 and trim > 1 or gm > 0", Verdict.passed),
    ("not gm > 0 or trim > 0", Verdict.passed),
    ("not gm > 1 and trim > 1", Verdict.failed),
    ("gm > 1 and trim not between 0 and 0.1", Verdict.failed),
    ("not trim between 0 and 0.1", Verdict.passed),
  )
  expect Query.parse(text).verdict(slack()) == expected
}

test "a condition that lacks a field is undecided, whatever the rest says" {
  text =
    each("gm > 0", "gm != 1", "not gm > 0", "cargo > 0 or gm > 0", "false and 0 < gm", "gm in (1)")
  expect Query.parse(text).verdict(loaded(cargo(3000, vcg: none))) == :undecided([:gm_corrected])
}

test "each missing field is given once, in the order it's first named" {
  text = "not (1 < trim or cargo > 0 and GM in (1)) or kg between 0 and 1 or gm_corrected > trim"
  expect Query.parse(text).verdict(loaded(cargo(3000, vcg: none, lcg: none)))
    == :undecided([:trim, :gm_corrected, :kg_corrected])
}

test "a missing field that wasn't asked about doesn't matter" {
  expect Query.parse("trim = 0").verdict(loaded(cargo(3000, vcg: none))) == :passed
}

test "a search that can't be answered is refused" {
  expect mistake("gm_solid > 1")
    == "gm_solid can't be used: a search always tests the corrected values"
  expect mistake("true or trym > 1")
    .starts_with(`there's no field named "trym". The fields are name,`)
  expect mistake(each("gm > '1'", "gm", "gm in (1, 'a')", "gm = name", "gm > 2027-01-01"))
    == "gm has to be compared with a number"
  expect mistake("name = 1") == "name has to be compared with text in quotes"
  expect mistake("gm contains 1") == "contains is for text, and gm is a number"
  expect mistake(each("gm = null", "gm != null")).starts_with("null can't be used")
  expect mistake(each("gm in ()", "true not in ()")) == "the list after `in` is empty"
  expect mistake(each("", " ")) == "the search is blank"
  expect mistake(each("gm.any()", "gm.any(^kg.any(^^trim > 0))"))
    == "gm is a single value, and has no parts"
  expect mistake("^gm > 1") == "the search is nested too deeply, or has a ^ before a field"
  expect mistake("gm >") == "expected a name or a value at byte 4: gm >"
}

test "a mistake in or around a range is placed in the search as it was typed" {
  (typed, problem) = each(
    ("gm >> 1 and trim between 0 and 1", "expected a name or a value at byte 4"),
    ("(trim between 0 and 1", "expected a closing parenthesis at byte 21"),
    ("gm between 0 and 1)", "expected the end at byte 18"),
    ("gm in trim between 0 and 1", "expected a value at byte 6"),
    (
      "gm between 0 and 1 or gm > $`x at byte 30`",
      "x at byte 30: there's no parameter with that name",
    ),
    ("not ".repeat(101) + "gm between 0 and 1", "the filter is nested more than 100 deep"),
  )
  expect mistake(typed) == "{problem}: {typed}"
}

test "a typed byte that isn't UTF-8 counts as one" {
  typed = system.decode_file_name(concat(["name = '", [0xc5], "lesund' or gm >> 1"]))
  expect mistake(typed) == "expected a name or a value at byte 24: {typed}"
}

test "a part of the search is quoted as it was typed too" {
  expect mistake("trim BETWEEN 2.50  and +.1")
    == "BETWEEN 2.50  and +.1 is empty: put the smaller number first"
  expect mistake(each("gm.any(kg between 0 and 1)", "gm.any(trim > 0)", "gm . x > 0"))
    == "gm is a single value, and has no parts"
  expect mistake("gm.x > 0").starts_with(`there's no field named "gm.x"`)
}

test "the first unknown name is reported, before any test that can't be answered" {
  (typed, name) = each(
    ("gm > 'a' and trym > 1", "trym"),
    ("trym > drift", "trym"),
    ("gm.any(^trym > 0)", "trym"),
    ("gm . x > trym", "trym"),
    ("gm.x > trym", "gm.x"),
    ("gm.any(kg > 0) or gm.kg > 0", "gm.kg"),
    ("trym.x > 0", "trym"),
    ("gm.kg < kg.gm", "gm.kg"),
    ("gm.any(^gm.x > gm . x)", "gm.x"),
    ("gm.x.any(^x.any(^^trim > 0))", "gm.x"),
  )
  expect mistake(typed).starts_with("there's no field named \"{name}\"")
}

test "the deepest search that's accepted can be answered" {
  for depth in 0..110 {
    text = "gm < 0 or gm > 0 and not (".repeat(depth) + "gm != 1" + ")".repeat(depth)
    query = Query.parse(text) catch _ {
      expect depth > 20
      continue
    }

    expect query.verdict(slack()) == if depth % 2 == 0 { :passed } else { :failed }
  }
}

// The rest strings pieces together into searches, most of which have a mistake.

table Span   | typed: Str {
  named      | "trim between aft limits"
  short      | "gm between 0 and 1"
  negated    | "KG not  BETWEEN +.50 and 1e3"
  spaced_out | "trim      between      -0.0000000 and 1.0000000"
}

table Other | typed: Str {
  both      | "and"
  either    | "or"
  opposite  | "not"
  open      | "("
  close     | ")"
  field     | "draft"
  sign      | ">"
  number    | "1"
  name_test | "name = 'Å between 0 and 1'"
  stray     | "≥"
  parameter | "$x"
}

type Piece = span(Span) | other(Other)

// Returns a test with no `between` that takes up just as many bytes.
fn Span.stand_in(self) -> Text { "(gm > 0".pad_end(@typed.size - 1) + ")" }

test "a mistake is reported just as it would be with a plain test in place of each range" (
  sound: List<Span>,
  rest: List<Piece>,
) {
  var pieces = List<Piece>()
  for span in sound { pieces.extend([Piece.span(span), :other(:both)]) }

  var typed = "gm > 0 or", plain = "gm > 0 or"
  for piece in pieces + rest {
    match piece {
      :span(span) => {
        typed.add(" {span.typed}")
        plain.add(" {span.stand_in()}")
      }
      :other(other) => {
        typed.add(" {other.typed}")
        plain.add(" {other.typed}")
      }
    }
  }

  said = mistake(typed, [Limits { field: :trim, name: "aft", min: 0, max: 1.5 }])
  _ = filters.parse(plain) catch e {
    expect said == "{e.public_message()}: {typed}"
    return
  }

  expect said == mistake(plain)
}
