const known: List<Limits> = [
  Limits { field: :trim, name: "aft", min: 0.25, max: 1.5 },
  Limits { field: :draft, name: "aft", min: 3, max: 6 },
]

fn outcome(text: Str) -> Text {
  expand(text, known).text catch e { e.message }
}

test "named limits are the booklet's, for that field" {
  expect outcome("gm_corrected >= 0.35 and trim between aft limits")
    == "gm_corrected >= 0.35 and (trim >= 0.25 and trim <= 1.5)"
  expect outcome("Draft BETWEEN Aft Limits") == "(draft >= 3 and draft <= 6)"
}

test "between takes numbers, and may be negated" {
  expect outcome("(trim between -1 and 0.5)or gm not between 1 and 1 and true")
    == "((trim >= -1 and trim <= 0.5))or (gm_corrected < 1 or gm_corrected > 1) and true"
  expect outcome("not trim between 0 and 1") == "not (trim >= 0 and trim <= 1)"
}

test "quoted text is left alone" {
  text = each(
    `name = "trim between aft limits"`,
    `name = 'é \' trim between 0 and 1'`,
    `name = "trim between \`,
    "é ≥ 1",
    "",
  )
  expect outcome(text) == text
}

test "a range that makes no sense is refused" {
  expect outcome("trim between fore limits")
    == `the booklet has no "fore" limits for trim. It has: aft`
  expect outcome("gm between aft limits") == `the booklet has no "aft" limits for gm_corrected`
  expect outcome("trim between 2 and 1") == "between 2 and 1 is empty: put the smaller number first"
  expect outcome("gm_solid between 1 and 2").starts_with("gm_solid can't be used")

  ending = each("", "aft", "limits", "1 and", "1 or 2", "a and b", "NaN and 1")
  expect outcome("trim between {ending}").starts_with("between needs two numbers")
}
