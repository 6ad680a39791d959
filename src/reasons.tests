import ./barge { ballast, cargo, loaded }

// The condition's corrected GM is 0.475, and its trim is 0.25.
fn why(text: Str) -> Text {
  explain(Query.parse(text), loaded(cargo(2750), [ballast(25)])).join("; ")
}

test "each part of an and is given, with the condition's figures" {
  expect why("gm >= 0.35 and trim between 0 and 1")
    == "gm_corrected 0.475 >= 0.35; trim 0.250 >= 0; trim 0.250 <= 1"
  expect why("draft_aft > draft_fwd") == "draft_aft 2.625 > draft_fwd 2.375"
}

test "only the parts of an or that passed are given" {
  expect why("gm > 1 or slack_tanks = 1 or (trim > 0 and cargo = 0)") == "slack_tanks 1 = 1"
}

test "a negated test is worded as what's true" {
  expect why("not (gm > 1 and trim > 0)") == "gm_corrected 0.475 <= 1"
  expect why("not (gm >= 1 or trim < 0 or 1 <= trim)")
    == "gm_corrected 0.475 < 1; trim 0.250 >= 0; 1 > trim 0.250"
  expect why("trim != 0 and not not trim < 1") == "trim 0.250 != 0; trim 0.250 < 1"
  expect why("slack_tanks not in (0, 2) and name in ('Loaded')")
    == `slack_tanks 1 not in (0, 2); name "Loaded" in ("Loaded")`
  expect why("name contains 'oad' and name not like 'x%'")
    == `name "Loaded" contains "oad"; name "Loaded" not like "x%"`
}

test "a search that tests nothing has no reasons" { expect why("true") == "" }

test "any search that's accepted can be explained" {
  operands = ["gm", "name", "slack_tanks", "1", "0.5", "'a'", "true", "null", "2027-01-01", "gm.x"]
  var texts = List<Text>()
  for left in operands {
    texts.extend([left, "{left} in ()", "{left} between 0 and 1"])
    for right in operands {
      texts.push("{left} in ({right})")
      for word in ["=", "!=", "<", "contains", "like"] { texts.push("{left} {word} {right}") }
    }
  }

  for text in texts {
    _ = Query.parse(text) catch _ { continue }
    expect why("not ({text})") == why(text)
  }
}
