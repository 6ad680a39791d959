import ./recipes { Recipe }
import ./ships { Length, TrimMoment }
import ./units { Height, Kind, Metres, Position, TonneMetres }

const sample = """
  \{"ship": \{"name": "Barge", "lbp": 100,
    "lightship": \{"weight": 2000, "vcg": 6, "lcg": 50},
    "hydrostatics": [
      \{"displacement": 2000, "draft": 3, "km": 9, "lcb": 50, "lcf": 50, "mct": 100},
      \{"displacement": 8000, "draft": 4, "km": 6, "lcb": 50, "lcf": 50, "mct": 100}]},
   "tanks": [
    \{"name": "Aft", "kind": "ballast", "capacity": 1000, "density": 1, "levels": [
      \{"percent": 0, "vcg": 0, "lcg": 40, "inertia": 0},
      \{"percent": 100, "vcg": 2, "lcg": 40, "inertia": 1000}]},
    \{"name": "Fore", "kind": "fuel", "capacity": 100, "density": 0.9, "levels": [
      \{"percent": 0, "vcg": 0, "lcg": 80, "inertia": 20},
      \{"percent": 100, "vcg": 2, "lcg": 80, "inertia": 20}]}],
   "conditions": [
    \{"name": "Loaded", "items": [\{"name": "Steel", "kind": "cargo", "weight": 2750, "vcg": 8}],
     "tanks": [\{"tank": "Aft", "percent": 25}, \{"tank": "Fore", "percent": 100}]},
    \{"name": "Light", "items": [], "tanks": [\{"tank": "Aft", "percent": 50, "density": 1.025}]}]}
  """

fn verdict(source: Str) -> Text {
  _ = Booklet.read(source) catch e { return e.message }
  "accepted"
}

fn plan_verdict(booklet: Booklet, source: Str) -> Text {
  _ = booklet.read_plan(source) catch e { return e.message }
  "accepted"
}

// Returns why the sample is refused after this edit.
fn refusal(from: Str, to: Str) -> Text { verdict(sample.replace(from, to)) }

test "a booklet's conditions are worked out, in order" {
  [loaded, light] = Booklet.read(sample).conditions else panic("there are two")
  expect (loaded.name, loaded.displacement, loaded.free_surface_moment) == ("Loaded", 5090, 1000)
  expect loaded.gaps == [:no_lcg("Steel")]

  // Its own density replaces the tank's, and the tank that it doesn't list is empty.
  expect (light.name, light.displacement, light.free_surface_moment) == ("Light", 2512.5, 1025)
}

test "a mistake is reported with its place" {
  expect refusal(`"vcg": 8`, `"vgc": 8`)
    == `"conditions[0].items[0]": line 14: vgc isn't allowed here. Did you mean vcg?`
  expect refusal("2750", "-1") == `line 14: "conditions[0].items[0].weight": must be 0 to 5000000`
  expect refusal("0.9", "900") == `line 10: "tanks[1].density": must be more than 0 and at most 5`
  expect refusal(`"Light"`, `"\u001b[2J"`)
    == `line 16: "conditions[1].name": can't be blank or hold control characters`
  expect refusal("]}]}", "") == "line 16: must be JSON, but ends too soon"
}

test "a filling is never guessed, or rounded to pressed full" {
  place = `line 15: "conditions[0].tanks[0].percent"`
  expect refusal(`"percent": 25`, `"density": 1`)
    == `condition "Loaded": the tank "Aft" needs a percent or a weight`
  expect refusal(`"percent": 25`, `"percent": 100.01`) == "{place}: must be 0 to 100"
  expect refusal(`"percent": 25`, `"percent": 99.999`)
    == "{place}: must have at most 2 digits after the point"
}

test "a filling's weight is read as an item's is" {
  (typed, problem) = each(
    ("-0.001", "must be 0 to 5000000"),
    ("999.9999", "must have at most 3 digits after the point"),
  )
  expect refusal("2750", typed) == `line 14: "conditions[0].items[0].weight": ` + problem
  expect refusal(`"percent": 25`, "\"weight\": {typed}")
    == `line 15: "conditions[0].tanks[0].weight": ` + problem
}

test "any weight that's too much is refused with the full weight" {
  typed = each("1000.001", "5000000.001", "9000000000000.000")
  expect refusal(`"percent": 25`, "\"weight\": {typed}")
    == `condition "Loaded": the tank "Aft" `
      + "can't hold {typed} t, since its full weight is 1000.000 t"
}

test "a percent or a weight that's null is left out" {
  expect refusal(`"percent": 25`, `"percent": null, "weight": 250`) == "accepted"
  expect refusal(`"percent": 25`, `"percent": 25, "weight": null`) == "accepted"
  expect refusal(`"percent": 25`, `"percent": null`).ends_with("needs a percent or a weight")
}

test "a tank's table has to show its largest free surface" {
  expect refusal(`100, "vcg": 2, "lcg": 40`, `98, "vcg": 2, "lcg": 40`)
    == `line 7: "tanks[0].levels": must rise from 0 to 100 percent`
  expect refusal(`"inertia": 20`, `"inertia": 0`)
    == `line 10: "tanks[1].levels": must have a level whose inertia is above 0`
}

test "the hydrostatic table has to be in order, and fit the ship" {
  expect refusal("8000", "2000")
    == `line 3: "ship.hydrostatics": must be in order of rising displacement`
  first_row = `{"displacement": 2000, "draft": 3, "km": 9, "lcb": 50, "lcf": 50, "mct": 100},`
  expect refusal(first_row, "") == `line 3: "ship.hydrostatics": must have two rows or more`
  expect refusal(`"lbp": 100`, `"lbp": 49`)
    == `"ship.lightship.lcg": must be measured forward of the aft perpendicular, `
      + "and lie from a quarter to three quarters of the lbp"
}

test "an item is cargo or other, whatever it weighs" {
  kind = each(Kind.all)
  weight = each("0", "0.001", "2750")
  stores = "\{\"name\": \"Stores\", \"kind\": \"{kind.name}\", \"weight\": {weight}}"
  said = refusal(`"items": []`, "\"items\": [{stores}]")
  match kind {
    :cargo | :other => expect said == "accepted"
    :ballast | :fuel =>
      expect said.starts_with(`line 16: "conditions[1].items[0]": can't be ballast`)
  }
}

test "names have to fit together" {
  expect refusal(`"name": "Fore"`, `"name": "Aft"`) == `the booklet has two tanks named "Aft"`
  expect refusal(`"Light"`, `"Loaded"`) == `the booklet has two conditions named "Loaded"`
  expect refusal(`"tank": "Fore"`, `"tank": "For"`)
    == `condition "Loaded": there's no tank named "For"`
  expect refusal(`"tank": "Fore"`, `"tank": "Aft"`)
    == `condition "Loaded" has two fillings for the tank named "Aft"`
}

test "a condition that's too heavy is refused" {
  expect refusal("2750", "5000000") == `condition "Loaded": its displacement is over 5,000,000 t`
}

test "limits have to be a range of a number, with one meaning" {
  aft = `{"field": "trim", "name": "aft", "min": 0, "max": 1}`
  (limits, expected) = each(
    (aft, "accepted"),
    ("{aft}, {aft.replace("aft", "Aft")}", `the booklet has two limits named "trim aft"`),
    (aft.replace("0", "2"), `line 13: "limits[0]": has a min that's above its max`),
    (
      aft.replace("trim", "gm_solid"),
      `line 13: "limits[0].field": must be a field that a search can name, such as trim or gm`,
    ),
    (aft.replace("trim", "name"), `line 13: "limits[0]": must be for a field that's a number`),
  )
  expect refusal(`"conditions"`, "\"limits\": [{limits}], \"conditions\"") == expected
}

// Returns the sample with limits that are all named "usual", one for each of these fields.
fn with_limits_for(words: [Str]) -> Text {
  limits = words.map(
    word => `{"field": "FIELD", "name": "usual", "min": 0, "max": 1}`.replace("FIELD", word)
  )
  sample.replace(`"conditions"`, "\"limits\": [{limits.join(", ")}], \"conditions\"")
}

test "limits for gm are for the corrected GM" {
  expect Booklet.read(with_limits_for(["gm"])).limits.map(limits => limits.field) == [:gm_corrected]
}

test "limits name a field by just the words that a search does" {
  names = Field.all.map(field => field.name)
  typed = each(names + ["gm", "kg", "gm_solid", "kg_solid", "km", "trym", ""])
  word = each(typed.lower_ascii(), typed.upper_ascii())
  if fields.find(word) is some(field) and not field.is_text() {
    expect Booklet.read(with_limits_for([word])).limits.map(limits => limits.field) == [field]

    // A second spelling can't give the same limits a second meaning.
    expect Booklet.read(with_limits_for([word, field.name])) fails Invalid {
      message: "the booklet has two limits named \"{field.name} usual\"",
    }
  } else {
    expect Booklet.read(with_limits_for([word])) fails Invalid { .. }
  }
}

// The rest retypes one figure of a generated booklet, to see just which values are accepted there.

const number_bytes = ascii_set("0123456789.-")

// Returns a booklet for each place that has this key, with `figure` typed in that place alone.
fn each_retyped<D: Decimal>(source: Str, key: Str, figure: D) -> List<Text> {
  label = "\"{key}\": "
  parts = source.split_text(label).map(part => Text(part))
  List.filled_by(parts.size - 1, at => {
    after = parts[at + 1..].join(label)
    "{parts[..at + 1].join(label)}{label}{figure}{after[after.skip(0, number_bytes)..]}"
  })
}

// Returns each vcg's place in the order that they're typed, if a 0 would be refused there.
fn places_that_refuse_0(file: File) -> List<Text?> {
  var places: List<Text?> = ["ship.lightship.vcg"]
  for number, tank in file.tanks {
    places.push(if tank.levels[0].lcg == 0 { "tanks[{number}].levels" } else { none })
    places.grow_by(tank.levels.size - 1, none)
  }

  for number, entry in file.conditions { places += item_places(entry, "conditions[{number}].") }
  places
}

fn item_places(entry: ConditionEntry, prefix: Str) -> List<Text?> {
  var places = List<Text?>()
  for at, item in entry.items {
    if item.vcg is none { continue }
    places.push(if item.weight == 0 { none } else { "{prefix}items[{at}]" })
  }

  places
}

fn expect_vcg_verdict(said: Str, figure: Metres, place: Text?) {
  if figure < 0 {
    expect said.ends_with(`.vcg": must be 0 to 1000`)
  } else if figure == 0 and place is some(refused) {
    expect said.contains("\"{refused}\": ") and said.contains("vcg")
  } else {
    expect said == "accepted"
  }
}

test "no vcg is below the keel, and no solid weight's is on it" (recipe: Recipe, vcg: Position) {
  places = places_that_refuse_0(json.decode<File>(recipe.json()))
  for figure in [vcg, 0.001, 0, -0.001] {
    for at, source in each_retyped(recipe.json(), "vcg", figure) {
      expect_vcg_verdict(verdict(source), figure, places[at])
    }
  }
}

test "the vcgs in a user's plan are held to the same rule" (recipe: Recipe, vcg: Position) {
  booklet = Booklet.read(recipe.json())
  plan = recipe.condition_json(0)
  places = item_places(json.decode<ConditionEntry>(plan), prefix: "")
  for figure in [vcg, 0.001, 0, -0.001] {
    for at, source in each_retyped(plan, "vcg", figure) {
      expect_vcg_verdict(plan_verdict(booklet, source), figure, places[at])
    }
  }
}

// With any such lbp, a recipe's own centres are in the middle half of the ship.
type RecipeLength = Metres where 70 <= it <= 160
type Distance = Metres where -2000 <= it <= 2000

test "the lightship's lcg, and every lcb and lcf, have to be in the middle half of the lbp" (
  recipe: Recipe,
  lbp: RecipeLength,
  drawn: Distance,
) {
  source = each_retyped(recipe.json(), "lbp", lbp)[0]
  aftmost = Metres.units(lbp.units.ceil_div(4))
  foremost = Metres.units((3 * lbp.units).floor_div(4))
  for figure in [drawn, 0, aftmost - 0.001, aftmost, foremost, foremost + 0.001] {
    var places: List<(Text, Text)> = [("lightship.lcg", each_retyped(source, "lcg", figure)[0])]
    for key in ["lcb", "lcf"] {
      for at, retyped in each_retyped(source, key, figure) {
        places.push(("hydrostatics[{at}].{key}", retyped))
      }
    }

    for (place, retyped) in places {
      if aftmost <= figure <= foremost {
        expect verdict(retyped) == "accepted"
      } else {
        expect verdict(retyped)
          .contains("\"ship.{place}\": must be measured forward of the aft perpendicular")
      }
    }
  }
}

test "a tank's centre is free, unless it's all zeros at 0 percent" (
  recipe: Recipe,
  drawn_vcg: Height,
  drawn_lcg: Position,
) {
  source = recipe.json()
  var at = 1  // The first centre is the lightship's.
  for number, tank in json.decode<File>(source).tanks {
    for level in tank.levels {
      for (vcg, lcg) in [(drawn_vcg, drawn_lcg), (0, 0), (0.001, 0), (0, 0.001), (0, -0.001)] {
        said = verdict(each_retyped(each_retyped(source, "vcg", vcg)[at], "lcg", lcg)[at])
        if level.percent == 0 and vcg == 0 and lcg == 0 {
          expect said.contains("\"tanks[{number}].levels\": can't have both a vcg and an lcg of 0")
        } else {
          expect said == "accepted"
        }
      }

      at += 1
    }
  }
}

test "the lcg of an item is free" (recipe: Recipe, lcg: Position) {
  // The lightship's and the tanks' come first.
  first = 1 + json.decode<File>(recipe.json()).tanks.sum(tank => tank.levels.size)
  for source in each_retyped(recipe.json(), "lcg", lcg)[first..] {
    expect verdict(source) == "accepted"
  }
}

test "each draft has to be more than the one before, by 1 m at most" (
  recipe: Recipe,
  drawn: Length,
) {
  source = recipe.json()
  drafts = json.decode<File>(source).ship.hydrostatics.map(row => row.draft)
  for at, draft in drafts {
    var figures: List<Metres> = [drawn, draft.div(10, :ceiling), draft * 10]
    for other in drafts {
      for edge in [other - 1, other, other + 1] {
        figures.extend([edge - 0.001, edge, edge + 0.001])
      }
    }

    for figure in figures {
      said = verdict(each_retyped(source, "draft", figure)[at])
      if drafts[..at].any(before => before >= figure)
          or drafts[at + 1..].any(after => figure >= after) {
        expect said.contains(`"ship.hydrostatics": must have a draft`)
      } else if at > 0 and figure > drafts[at - 1] + 1 {
        expect said.starts_with("\"ship.hydrostatics[{at}].draft\": must be at most 1 m more")
      } else if drafts.get(at + 1) is some(next) and next > figure + 1 {
        expect said.starts_with("\"ship.hydrostatics[{at + 1}].draft\": must be at most 1 m more")
      } else {
        expect said == "accepted"
      }
    }
  }
}

test "each mct has to be within its own row's limit, which one per metre isn't" (
  recipe: Recipe,
  lbp: RecipeLength,
  drawn: TrimMoment,
) {
  source = each_retyped(recipe.json(), "lbp", lbp)[0]
  for at, row in json.decode<File>(source).ship.hydrostatics {
    problem = "\"ship.hydrostatics[{at}].mct\": must be per centimetre"
    expect verdict(each_retyped(source, "mct", row.mct * 100)[at]).starts_with(problem)

    most = TonneMetres.units(row.displacement.units * lbp.units / (100 * row.draft.units))
    for figure in [most, most + 0.001, drawn] {
      said = verdict(each_retyped(source, "mct", figure)[at])
      expect if figure <= most { said == "accepted" } else { said.starts_with(problem) }
    }
  }
}
