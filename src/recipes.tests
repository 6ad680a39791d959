// Recipes for generated booklets, and a model of their figures. It's written from the spec and the
// textbook formulas, in floats, and calls nothing of the program's.

type Tenths = Int where 0 <= it <= 100
type Amount = Int where 0 <= it <= 2000
type Hundredths = Int where 1 <= it <= 9999
type Hundreds = Int where 1 <= it <= 8
type Offset = Int where -20 <= it <= 20

type Kind = cargo | ballast | fuel | other
type ItemKind = Kind where it is :cargo | :other  // Ballast and fuel go in tanks.

table Liquid  | density: Int {  // in kg/m³
  sea_water   | 1025
  fresh_water | 1000
  diesel      | 847
}

data LevelRecipe { vcg: Tenths, lcg: Tenths, inertia: Amount }

// Its table has two to five levels.
data TankRecipe {
  kind: Kind,
  capacity: Hundreds,
  liquid: Liquid,
  bottom: LevelRecipe,
  inner: [LevelRecipe?; 3],
  top: LevelRecipe,
}
  where bottom.inertia > 0
      or top.inertia > 0
      or inner.any(level => level is some(found) and found.inertia > 0),
    bottom.vcg > 0 or bottom.lcg > 0

// How far a row of the hydrostatic table is from a straight line. Its draft is from 0.2 to 1 m more
// than the row before's.
data RowRecipe { draft: Offset, km: Offset, lcb: Offset, lcf: Offset, mct: Offset }

// Most weights are near an end, where rounding the percent could lose a free surface.
type Few = Int where 0 <= it <= 120
type Kilograms = Int where 0 <= it <= 820_000  // the most that any tank holds
type Weighing = anywhere(Kilograms) | above_empty(Few) | below_full(Few)

type Fill = unlisted | empty | pressed | whole(Tenths) | part(Hundredths) | weighed(Weighing)
data FillRecipe { fill: Fill, liquid: Liquid? }

// Most items have both centres, or most conditions would be undecided.
type Centres = both | also_both | both_again | no_vcg | no_lcg | neither

data ItemRecipe { kind: ItemKind, weight: Amount, vcg: Tenths, lcg: Tenths, centres: Centres }
  where weight == 0 or vcg > 0

pub table Stage   | text: Str {
  arrival         | "arrival"
  capital_arrival | "Arrival"
  departure       | "Departure"
}

pub data ConditionRecipe {
  stage: Stage,
  items: [ItemRecipe?; 3],
  fills: [FillRecipe; 3],
  lists_last_tank_first: Bool,
}

// Its hydrostatic table has two to five rows. A light ship is below the first of them.
pub data Recipe {
  is_light: Bool,
  first_row: RowRecipe,
  inner_rows: [RowRecipe?; 3],
  last_row: RowRecipe,
  tanks: [TankRecipe; 3],
  conditions: [ConditionRecipe; 4],
}

// Every booklet has these. The ends are in thousandths.
pub table Limits | field: Str     | label: Str | min: Int | max: Int {
  aft_trim       | "trim"         | "aft"      | 0        | 1500
  head_trim      | "trim"         | "forward"  | -3000    | -1
  aft_draft      | "draft_aft"    | "aft"      | 2500     | 4250
  comfortable    | "gm_corrected" | "comfort"  | 500      | 2000
}

pub fn Recipe.name(self, at: Size) -> Text { "{@conditions[at].stage.text} {9 - at}" }

fn Recipe.lightship(self) -> Int {
  if @is_light { 1500 } else { 2000 }
}

// Returns each row's displacement, draft, km, lcb, lcf and mct.
fn Recipe.hydrostatics(self) -> List<List<F64>> {
  recipes = [some(@first_row), @inner_rows[0], @inner_rows[1], @inner_rows[2], some(@last_row)]
  var rows = List<List<F64>>(), draft = 1400
  for at, weight in [2000, 2900, 3700, 5000, 6000] {
    row = recipes[at] else continue
    above = weight - 2000
    draft += 600 + 20 * row.draft
    thousandths = [
      weight * 1000,
      draft,
      8000 - above / 2 + 10 * row.km,
      50_000 - above / 2 + 50 * row.lcb,
      48_000 - above + 50 * row.lcf,
      80_000 + above * 15 / 2 + 100 * row.mct,
    ]
    rows.push(thousandths.map(n => F64(n) / 1000))
  }

  rows
}

// Returns each level with its percent.
fn TankRecipe.levels(self) -> List<(Int, LevelRecipe)> {
  var levels: List<(Int, LevelRecipe)> = [(0, @bottom)]
  for at, percent in [7, 50, 85] {
    if @inner[at] is some(level) { levels.push((percent, level)) }
  }

  levels + [(100, @top)]
}

fn TankRecipe.full_kilograms(self, filling: FillRecipe) -> Int {
  100 * @capacity * (filling.liquid else @liquid).density
}

fn Weighing.kilograms(self, full: Int) -> Int {
  match self {
    :anywhere(drawn) => drawn % (full + 1)
    :above_empty(few) => few
    :below_full(few) => full - few
  }
}

// It's the nearest share, or else the even one, of those that leave a slack tank slack.
fn nearest_hundredths(kilograms: Int, full: Int) -> Int {
  below = 10_000 * kilograms / full
  allowed =
    [below, below + 1].filter(share => kilograms == 0 or kilograms == full or 0 < share < 10_000)
  allowed.min_by(share => ((share * full - 10_000 * kilograms).abs(), share % 2))
    else panic("one of the two is allowed")
}

fn TankRecipe.hundredths(self, filling: FillRecipe) -> Int {
  full = @full_kilograms(filling)
  match filling.fill {
    :unlisted | :empty => 0
    :pressed => 10_000
    :whole(percent) => 100 * percent
    :part(hundredths) => hundredths
    :weighed(weighing) => nearest_hundredths(weighing.kilograms(full), full)
  }
}

fn TankRecipe.kilograms(self, filling: FillRecipe) -> Int {
  full = @full_kilograms(filling)
  if filling.fill is :weighed(weighing) { return weighing.kilograms(full) }
  full.mul_div(@hundredths(filling), 10_000, :half_even) else panic("it's small")
}

fn ItemRecipe.has_vcg(self) -> Bool { @centres is not :no_vcg | :neither }
fn ItemRecipe.has_lcg(self) -> Bool { @centres is not :no_lcg | :neither }

fn ConditionRecipe.listed_tanks(self) -> List<Size> {
  order: List<Size> = if @lists_last_tank_first { [2, 1, 0] } else { [0, 1, 2] }
  order.filter(at => @fills[at].fill is not :unlisted)
}

fn object(members: [Text]) -> Text { "\{{members.join(", ").replace("'", "\"")}}" }

fn TankRecipe.json(self, name: Str) -> Text {
  levels = @levels().map(((percent, level)) => object([
    "'percent': {percent}, 'vcg': {F64(level.vcg) / 10}",
    "'lcg': {level.lcg}, 'inertia': {level.inertia}",
  ]))
  object([
    "'name': '{name}', 'kind': '{@kind.name}', 'capacity': {100 * @capacity}",
    "'density': {F64(@liquid.density) / 1000}, 'levels': [{levels.join(", ")}]",
  ])
}

fn ConditionRecipe.json(self, name: Str, tanks: [TankRecipe]) -> Text {
  var items = List<Text>()
  for at, maybe in @items {
    item = maybe else continue
    var members: List<Text> = [
      "'name': 'I{at}', 'kind': '{item.kind.name}', 'weight': {item.weight}",
    ]
    if item.has_vcg() { members.push("'vcg': {F64(item.vcg) / 10}") }
    if item.has_lcg() { members.push("'lcg': {item.lcg}") }
    items.push(object(members))
  }

  fills = @listed_tanks().map(at => {
    filling = @fills[at]
    amount = if filling.fill is :weighed(_) {
      "'weight': {F64(tanks[at].kilograms(filling)) / 1000}"
    } else {
      "'percent': {F64(tanks[at].hundredths(filling)) / 100}"
    }

    var members: List<Text> = ["'tank': 'T{at}', {amount}"]
    if filling.liquid is some(own) { members.push("'density': {F64(own.density) / 1000}") }
    object(members)
  })

  object(["'name': '{name}', 'items': [{items.join(", ")}], 'tanks': [{fills.join(", ")}]"])
}

pub fn Recipe.condition_json(self, at: Size) -> Text { @conditions[at].json(@name(at), @tanks) }

pub fn Recipe.json(self) -> Text {
  rows = @hydrostatics().map(row => object([
    "'displacement': {row[0]}, 'draft': {row[1]}, 'km': {row[2]}",
    "'lcb': {row[3]}, 'lcf': {row[4]}, 'mct': {row[5]}",
  ]))
  lightship = object(["'weight': {@lightship()}, 'vcg': 6, 'lcg': 47"])
  ship = object([
    "'name': 'M', 'lbp': 100, 'lightship': {lightship}, 'hydrostatics': [{rows.join(", ")}]",
  ])
  tanks = List.filled_by(3, at => @tanks[at].json("T{at}"))
  conditions = List.filled_by(4, at => @condition_json(at))
  limits = Limits.all.map(range => object([
    "'field': '{range.field}', 'name': '{range.label}'",
    "'min': {F64(range.min) / 1000}, 'max': {F64(range.max) / 1000}",
  ]))
  object([
    "'ship': {ship}, 'limits': [{limits.join(", ")}]",
    "'tanks': [{tanks.join(", ")}], 'conditions': [{conditions.join(", ")}]",
  ])
}

data Load { kind: Kind, weight: F64, vcg: F64?, lcg: F64? }

// As NOTES.md says, the weight is rounded to a kilogram, and the vcg up to a millimetre.
fn TankRecipe.contents(self, filling: FillRecipe) -> Load {
  filled = @hundredths(filling)
  levels = @levels()
  next = levels.find_where(((percent, _)) => percent > 0 and 100 * percent >= filled)
    else panic("the last level is 100%")
  (from, below) = levels[next - 1]
  (to, above) = levels[next]
  t = F64(filled - 100 * from) / F64(100 * (to - from))
  millimetres = 100 * (F64(below.vcg) + t * F64(above.vcg - below.vcg))
  Load {
    kind: @kind,
    weight: F64(@kilograms(filling)) / 1000,
    vcg: (millimetres - 1e-9).ceil() / 1000,
    lcg: F64(below.lcg) + t * F64(above.lcg - below.lcg),
  }
}

pub data Slack { name: Text, percent: F64, moment: F64 }

pub fn Recipe.slack_tanks(self, at: Size) -> List<Slack> {
  var slack = List<Slack>()
  for tank in @conditions[at].listed_tanks() {
    filling = @conditions[at].fills[tank]
    kilograms = @tanks[tank].kilograms(filling)
    if kilograms == 0 or kilograms == @tanks[tank].full_kilograms(filling) { continue }
    largest =
      @tanks[tank].levels().map(((_, level)) => level.inertia).max() else panic("it has levels")
    slack.push(Slack {
      name: "T{tank}",
      percent: F64(@tanks[tank].hundredths(filling)) / 100,
      moment: F64(largest * (filling.liquid else @tanks[tank].liquid).density) / 1000,
    })
  }

  slack
}

fn Recipe.loads(self, condition: ConditionRecipe) -> List<Load> {
  var loads: List<Load> = [Load { kind: :other, weight: F64(@lightship()), vcg: 6, lcg: 47 }]
  for maybe in condition.items {
    item = maybe else continue
    loads.push(Load {
      kind: item.kind,
      weight: F64(item.weight),
      vcg: if item.has_vcg() { F64(item.vcg) / 10 } else { none },
      lcg: if item.has_lcg() { F64(item.lcg) } else { none },
    })
  }

  for at, tank in @tanks { loads.push(tank.contents(condition.fills[at])) }
  loads.filter(load => load.weight > 0)
}

fn weight_of(loads: [Load]) -> F64 { (loads.sum(load => load.weight) * 1000).round() / 1000 }

fn centre_of(loads: [Load], position: fn(Load) -> F64?) -> F64? {
  var moment = 0.0
  for load in loads { moment += load.weight * (try position(load)) }
  moment / weight_of(loads)
}

fn Recipe.row_for(self, weight: F64) -> List<F64>? {
  rows = @hydrostatics()
  if weight < 2000 or weight > 6000 { return none }
  next = rows.find_where(row => row[0] > 2000 and row[0] >= weight) else panic("it ends at 6000")
  t = (weight - rows[next - 1][0]) / (rows[next][0] - rows[next - 1][0])
  List.filled_by(6, column => (1 - t) * rows[next - 1][column] + t * rows[next][column])
}

// Returns each figure that the condition has, by its heading in the report.
pub fn Recipe.figures(self, at: Size) -> Map<Text, F64> {
  loads = @loads(@conditions[at])
  weight = weight_of(loads)
  slack = @slack_tanks(at)
  moment = slack.sum(tank => tank.moment)
  kg = centre_of(loads, load => load.vcg)
  lcg = centre_of(loads, load => load.lcg)

  var figures = Map<Text, F64>()
  figures["displacement"] = weight
  figures["deadweight"] = weight - F64(@lightship())
  for kind in [Kind.cargo, :ballast, :fuel] {
    figures[kind.name] = weight_of(loads.filter(load => load.kind == kind))
  }

  figures["slack_tanks"] = F64(slack.size)
  figures["free_surface_moment"] = moment
  figures["free_surface_correction"] = moment / weight
  if kg is some(height) { figures["kg_corrected"] = height + moment / weight }
  if lcg is some(place) { figures["lcg"] = place }

  some([_, draft, km, lcb, lcf, mct]) = @row_for(weight) else return figures
  figures["draft"] = draft
  if kg is some(height) {
    figures["gm_solid"] = km - height
    figures["gm_corrected"] = km - height - moment / weight
  }

  if lcg is some(place) {
    trim = weight * (lcb - place) / (100 * mct)
    aft = draft + trim * lcf / 100
    figures["trim"] = trim
    figures["draft_aft"] = aft
    figures["draft_fwd"] = aft - trim
    figures["draft_max"] = max(aft, aft - trim)
  }

  figures
}

// Returns why the condition lacks figures, in the report's words.
pub fn Recipe.gaps(self, at: Size) -> List<Text> {
  var gaps = List<Text>()
  for position, maybe in @conditions[at].items {
    item = maybe else continue
    if item.weight > 0 and not item.has_vcg() { gaps.push("\"I{position}\" has no vcg") }
    if item.weight > 0 and not item.has_lcg() { gaps.push("\"I{position}\" has no lcg") }
  }

  if not @figures(at).has("draft") {
    gaps.push("the displacement is outside the hydrostatic table")
  }

  gaps
}

// What a plan is compared by. Only a tank has a percent.
pub data Part { name: Text, percent: F64?, kilograms: Int }

// Returns the two totals of the items, and then every tank, listed or not.
pub fn Recipe.parts(self, at: Size) -> List<Part> {
  ConditionRecipe { items, fills, .. } = @conditions[at]
  var parts = List<Part>()
  for kind in [Kind.cargo, :other] {
    tonnes =
      items.filter_map(item => item).filter(item => item.kind == kind).sum(item => item.weight)
    parts.push(Part { name: "{kind.name} items", percent: none, kilograms: 1000 * tonnes })
  }

  for number, tank in @tanks {
    parts.push(Part {
      name: "T{number}",
      percent: F64(tank.hundredths(fills[number])) / 100,
      kilograms: tank.kilograms(fills[number]),
    })
  }

  parts
}
