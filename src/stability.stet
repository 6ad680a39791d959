// Works out the figures of one loading condition.
import ./changes { Loading }
import ./comparison { Comparison }
import ./conditions { Condition }
import ./hydrostatics { Waterline, reaches }
import ./moments { Item }
import ./ships { Length, Lightship, Ship }
import ./tanks { Filling }
import ./units { Displacement, Height, Kind, Metres, Name, Position, TonneMetres, Tonnes }

// The reasons that a condition can lack a figure.
pub type Gap = no_vcg(item: Name) | no_lcg(item: Name) | outside_hydrostatics

pub type FreeSurfaceMoment = TonneMetres where 0 <= it <= 10_000_000_000
pub type Correction = Metres where 0 <= it <= 10_000_000_000_000  // that moment over 1 kg

// A figure is none if the booklet doesn't give enough to work it out.
pub data Figures {
  name: Name,
  displacement: Displacement,
  deadweight: Tonnes,
  cargo: Tonnes,
  ballast: Tonnes,
  fuel: Tonnes,
  lcg: Position?,
  draft: Length?,
  waterline: Waterline?,
  km: Length?,
  kg_solid: Height?,
  slack_tanks: List<Filling>,
  free_surface_moment: FreeSurfaceMoment,
  free_surface_correction: Correction,
  gaps: List<Gap>,
  loading: Loading,
  comparison: Comparison? = none,  // with the user's plan, if there is one
}

pub fn Figures.gm_solid(self) -> Metres? { (try @km) - (try @kg_solid) }
pub fn Figures.kg_corrected(self) -> Metres? { (try @kg_solid) + @free_surface_correction }

pub fn Figures.gm_corrected(self) -> Metres? {
  // It's known whenever the solid GM is, and is never above it.
  claim match @gm_solid() {
    some(solid) => result is some(corrected)
      and corrected <= solid
      and corrected == solid - @free_surface_correction
    none => result is none
  }

  (try @km) - (try @kg_corrected())
}

// A condition's totals are beyond any ship's.
pub table TooLarge | message: Str {
  weight           | "its displacement is over 5,000,000 t"
  free_surface     | "its free-surface moments add up to over 10,000,000,000 t·m"
}

pub spec fn has_every_vcg(items: [Item]) -> Bool {
  every item in items { item.weight == 0 or item.vcg is not none }
}

pub spec fn has_every_lcg(items: [Item]) -> Bool {
  every item in items { item.weight == 0 or item.lcg is not none }
}

spec fn is_gap(gap: Gap, items: [Item], is_in_table: Bool) -> Bool {
  match gap {
    :no_vcg(name) => any item in items {
      item.name == name and item.weight != 0 and item.vcg is none
    }
    :no_lcg(name) => any item in items {
      item.name == name and item.weight != 0 and item.lcg is none
    }
    :outside_hydrostatics => not is_in_table
  }
}

spec fn kilograms_of(items: [Item], kind: Kind) -> Int {
  items.sum(item => if item.kind == kind { item.weight.units } else { 0 })
}

spec fn kilograms_in_tanks(fillings: [Filling], kind: Kind) -> Int {
  fillings.sum(filling => if filling.tank.kind == kind { filling.weight.units } else { 0 })
}

pub fn work_out(ship: Ship, condition: Condition) -> Figures fails TooLarge {
  // The drafts at the ends take the LCF to be measured from the aft perpendicular.
  proved require ship.is_measured_from_aft()

  // Every tank's moment is counted, once.
  claim if succeeds {
    result.free_surface_moment.units
      == condition.fillings.sum(filling => filling.free_surface_moment().units)
  }

  // The correction is that moment over the displacement, rounded up to a millimetre.
  claim if succeeds {
    (result.free_surface_correction.units - 1) * result.displacement.units
      < result.free_surface_moment.units * 1000
      <= result.free_surface_correction.units * result.displacement.units
  }

  // Slack water never goes unnoticed, and a ship that has none loses nothing.
  claim if succeeds {
    (result.free_surface_correction > 0)
      == condition.fillings.any(filling => filling.percent != 0 and filling.percent != 100)
  }

  // All of the ballast and fuel is in the tanks, so none of it escapes those rules.
  claim if succeeds {
    result.ballast.units == kilograms_in_tanks(condition.fillings, :ballast)
      and result.fuel.units == kilograms_in_tanks(condition.fillings, :fuel)
  }

  // The totals are those of everything on board.
  claim if succeeds {
    weights = all_weights(ship, condition)
    moments.total(weights) is some(total)
      and (result.displacement, result.kg_solid, result.lcg)
        == (total.displacement, total.kg, total.lcg)
      and result.deadweight == total.displacement - ship.lightship.weight
      and result.cargo.units == kilograms_of(weights, :cargo)
      and result.ballast.units == kilograms_of(weights, :ballast)
      and result.fuel.units == kilograms_of(weights, :fuel)
  }

  // What's compared with a plan is everything on board but the lightship.
  claim if succeeds {
    identical(result.loading.fillings, condition.fillings)
      and result.loading.cargo_items.units == kilograms_of(condition.items, :cargo)
      and result.loading.other_items.units == kilograms_of(condition.items, :other)
      and ship.lightship.weight.units + result.loading.kilograms()
        == all_weights(ship, condition).sum(item => item.weight.units)
  }

  // The slack tanks are all those that are neither empty nor pressed full, in the booklet's order.
  claim if succeeds {
    identical(
      result.slack_tanks,
      condition.fillings.filter(filling => filling.percent != 0 and filling.percent != 100),
    )
  }

  // A figure is missing exactly when the booklet lacks something that it's worked out from.
  claim if succeeds {
    (result.kg_solid is not none) == has_every_vcg(condition.items)
      and (result.lcg is not none) == has_every_lcg(condition.items)
      and (result.draft is not none) == reaches(ship.hydrostatics, result.displacement)
      and (result.km is not none) == reaches(ship.hydrostatics, result.displacement)
      and (result.waterline is not none)
        == (has_every_lcg(condition.items) and reaches(ship.hydrostatics, result.displacement))
  }

  // Every cause of a missing figure is given, and only true ones.
  claim if succeeds {
    every gap: Gap {
      result.gaps.has(gap)
        == is_gap(gap, condition.items, reaches(ship.hydrostatics, result.displacement))
    }
  }

  // The draft, KM and waterline are the table's for this displacement and this LCG.
  claim if succeeds and hydrostatics.row_at(ship.hydrostatics, result.displacement) is some(row) {
    result.draft == row.draft
      and result.km == row.km
      and if result.lcg is some(lcg) {
        result.waterline == hydrostatics.waterline_at(row, ship.lbp, lcg)
      }
  }

  items = all_weights(ship, condition)
  total = moments.total(items) else fail TooLarge.weight
  row = hydrostatics.row_at(ship.hydrostatics, total.displacement)
  moment = total_free_surface_moment(condition.fillings) else fail TooLarge.free_surface

  Figures {
    name: condition.name,
    displacement: total.displacement,
    deadweight: total.displacement - ship.lightship.weight,
    cargo: weight_of(items, :cargo),
    ballast: weight_of(items, :ballast),
    fuel: weight_of(items, :fuel),
    lcg: total.lcg,
    draft: row?.draft,
    waterline: if row is some(found) and total.lcg is some(lcg) {
      hydrostatics.waterline_at(found, ship.lbp, lcg)
    } else {
      none
    },
    km: row?.km,
    kg_solid: total.kg,
    slack_tanks: condition.fillings.filter(filling => filling.is_slack()),
    free_surface_moment: moment,
    free_surface_correction: Metres.units((moment.units * 1000).ceil_div(total.displacement.units)),
    gaps: find_gaps(items, is_in_table: row is not none),
    loading: Loading {
      cargo_items: weight_of(condition.items, :cargo),
      other_items: weight_of(condition.items, :other),
      fillings: condition.fillings,
    },
  }
}

fn all_weights(ship: Ship, condition: Condition) -> List<Item> {
  // The lightship, every item and every tank's contents are counted, once each.
  claim result.size == 1 + condition.items.size + condition.fillings.size
  claim result[0].kind is :other
    and result[0].weight == ship.lightship.weight
    and result[0].vcg == ship.lightship.vcg
    and result[0].lcg == ship.lightship.lcg
  claim every at, item in condition.items { result[1 + at] == item }
  claim every at, filling in condition.fillings {
    held = result[1 + condition.items.size + at]
    held.kind == filling.tank.kind
      and held.weight == filling.weight
      and held.vcg == filling.centre().0
      and held.lcg == filling.centre().1
  }

  claim result.sum(item => item.weight.units)
    == ship.lightship.weight.units
      + kilograms_of(condition.items, :cargo)
      + kilograms_of(condition.items, :other)
      + condition.fillings.sum(filling => filling.weight.units)

  // The ballast and the fuel are just those in the tanks.
  claim kilograms_of(result, :ballast) == kilograms_in_tanks(condition.fillings, :ballast)
  claim kilograms_of(result, :fuel) == kilograms_in_tanks(condition.fillings, :fuel)

  Lightship { weight, vcg, lcg } = ship.lightship
  lightship: List<Item> = [Item { name: "Lightship", kind: :other, weight, vcg, lcg }]
  lightship + condition.items + condition.fillings.map(contents)
}

fn contents(filling: Filling) -> Item {
  (vcg, lcg) = filling.centre()
  Item { name: filling.tank.name, kind: filling.tank.kind, weight: filling.weight, vcg, lcg }
}

fn weight_of(items: [Item], kind: Kind) -> Tonnes {
  claim result.units == kilograms_of(items, kind)

  items.filter(item => item.kind == kind).sum(item => item.weight)
}

fn total_free_surface_moment(fillings: [Filling]) -> FreeSurfaceMoment? {
  var total: FreeSurfaceMoment = 0
  for filling in fillings {
    total = try FreeSurfaceMoment.of(total + filling.free_surface_moment())
  }

  total
}

fn find_gaps(items: [Item], is_in_table: Bool) -> List<Gap> {
  claim every gap: Gap { result.has(gap) == is_gap(gap, items, is_in_table) }

  var gaps = List<Gap>()
  for item in items {
    if item.lacks_vcg() { gaps.push(:no_vcg(item.name)) }
    if item.lacks_lcg() { gaps.push(:no_lcg(item.name)) }
  }

  if not is_in_table { gaps.push(:outside_hydrostatics) }
  gaps
}
