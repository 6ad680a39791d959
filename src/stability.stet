// Works out the figures of one loading condition.
import ./hydrostatics { Length, Waterline }
import ./moments { Item }
import ./tanks { Filling }
import ./units { Displacement, Kind, Metres, Name, Position, TonneMetres, Tonnes }

pub data Lightship { weight: Displacement, vcg: Position, lcg: Position }

pub data Ship {
  name: Name,
  lbp: Length,  // between perpendiculars
  lightship: Lightship,
  hydrostatics: hydrostatics.Table,
} where hydrostatics.all(row => row.lcf <= lbp), "has an lcf that's beyond its lbp"

pub data Condition { name: Name, items: List<Item>, fillings: List<Filling> }

// The reasons that a condition can lack a figure.
pub type Gap = no_vcg(item: Name) | no_lcg(item: Name) | outside_hydrostatics

pub type FreeSurfaceMoment = TonneMetres where 0 <= it <= 10_000_000_000
pub type Correction = Metres where 0 <= it <= 10_000_000_000_000  // that moment over 1 kg

// A figure is none if the booklet doesn't give enough to work it out.
pub data Figures {
  name: Name,
  displacement: Displacement,
  deadweight: Tonnes,
  cargo: Tonnes,
  ballast: Tonnes,
  fuel: Tonnes,
  lcg: Position?,
  draft: Length?,
  waterline: Waterline?,
  km: Length?,
  kg_solid: Position?,
  slack_tanks: List<Filling>,
  free_surface_moment: FreeSurfaceMoment,
  free_surface_correction: Correction,
  gaps: List<Gap>,
}

pub fn Figures.gm_solid(self) -> Metres? { (try @km) - (try @kg_solid) }
pub fn Figures.kg_corrected(self) -> Metres? { (try @kg_solid) + @free_surface_correction }

pub fn Figures.gm_corrected(self) -> Metres? {
  // It's known whenever the solid GM is, and is never above it.
  claim match @gm_solid() {
    some(solid) => result is some(corrected)
      and corrected <= solid
      and corrected == solid - @free_surface_correction
    none => result is none
  }

  (try @km) - (try @kg_corrected())
}

// A condition's totals are beyond any ship's.
pub table TooLarge | message: Str {
  weight           | "its displacement is over 5,000,000 t"
  free_surface     | "its free-surface moments add up to over 10,000,000,000 t·m"
}

pub fn work_out(ship: Ship, condition: Condition) -> Figures fails TooLarge {
  // Every tank's moment is counted, once.
  claim if succeeds {
    result.free_surface_moment.units
      == condition.fillings.sum(filling => filling.free_surface_moment().units)
  }

  // The correction is that moment over the displacement, rounded up to a millimetre.
  claim if succeeds {
    (result.free_surface_correction.units - 1) * result.displacement.units
      < result.free_surface_moment.units * 1000
      <= result.free_surface_correction.units * result.displacement.units
  }

  // Slack water never goes unnoticed, and a ship that has none loses nothing.
  claim if succeeds {
    (result.free_surface_correction > 0)
      == condition.fillings.any(filling => filling.percent != 0 and filling.percent != 100)
  }

  items = all_weights(ship, condition)
  total = moments.total(items) else fail TooLarge.weight
  row = hydrostatics.row_at(ship.hydrostatics, total.displacement)
  moment = total_free_surface_moment(condition.fillings) else fail TooLarge.free_surface

  Figures {
    name: condition.name,
    displacement: total.displacement,
    deadweight: total.displacement - ship.lightship.weight,
    cargo: weight_of(items, :cargo),
    ballast: weight_of(items, :ballast),
    fuel: weight_of(items, :fuel),
    lcg: total.lcg,
    draft: row?.draft,
    waterline: if row is some(found) and total.lcg is some(lcg) {
      found.waterline(ship.lbp, lcg)
    } else {
      none
    },
    km: row?.km,
    kg_solid: total.kg,
    slack_tanks: condition.fillings.filter(filling => filling.is_slack()),
    free_surface_moment: moment,
    free_surface_correction: Metres.units((moment.units * 1000).ceil_div(total.displacement.units)),
    gaps: find_gaps(items, is_in_table: row is not none),
  }
}

fn all_weights(ship: Ship, condition: Condition) -> List<Item> {
  Lightship { weight, vcg, lcg } = ship.lightship
  lightship: List<Item> = [Item { name: "Lightship", kind: :other, weight, vcg, lcg }]
  lightship + condition.items + condition.fillings.map(contents)
}

fn contents(filling: Filling) -> Item {
  (vcg, lcg) = filling.centre()
  Item { name: filling.tank.name, kind: filling.tank.kind, weight: filling.weight(), vcg, lcg }
}

fn weight_of(items: [Item], kind: Kind) -> Tonnes {
  items.filter(item => item.kind == kind).sum(item => item.weight)
}

fn total_free_surface_moment(fillings: [Filling]) -> FreeSurfaceMoment? {
  var total: FreeSurfaceMoment = 0
  for filling in fillings {
    total = try FreeSurfaceMoment.of(total + filling.free_surface_moment())
  }

  total
}

fn find_gaps(items: [Item], is_in_table: Bool) -> List<Gap> {
  var gaps = List<Gap>()
  for item in items {
    if item.lacks_vcg() { gaps.push(:no_vcg(item.name)) }
    if item.lacks_lcg() { gaps.push(:no_lcg(item.name)) }
  }

  if not is_in_table { gaps.push(:outside_hydrostatics) }
  gaps
}
