// Tanks, what their contents weigh, and the rule for free surfaces.
import ./tables { is_half_even, is_nearest, is_rounded_up, on_line }
import ./units { Height, Kind, Metres, Name, Position, TonneMetres, Tonnes, Weight }

pub type Hundredths = Decimal(2)
pub type Thousandths = Decimal(3)
pub type TenThousandths = Decimal(4)

pub type Percent = Hundredths where 0 <= it <= 100         // of the tank's volume
pub type Capacity = Thousandths where 0 < it <= 1_000_000  // m³
pub type Density = TenThousandths where 0 < it <= 5        // t/m³

// Any excess is refused by its tank, which can say what it holds. A negative one is refused in the
// words that an item's Weight is.
pub type GivenWeight = Tonnes where 0 <= it, "must be 0 to 5000000"

// The second moment of area of the liquid's surface about its fore-and-aft axis, in m⁴.
pub type Inertia = Thousandths where 0 <= it <= 100_000_000

pub data Level { percent: Percent, vcg: Height, lcg: Position, inertia: Inertia }

// A table that left out some fillings could hide the largest free surface. So could one whose only
// rows are for an empty and a full tank, where booklets print an inertia of 0. They may print zeros
// for an empty tank's centre too, but a low filling's centre is read from that level.
pub type Levels = List<Level>
  where covers_all_fillings(it), "must rise from 0 to 100 percent",
    it.any(level => level.inertia > 0), "must have a level whose inertia is above 0",
    it[0].vcg != 0 or it[0].lcg != 0,
    "can't have both a vcg and an lcg of 0 at 0 percent. Give the centre of the tank's bottom"

fn covers_all_fillings(levels: [Level]) -> Bool {
  levels.size >= 2
    and levels[0].percent == 0
    and levels[levels.size - 1].percent == 100
    and tables.is_rising(levels, level => level.percent.units)
}

pub data Tank { name: Name, kind: Kind, capacity: Capacity, density: Density, levels: Levels }

fn Tank.weight_at(self, percent: Percent, density: Density) -> Weight {
  // It's the volume times the density, to the nearest kilogram.
  claim is_nearest(
    result.units,
    1000 * @capacity.units * percent.units * density.units,
    1000 * 100 * 100 * 10_000,
  )

  // The product has 3 + 2 + 4 decimal places and is a percentage, and a weight has 3 places.
  kilograms = (@capacity.units * percent.units).mul_div(density.units, 100_000_000, :half_even)
    else panic("a tank's weight fits in an Int")
  Tonnes.units(kilograms)
}

pub fn Tank.full_weight(self, density: Density) -> Weight {
  // It's the whole capacity times the density, to the nearest kilogram.
  claim is_nearest(result.units, @capacity.units * density.units, 10_000)

  @weight_at(100, density)
}

// A tank as it's filled in one loading condition.
pub type Filling {
  pub readonly tank: Frozen<Tank>,
  pub readonly percent: Percent,
  pub readonly weight: Weight,
  pub readonly density: Density,
}
  // No tank is ever taken to hold more than its full weight.
  claim @weight <= @tank.full_weight(@density)

  // A tank that has both liquid and room in it is slack, however it was given.
  claim if 0 < @weight < @tank.full_weight(@density) { 0 < @percent < 100 }

pub fn Filling.by_percent(take tank: Frozen<Tank>, percent: Percent, density: Density) -> Filling {
  // Its weight is the volume times the density, to the nearest kilogram.
  claim is_nearest(
    result.weight.units,
    1000 * result.tank.capacity.units * percent.units * density.units,
    1000 * 100 * 100 * 10_000,
  )

  weight = tank.weight_at(percent, density)
  Filling { tank, percent, weight, density }
}

// Returns none if that's more than the tank's full weight.
pub fn Filling.by_weight(
  take tank: Frozen<Tank>,
  weight: GivenWeight,
  density: Density,
) -> Filling? {
  full = tank.full_weight(density)
  if weight > full { return none }
  Filling { tank, percent: share(weight, full), weight, density }
}

// Rounding never takes a share to 0% or 100%, where the tank would lose its free surface.
fn share(weight: Weight, full: Weight) -> Percent {
  proved require weight <= full

  claim is_share(result, weight, full)

  if weight == 0 { return 0 }
  if weight == full { return 100 }
  nearest = weight.units.mul_div(10_000, full.units, :half_even) else panic("it's under 100%")
  Hundredths.units(nearest.clamp(1, 9999))
}

pub spec fn is_share(percent: Percent, weight: Weight, full: Weight) -> Bool {
  scaled = weight.units * 10_000  // the exact share in hundredths, times `full`
  if weight == 0 { return percent == 0 }
  if weight == full { return percent == 100 }
  if scaled < full.units { return percent == 0.01 }
  if scaled > 9999 * full.units { return percent == 99.99 }
  is_half_even(percent.units, scaled, full.units)
}

pub fn Filling.is_slack(self) -> Bool { 0 < @percent < 100 }

// Returns the contents' vcg and lcg. The vcg is rounded up, which is the safe side for GM.
pub fn Filling.centre(self) -> (Height, Position) {
  // Both are on the straight line between the levels on either side of the filling.
  claim any at in 1..@tank.levels.size {
    is_between(@tank.levels[at - 1], @tank.levels[at], @percent, result.0, result.1)
  }

  point = tables.locate(@tank.levels, level => level.percent.units, @percent.units)
    else panic("a tank's levels cover all fillings")
  vcg = point.value(level => level.vcg, :ceiling)
  lcg = point.value(level => level.lcg, :half_even)
  (vcg, lcg)
}

spec fn is_between(
  below: Level,
  above: Level,
  percent: Percent,
  vcg: Height,
  lcg: Position,
) -> Bool {
  part = percent.units - below.percent.units
  whole = above.percent.units - below.percent.units
  0 <= part <= whole
    and is_rounded_up(vcg.units, on_line(below.vcg.units, above.vcg.units, part, whole), whole)
    and is_nearest(lcg.units, on_line(below.lcg.units, above.lcg.units, part, whole), whole)
}

// Inertia is linear between levels, so its largest value over all fillings is at one of them.
fn Tank.largest_inertia(self) -> Inertia {
  widest = @levels.max_by(level => level.inertia.units) else panic("a tank has levels")
  widest.inertia
}

// Returns the moment that this tank counts against GM, rounded up to 0.001 t·m.
pub fn Filling.free_surface_moment(self) -> TonneMetres {
  // An empty or pressed-full tank counts for nothing, and any other counts for something.
  claim if @percent == 0 or @percent == 100 { result == 0 } else { result > 0 }

  // A slack tank counts for at least the moment at each level, and no more than the largest.
  claim if @percent != 0 and @percent != 100 {
    every level in @tank.levels {
      result.units * 10_000 >= level.inertia.units * @density.units
    }
  }

  claim any level in @tank.levels {
    (result.units - 1) * 10_000 < level.inertia.units * @density.units
  }

  if not @is_slack() { return 0 }
  TonneMetres.units((@tank.largest_inertia().units * @density.units).ceil_div(10_000))
}
