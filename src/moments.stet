// Adds up weights and their moments, to find the centre of gravity.
import ./tables { is_nearest, is_rounded_up }
import ./units { Displacement, Height, Kind, Metres, Name, Position, Tonnes, Weight }

// A weight on board. The booklet may leave out either of its centres.
pub data Item { name: Name, kind: Kind, weight: Weight, vcg: Height?, lcg: Position? }

// An item that weighs nothing has no moment, wherever it is.
pub fn Item.lacks_vcg(self) -> Bool { @vcg is none and @weight > 0 }
pub fn Item.lacks_lcg(self) -> Bool { @lcg is none and @weight > 0 }

// These are whole numbers of kg and kg·mm. For any Displacement they stay below 2^53, so the sums
// are exact, and the order of the items can't change a result.
data Moments { weight: F64, vertical: F64, longitudinal: F64 }
Moments is vector

// A missing centre adds no moment here, and `total` then gives no centre on that axis.
fn Item.moments(self) -> Moments {
  one_kilogram = Moments {
    weight: 1,
    vertical: F64(@vcg?.units else 0),
    longitudinal: F64(@lcg?.units else 0),
  }

  one_kilogram * F64(@weight.units)
}

pub data Total { displacement: Displacement, kg: Height?, lcg: Position? }

// Returns none if the items' total weight isn't a Displacement. KG is rounded up, which is the safe
// side for GM.
pub fn total(items: [Item]) -> Total? {
  // A centre is missing exactly when one of the weights has none.
  claim if result is some(found) {
    (found.kg is none) == items.any(item => item.weight > 0 and item.vcg is none)
      and (found.lcg is none) == items.any(item => item.weight > 0 and item.lcg is none)
  }

  // The sums are exact, though they're floats. The prover doesn't follow exact rounding.
  tested claim if result is some(found) {
    kilograms = items.sum(item => item.weight.units)
    vertical = items.sum(item => item.weight.units * (item.vcg?.units else 0))
    longitudinal = items.sum(item => item.weight.units * (item.lcg?.units else 0))
    found.displacement.units == kilograms
      and (if found.kg is some(kg) { is_rounded_up(kg.units, vertical, kilograms) })
      and (if found.lcg is some(lcg) { is_nearest(lcg.units, longitudinal, kilograms) })
  }

  tested claim (result is not none) == (0 < items.sum(item => item.weight.units) <= 5_000_000_000)

  var sum = Moments { weight: 0, vertical: 0, longitudinal: 0 }
  for item in items { sum += item.moments() }

  displacement = try Displacement.of(Tonnes.units(try sum.weight.to_int()))
  kg = lever(sum.vertical, displacement, :ceiling)
  lcg = lever(sum.longitudinal, displacement, :half_even)
  Total {
    displacement,
    kg: if items.any(item => item.lacks_vcg()) { none } else { kg },
    lcg: if items.any(item => item.lacks_lcg()) { none } else { lcg },
  }
}

fn lever(moment: F64, displacement: Displacement, rounding: Round) -> Position {
  whole = moment.to_int() else panic("a displacement's moments are below 2^53")
  Metres.units(whole).div(displacement.units, rounding)
}
