// How the hull floats, from the booklet's even-keel hydrostatic table.
import ./ships { Length, Row, Table }
import ./tables { is_nearest, is_rounded_down, on_line }
import ./units { Displacement, Metres, Position }

// Returns none if the table doesn't reach this displacement. KM is rounded down, which is the safe
// side for GM.
pub fn row_at(rows: Table, displacement: Displacement) -> Row? {
  // The table answers for every displacement from its first row to its last, and for no other.
  claim (result is not none) == reaches(rows, displacement)

  // The answer is on the straight line between the rows on either side.
  claim if result is some(row) {
    row.displacement == displacement
      and any at in 1..rows.size { is_between(rows[at - 1], row, rows[at]) }
  }

  point = try tables.locate(rows, row => row.displacement.units, displacement.units)
  found = Row {
    displacement,
    draft: point.value(row => row.draft, :half_even),
    km: point.value(row => row.km, :floor),
    lcb: point.value(row => row.lcb, :half_even),
    lcf: point.value(row => row.lcf, :half_even),
    mct: point.value(row => row.mct, :half_even),
  }

  // Without this step, the proof needs a long search.
  prove is_between(point.below, found, point.above)
  found
}

// Taking on weight never lifts the ship.
pub proof fn heavier_floats_no_higher(rows: Table, light: Displacement, heavy: Displacement) {
  require light < heavy

  claim if row_at(rows, light) is some(before) and row_at(rows, heavy) is some(after) {
    before.draft <= after.draft
  }

  // Either both are between the same two rows, or there's a row between them.
  before = row_at(rows, light) else return
  after = row_at(rows, heavy) else return
  prove every i in 1..rows.size {
    every j in 1..rows.size {
      if is_between(rows[i - 1], before, rows[i]) and is_between(rows[j - 1], after, rows[j]) {
        before.draft <= after.draft
      }
    }
  } by {
    rises(rows, i, j - 1)
    rises(rows, j, i - 1)
    stays_between(rows[i - 1], before, rows[i])
    stays_between(rows[j - 1], after, rows[j])
    keeps_order(rows[i - 1], before, after, rows[i])
  }
}

proof fn rises(rows: Table, low: Int, high: Int) {
  claim if 0 <= low <= high < rows.size {
    rows[low].displacement <= rows[high].displacement and rows[low].draft <= rows[high].draft
  }

  if 0 <= low < high < rows.size { rises(rows, low, high - 1) }
}

proof fn stays_between(below: Row, row: Row, above: Row) {
  require below.displacement < above.displacement, below.draft < above.draft

  claim if is_between(below, row, above) { below.draft <= row.draft <= above.draft }
}

proof fn keeps_order(below: Row, light: Row, heavy: Row, above: Row) {
  require light.displacement < heavy.displacement, below.draft < above.draft

  claim if is_between(below, light, above) and is_between(below, heavy, above) {
    light.draft <= heavy.draft
  }
}

pub spec fn reaches(rows: Table, displacement: Displacement) -> Bool {
  rows[0].displacement <= displacement <= rows[rows.size - 1].displacement
}

spec fn is_between(below: Row, row: Row, above: Row) -> Bool {
  part = row.displacement.units - below.displacement.units
  whole = above.displacement.units - below.displacement.units
  0 <= part <= whole
    and is_nearest(
      row.draft.units,
      on_line(below.draft.units, above.draft.units, part, whole),
      whole,
    )
    and is_rounded_down(row.km.units, on_line(below.km.units, above.km.units, part, whole), whole)
    and is_nearest(row.lcb.units, on_line(below.lcb.units, above.lcb.units, part, whole), whole)
    and is_nearest(row.lcf.units, on_line(below.lcf.units, above.lcf.units, part, whole), whole)
    and is_nearest(row.mct.units, on_line(below.mct.units, above.mct.units, part, whole), whole)
}

// The drafts at the perpendiculars.
pub data Waterline { aft: Metres, forward: Metres }

// Trim is positive by the stern.
pub fn Waterline.trim(self) -> Metres { @aft - @forward }

// The ship trims about its centre of flotation, until its buoyancy is under its weight.
pub fn waterline_at(row: Row, lbp: Length, lcg: Position) -> Waterline {
  require row.lcf <= lbp

  // The ship is never deeper at the end that's away from its weight.
  claim if lcg <= row.lcb { result.forward <= row.draft <= result.aft }
  claim if lcg >= row.lcb { result.aft <= row.draft <= result.forward }

  // The trim is the trimming moment over the mct, and the draft at the LCF stays as it was.
  claim is_nearest(
    result.aft.units - result.forward.units,
    (row.lcb.units - lcg.units) * row.displacement.units,
    100 * row.mct.units,
  )
  claim is_nearest(
    result.aft.units - row.draft.units,
    (result.aft.units - result.forward.units) * row.lcf.units,
    lbp.units,
  )

  trim = (row.lcb - lcg).mul_div(row.displacement.units, 100 * row.mct.units, :half_even)
    else panic("the ranges of a row keep the trim small")
  aft_share = trim.mul_div(row.lcf.units, lbp.units, :half_even)
    else panic("a share of the trim is no more than the trim")
  Waterline { aft: row.draft + aft_share, forward: row.draft + aft_share - trim }
}
