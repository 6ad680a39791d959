const rows: Table = [
  Row { displacement: 4000, draft: 3, km: 9, lcb: 52, lcf: 50, mct: 80 },
  Row { displacement: 8000, draft: 6, km: 8, lcb: 50, lcf: 30, mct: 120 },
]

const halfway = Row { displacement: 6000, draft: 4.5, km: 8.5, lcb: 51, lcf: 40, mct: 100 }

test "every column is interpolated, and only inside the table" {
  expect row_at(rows, 6000) == halfway
  expect row_at(rows, 4000) == rows[0]
  expect row_at(rows, 8000) == rows[1]
  expect row_at(rows, each(3999.999, 8000.001)) is none
}

test "KM is rounded down" { expect row_at(rows, 4000.001)?.km == 8.999 }

test "the trim is shared about the centre of flotation" {
  // 6000 t × 1 m / (100 × 100 t·m/cm) is 0.6 m, and 40% of the length is aft of the LCF.
  expect waterline_at(halfway, 100, lcg: 50) == Waterline { aft: 4.74, forward: 4.14 }
  expect waterline_at(halfway, 100, lcg: 50).trim() == 0.6
  expect waterline_at(halfway, 100, lcg: 52) == Waterline { aft: 4.26, forward: 4.86 }
  expect waterline_at(halfway, 100, lcg: 51) == Waterline { aft: 4.5, forward: 4.5 }
}

test "any row and centre give a waterline" (row: Row, lcg: Position) {
  waterline = waterline_at(row, 1000, lcg)
  expect waterline.trim().units.sign() * (row.lcb - lcg).units.sign() >= 0
}
