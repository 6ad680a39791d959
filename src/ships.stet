// A ship as its booklet gives it, and every rule that refuses one. Those in the types are checked
// as the file is read, and `refuse_impossible` checks the rest.
import json
import ./refusals { Invalid }
import ./tables
import ./units { Displacement, Height, Metres, Name, TonneMetres }

pub type Length = Metres where 0 < it <= 1000
pub type TrimMoment = TonneMetres where 0 < it <= 1_000_000  // to change trim by 1 cm

// A centre of the ship itself. `refuse_misplaced_centres` checks it against the lbp.
pub type Centre = Metres
  where 0 < it <= 1000,
    "must be measured forward of the aft perpendicular, and lie from a quarter to three quarters of the lbp"

pub data Row {
  displacement: Displacement,
  draft: Length,  // at the centre of flotation
  km: Length,
  lcb: Centre,
  lcf: Centre,
  mct: TrimMoment,
}

pub type Table = List<Row>
  where it.size >= 2, "must have two rows or more",
    tables.is_rising(it, row => row.displacement.units), "must be in order of rising displacement",
    tables.is_rising(it, row => row.draft.units),
    "must have a draft in each row that's more than the row before's"

// No weight has its centre right on the keel, so a vcg of 0 stands for one that wasn't known.
pub type AboveKeel = Height where it != 0, "must be more than 0"

pub data Lightship { weight: Displacement, vcg: AboveKeel, lcg: Centre }

pub data Ship {
  name: Name,
  lbp: Length,  // between perpendiculars
  lightship: Lightship,
  hydrostatics: Table,
}

// These rules aren't a `where` on Ship, since that couldn't say which row is wrong.
pub fn Ship.refuse_impossible(self) fails Invalid {
  claim succeeds == (@is_measured_from_aft() and @has_close_rows() and @has_mct_per_centimetre())

  refuse_misplaced_centres(self)
  refuse_distant_rows(self)
  refuse_mct_per_metre(self)
}

// A ship's own centres are near midships, so any others were measured from somewhere else.
pub spec fn Ship.is_measured_from_aft(self) -> Bool {
  is_in_middle_half(@lightship.lcg, @lbp) and every row in @hydrostatics {
    is_in_middle_half(row.lcb, @lbp) and is_in_middle_half(row.lcf, @lbp)
  }
}

spec fn is_in_middle_half(centre: Centre, lbp: Length) -> Bool {
  lbp.units <= 4 * centre.units <= 3 * lbp.units
}

fn refuse_misplaced_centres(ship: Ship) {
  claim succeeds == ship.is_measured_from_aft()

  refuse_misplaced("lightship.lcg", ship.lightship.lcg, ship.lbp)
  for at, row in ship.hydrostatics {
    refuse_misplaced("hydrostatics[{at}].lcb", row.lcb, ship.lbp)
    refuse_misplaced("hydrostatics[{at}].lcf", row.lcf, ship.lbp)
  }
}

fn refuse_misplaced(place: Str, centre: Centre, lbp: Length) {
  if lbp <= centre * 4 <= lbp * 3 { return }
  fail Invalid { message: "\"ship.{place}\": {centre_advice}" }
}

// A `where` can't take its message from a constant, so the constant is taken from Centre's `where`.
const centre_advice = why_not_a_centre("0")

fn why_not_a_centre(figure: Str) -> Text {
  _ = json.decode<Centre>(figure) catch e { return "{e.reason}" }
  panic("the figure isn't a Centre")
}

// KM's curve sags below the straight line between two rows, so a wide gap overstates GM.
pub spec fn Ship.has_close_rows(self) -> Bool {
  every at in 1..@hydrostatics.size { @hydrostatics[at].draft - @hydrostatics[at - 1].draft <= 1 }
}

fn refuse_distant_rows(ship: Ship) {
  claim succeeds == ship.has_close_rows()

  rows = ship.hydrostatics
  for at in 1..rows.size {
    if rows[at].draft > rows[at - 1].draft + 1 {
      fail Invalid {
        message: "\"ship.hydrostatics[{at}].draft\": must be at most 1 m more than the row before's. "
          + "It's best to copy every row",
      }
    }
  }
}

// The limit is about twelve times a box-shaped hull's mct, and one per metre is a hundred times.
pub spec fn Ship.has_mct_per_centimetre(self) -> Bool {
  every row in @hydrostatics {
    row.mct.units <= row.displacement.units * @lbp.units / (100 * row.draft.units)
  }
}

fn refuse_mct_per_metre(ship: Ship) {
  claim succeeds == ship.has_mct_per_centimetre()

  for at, row in ship.hydrostatics {
    if row.mct.units * 100 * row.draft.units > row.displacement.units * ship.lbp.units {
      fail Invalid {
        message: "\"ship.hydrostatics[{at}].mct\": must be per centimetre of trim, "
          + "and at most the displacement × the lbp ÷ (100 × the draft)",
      }
    }
  }
}
