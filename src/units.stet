// The booklet's quantities, as exact decimals. The ranges are far beyond any ship's. They catch
// figures in the wrong unit, and keep the sums in moments.stet exact.

pub type Metres = Decimal(3)
pub type Tonnes = Decimal(3)
pub type TonneMetres = Decimal(3)

pub type Height = Metres where 0 <= it <= 1000  // above the keel

// A distance forward of the aft perpendicular. It's negative for what overhangs the stern.
pub type Position = Metres where -1000 <= it <= 1000
pub type Weight = Tonnes where 0 <= it <= 5_000_000
pub type Displacement = Tonnes where 0 < it <= 5_000_000

// Names are printed as they are, so they can't hold anything that would disturb a terminal.
pub type Name = Text where is_printable(it), "can't be blank or hold control characters"

fn is_printable(text: Str) -> Bool {
  not text.is_blank() and not text.chars.any(char => char < ' ' or char.is_unsafe_to_print())
}

pub type Kind = cargo | ballast | fuel | other
