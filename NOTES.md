# Notes

## Open questions about the spec
None.

## Rules that must always hold
1. Every slack tank costs me its largest free-surface moment, however little or much is in it.
2. An empty or pressed-full tank costs me no GM.
3. The corrected GM is never above the solid GM.
4. What I type is tested against the corrected values. The solid GM is shown, but can't be searched.
5. A condition that lacks a field I asked about is listed as undecided, and never as a match,
   whatever the rest of the search says. No missing figure is guessed.
6. Every condition that passes is listed once, in the order I asked for, with true reasons and all
   of its slack tanks.
7. The displacement, drafts, trim and GM are what I'd get by hand from the booklet.
8. No figure is ever printed from a booklet or a plan that has one of these slips:
   - ballast or fuel as an item
   - a `vcg` below the keel, or a `vcg` of 0 in the lightship or in an item that weighs anything
   - a centre of the ship outside the middle half of its `lbp`
   - a hydrostatic row whose `draft` isn't above that of the row before, or is more than 1 m above it
   - a row whose `mct` is more than its `displacement` × the `lbp` ÷ (100 × its `draft`)
   - a tank whose 0% level has both a `vcg` and an `lcg` of 0
9. The weights on a `change:` line add up exactly to the plan's displacement less the condition's,
   and no tank that differs is left out.
10. My plan gets just the figures, and the verdict on a search, that it would get as a condition in
    the booklet.
11. Giving a plan never changes a condition's own figures, or whether it matches a search that names
    neither `distance` nor `tonnes_apart`.
12. A tank that's given by weight adds exactly that weight to the displacement.
13. No tank is ever taken to hold more than its full weight.
14. A message never quotes a search that I didn't type, and any position counts in what I typed.

## Other rules

### The files
- One mistake refuses the whole booklet. That includes an unknown key, an unknown tank, and a
  repeated name of a tank, a condition or limits.
- A mistake in the booklet is reported first, then one in the plan, and then one in the search.
- A booklet's numbers may have 3 decimal places, a percent 2 and a density 4. More are refused, so
  that 99.999% can't become pressed full.
- Numbers far beyond any ship's are refused, such as a displacement over 5,000,000 t, a length over
  1,000 m or a density over 5 t/m³. So is a negative weight.
- A tank's table that stops short of 100%, or has no inertia, refuses the booklet, since it could
  hide the largest free surface.
- A filling's `percent`, `weight` or `density` that's `null` counts as left out.
- If a tank's full weight is itself 0 kg, a `weight` of 0 is 0%.
- An item that weighs nothing needs no centres.
- A booklet that has limits for `distance` or `tonnes_apart` still opens without a plan.

### The figures
- Every table is interpolated on straight lines. There's no correction for list, or for the density
  of the water outside.
- Figures are worked to a millimetre and a kilogram, and a search tests just the printed figure.
  KM is rounded down, and KG, a tank's vcg and the correction are rounded up. So GM can be a few
  millimetres under a hand calculation's. Other figures are rounded to the nearest.
- A negative draft at either end is printed and searched as it's worked out, as booklets do for a
  light ship.

### Searching
- `trim between aft limits` means the range of `trim` that the booklet calls `aft`, ends included.
  If it has no such range, the search is refused.
- A search is refused if it names an unknown field, compares text with a number, tests for `null`,
  has an empty list, or has a `between` whose larger number comes first.
- A comparison refuses `+0.35`, but `between` takes both that and `.35`.
- `not` binds tighter than `and`, and `and` tighter than `or`. So `a or b and c` is
  `a or (b and c)`.
- Field names, keywords and the names of limits may be typed in either case. `name = "…"` is exact,
  while `contains`, `starts_with` and `like` ignore the case of ASCII letters. So
  `name contains "ålesund"` doesn't find "Ålesund".
- A `between` that stands where no test can is reported at the start of its field. In a message, a
  control character or a byte that isn't UTF-8 is shown as an escape, such as `\x0a`, and a field
  may be called by its full name, such as `gm_corrected` for `GM`.

### Sorting
- A sort field doesn't count as searched, so sorting never changes which conditions match.
- Names are sorted without regard to case, and digits as text, so "LC10" comes before "LC5".
- The undecided conditions are sorted too.
- An empty `--sort ''` keeps the booklet's order, even with a plan.
- A second `--sort` or `--plan` is refused, with exit code 2.

### Comparing with a plan
- Cargo in a tank is compared as that tank, and isn't among the cargo items.
- A tank's density is compared only through its weight. So a tank with the same percent and weight
  isn't a change, and one whose percent alone differs is a change of `+0 t`. One whose weight
  alone differs is a change too, as in `33.33% to 33.33% (+0.003 t)`.
- If the plan lacks a draft at the ends or its GM, its own `distance` is missing too.
