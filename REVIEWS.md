# Reviews

## 2027-01-07, at c30c06b
**No bug found.**

Tried, on the built program:
- 4,000 random booklets of ships from 15 to 400 m, each with a search, and most with a plan and a
  sort, against a new model in exact fractions. Half of the fillings were by weight, many at a tie
  or a kilogram from an end. Every figure, verdict and order agreed, as did every `gap:`, `slack:`,
  `plan:` and `change:` line.
- About 120 odd searches: keywords inside quotes, `not` with `between`, commas, units and huge
  exponents in numbers, and deep nesting. Also odd sorts, repeated options and a full disk.
- About 100 odd files: numbers at and past each limit, repeated keys, `null`s, odd names, a file
  cut short or doubled, other encodings, a booklet given as the plan, a link and a pipe.
- Size: 100,000 conditions, 100,000 items, 5,000 tanks and 10,001 levels. The slowest took 1.4 s.

### Gaps for the owner to decide
None breaks a stated rule, but each can mislead with no warning. Each is an edit of
examples/coaster.json or examples/plan.json. As they stand, the plan's GM is 0.673 m, and that of
"Containers, ballast exchange" is -0.001 m.
1. **A slipped digit is believed.** With the deck containers' `vcg` as 1.16 for 11.6, the plan's GM
   is 2.275 m. With the last row's `draft` as 63 and 200 t more cargo, its draft is 14.150 m for
   5.797 m.
2. **A forgotten tank is empty.** Without its DB 2 line, the ballast exchange has a GM of 0.287 m.
3. **A liquid that's entered as an item has no free surface.** With its fuel as an item of kind
   other (135.85 t, `vcg` 1.48), the plan's GM is 0.701 m, and it passes `gm >= 0.7`.
4. **The largest free surface is only the largest of the rows that were typed in.** Without DB 2's
   80% level, the ballast exchange has a GM of 0.057 m, and passes `gm > 0`.
5. **A booklet that's measured from the forward perpendicular is accepted, with its trim reversed.**
   With every `lcg`, `lcb` and `lcf` as 96 less its value, "Grain arrival" shows 0.590 m by the
   stern, and passes `trim between aft limits`. It's really that much by the head.
6. **An `mct` per metre, for per cm, is accepted.** "Ballast departure" then has a trim of 0.018 m
   for 1.777 m, and passes `trim between aft limits`.
7. **A plan's items may be measured from midships.** With just the stores so, its trim is 0.220 m
   for 0.080 m. With every item so, it's 16.808 m, and `draft_fwd` is -3.023 m. Its GM stays
   0.673 m, since KM is the even-keel one.
8. **With a `weight`, the density decides whether a tank is pressed full.** 247 t of fuel with no
   `density` of its own is pressed full, and the plan's GM is 0.729 m. If the bunkers are really
   0.99 t/m³, the tank is slack at 95.96%, and GM is 0.705 m.
9. **`change:` and `tonnes_apart` don't see stowage.** "Containers departure", as a plan with its
   hold cargo at deck height, has `change: none` and is 0 t apart, with a GM of -1.605 m for
   0.728 m. The plan's own row and `distance` do show it.
10. **`name contains "ålesund"` doesn't find a condition named "Ålesund".**

The open question in NOTES.md was tried too. 246.999 t and 0.001 t of a full 247 t stay slack, which
departs from the ticket's rounding, but keeps SPEC.md's rule and errs on the safe side.
