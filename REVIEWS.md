# Reviews

## 2027-01-07, at c30c06b
**No bug found.**

Tried, on the built program:
- 4,000 random booklets of ships from 15 to 400 m, each with a search, and most with a plan and a
  sort, against a new model in exact fractions. Half of the fillings were by weight, many at a tie
  or a kilogram from an end. Every figure, verdict and order agreed, as did every `gap:`, `slack:`,
  `plan:` and `change:` line.
- About 120 odd searches: keywords inside quotes, `not` with `between`, commas, units and huge
  exponents in numbers, and deep nesting. Also odd sorts, repeated options and a full disk.
- About 100 odd files: numbers at and past each limit, repeated keys, `null`s, odd names, a file
  cut short or doubled, other encodings, a booklet given as the plan, a link and a pipe.
- Size: 100,000 conditions, 100,000 items, 5,000 tanks and 10,001 levels. The slowest took 1.4 s.

### Gaps for the owner to decide
None breaks a stated rule, but each can mislead with no warning. Each is an edit of
examples/coaster.json or examples/plan.json. As they stand, the plan's GM is 0.673 m, and that of
"Containers, ballast exchange" is -0.001 m.
1. **A slipped digit is believed.** With the deck containers' `vcg` as 1.16 for 11.6, the plan's GM
   is 2.275 m. With the last row's `draft` as 63 and 200 t more cargo, its draft is 14.150 m for
   5.797 m.
2. **A forgotten tank is empty.** Without its DB 2 line, the ballast exchange has a GM of 0.287 m.
3. **A liquid that's entered as an item has no free surface.** With its fuel as an item of kind
   other (135.85 t, `vcg` 1.48), the plan's GM is 0.701 m, and it passes `gm >= 0.7`.
4. **The largest free surface is only the largest of the rows that were typed in.** Without DB 2's
   80% level, the ballast exchange has a GM of 0.057 m, and passes `gm > 0`.
5. **A booklet that's measured from the forward perpendicular is accepted, with its trim reversed.**
   With every `lcg`, `lcb` and `lcf` as 96 less its value, "Grain arrival" shows 0.590 m by the
   stern, and passes `trim between aft limits`. It's really that much by the head.
6. **An `mct` per metre, for per cm, is accepted.** "Ballast departure" then has a trim of 0.018 m
   for 1.777 m, and passes `trim between aft limits`.
7. **A plan's items may be measured from midships.** With just the stores so, its trim is 0.220 m
   for 0.080 m. With every item so, it's 16.808 m, and `draft_fwd` is -3.023 m. Its GM stays
   0.673 m, since KM is the even-keel one.
8. **With a `weight`, the density decides whether a tank is pressed full.** 247 t of fuel with no
   `density` of its own is pressed full, and the plan's GM is 0.729 m. If the bunkers are really
   0.99 t/m³, the tank is slack at 95.96%, and GM is 0.705 m.
9. **`change:` and `tonnes_apart` don't see stowage.** "Containers departure", as a plan with its
   hold cargo at deck height, has `change: none` and is 0 t apart, with a GM of -1.605 m for
   0.728 m. The plan's own row and `distance` do show it.
10. **`name contains "ålesund"` doesn't find a condition named "Ålesund".**

The open question in NOTES.md was tried too. 246.999 t and 0.001 t of a full 247 t stay slack, which
departs from the ticket's rounding, but keeps SPEC.md's rule and errs on the safe side.

## 2027-01-07, at ed1adc2
**No bug found.** This looked where the review above didn't, and used the release build.

Tried:
- 30,000 searches against a separate parser, with odd spacing, escapes, exponents, limits named
  `and` or `not`, and names that hold quotes or look like searches. Half had a word dropped, added,
  moved or joined to the next. None got a wrong answer, and all 66,689 `passed:` lines were true.
  The only ones refused that the other parser took had a number joined to a word, as in `0and`.
- Rule 14, against the program as it was at bf0fe83: 1,500 reports were the same, byte for byte.
- Rules 9 to 11, without a model, on 1,500 booklets: the plan added as a condition, the plan and a
  condition swapped, and the items and fillings shuffled. All agreed.
- Each value of the example booklet spoiled in 16 ways, and 15,000 one-byte slips. There was no
  panic, and no broken JSON was accepted. For a spoiled value, any line number in the message was
  that of the value, or of the table or limits that it's in.
- A booklet rewritten during 2,000 runs, which gave one version's report or was refused. Also the
  report piped back in, wide and combining letters in names, README.md's commands and the given cases.
- Costly searches on 500 conditions, such as 3,000 `between`s or a `like` with 61 `%`s, and a plan
  with 206 tanks. The slowest took 2.9 s.

### More gaps for the owner to decide
As above, none breaks a stated rule, and each starts from the examples. The worst come first.

11. **Leaving rows out of the hydrostatic table overstates GM.** KM's curve sags below the straight
    line between rows, and rows may be any distance apart. Without the rows for 5,800 and 6,600 t,
    the plan's GM is 0.777 m for 0.673 m, and it passes `gm >= 0.7`. With just the first and last
    rows, the ballast exchange has a GM of 1.336 m for -0.001 m. Every figure typed in is right, and
    README.md doesn't say to copy every row.
12. **A `km` or an `inertia` of the wrong size is believed.** With every `km` 16 times too large, as
    if the longitudinal KM's column were copied, the ballast exchange has a GM of 100.287 m. With
    every `inertia` in thousands of m⁴, it has 0.394 m. Both pass `gm >= 0.35`. README.md never says
    that `km` and `inertia` are the transverse ones.
13. **A `vcg` of 0 that stands for "unknown" is taken as the keel.** With the deck containers so, the
    plan's GM is 2.453 m, where leaving the `vcg` out would make it unknown.
14. **Zeros in an empty tank's row are taken as its centre.** A booklet may print zeros there. Add
    the fore peak at 15% to the plan, and its trim is -0.030 m. With that tank's 0% `lcg` as 0, it's
    0.081 m, and passes `trim between aft limits`.
15. **Some searches mean something else, and give no hint.** `cargo in (3,250)` is a list of 3 and
    250, so it misses the two conditions with 3,250 t. `name like "Grain*"` finds nothing, since the
    wildcard is `%`, which neither README.md nor `--help` says. `name contains "ballast departure"`
    misses a name that was pasted with a no-break space.
