// The order that --sort gives.
import server/scenarios
import ./helpers { coaster, outline, printed, refused, run }
import ./mv_test { ballast_load, booklet_of, condition }

test "matches are sorted as asked, and the sort field is shown" with scenarios {
  expect outline(run(coaster, "'cargo > 4000' --sort -cargo,gm"))[2..]
    == ["Grain arrival", "Grain departure", "Steel coils"]
  expect run(coaster, "-s fuel").stdout.contains("gm_corrected     fuel\n")
  expect run(coaster, "--sort 'gm desc'") == refused(2, "--sort: expected the end at byte 3")
}

test "a match that lacks the sort field is still a match" with scenarios {
  expect outline(run(coaster, "'trim > 1' --sort -gm"))[1..]
    == ["MATCHES", "Ballast arrival", "Ballast departure", "Project cargo"]
}

test "conditions that lack the sort field come last, in the booklet's order" with scenarios {
  expected = """
    MV Test: 4 conditions
    Weights are in tonnes and lengths in metres. Trim is positive by the stern.

    name          displacement  draft  draft_fwd  draft_aft   trim  gm_solid  gm_corrected
    Ballast           1290.000  2.290      1.781      2.799  1.018     3.609         3.609
      slack:  none
    At her marks      3000.000  4.000      3.900      4.100  0.200     2.333         2.333
      slack:  none
    Overloaded        3000.001      ?          ?          ?      ?         ?             ?
      gap:    the displacement is outside the hydrostatic table
      slack:  none
    Unstowed          1588.200  2.588          ?          ?      ?     2.949         2.892
      gap:    "Crates" has no lcg
      slack:  Fuel at 98% (max 90 t·m)

    """
  ore = `{"name": "Ore", "kind": "cargo", "weight": 2000, "vcg": 3, "lcg": 42}`
  crates = `{"name": "Crates", "kind": "cargo", "weight": 500, "vcg": 4}`
  booklet = booklet_of([
    condition("Overloaded", ore.replace("2000", "2000.001")),
    condition("Unstowed", crates, `{"tank": "Fuel", "percent": 98}`),
    condition("At her marks", ore),
    ballast_load,
  ])
  expect run(booklet, "--sort -trim") == printed(expected)
}

test "an empty --sort keeps the booklet's order, even with a plan" with scenarios {
  plan = `{"name": "Light ship", "items": [], "tanks": []}`
  expect outline(run(coaster, "--sort ''", plan)).last_items(8)
    == outline(run(coaster)).last_items(8)
}

test "a second --sort is refused, so that the first isn't dropped unseen" with scenarios {
  expect run(coaster, "--sort -cargo {each("--sort", "-s")} -gm")
    == refused(2, "--sort was given twice (see --help)")
  expect run(coaster, "--sort cargo --sort gm") == refused(2, "--sort was given twice (see --help)")
}
