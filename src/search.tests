import ./barge { cargo, loaded }

test "each condition is a match, undecided or left out" {
  conditions = [
    loaded(cargo(3000, vcg: none, lcg: none)),
    loaded(cargo(3000)),
    loaded(cargo(3000, vcg: 9)),  // Its GM is negative.
    loaded(cargo(3000, lcg: none)),
    loaded(cargo(900)),
  ]
  expect run(Query.parse("gm > 0 and trim = 0 and gm < 9"), conditions) == Results {
    matches: [1, 4],
    undecided: [
      Undecided { at: 0, lacking: [:gm_corrected, :trim] },
      Undecided { at: 3, lacking: [:trim] },
    ],
  }
}
