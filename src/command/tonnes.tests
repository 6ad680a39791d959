// A tank's contents that are given in tonnes.
import server/scenarios
import ./helpers { printed, refused, run }
import ./mv_test { booklet_of, timber_load, timber_with }

test "a weight gives the figures that its percent does" with scenarios {
  expected = """
    MV Test: 3 conditions
    Weights are in tonnes and lengths in metres. Trim is positive by the stern.

    name        displacement  draft  draft_fwd  draft_aft   trim  gm_solid  gm_corrected
    By percent      2145.000  3.145      2.820      3.469  0.649     1.483         1.441
      slack:  Fuel at 50% (max 90 t·m)
    By weight       2145.000  3.145      2.820      3.469  0.649     1.483         1.441
      slack:  Fuel at 50% (max 90 t·m)
    Dry             1900.000  2.900      2.690      3.110  0.420     1.152         1.152
      slack:  none

    """
  conditions = [
    timber_with("By percent", `{"tank": "DB 1", "percent": 100}, {"tank": "Fuel", "percent": 50}`),
    timber_with("By weight", `{"tank": "DB 1", "weight": 200}, {"tank": "Fuel", "weight": 45}`),
    timber_with("Dry", `{"tank": "DB 1", "weight": 0}, {"tank": "Fuel", "weight": 0}`),
  ]
  expect run(booklet_of(conditions)) == printed(expected)
}

test "a weight counts exactly, and is shown as the nearest percent" with scenarios {
  expected = """
    MV Test: 4 conditions
    Weights are in tonnes and lengths in metres. Trim is positive by the stern.

    name        displacement  draft  draft_fwd  draft_aft   trim  gm_solid  gm_corrected    fuel  ballast
    Two thirds      1960.000  2.960      2.624      3.296  0.672     1.254         1.208  60.000    0.000
      slack:  Fuel at 66.67% (max 90 t·m)
    A third         1930.000  2.930      2.657      3.203  0.546     1.209         1.162  30.000    0.000
      slack:  Fuel at 33.33% (max 90 t·m)
    Half down       1924.690  2.925      2.712      3.137  0.425     1.202         0.786   0.000   24.690
      slack:  DB 1 at 12.34% (max 800 t·m)
    Half up         1924.710  2.925      2.712      3.137  0.425     1.202         0.786   0.000   24.710
      slack:  DB 1 at 12.36% (max 800 t·m)

    """
  conditions = [
    timber_with("A third", `{"tank": "Fuel", "weight": 30}`),
    timber_with("Two thirds", `{"tank": "Fuel", "weight": 60}`),
    timber_with("Half down", `{"tank": "DB 1", "weight": 24.69}`),
    timber_with("Half up", `{"tank": "DB 1", "weight": 24.71}`),
  ]
  expect run(booklet_of(conditions), "--sort -fuel,ballast") == printed(expected)
}

test "a weight's percent goes by the filling's own density" with scenarios {
  expected = """
    MV Test: 3 matches and 0 undecided, of 3 conditions
    Weights are in tonnes and lengths in metres. Trim is positive by the stern.

    MATCHES
    name             displacement  draft  draft_fwd  draft_aft   trim  gm_solid  gm_corrected
    Sea water, full      2105.000  3.105      2.874      3.335  0.461     1.429         1.429
      passed: ballast 205.000 >= 200, gm_corrected 1.429 > 0.9
      slack:  none
    Sea water            2100.000  3.100      2.870      3.330  0.460     1.426         1.035
      passed: ballast 200.000 >= 200, gm_corrected 1.035 > 0.9
      slack:  DB 1 at 97.56% (max 820 t·m)
    Fresh water          2100.000  3.100      2.870      3.330  0.460     1.423         1.423
      passed: ballast 200.000 >= 200, gm_corrected 1.423 > 0.9
      slack:  none

    """
  conditions = [
    timber_with("Sea water, full", `{"tank": "DB 1", "weight": 205, "density": 1.025}`),
    timber_with("Sea water", `{"tank": "DB 1", "weight": 200, "density": 1.025}`),
    timber_with("Fresh water", `{"tank": "DB 1", "weight": 200}`),
  ]
  expect run(booklet_of(conditions), "'ballast >= 200 and gm > 0.9'") == printed(expected)
}

test "a plan by weight differs from the percent that it rounds to" with scenarios {
  expected = """
    MV Test: 2 conditions
    Weights are in tonnes and lengths in metres. Trim is positive by the stern.

    PLAN
    name       displacement  draft  draft_fwd  draft_aft   trim  gm_solid  gm_corrected
    Voyage 12      2130.000  3.130      2.837      3.423  0.586     1.466         1.423
      slack:  Fuel at 33.33% (max 90 t·m)

    CONDITIONS
    name       displacement  draft  draft_fwd  draft_aft   trim  gm_solid  gm_corrected  distance  tonnes_apart
    Arrival        2129.997  3.130      2.837      3.423  0.586     1.466         1.423     0.000         0.003
      slack:  Fuel at 33.33% (max 90 t·m)
      plan:   draft_fwd +0.000, draft_aft +0.000, gm_corrected +0.000
      change: Fuel 33.33% to 33.33% (+0.003 t)
    Departure      2190.000  3.190      2.771      3.609  0.838     1.517         1.517     0.346        60.000
      slack:  none
      plan:   draft_fwd +0.066, draft_aft -0.186, gm_corrected -0.094
      change: Fuel 100% to 33.33% (-60 t)

    """
  conditions = [
    timber_with("Departure", `{"tank": "DB 1", "percent": 100}, {"tank": "Fuel", "percent": 100}`),
    timber_with("Arrival", `{"tank": "DB 1", "weight": 200}, {"tank": "Fuel", "percent": 33.33}`),
  ]
  plan =
    timber_with("Voyage 12", `{"tank": "DB 1", "percent": 100}, {"tank": "Fuel", "weight": 30}`)
  expect run(booklet_of(conditions), plan: plan) == printed(expected)
}

test "a tank that's a kilogram from full or from empty can't pass on its solid GM" with scenarios {
  (weight, percent) = each(("199.999", "99.99"), ("0.001", "0.01"))
  nearly = timber_with("Nearly", `{"tank": "DB 1", "weight": W}`.replace("W", weight))
  lines = run(booklet_of([nearly]), "'gm > 1.1'", nearly).stdout.lines().map(line => Text(line))
  expect lines[0] == "MV Test: 0 matches and 0 undecided, of 1 condition"
  expect lines[6].starts_with("  failed: gm_corrected")
  expect lines[7] == "  slack:  DB 1 at {percent}% (max 800 t·m)"
}

test "a kilogram from full or from empty, a tank costs its whole free surface" with scenarios {
  expected = """
    MV Test: 3 conditions
    Weights are in tonnes and lengths in metres. Trim is positive by the stern.

    name         displacement  draft  draft_fwd  draft_aft   trim  gm_solid  gm_corrected
    Pressed          2100.000  3.100      2.870      3.330  0.460     1.423         1.423
      slack:  none
    Nearly full      2099.999  3.100      2.870      3.330  0.460     1.423         1.042
      slack:  DB 1 at 99.99% (max 800 t·m)
    Nearly dry       1900.001  2.900      2.690      3.110  0.420     1.151         0.729
      slack:  DB 1 at 0.01% (max 800 t·m)

    """
  conditions = [
    timber_with("Pressed", `{"tank": "DB 1", "weight": 200}`),
    timber_with("Nearly full", `{"tank": "DB 1", "weight": 199.999}`),
    timber_with("Nearly dry", `{"tank": "DB 1", "weight": 0.001}`),
  ]
  expect run(booklet_of(conditions)) == printed(expected)
}

test "a filling with both, neither or too much is refused, in the booklet or the plan"
    with scenarios {
  (filling, problem) = each(
    (
      `{"tank": "Fuel", "weight": 85.251, "density": 0.8525}`,
      `"Fuel" can't hold 85.251 t, since its full weight is 85.250 t`,
    ),
    (
      `{"tank": "DB 1", "percent": 50, "weight": 100}`,
      `"DB 1" needs a percent or a weight, but not both`,
    ),
    (`{"tank": "DB 1"}`, `"DB 1" needs a percent or a weight`),
  )
  departure = timber_with("Departure", `{"tank": "Fuel", "percent": 100}`)
  expect run(booklet_of([departure, timber_with("Arrival", filling)]))
    == refused(1, `booklet.json: condition "Arrival": the tank ` + problem)
  expect run(booklet_of([departure]), plan: timber_with("Voyage 12", filling))
    == refused(1, `plan.json: condition "Voyage 12": the tank ` + problem)
}

test "a negative weight in a plan's tank is refused" with scenarios {
  expect run(
    booklet_of([timber_load]),
    plan: timber_with("Voyage 12", `{"tank": "Fuel", "weight": -1}`),
  ) == refused(1, `plan.json: line 1: "tanks[0].weight": must be 0 to 5000000`)
}
