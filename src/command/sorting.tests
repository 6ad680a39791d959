// The order that --sort gives.
import server/scenarios
import ./helpers { coaster, outline, refused, run }

test "matches are sorted as asked, and the sort field is shown" with scenarios {
  expect outline(run(coaster, "'cargo > 4000' --sort -cargo,gm"))[2..]
    == ["Grain arrival", "Grain departure", "Steel coils"]
  expect run(coaster, "-s fuel").stdout.contains("gm_corrected     fuel\n")
  expect run(coaster, "--sort 'gm desc'") == refused(2, "--sort: expected the end at byte 3")
}

test "a match that lacks the sort field is still a match" with scenarios {
  expect outline(run(coaster, "'trim > 1' --sort -gm"))[1..]
    == ["MATCHES", "Ballast arrival", "Ballast departure", "Project cargo"]
}

test "an empty --sort keeps the booklet's order, even with a plan" with scenarios {
  plan = `{"name": "Light ship", "items": [], "tanks": []}`
  expect outline(run(coaster, "--sort ''", plan)).last_items(8)
    == outline(run(coaster)).last_items(8)
}

test "a second --sort is refused, so that the first isn't dropped unseen" with scenarios {
  expect run(coaster, "--sort -cargo {each("--sort", "-s")} -gm")
    == refused(2, "--sort was given twice (see --help)")
}
