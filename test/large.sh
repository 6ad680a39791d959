#!/bin/sh
# Searches a booklet that's far larger than a real one: 2,000 conditions, each with 50 items and
# 50 slack tanks of 101 levels.
set -eu

awk 'BEGIN {
  print "{\"ship\": {\"name\": \"Large\", \"lbp\": 200,"
  print "\"lightship\": {\"weight\": 10000, \"vcg\": 10, \"lcg\": 100}, \"hydrostatics\": ["
  for (row = 1; row <= 1000; row++)
    printf "%s{\"displacement\": %d, \"draft\": %.2f, \"km\": 12, \"lcb\": 100, \"lcf\": 100, \"mct\": 500}\n",
      (row > 1 ? "," : ""), row * 100, row / 100
  print "]}, \"tanks\": ["
  for (tank = 0; tank < 50; tank++) {
    printf "%s{\"name\": \"T%d\", \"kind\": \"ballast\", \"capacity\": 400, \"density\": 1, \"levels\": [",
      (tank ? "," : ""), tank
    for (level = 0; level <= 100; level++)
      printf "%s{\"percent\": %d, \"vcg\": 10, \"lcg\": 100, \"inertia\": %d}",
        (level ? "," : ""), level, (level == 73 ? 1000 : 10)
    print "]}"
  }
  print "], \"conditions\": ["
  for (n = 0; n < 2000; n++) {
    printf "%s{\"name\": \"C%d\", \"items\": [", (n ? "," : ""), n
    for (item = 0; item < 50; item++)
      printf "%s{\"name\": \"I\", \"kind\": \"cargo\", \"weight\": %.1f, \"vcg\": 10, \"lcg\": 100}",
        (item ? "," : ""), n / 2
    printf "], \"tanks\": ["
    for (tank = 0; tank < 50; tank++)
      printf "%s{\"tank\": \"T%d\", \"percent\": 50}", (tank ? "," : ""), tank
    print "]}"
  }
  print "]}"
}' > large.json

# Every solid GM is 2 m, and the slack tanks count for 50,000 t·m. Condition n displaces
# 20,000 + 25n tonnes, so its corrected GM reaches 1 m at n = 1200.
"$PROGRAM" large.json 'gm >= 1 and trim between 0 and 0' --sort -displacement > out
test "$(head -n 1 out)" = 'Large: 800 matches and 0 undecided, of 2,000 conditions'
test "$(grep '^C' out | sed -n '1p;$p' | cut -d ' ' -f 1 | tr '\n' ' ')" = 'C1999 C1200 '

# The plan has condition 1000's cargo and displacement, and differs from all of them in every tank.
awk 'BEGIN {
  printf "{\"name\": \"Mine\", \"items\": [{\"name\": \"I\", \"kind\": \"cargo\", \"weight\": 25000,"
  printf " \"vcg\": 10, \"lcg\": 100}], \"tanks\": ["
  for (tank = 49; tank >= 0; tank--)
    printf "{\"tank\": \"T%d\", \"percent\": %d}%s", tank, (tank % 2 ? 40 : 60), (tank ? "," : "")
  print "]}"
}' > plan.json

"$PROGRAM" large.json --plan plan.json > out
test "$(grep '^C[0-9]' out | head -n 1 | awk '{ print $1, $9, $10 }')" = 'C1000 0.000 2000.000'
test "$(grep -c '^  change: .*T0 50% to 60% (+40 t), T1 .* T49 50% to 40% (-40 t)$' out)" = 2000

# Each tank's full weight is 400 t, so the same fillings in tonnes give the same report.
in_tonnes() {
  sed -E 's/("tank": "T[0-9]+"), "percent": ([0-9]+)/\1, "weight": <\2>/g
    s/<40>/160/g; s/<50>/200/g; s/<60>/240/g' "$1"
}

in_tonnes large.json > weighed.json
in_tonnes plan.json > weighed_plan.json
test "$(cat weighed.json weighed_plan.json | grep -c '"T49", "weight"')" = 2001
"$PROGRAM" weighed.json --plan weighed_plan.json > weighed_out
cmp out weighed_out
