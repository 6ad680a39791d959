import ./barge { ballast, cargo, loaded }

fn names_sorted_by(text: Str) -> Text {
  var conditions: List<Figures> = [
    Figures { ..loaded(cargo(3000, vcg: none)), name: "d" },
    Figures { ..loaded(cargo(3000, vcg: 9)), name: "B" },  // Its GM is negative.
    Figures { ..loaded(cargo(900)), name: "c" },
    Figures { ..loaded(cargo(3000)), name: "a" },
  ]
  sort(edit conditions, parse(text))
  conditions.map(figures => figures.name).join("")
}

test "a condition that lacks the field comes last, both ways" {
  expect names_sorted_by("gm") == "Bacd"
  expect names_sorted_by("-gm") == "caBd"
}

test "ties go to the next field, and then keep the booklet's order" {
  expect names_sorted_by("") == "dBca"
  expect names_sorted_by("cargo") == "cdBa"
  expect names_sorted_by("-cargo") == "dBac"
  expect names_sorted_by("-cargo, -gm") == "aBdc"
}

test "names are sorted without regard to case" { expect names_sorted_by("name") == "aBcd" }

test "slack tanks are sorted by their number, and by their moment" {
  var conditions = [2, 10, 0].map(count => loaded(cargo(0), List.filled(count, ballast(1))))
  sort(edit conditions, parse(each("-slack_tanks", "-free_surface_moment")))
  expect conditions.map(figures => figures.slack_tanks.size) == [10, 2, 0]
}

test "an order that can't be read is refused" {
  expect parse(each("gm desc", "trym", "gm.x", "gm_solid")) fails Mistake { .. }
}
