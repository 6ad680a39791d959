// What every part of a booklet or a plan is refused with.

pub data Invalid { message: Text }

pub fn refuse_repeats(problem: Str, names: [Text]) {
  claim if succeeds { names.all_distinct(name => name) }

  var seen = Set<Text>()
  for name in names {
    if seen.has(name) { fail Invalid { message: "{problem} named \"{name}\"" } }
    seen.add(name)
  }
}
