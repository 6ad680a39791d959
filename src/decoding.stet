// Decodes the JSON of a booklet or a plan, and says which line a mistake is on.
import json { Json }
import scan
import ./refusals { Invalid }

// The reader is strict, so that a misspelled name is refused and isn't taken as left out.
pub fn decode<T: Json + Owned>(source: [u8]) -> T fails Invalid {
  json.decode_strict<T>(source) catch e { fail Invalid { message: with_line(e, source) } }
}

fn with_line(problem: json.Error, source: [u8]) -> Text {
  if gives_its_line(problem) { return "{problem}" }
  offset = problem.offset else return "{problem}"
  "line {scan.position(source.utf8_lossy(), offset).line}: {problem}"
}

// The library puts the line in its reason for an unknown key, as in "line 14: vgc isn't allowed
// here", so adding it would say it twice. Only the wording tells such an error from the others.
fn gives_its_line(problem: json.Error) -> Bool { "{problem.reason}".starts_with("line ") }
