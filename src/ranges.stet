// The booklet's named limits, and `between`, which the filter language doesn't have. It's written
// out as two comparisons before the search is parsed.
import decimal { Unbounded }
import scan
import ./fields { Field, Mistake }

pub type Bound = Decimal(3)
pub type Word = Text where is_word(it), "must be one word, of ASCII letters, digits, _ . + or -"

// A range of one field, ends included, such as the "aft" limits of trim.
pub data Limits { field: Field, name: Word, min: Bound, max: Bound }
  where min <= max, "has a min that's above its max",
    not field.is_text(), "must be for a field that's a number"

const word_bytes = ascii_set_where(byte => {
  byte is 'a'..='z' | 'A'..='Z' | '0'..='9' | '_' | '.' | '+' | '-'
})

fn is_word(text: Str) -> Bool {
  not text.is_empty() and text.bytes.all(byte => word_bytes.has(byte))
}

// A word, a quoted text or any other single character, with its place in the search.
type Token { text: Str, start: Size }

fn Token.end(self) -> Size { @start + @text.size }
fn Token.is_keyword(self, keyword: Str) -> Bool { @text.equals_no_case_ascii(keyword) }

fn tokens_of(text: Str) -> List<Token> {
  var input = scan.new(text), tokens = List<Token>()
  while input.skip_to_token() is not none {
    start = input.offset()
    if input.eat_while(word_bytes).is_empty() and input.next() is some(first) {
      if first is '"' | '\'' | '`' { skip_quoted(edit input, first) }
    }

    tokens.push(Token { text: text[start..input.offset()], start })
  }

  tokens
}

// A missing closing quote is left for the parser to report.
fn skip_quoted(edit input: scan.Scanner, quote: Char) {
  while input.next() is some(char) and char != quote {
    if char == '\\' { _ = input.next() }
  }
}

// A search with its ranges written out. It's for the parser, and isn't to be shown to the user.
pub type Expanded { pub readonly text: Text, rewrites: List<Rewrite> }

// Where one range is in the expanded text, and where it was in the search.
type Rewrite { start: Size, end: Size, typed_start: Size, typed_end: Size }

// Returns where a byte of the expanded text was typed. All of a range counts as its start.
pub fn Expanded.typed_offset(self, offset: Int) -> Int {
  latest = @rewrites.last_where(rewrite => rewrite.start <= offset) else return offset
  if offset < latest.end { latest.typed_start } else { latest.typed_end + offset - latest.end }
}

// Rewrites each `FIELD between A and B` and `FIELD between NAME limits`, which may have a `not`
// before `between`. The rest of the text is kept as it was typed.
pub fn expand(text: Str, known: [Limits]) -> Expanded fails Mistake {
  tokens = tokens_of(text)
  var expanded = "", rewrites = List<Rewrite>(), copied_to = 0, at = 0
  while at < tokens.size {
    is_negated = has_keyword(tokens, at + 1, "not")
    between_at = if is_negated { at + 2 } else { at + 1 }
    if not has_keyword(tokens, between_at, "between") or tokens[at].is_keyword("not") {
      at += 1
      continue
    }

    field = fields.named(tokens[at].text)
    range = read_range(field, tokens[between_at + 1..], known)
    typed_start = tokens[at].start
    at = between_at + 1 + range.token_count
    typed_end = tokens[at - 1].end()
    if range.min.compare(range.max) > 0 {
      fail Mistake {
        message: "{text[tokens[between_at].start..typed_end]} is empty: put the smaller number first",
      }
    }

    expanded.add(text[copied_to..typed_start])
    start = expanded.size
    expanded.add(
      if is_negated {
        "({field.name} < {range.min} or {field.name} > {range.max})"
      } else {
        "({field.name} >= {range.min} and {field.name} <= {range.max})"
      }
    )
    rewrites.push(Rewrite { start, end: expanded.size, typed_start, typed_end })
    copied_to = typed_end
  }

  Expanded { text: expanded + text[copied_to..], rewrites }
}

fn has_keyword(tokens: [Token], at: Int, keyword: Str) -> Bool {
  tokens.get(at) is some(token) and token.is_keyword(keyword)
}

type Range { min: Unbounded, max: Unbounded, token_count: Size }

fn read_range(field: Field, tokens: [Token], known: [Limits]) -> Range fails Mistake {
  if has_keyword(tokens, 1, "limits") {
    limits = find_limits(field, tokens[0].text, known)
    return Range { min: Unbounded.of(limits.min), max: Unbounded.of(limits.max), token_count: 2 }
  }

  if tokens is [first, word, last, ..]
      and word.is_keyword("and")
      and Unbounded.read(first.text) is some(min)
      and Unbounded.read(last.text) is some(max) {
    return Range { min, max, token_count: 3 }
  }

  fail Mistake {
    message: `between needs two numbers, as in "0 and 1.5", or a name, as in "aft limits"`,
  }
}

fn find_limits(field: Field, name: Str, known: [Limits]) -> Limits fails Mistake {
  for_field = known.filter(limits => limits.field == field)
  if for_field.first_where(limits => limits.name.equals_no_case_ascii(name)) is some(found) {
    return found
  }

  names = for_field.map(limits => limits.name).join(", ")
  others = if for_field.is_empty() { "" } else { ". It has: {names}" }
  fail Mistake { message: "the booklet has no \"{name}\" limits for {field.name}{others}" }
}
