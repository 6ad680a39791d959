// The booklet's named limits, and `between`, which the filter language doesn't have. It's written
// out as two comparisons before the search is parsed.
import decimal { Unbounded }
import scan
import ./fields { Field, Mistake }

pub type Bound = Decimal(3)
pub type Word = Text where is_word(it), "must be one word, of ASCII letters, digits, _ . + or -"

// A range of one field, ends included, such as the "aft" limits of trim.
pub data Limits { field: Field, name: Word, min: Bound, max: Bound }
  where min <= max, "has a min that's above its max",
    not field.is_text(), "must be for a field that's a number"

const word_bytes = ascii_set_where(byte => {
  byte is 'a'..='z' | 'A'..='Z' | '0'..='9' | '_' | '.' | '+' | '-'
})

fn is_word(text: Str) -> Bool {
  not text.is_empty() and text.bytes.all(byte => word_bytes.has(byte))
}

// A word, a quoted text or any other single character, with its place in the search.
type Token { text: Str, start: Size }

fn Token.end(self) -> Size { @start + @text.size }
fn Token.is_keyword(self, keyword: Str) -> Bool { @text.equals_no_case_ascii(keyword) }

fn tokens_of(text: Str) -> List<Token> {
  var input = scan.new(text), tokens = List<Token>()
  while input.skip_to_token() is not none {
    start = input.offset()
    if input.eat_while(word_bytes).is_empty() and input.next() is some(first) {
      if first is '"' | '\'' | '`' { skip_quoted(edit input, first) }
    }

    tokens.push(Token { text: text[start..input.offset()], start })
  }

  tokens
}

// A missing closing quote is left for the parser to report.
fn skip_quoted(edit input: scan.Scanner, quote: Char) {
  while input.next() is some(char) and char != quote {
    if char == '\\' { _ = input.next() }
  }
}

// A search with its ranges written out. It's for the parser, and isn't to be shown to the user.
pub type Expanded { pub readonly text: Text, rewrites: List<Rewrite> }

// Where one range is in the expanded text, and where it was in the search.
type Rewrite { start: Size, end: Size, typed_start: Size, typed_end: Size }

// Returns where a byte of the expanded text was typed. All of a range counts as its start.
pub fn Expanded.typed_offset(self, offset: Int) -> Int {
  latest = @rewrites.last_where(rewrite => rewrite.start <= offset) else return offset
  if offset < latest.end { latest.typed_start } else { latest.typed_end + offset - latest.end }
}

fn Expanded.add_rewrite(edit self, between: Between, comparisons: Str) {
  start = @text.size
  @text.add(comparisons)
  @rewrites.push(Rewrite {
    start,
    end: @text.size,
    typed_start: between.start(),
    typed_end: between.end(),
  })
}

// Writes out each range as two comparisons. The rest of the text is kept as it was typed.
pub fn expand(typed: Str, known: [Limits]) -> Expanded fails Mistake {
  tokens = tokens_of(typed)
  var expanded = Expanded { text: "", rewrites: [] }, copied_to = 0
  for between in find_betweens(tokens) {
    range = between.read(typed, known)
    expanded.text.add(typed[copied_to..between.start()])
    expanded.add_rewrite(between, range.comparisons(between.is_negated))
    copied_to = between.end()
  }

  expanded.text.add(typed[copied_to..])
  expanded
}

// The words of a `FIELD between A and B` or a `FIELD between NAME limits`, which may have a `not`
// before `between`. They haven't been checked yet.
type Between { field: Token, is_negated: Bool, keyword: Token, ends: [Token] }

fn Between.start(self) -> Size { @field.start }
fn Between.end(self) -> Size { @ends.last()?.end() else @keyword.end() }

fn Between.token_count(self) -> Size {
  (if @is_negated { 3 } else { 2 }) + @ends.size
}

fn find_betweens(tokens: [Token]) -> List<Between> {
  var found = List<Between>(), at = 0
  while at < tokens.size {
    if leading_between(tokens[at..]) is some(between) {
      found.push(between)
      at += between.token_count()
    } else {
      at += 1
    }
  }

  found
}

// Returns none unless the tokens begin with one.
fn leading_between(tokens: [Token]) -> Between? {
  is_negated = has_keyword(tokens, 1, "not")
  keyword_at = if is_negated { 2 } else { 1 }
  if not has_keyword(tokens, keyword_at, "between") or tokens[0].is_keyword("not") { return none }

  rest = tokens[keyword_at + 1..]
  ends = rest.first_items(if has_keyword(rest, 1, "limits") { 2 } else { 3 })
  Between { field: tokens[0], is_negated, keyword: tokens[keyword_at], ends }
}

fn has_keyword(tokens: [Token], at: Int, keyword: Str) -> Bool {
  tokens.get(at) is some(token) and token.is_keyword(keyword)
}

type Range { field: Field, min: Unbounded, max: Unbounded }

fn Range.comparisons(self, is_negated: Bool) -> Text {
  if is_negated {
    "({@field.name} < {@min} or {@field.name} > {@max})"
  } else {
    "({@field.name} >= {@min} and {@field.name} <= {@max})"
  }
}

// Refuses an unknown field, ends that can't be read, and a range that's empty.
fn Between.read(self, typed: Str, known: [Limits]) -> Range fails Mistake {
  range = read_range(fields.named(@field.text), @ends, known)
  if range.min.compare(range.max) > 0 {
    fail Mistake {
      message: "{typed[@keyword.start..@end()]} is empty: put the smaller number first",
    }
  }

  range
}

fn read_range(field: Field, ends: [Token], known: [Limits]) -> Range fails Mistake {
  if ends is [name, word] and word.is_keyword("limits") {
    limits = find_limits(field, name.text, known)
    return Range { field, min: Unbounded.of(limits.min), max: Unbounded.of(limits.max) }
  }

  if ends is [first, word, last]
      and word.is_keyword("and")
      and Unbounded.read(first.text) is some(min)
      and Unbounded.read(last.text) is some(max) {
    return Range { field, min, max }
  }

  fail Mistake {
    message: `between needs two numbers, as in "0 and 1.5", or a name, as in "aft limits"`,
  }
}

fn find_limits(field: Field, name: Str, known: [Limits]) -> Limits fails Mistake {
  for_field = known.filter(limits => limits.field == field)
  if for_field.first_where(limits => limits.name.equals_no_case_ascii(name)) is some(found) {
    return found
  }

  names = for_field.map(limits => limits.name).join(", ")
  others = if for_field.is_empty() { "" } else { ". It has: {names}" }
  fail Mistake { message: "the booklet has no \"{name}\" limits for {field.name}{others}" }
}
