// Finds the other messages that a message includes.
import scan
import ./pattern { Pattern, Query }
import ./spelling

const link_bytes = ascii_set_where(c => c.is_letter() or c.is_digit() or c is '_' | '-' | '.' | '/')
const modifier_bytes = ascii_set_where(c => c.is_letter() or c.is_digit() or c == '_')
const link_ends = ascii_set(" \r\n\{%@|()")

// Stands for a gap while a text is searched. Unicode keeps it from being a character.
const gap = "\u{ffff}"

pub fn find(message: Str) -> List<Query> { as_written(message).map(spelling.with_dotted) }

// Searches a text that code assembles. A gap in an include's key stays a gap.
pub fn in_assembled(text: Pattern) -> List<Query> {
  as_written(text.pieces().join(gap)).map(query => query.map(with_gaps))
}

fn with_gaps(key: Pattern) -> Pattern {
  pattern.with_gaps_between(
    key.pieces().join(gap).split_text(gap).map(piece => pattern.literal(piece))
  )
}

fn as_written(message: Str) -> List<Query> {
  var queries = List<Query>(), input = scan.new(message)
  loop {
    _ = input.eat_until_one_of(ascii_set("$@"))
    if input.eat("$t(") {
      queries.push(nested(input.rest))
    } else if input.eat("@") {
      if linked(input.rest) is some(query) { queries.push(query) }
    } else if not input.eat("$") {
      return queries
    }
  }
}

// Reads what follows i18next's `$t(`, as in `errors.{{code}}, {"count": 2})`.
fn nested(text: Str) -> Query {
  // Quotes may be around the key or a part of it, so both are tried.
  var input = scan.new(text), written = pattern.literal(""), unquoted = pattern.literal("")
  loop {
    piece = input.eat_until_one_of(ascii_set(",()\{$")).trim()
    written.append(pattern.literal(piece))
    unquoted.append(pattern.literal(piece.trim_chars(ascii_set(" '\""))))
    if input.peek_byte() is some('(' | '{' | '$') {
      written.append(pattern.anything())
      unquoted.append(pattern.anything())
    }

    if not input.eat("\{\{") { break }
    _ = input.eat_until_text("}}")
    _ = input.eat("}}")
  }

  var query: Query = [unquoted]
  query.push_unique(written)
  if may_set_context(input.rest) { pattern.with_context(query) } else { query }
}

// Reads what follows the key. Its options may hold parentheses, or come from a variable.
fn may_set_context(text: Str) -> Bool {
  var input = scan.new(text), depth = 0
  if input.eat(",") and (input.eat_token("\{\{") or input.eat_token(gap)) { return true }
  while not input.eat("context") {
    match input.next() else return false {
      '{' => depth += 1
      '}' => depth -= 1
      ')' if depth <= 0 => return false
      else => {}
    }
  }

  true
}

// Reads what follows vue-i18n's `@`, as in `:key`, `.lower:key`, `:(key)` or `:{'key'}`.
fn linked(text: Str) -> Query? {
  var input = scan.new(text)
  if input.eat(".") { input.skip_while(modifier_bytes) }
  if not input.eat(":") { return none }
  if input.eat("(") { return [pattern.literal(input.eat_until(')'))] }
  if input.eat("\{") {
    if not input.eat_token("'") { return [pattern.anything()] }
    key = pattern.literal(input.eat_until_one_of(ascii_set("'\\")))
    return [if input.eat("\\") { key.then(pattern.anything()) } else { key }]
  }

  // Punctuation, or a character that isn't ASCII, may be part of the key or of the sentence.
  // Versions of the library differ on that, so each place where the key may end is tried.
  whole = input.eat_until_one_of(link_ends)
  var word = scan.new(whole)
  ascii = word.eat_while(link_bytes)
  letters = ascii + word.eat_chars_while(c => Int(c) > 127 or link_bytes.has(u8(Int(c))))
  var query: Query = []
  for key in [ascii.trim_chars("."), letters.trim_chars("."), ascii, whole] {
    if not key.is_empty() { query.push_unique(pattern.literal(key)) }
  }

  if query.is_empty() { none } else { query }
}
