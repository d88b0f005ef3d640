// Finds the other messages that a message includes.
import scan
import ./pattern { Query }

const link_bytes = ascii_set_where(c => c.is_letter() or c.is_digit() or c is '_' | '-' | '.' | '/')
const letters = ascii_set_where(c => c.is_letter())

pub fn find(message: Str) -> List<Query> {
  var queries = List<Query>(), input = scan.new(message)
  loop {
    _ = input.eat_until_one_of(ascii_set("$@"))
    if input.eat("$t(") {
      queries.push(nested(input.rest))
    } else if input.eat("@") {
      if linked(input.rest) is some(query) { queries.push(query) }
    } else if not input.eat("$") {
      return queries
    }
  }
}

// Reads what follows i18next's `$t(`, as in `errors.{{code}}, {"count": 2})`.
fn nested(text: Str) -> Query {
  var input = scan.new(text), key = pattern.literal("")
  loop {
    piece = input.eat_until_one_of(ascii_set(",)\{$"))
    key.append(pattern.literal(piece.trim_chars(ascii_set(" '\""))))
    if input.eat("\{\{") {
      key.append(pattern.anything())
      _ = input.eat_until_text("}}")
      _ = input.eat("}}")
    } else {
      if input.peek_byte() is some('{' | '$') { key.append(pattern.anything()) }
      return if input.eat_until(')').contains("context") {
        [key, key.with_context()]
      } else {
        [key]
      }
    }
  }
}

// Reads what follows vue-i18n's `@`, as in `:key`, `.lower:key`, `:(key)` or `:{'key'}`.
fn linked(text: Str) -> Query? {
  var input = scan.new(text)
  if input.eat(".") { input.skip_while(letters) }
  if not input.eat(":") { return none }
  if input.eat("(") { return [pattern.literal(input.eat_until(')'))] }
  if input.eat("\{") {
    return [
      if input.eat_token("'") {
        pattern.literal(input.eat_until('\''))
      } else {
        pattern.anything()
      },
    ]
  }

  // A character that isn't ASCII may be part of the key or of the sentence, so both are tried.
  ascii = input.eat_while(link_bytes)
  rest = input.eat_chars_while(c => Int(c) > 127 or link_bytes.has(u8(Int(c))))
  var query: Query = []
  for spelling in ["{ascii}", ascii + rest] {
    key = spelling.trim_chars(".")
    if not key.is_empty() { query.push_unique(pattern.literal(key)) }
  }

  if query.is_empty() { none } else { query }
}
