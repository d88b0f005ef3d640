// Reads the code in a Vue style, which is what `v-bind(…)` holds.
import scan
import ./javascript { Shift }
import ./tokens { Token }

// `start` is where the style is in its file.
pub fn bindings(style: Str, start: Int) -> List<Token> {
  var input = scan.new(style), found = List<Token>()
  while not input.is_at_end() {
    if input.eat("/*") {
      _ = input.eat_until_text("*/")
      _ = input.eat("*/")
    } else if input.eat("//") {
      _ = input.eat_until('\n')
    } else if input.eat("url(") {
      _ = input.eat_until_one_of(ascii_set(`)'"`))  // A `//` in here starts no comment.
    } else if input.eat("v-bind") and input.eat_token("(") {
      found.push(binding(edit input, start))
    } else {
      skip_one(edit input)
    }
  }

  found
}

// Skips a whole string, or else one character.
fn skip_one(edit input: scan.Scanner) {
  var ahead = input
  if tokens.eat_quoted(edit ahead) is none { _ = input.next() } else { input = ahead }
}

// The code may be in quotes.
fn binding(edit input: scan.Scanner, start: Int) -> Token {
  is_quoted = input.skip_to_token() is some('"' | '\'')
  offset = start + input.offset() + if is_quoted { 1 } else { 0 }
  code = tokens.eat_quoted(edit input) else eat_argument(edit input)
  inner = javascript.read(code, has_jsx: false, [Shift { from: 0, by: offset }], contents: :values)
  Token { kind: :group(:curly, inner), offset }
}

fn eat_argument(edit input: scan.Scanner) -> Text {
  start = input.offset()
  var depth = 0
  while input.peek() is some(c) and (c != ')' or depth > 0) {
    if c == '(' { depth += 1 }
    if c == ')' { depth -= 1 }
    skip_one(edit input)
  }

  input.text_since(start)
}
