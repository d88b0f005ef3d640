// Reads Python into tokens. It fails if quotes or brackets don't balance.
import scan
import ./tokens { Bracket, Kind, Piece, SyntaxError, Token }

const long_symbols: List<Text> = ["==", "!=", "<=", ">=", "+=", ":=", "**"]

// Only the keywords that matter for where an expression starts or ends.
const keywords: List<Text> = [
  "and", "await", "class", "def", "else", "for", "if", "in", "is", "lambda", "not", "or", "return",
  "yield",
]

const string_prefixes: List<Text> = ["r", "u", "b", "f", "t", "br", "rb", "fr", "rf", "tr", "rt"]

// What a run of code is inside. A field is the `{…}` of an f-string.
type Scope = file | bracket(Bracket) | field

pub fn read(source: Str) -> List<Token> {
  var input = scan.new(source)
  code(edit input, :file)
}

fn code(edit input: scan.Scanner, scope: Scope) -> List<Token> {
  max_depth 1000

  start = input.offset()
  var found = List<Token>()
  loop {
    skip_blanks(edit input, scope)
    offset = input.offset()
    if scope is :bracket(bracket) and input.eat(bracket.closer) { return found }
    next = input.peek() else {
      if scope is :file { return found }
      fail SyntaxError { offset: start, message: "this bracket is never closed" }
    }

    if scope is :field and next is '}' | ':' | '!' and not input.rest.starts_with("!=") {
      return found
    }

    if next is ')' | ']' | '}' {
      fail SyntaxError { offset, message: "this {next} closes nothing" }
    }

    // Strings that stand side by side are one string.
    kind = token(edit input, next)
    if kind is :string(more)
        and edit found.last() is some(last)
        and edit last.kind is :string(pieces) {
      pieces.extend(more)
    } else {
      found.push(Token { kind, offset })
    }
  }
}

// Outside brackets, a line's end is left to be read as the end of a statement.
fn skip_blanks(edit input: scan.Scanner, scope: Scope) {
  loop {
    _ = input.eat_chars_while(c => tokens.is_space(c) and not (c == '\n' and scope is :file))
    if input.eat("#") {
      _ = input.eat_until_one_of(ascii_set("\r\n"))
    } else if not (input.eat("\\\n") or input.eat("\\\r\n")) {
      return
    }
  }
}

fn token(edit input: scan.Scanner, next: Char) -> Kind {
  if input.eat("\n") { return :symbol(";") }
  if tokens.eat_number(edit input) { return :other }
  if tokens.eat_opener(edit input) is some(bracket) {
    return :group(bracket, code(edit input, :bracket(bracket)))
  }

  if next is '"' | '\'' { return :string(string(edit input, "")) }
  if not tokens.is_name_char(next) { return tokens.eat_symbol(edit input, long_symbols) }

  word: Text = input.eat_chars_while(tokens.is_name_char)
  if input.peek() is some('"' | '\'') and string_prefixes.has(word.lower_ascii()) {
    return :string(string(edit input, word.lower_ascii()))
  }

  if keywords.has(word) { :symbol(word) } else { :name(word) }
}

fn string(edit input: scan.Scanner, prefix: Str) -> List<Piece> {
  offset = input.offset()
  triple = input.rest[..1].repeat(3)
  quote = if input.rest.starts_with(triple) { triple[..] } else { triple[..1] }
  _ = input.eat(quote)
  has_fields = prefix.has('f') or prefix.has('t')
  var pieces = List<Piece>()
  loop {
    pieces.push(:text(input.eat_until_one_of(ascii_set("'\"\\\{}\r\n"))))
    if input.eat(quote) { return pieces }
    match input.next() {
      some('\\') if input.peek() is some('{' | '}' | '`' | '$') => pieces.push(:text("\\"))
      some('\\') if prefix.has('r') => pieces.push(:text("\\{input.next() else continue}"))
      some('\\') => pieces.push(tokens.eat_escape(edit input))
      some('{') if has_fields => if input.eat("\{") {
        pieces.push(:text("\{"))
      } else {
        pieces.push(field(edit input))
      }
      some('}') if has_fields => if input.eat("}") { pieces.push(:text("}")) }
      some('\r') => {}  // Python reads CR LF as LF.
      some(c) if c != '\n' or quote == triple => pieces.push(:text("{c}"))
      else => fail SyntaxError { offset, message: "this string is never closed" }
    }
  }
}

// A conversion or a format, as in `{x!r:>{width}}`, changes the text. So it's kept as a further
// statement, which makes the field's value unknown.
fn field(edit input: scan.Scanner) -> Piece {
  max_depth 1000

  var found = code(edit input, :field)
  offset = input.offset()
  while not input.eat("}") {
    found.push(Token { kind: :symbol(";"), offset })
    _ = input.eat_until_one_of(ascii_set("\{}"))
    if input.is_at_end() {
      fail SyntaxError { offset, message: "this field is never closed" }
    }

    if input.eat("\{") {
      found.push(Token { kind: :string([field(edit input)]), offset })
    }
  }

  :hole(found)
}
