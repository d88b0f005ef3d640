// What the readers of all source languages produce: tokens without comments, nested by bracket.
import scan

pub data Token {
  kind: Kind,
  offset: Int,
  may_name_method: Bool = false,  // Whether a method's definition could start here.
  starts_line: Bool = false,  // This is only set in JavaScript, where a line may end a statement.
}

pub type Kind =
  | name(Text)
  | symbol(Text)  // Punctuation, an operator or a keyword.
  | string(List<Piece>)
  | group(Bracket, List<Token>)
  | element(Element)
  | attribute(Text, List<Token>)  // A tag's attribute, and the code for its value.
  | other  // A value that can't hold a lookup, such as a number or a regular expression.

// `inner` has its attributes. In JSX it also has the code in braces and the inner elements, and
// `texts` has what's written before, between and after those.
pub data Element {
  name: Text,
  inner: List<Token>,
  texts: List<Text> = [],
  is_block: Bool = false,  // Whether it's at the top of a Vue component.
}

// The name that's given to an attribute which may set any others, such as JSX's `{...props}`.
pub const spread = "..."

pub type Piece =
  | text(Text)
  | hole(List<Token>)  // Code whose value goes into the string, or with no code, any text.
  | markup(Text)       // Text from an entity on, which is a gap in a key.

pub table Bracket | opener: Str | closer: Str {
  round           | "("         | ")"
  square          | "["         | "]"
  curly           | "\{"        | "}"
}

pub data SyntaxError { offset: Int, message: Text }

pub fn Token.is_symbol(self, text: Str) -> Bool { @kind is :symbol(symbol) and symbol == text }

pub fn Token.is_name(self, text: Str) -> Bool { @kind is :name(name) and name == text }

pub fn Token.is_dot(self) -> Bool { @kind is :symbol("." | "?.") }

pub fn is_space(c: Char) -> Bool {
  c.is_space() or Int(c) is 0xa0 | 0x2000..=0x200a | 0x2028 | 0x2029 | 0x202f | 0x3000 | 0xfeff
}

pub fn is_name_char(c: Char) -> Bool {
  c is 'a'..='z' | 'A'..='Z' | '0'..='9' | '_' | '$' or (Int(c) > 127 and not is_space(c))
}

pub fn eat_number(edit input: scan.Scanner) -> Bool {
  if input.peek() is not some('0'..='9') { return false }
  _ = input.eat_chars_while(c => c == '.' or is_name_char(c))
  true
}

pub fn eat_opener(edit input: scan.Scanner) -> Bracket? {
  for bracket in Bracket.all {
    if input.eat(bracket.opener) { return bracket }
  }

  none
}

// Takes the first of the `long_symbols` that comes next, or else one character.
pub fn eat_symbol(edit input: scan.Scanner, long_symbols: [Text]) -> Kind {
  for symbol in long_symbols {
    if input.eat(symbol) { return :symbol(symbol) }
  }

  :symbol("{input.next() else panic("the caller has seen a character")}")
}

// Reads what follows a backslash. An escape that isn't the same in every language, such as an octal
// one, becomes a hole, which covers whatever it means.
pub fn eat_escape(edit input: scan.Scanner) -> Piece {
  if input.eat("\r\n") or input.eat("\n") { return :text("") }
  if input.eat("u\{") { return character(eat_braced(edit input)) }
  if input.eat("N\{") {
    _ = eat_braced(edit input)  // A character's name, which may look like a number, as FF does.
    return :hole([])
  }

  escaped = input.next() else return :text("")
  match escaped {
    '\\' | '\'' | '"' | '`' => :text("{escaped}")
    'n' => :text("\n")
    't' => :text("\t")
    'x' => character(eat_hex(edit input, 2))
    'u' => character(eat_hex(edit input, 4))
    'U' => character(eat_hex(edit input, 8))
    else => {
      if escaped.is_digit() { input.skip_while(ascii_set("01234567")) }
      :hole([])
    }
  }
}

fn eat_braced(edit input: scan.Scanner) -> Text {
  inside = input.eat_chars_while(c => is_name_char(c) or c is ' ' | '-')
  _ = input.eat("}")
  inside
}

fn eat_hex(edit input: scan.Scanner, count: Int) -> Text {
  var digits = ""
  while digits.size < count and input.peek() is some(c) and c.to_digit(16) is not none {
    digits.push_char(c)
    _ = input.next()
  }

  digits
}

// Half of a surrogate pair isn't a character, so it's a hole.
fn character(hex: Str) -> Piece {
  if hex.parse_digits(16) is some(number)
      and u32.of(number) is some(code)
      and Char.of(code) is some(c) {
    return :text("{c}")
  }

  :hole([])
}

// Reads an attribute's value in quotes, where a backslash is an ordinary character.
pub fn eat_quoted(edit input: scan.Scanner) -> Text? {
  quote = if input.eat("'") { "'" } else if input.eat(`"`) { `"` } else { return none }
  text = input.eat_until_text(quote)
  if input.eat(quote) { text } else { none }
}

// Entities such as `&amp;` aren't decoded, so the text is only known up to the first one.
pub fn before_entity(text: Str) -> Str? {
  if text.cut('&') is (start, some(rest)) and rest.has(';') { start } else { none }
}

pub fn markup_string(text: Str) -> Kind {
  if before_entity(text) is some(start) {
    :string([:text(start), :markup(text[start.size..])])
  } else {
    :string([:text(text)])
  }
}

// Calls `visit` with the code, and then with each run of tokens that's nested in it.
pub fn each_level(code: [Token], visit: fn([Token])) {
  visit(code)
  for token in code {
    match token.kind {
      :group(_, inner) | :attribute(_, inner) => each_level(inner, visit)
      :element(element) => each_level(element.inner, visit)
      :string(pieces) => for piece in pieces {
        if piece is :hole(inner) { each_level(inner, visit) }
      }
      :name(_) | :symbol(_) | :other => {}
    }
  }
}

// Empty parts are kept.
pub fn split(code: [Token], separator: Str) -> List<[Token]> {
  from code

  var parts = List<[Token]>(), start = 0
  for at, token in code {
    if token.is_symbol(separator) {
      parts.push(code[start..at])
      start = at + 1
    }
  }

  parts.push(code[start..])
  parts
}

// The arguments of a call, or the items of an array, which may end with a comma.
pub fn items(code: [Token]) -> List<[Token]> {
  var parts = split(code, ",")
  if parts.last() is some([]) { _ = parts.pop() }
  parts
}
