// Reads a call of `createElement` as the tag that it stands for.
import /src/pattern
import ./callee
import ./components
import ./expression
import ./sums
import ./tokens { Element, Token }

// Returns none unless the token at `at` ends the function's name in such a call.
pub fn element_at(level: [Token], at: Int) -> Element? {
  arguments = try callee.arguments_at(level, at, ["createElement"])
  component = try arguments.first()
  name = components.names.first_where(known => is_named(component, known)) else ""
  offset = level[at].offset
  var inner = if arguments.get(1) is some(props) { attributes(props, offset) } else { [] }

  // Vue 2 has the `path` in an inner object.
  if name == "i18n" and not inner.any(token => token.kind is :attribute("path", _)) {
    inner.push(Token { kind: :attribute("path", []), offset })
  }

  children = arguments[min(2, arguments.size)..]
  inner.append(children.map(child => Token { kind: :group(:curly, child), offset }))
  Element { name, inner, texts: texts(children) }
}

fn is_named(component: [Token], name: Text) -> Bool {
  callee.is_function(component, [name]) or expression.values(component).has(pattern.literal(name))
}

// Whatever isn't written out as an object may set any attribute.
fn attributes(props: [Token], offset: Int) -> List<Token> {
  match sums.without_cast(props) {
    [only] if only.kind is :group(:curly, fields) =>
      tokens.items(fields).filter_map(field => attribute(field))
    [only] if only.kind is :name("null" | "undefined") => []
    [void, _] if void.is_symbol("void") => []
    else => [Token { kind: :attribute(tokens.spread, []), offset }]
  }
}

// A shorthand or a getter has no code for its value, which is then unknown.
fn attribute(field: [Token]) -> Token? {
  label = try field.first_where(token => not token.is_name("get"))
  name: Text = match label.kind {
    :name(word) | :string([:text(word)]) => word
    :symbol("...") | :string(_) | :group(_, _) => tokens.spread
    else => return none
  }

  value = if field is [_, colon, ..] and colon.is_symbol(":") { field[2..] } else { field[..0] }
  Token { kind: :attribute(name, value), offset: label.offset }
}

// What's known of the children, with a gap between each two texts. JSX would fold a line break, so
// that's a gap too.
fn texts(children: [[Token]]) -> List<Text> {
  var whole = pattern.literal("")
  for child in children {
    whole.append(if expression.values(child) is [only] { only } else { pattern.anything() })
  }

  whole.pieces().flat_map(piece => piece.split_in(ascii_set("\r\n")).map(line => "{line}"))
}
