// Reads a Vue component into tokens: its scripts, its template's directives and `{{ … }}`, and its
// styles' bindings.
import html
import scan
import ./expression
import ./javascript { Shift }
import ./style
import ./tokens { Element, SyntaxError, Token }

type Attribute { name: Text, value: Text, offset: Int }
type Tag { name: Text, attributes: List<Attribute> = [], has_body: Bool = true }

const entity_bytes = ascii_set_where(c => c.is_letter() or c.is_digit() or c == '#')

pub fn read(source: Str) -> List<Token> {
  var input = scan.new(source), found = List<Token>(), open_templates = 0
  while not input.is_at_end() {
    _ = input.eat_until_one_of(ascii_set("<\{"))
    offset = input.offset()
    if input.eat("<!--") {
      _ = eat_through(edit input, "-->")
    } else if input.eat("\{\{") {
      start = input.offset()
      found.push(Token {
        kind: :group(:curly, markup_code(eat_through(edit input, "}}"), start)),
        offset,
      })
    } else if input.rest.starts_with("</") {
      if eat_through(edit input, ">").trim_end() == "</template" { open_templates -= 1 }
    } else if input.next() == '<' and input.peek_byte() is some(c) and c.is_letter() {
      tag = read_tag(edit input)
      element = Element {
        name: tag.name,
        inner: tag.attributes.map(attribute_token),
        is_block: open_templates == 0,
      }

      found.push(Token { kind: :element(element), offset })
      if not tag.has_body { continue }

      lang = tag.attributes.first_where(attribute => attribute.name == "lang")?.value else "html"
      if tag.name == "template" {
        if lang != "html" {
          fail SyntaxError { offset, message: "only templates in HTML can be read" }
        }

        open_templates += 1
      } else if tag.name == "script" {
        found.push(script(edit input, has_jsx: lang != "ts"))
      } else if open_templates == 0 {
        start = input.offset()
        block = eat_through(edit input, "</{tag.name}")  // Others, such as <docs>, have no code.
        if tag.name == "style" { found.append(style.bindings(block, start)) }
      }
    }
  }

  found
}

// These hold a component's own messages, which aren't read.
pub fn count_i18n_blocks(code: [Token]) -> Int {
  code.count(
    token => token.kind is :element(element) and element.is_block and element.name == "i18n"
  )
}

fn eat_through(edit input: scan.Scanner, end: Str) -> Text {
  offset = input.offset()
  text = input.eat_until_text(end)
  if not input.eat(end) {
    fail SyntaxError { offset, message: "this is never closed by {end}" }
  }

  text
}

fn script(edit input: scan.Scanner, has_jsx: Bool) -> Token {
  offset = input.offset()
  Token {
    kind: :group(:curly, javascript.read(eat_through(edit input, "</script"), has_jsx, [
      Shift { from: 0, by: offset },
    ])),
    offset,
  }
}

// Code in a template may be written with entities, such as `&quot;`.
fn markup_code(text: Str, start: Int) -> List<Token> {
  var input = scan.new(text), code = "", shifts = List<Shift>()
  loop {
    shifts.push(Shift { from: code.size, by: start + input.offset() - code.size })
    code.add(input.eat_until('&'))
    if not input.eat("&") {
      return filters_as_calls(javascript.read(code, has_jsx: false, shifts, contents: :values))
    }

    name = input.eat_while(entity_bytes)
    is_entity = (name.starts_with("#") or html.entity(name) is not none) and input.eat(";")
    code.add(if is_entity { html.unescape("&{name};") } else { "&{name}" })
  }
}

// Vue 2's `a | f(b) | g` becomes `f(a, b) g(…)`, where `…` is a text that isn't known.
fn filters_as_calls(take code: List<Token>) -> List<Token> {
  stages = tokens.split(code, "|")
  if stages.size == 1 { return code }

  var found = List<Token>(), arguments: List<Token> = stages[0]
  for filter in stages[1..] {
    match filter {
      [name] if name.kind is :name(_) => {}
      [name, call] if name.kind is :name(_) and call.kind is :group(:round, more) => {
        arguments.push(Token { kind: :symbol(","), offset: call.offset })
        arguments.extend(more)
      }
      else => return code
    }

    offset = filter[0].offset
    found.extend([filter[0], Token { kind: :group(:round, arguments), offset }])
    arguments = [Token { kind: :string([:hole([])]), offset }]
  }

  found
}

fn read_tag(edit input: scan.Scanner) -> Tag {
  start = input.offset()
  var tag = Tag { name: input.eat_until_one_of(ascii_set(" \t\r\n/>")) }
  while not input.eat_token(">") {
    if input.eat("/>") { return Tag { ..tag, has_body: false } }
    name = input.eat_until_one_of(ascii_set(" \t\r\n/>="))
    if name.is_empty() {
      fail SyntaxError { offset: start, message: "this tag is never closed" }
    }

    if not input.eat_token("=") {
      // `:keypath` is short for `:keypath="keypath"`, and code that's empty has an unknown value.
      if is_code(name) {
        tag.attributes.push(Attribute { name, value: "", offset: input.offset() })
      }

      continue
    }

    _ = input.skip_to_token()
    offset = input.offset()
    value = tokens.eat_quoted(edit input) else input.eat_until_one_of(ascii_set(" \t\r\n>"))
    tag.attributes.push(Attribute { name, value, offset: offset + 1 })
  }

  tag
}

fn is_code(attribute: Str) -> Bool {
  [":", "@", "#", ".", "v-"].any(prefix => attribute.starts_with(prefix))
}

fn attribute_token(attribute: Attribute) -> Token {
  Attribute { name, value, offset } = attribute
  if not is_code(name) {
    return Token {
      kind: :attribute(name, [Token { kind: tokens.markup_string(value), offset }]),
      offset,
    }
  }

  Token { kind: :attribute(bound_name(name), markup_code(value, offset)), offset }
}

// `v-bind="props"` and `:[name]="value"` don't say what they set.
fn bound_name(directive: Str) -> Text {
  bound = directive.trim_prefix("v-bind").trim_prefix(":").trim_prefix(".").cut('.').0
  if bound.is_empty() or bound.starts_with("[") { tokens.spread } else { bound }
}
