// Reads a Vue component into tokens: its scripts, and its template's directives and `{{ … }}`.
import scan
import ./javascript
import ./tokens { SyntaxError, Token }

type Attribute { name: Text, value: Text, offset: Int }
type Tag { name: Text, attributes: List<Attribute> = [], has_body: Bool = true }

pub fn read(source: Str) -> List<Token> {
  var input = scan.new(source), found = List<Token>(), open_templates = 0
  while not input.is_at_end() {
    _ = input.eat_until_one_of(ascii_set("<\{"))
    offset = input.offset()
    if input.eat("<!--") {
      _ = eat_through(edit input, "-->")
    } else if input.eat("\{\{") {
      found.push(code_through(edit input, "}}", has_jsx: false))
    } else if input.rest.starts_with("</") {
      if eat_through(edit input, ">").trim_end() == "</template" { open_templates -= 1 }
    } else if input.next() == '<' and input.peek_byte() is some(c) and c.is_letter() {
      tag = read_tag(edit input)
      found.append(tag.attributes.map(attribute_token))
      if not tag.has_body { continue }

      lang = tag.attributes.first_where(attribute => attribute.name == "lang")?.value else "html"
      if tag.name == "template" {
        if lang != "html" {
          fail SyntaxError { offset, message: "only templates in HTML can be read" }
        }

        open_templates += 1
      } else if tag.name == "script" {
        found.push(code_through(edit input, "</script", has_jsx: lang != "ts"))
      } else if open_templates == 0 {
        _ = eat_through(edit input, "</{tag.name}")  // A block such as <style> or <docs>.
      }
    }
  }

  found
}

fn eat_through(edit input: scan.Scanner, end: Str) -> Text {
  offset = input.offset()
  text = input.eat_until_text(end)
  if not input.eat(end) {
    fail SyntaxError { offset, message: "this is never closed by {end}" }
  }

  text
}

fn code_through(edit input: scan.Scanner, end: Str, has_jsx: Bool) -> Token {
  offset = input.offset()
  Token {
    kind: :group(:curly, javascript.read(eat_through(edit input, end), has_jsx, offset)),
    offset,
  }
}

fn read_tag(edit input: scan.Scanner) -> Tag {
  start = input.offset()
  var tag = Tag { name: input.eat_until_one_of(ascii_set(" \t\r\n/>")) }
  while not input.eat_token(">") {
    if input.eat("/>") { return Tag { ..tag, has_body: false } }
    name = input.eat_until_one_of(ascii_set(" \t\r\n/>="))
    if name.is_empty() {
      fail SyntaxError { offset: start, message: "this tag is never closed" }
    }

    if not input.eat_token("=") { continue }

    _ = input.skip_to_token()
    offset = input.offset()
    value = tokens.eat_quoted(edit input) else input.eat_until_one_of(ascii_set(" \t\r\n>"))
    tag.attributes.push(Attribute { name, value, offset: offset + 1 })
  }

  tag
}

fn attribute_token(attribute: Attribute) -> Token {
  Attribute { name, value, offset } = attribute
  if not [":", "@", "#", ".", "v-"].any(prefix => name.starts_with(prefix)) {
    return Token {
      kind: :attribute(name, [Token { kind: tokens.markup_string(value), offset }]),
      offset,
    }
  }

  code = value.replace("&quot;", `"`).replace("&apos;", "'").replace("&amp;", "&")
  bound = name.trim_prefix("v-bind").trim_prefix(":").cut('.').0
  Token { kind: :attribute(bound, javascript.read(code, has_jsx: false, start: offset)), offset }
}
