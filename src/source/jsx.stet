// Reads JSX. Between tags, quotes and `//` are only text, and code is only found in braces.
part of javascript

fn is_tag_char(c: Char) -> Bool { tokens.is_name_char(c) or c is '.' | ':' | '-' }

// Tells an element from type parameters, as in `<T,>(x: T) => x` or `type F = <T>(x: T) => T`.
fn Lexer.is_at_element(self) -> Bool {
  var ahead = @input
  if not ahead.eat("<") { return false }
  _ = ahead.skip_to_token()
  name = ahead.eat_chars_while(is_tag_char)
  if name.is_empty() { return ahead.eat(">") }
  if name == "const"
      or name.ends_with(":")
      or ahead.skip_to_token() is some(',' | '=')
      or is_at_bound(ahead) {
    return false
  }

  not (ahead.eat(">") and ahead.eat_token("(")) or has_closing_tag(ahead.rest, name)
}

fn is_at_bound(input: scan.Scanner) -> Bool {
  var ahead = input
  ahead.eat_chars_while(is_tag_char) == "extends" and not ahead.eat_token("=")
}

fn has_closing_tag(source: Str, name: Str) -> Bool {
  source.split_text("</{name}").any(rest => rest.trim_start().starts_with(">"))
}

fn Lexer.element(edit self) -> Kind {
  max_depth 1000

  offset = @offset()
  _ = @input.eat("<")
  @skip_blanks()
  name: Text = @input.eat_chars_while(is_tag_char)
  @skip_type_arguments()
  var found = Element { name, inner: @attributes() }
  if @input.eat("/") and @input.eat_token(">") { return :element(found) }
  if not @input.eat(">") {
    fail SyntaxError { offset, message: "this tag is never closed" }
  }

  loop {
    found.texts.push(@input.eat_until_one_of(ascii_set("<\{")))
    start = @offset()
    if @input.is_at_end() {
      fail SyntaxError { offset, message: "this element is never closed" }
    }

    if @input.eat("</") {
      _ = @input.eat_until('>')
      _ = @input.eat(">")
      return :element(found)
    }

    kind: Kind = if @input.eat("\{") { :group(:curly, @code(:curly)) } else { @element() }
    found.inner.push(Token { kind, offset: start })
  }
}

// As in `<Select<Option> … />`.
fn Lexer.skip_type_arguments(edit self) {
  var depth = if @input.eat("<") { 1 } else { 0 }
  while depth > 0 {
    _ = @input.eat("=>")
    match @input.next() else return {
      '<' => depth += 1
      '>' => depth -= 1
      else => {}
    }
  }
}

fn Lexer.attributes(edit self) -> List<Token> {
  var found = List<Token>()
  loop {
    @skip_blanks()
    offset = @offset()
    if @input.eat("\{") {
      found.push(Token { kind: :attribute(tokens.spread, @code(:curly)), offset })
      continue
    }

    name: Text = @input.eat_chars_while(is_tag_char)
    if name.is_empty() { return found }
    if @input.eat_token("=") {
      found.push(Token { kind: :attribute(name, @attribute_value()), offset })
    }
  }
}

fn Lexer.attribute_value(edit self) -> List<Token> {
  @skip_blanks()
  offset = @offset()
  if @input.eat("\{") { return @code(:curly) }
  if @input.rest.starts_with("<") { return [Token { kind: @element(), offset }] }
  text = tokens.eat_quoted(edit @input)
    else fail SyntaxError { offset, message: "this attribute has no value" }
  [Token { kind: tokens.markup_string(text), offset }]
}
