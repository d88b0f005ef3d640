// Works out what the libraries' own components ask for when they have no key attribute.
import /src/pattern { Pattern, Query }
import ./expression
import ./tokens { Element, Token }

pub const names: List<Text> = ["Trans", "i18n-t", "I18nT", "i18n"]

pub fn queries(element: Element) -> List<Query> {
  match last_name(element) {
    "Trans" => [trans_query(element)]
    "i18n-t" | "I18nT" => [[pattern.anything()]]
    "i18n" => element.inner.flat_map(path_queries)
    else => []
  }
}

fn last_name(element: Element) -> Str { element.name.cut_last('.').1 else element.name }

pub fn has_text_as_default(element: Element) -> Bool { last_name(element) == "Trans" }

// In Vue 2, the key is in `path`, which is too common a name to count on other tags.
fn path_queries(attribute: Token) -> List<Query> {
  :attribute("path", code) = attribute.kind else return []
  expression.values(code).map(value => List.filled(1, value))
}

// What a child that isn't text adds isn't known.
pub fn children(element: Element) -> Pattern {
  pattern.with_gaps_between(element.texts.map(text => jsx_text(text)))
}

// The children are the key, unless one is spread.
fn trans_query(element: Element) -> Query {
  key = children(element)
  if key == pattern.literal("") { return [pattern.anything()] }
  has_spread =
    element.inner.any(token => token.kind is :attribute(name, _) and name == tokens.spread)
  if has_spread { [pattern.anything(), key] } else { [key] }
}

// JSX drops the blanks around each line break, and puts a space between the lines that are left.
fn jsx_text(written: Str) -> Pattern {
  var lines: List<Str> = written.split_in(ascii_set("\r\n")).list()
  for at in 1..lines.size {
    lines[at - 1] = lines[at - 1].trim_end()
    lines[at] = lines[at].trim_start()
  }

  text = lines.filter(line => not line.is_empty()).join(" ")
  known = tokens.before_entity(text) else return pattern.literal(text)
  pattern.literal(known).then(pattern.anything())
}
