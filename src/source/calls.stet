// Finds the calls of the lookup functions, and what each one asks for.
import /src/pattern { Query }
import ./components
import ./expression
import ./prefixes
import ./tokens { Token }
import ./callee

pub data Call { query: Query, offset: Int }

pub data Options {
  functions: List<Text>,
  attributes: List<Text> = [],  // Those that hold a key, besides the usual ones.
}

const usual_attributes: List<Text> = ["i18nKey", "keypath", "v-t"]
const mappers: List<Text> = ["map", "flatMap", "Array.from"]

pub fn find(code: [Token], options: Options) -> List<Call> {
  key_prefixes = prefixes.find(code)
  var found = List<Call>()
  tokens.each_level(code, level => {
    for at, token in level {
      for query in queries_at(level, at, options) {
        found.push(Call { query: prefixes.apply(key_prefixes, query), offset: token.offset })
      }
    }
  })

  found.sorted_by(call => call.offset)
}

fn queries_at(level: [Token], at: Int, options: Options) -> List<Query> {
  if level[at].kind is :attribute(name, value) {
    if not options.holds_key(name) { return [] }
    return in_context(written_queries(value), level.any(is_context_attribute))
  }

  if level[at].kind is :element(element) {
    has_key =
      element.inner.any(token => token.kind is :attribute(name, _) and options.holds_key(name))
    if has_key { return [] }
    return in_context(components.queries(element), element.inner.any(is_context_attribute))
  }

  if callee.arguments_at(level, at, options.functions) is some(arguments) {
    return queries_of(arguments)
  }

  // As in `keys.map(t)`.
  is_mapped = callee.arguments_at(level, at, mappers) is some(arguments)
    and arguments.any(argument => callee.is_function(argument, options.functions))
  if is_mapped { [[pattern.anything()]] } else { [] }
}

fn Options.holds_key(self, attribute: Str) -> Bool {
  is_among(attribute, usual_attributes) or is_among(attribute, @attributes)
}

fn is_context_attribute(token: Token) -> Bool {
  token.kind is :attribute(name, _) and is_among(name, ["context", "tOptions", tokens.spread])
}

// In a Vue template, `label-key` sets the property `labelKey`.
fn is_among(attribute: Str, names: [Text]) -> Bool {
  names.has(attribute)
    or (attribute.has('-')
      and names.any(name => name.equals_no_case_ascii(attribute.replace("-", ""))))
}

fn queries_of(arguments: [[Token]]) -> List<Query> {
  first = arguments.first() else return []
  has_context =
    callee.is_spread(first) or has_label(first, "context") or arguments[1..].any(may_set_context)
  in_context(written_queries(if has_label(first, "key") { first[2..] } else { first }), has_context)
}

fn has_label(argument: [Token], name: Str) -> Bool {
  argument is [label, equals, ..] and label.is_name(name) and equals.is_symbol("=")
}

// Options that aren't written out in the call may hold anything.
fn may_set_context(argument: [Token]) -> Bool {
  match argument {
    [only] if only.kind is :group(:curly, fields) => expression.items(fields).any(is_context_field)
    [label, equals, ..] if equals.is_symbol("=") => label.is_name("context")
    else => not is_text_or_number(argument)
  }
}

fn is_text_or_number(code: [Token]) -> Bool {
  code.first()?.kind is some(:string(_) | :other) and code.all(expression.can_be_in_sum)
}

fn is_context_field(field: [Token]) -> Bool {
  field.first_where(token => not token.is_name("get"))?.kind
    is some(:name("context") | :string([:text("context")]) | :symbol("...") | :group(:square, _))
}

fn in_context(take queries: List<Query>, has_context: Bool) -> List<Query> {
  if has_context { queries.map(query => pattern.with_context(query)) } else { queries }
}

// Each branch of a choice is a lookup of its own, but an array is one lookup with keys to fall
// back on.
fn written_queries(key: [Token]) -> List<Query> {
  if key is [only] and only.kind is :group(:square, list) and not list.is_empty() {
    return [expression.items(list).flat_map(expression.values)]
  }

  Set.of(expression.values(key)).map(value => List.filled(1, value))
}
