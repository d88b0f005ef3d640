// Finds the calls of the lookup functions, and what each one asks for.
import /src/pattern { Query }
import ./callee
import ./components
import ./created
import ./embedded
import ./expression
import ./placed { PlacedQuery }
import ./prefixes
import ./quoted
import ./sums
import ./tokens { Element, Token }

pub data Options {
  functions: List<Text>,
  attributes: List<Text> = [],  // Those that hold a key, besides the usual ones.
}

const usual_attributes: List<Text> = ["i18nKey", "keypath", "v-t"]
const argument_attributes: List<Text> = ["defaults", "values", "tOptions"]
const mappers: List<Text> = ["map", "flatMap", "Array.from"]

// What one call or tag asks for, and the includes that are written in what it hands on.
pub type Use {
  keys: List<PlacedQuery>,  // There's at least one.
  includes: List<PlacedQuery> = [],
  has_context: Bool = false,
  pub readonly is_tag: Bool = false,  // A tag calls none of the functions.
  quoted_calls: List<Int> = [],       // Those among its arguments.
}

// A use that's inside another comes after it.
pub fn find(code: [Token], options: Options) -> List<Use> {
  var uses = List<Use>()
  tokens.each_level(code, level => {
    for at in 0..level.size {
      use = use_at(level, at, options) else continue
      if not use.keys.is_empty() { uses.push(use) }
    }
  })

  uses
}

// Returns what the `uses` in the code ask for, in the order that they're written.
pub fn lookups(code: [Token], uses: [Use]) -> List<PlacedQuery> {
  var found = List<PlacedQuery>(), included = Map<PlacedQuery, PlacedQuery>()
  for use in uses {
    found.extend(use.keys.map(key => in_context(key, use.has_context)))

    // An inner lookup takes over the includes in its own arguments.
    offset = use.keys[0].offset
    for include in use.includes {
      has_context = use.has_context and not pattern.has_context(include.query)
      included[include] = in_context(PlacedQuery { ..include, offset }, has_context)
    }
  }

  key_prefixes = prefixes.find(code)
  (found + Set.of(included.values()).keys())
    .map(one => PlacedQuery { ..one, query: prefixes.apply(key_prefixes, one.query) })
    .sorted_by(one => one.offset)
}

// Returns where each string starts that seems to call one of the functions, unless it's among the
// arguments of one of the `uses`.
pub fn quoted_calls(code: [Token], uses: [Use], functions: [Text]) -> List<Int> {
  var in_arguments = Set<Int>()
  for use in uses { in_arguments.extend(use.quoted_calls) }
  quoted.find(code, functions).filter(offset => not in_arguments.has(offset)).sorted()
}

fn use_at(level: [Token], at: Int, options: Options) -> Use? {
  offset = level[at].offset
  if level[at].kind is :element(element) { return tag_use(element, offset, options) }
  if callee.arguments_at(level, at, options.functions) is some(arguments) {
    return call_use(arguments, offset, options)
  }

  if created.element_at(level, at) is some(element) { return tag_use(element, offset, options) }

  // As in `keys.map(t)`.
  is_mapped = callee.arguments_at(level, at, mappers) is some(arguments)
    and arguments.any(argument => callee.is_function(argument, options.functions))
  if is_mapped {
    Use { keys: [PlacedQuery { query: [pattern.anything()], offset }] }
  } else {
    none
  }
}

fn tag_use(element: Element, offset: Int, options: Options) -> Use? {
  key_attributes =
    element.inner.filter(token => token.kind is :attribute(name, _) and options.holds_key(name))
  var keys = key_attributes.flat_map(token => match token.kind {
    :attribute(_, value) => keys_of(value, token.offset)
    else => []
  })

  if keys.is_empty() {
    keys = components.queries(element).map(query => PlacedQuery { query, offset })
  }

  if keys.is_empty() { return none }

  // The tag without what it doesn't hand on to its lookup.
  has_default = components.has_text_as_default(element)
  handed_on = Element {
    name: element.name,
    inner: element.inner.filter(token => match token.kind {
      :attribute(name, _) => is_among(name, argument_attributes)
      else => has_default
    }),
    texts: if has_default { element.texts } else { [] },
  }

  Use {
    keys,
    includes: embedded.find([Token { kind: :element(handed_on), offset }]),
    has_context: element.inner.any(is_context_attribute),
    is_tag: true,
    quoted_calls: quoted.find(key_attributes + handed_on.inner, options.functions),
  }
}

fn Options.holds_key(self, attribute: Str) -> Bool {
  is_among(attribute, usual_attributes) or is_among(attribute, @attributes)
}

fn is_context_attribute(token: Token) -> Bool {
  token.kind is :attribute(name, _) and is_among(name, ["context", "tOptions", tokens.spread])
}

// In a Vue template, `label-key` sets the property `labelKey`.
fn is_among(attribute: Str, names: [Text]) -> Bool {
  names.has(attribute)
    or (attribute.has('-')
      and names.any(name => name.equals_no_case_ascii(attribute.replace("-", ""))))
}

fn call_use(arguments: [[Token]], offset: Int, options: Options) -> Use? {
  first = try arguments.first()
  Use {
    keys: keys_of(if has_label(first, "key") { first[2..] } else { first }, offset),
    includes: arguments[1..].flat_map(argument => embedded.find(argument)),
    has_context: callee.is_spread(first)
      or has_label(first, "context")
      or arguments[1..].any(may_set_context),
    quoted_calls: arguments.flat_map(argument => quoted.find(argument, options.functions)),
  }
}

fn has_label(argument: [Token], name: Str) -> Bool {
  argument is [label, equals, ..] and label.is_name(name) and equals.is_symbol("=")
}

// Options that aren't written out in the call may hold anything.
fn may_set_context(argument: [Token]) -> Bool {
  match argument {
    [only] if only.kind is :group(:curly, fields) => tokens.items(fields).any(is_context_field)
    [label, equals, ..] if equals.is_symbol("=") => label.is_name("context")
    else => not is_text_or_number(argument)
  }
}

fn is_text_or_number(code: [Token]) -> Bool {
  code.first()?.kind is some(:string(_) | :other) and code.all(sums.can_be_in_sum)
}

fn is_context_field(field: [Token]) -> Bool {
  field.first_where(token => not token.is_name("get"))?.kind
    is some(:name("context") | :string([:text("context")]) | :symbol("...") | :group(:square, _))
}

fn in_context(take asked: PlacedQuery, has_context: Bool) -> PlacedQuery {
  if has_context {
    PlacedQuery { ..asked, query: pattern.with_context(asked.query) }
  } else {
    asked
  }
}

fn keys_of(key: [Token], offset: Int) -> List<PlacedQuery> {
  written_queries(key).map(query => PlacedQuery { query, offset })
}

// Each branch of a choice is a lookup of its own, but an array is one lookup with keys to fall
// back on.
fn written_queries(key: [Token]) -> List<Query> {
  if key is [only] and only.kind is :group(:square, list) and not list.is_empty() {
    return [tokens.items(list).flat_map(item => expression.values(item))]
  }

  Set.of(expression.values(key)).map(value => List.filled(1, value))
}
