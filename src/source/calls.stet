// Finds the calls of the lookup functions, and what each one asks for.
import /src/pattern { Query }
import ./expression
import ./prefixes
import ./tokens { Token }

pub data Call { query: Query, offset: Int }

pub data Options {
  functions: List<Text>,
  attributes: List<Text> = [],  // Those that hold a key, besides the usual ones.
}

const usual_attributes: List<Text> = ["i18nKey", "keypath", "v-t"]

pub fn find(code: [Token], options: Options) -> List<Call> {
  key_prefixes = prefixes.find(code)
  var found = List<Call>()
  tokens.each_level(code, level => {
    for at, token in level {
      for query in queries_at(level, at, options) {
        found.push(Call { query: prefixes.apply(key_prefixes, query), offset: token.offset })
      }
    }
  })

  found.sorted_by(call => call.offset)
}

fn queries_at(level: [Token], at: Int, options: Options) -> List<Query> {
  if level[at].kind is :attribute(name, value) {
    holds_key = is_among(name, usual_attributes) or is_among(name, options.attributes)
    if not holds_key { return [] }
    return key_queries(value, level.any(is_context_attribute))
  }

  (before, after) = (level[..at + 1], level[at + 1..])
  is_defined_here = at > 0 and level[at - 1].kind is :symbol("def" | "class" | "function")
  if ends_with_function(before, options.functions) and not is_defined_here {
    return if arguments_in(after) is some(arguments) { queries_of(arguments) } else { [] }
  }

  // As in `keys.map(t)`.
  is_mapped = level[at].is_name("map")
    and after.first()?.kind is some(:group(:round, arguments))
    and expression.items(arguments)
      .any(argument => is_path(argument) and ends_with_function(argument, options.functions))
  if is_mapped { [[pattern.anything()]] } else { [] }
}

fn is_context_attribute(token: Token) -> Bool {
  token.kind is :attribute(name, _) and is_among(name, ["context", "tOptions", tokens.spread])
}

// In a Vue template, `label-key` sets the property `labelKey`.
fn is_among(attribute: Str, names: [Text]) -> Bool {
  names.has(attribute)
    or (attribute.has('-')
      and names.any(name => name.equals_no_case_ascii(attribute.replace("-", ""))))
}

fn is_path(code: [Token]) -> Bool { code.all(token => token.is_dot() or token.kind is :name(_)) }

fn ends_with_function(code: [Token], functions: [Text]) -> Bool {
  code.last()?.kind is some(:name(_) | :group(:round | :square, _))
    and functions.any(function => ends_with_path(code, function))
}

// The path `i18n.t` is at the end of `this.i18n?.t`, `i18n["t"]` and `(i18n.t as Translate)`.
fn ends_with_path(code: [Token], path: Str) -> Bool {
  last = code.last() else return false
  before = code[..code.size - 1]
  if last.kind is :group(:round, inner) {
    return is_operand(before, inner)
      and inner.split_where(is_between_operands).any(part => ends_with_path(part, path))
  }

  (owner, some(member)) = path.cut_last('.') else return last.is_name(path) or is_index(last, path)
  if is_index(last, member) { return ends_with_path(before, owner) }
  last.is_name(member)
    and before.last() is some(dot)
    and dot.is_dot()
    and ends_with_path(before[..before.size - 1], owner)
}

// Tells parentheses around a value from a call's arguments or a condition. Compilers write a call
// of an import as `(0, i18n.t)(key)`.
fn is_operand(before: [Token], inner: [Token]) -> Bool {
  (inner is [zero, comma, ..] and zero.kind is :other and comma.is_symbol(","))
    or before.last()?.kind is not some(:name(_) | :symbol("if" | "while"))
}

fn is_between_operands(token: Token) -> Bool {
  token.kind is :symbol("," | "||" | "??" | "?" | ":" | "as" | "satisfies" | "or" | "if" | "else")
}

fn is_index(token: Token, member: Str) -> Bool {
  token.kind is :group(:square, [only]) and only.kind is :string([:text(text)]) and text == member
}

// Takes what follows a function's name, and returns none unless that calls it. An argument with no
// code stands for any that aren't known.
fn arguments_in(after: [Token]) -> List<[Token]>? {
  match after {
    [tagged, ..] if tagged.kind is :string(_) => [after[..1]]
    [call, ..] if call.kind is :group(:round, inner) => if is_declaration(inner, after[1..]) {
      none
    } else {
      expression.items(inner)
    }
    [dot, method, ..] if dot.is_dot() and method.is_name("call") => after_this(after[2..])
    [dot, method, _, ..] if dot.is_dot() and method.is_name("bind") => {
      bound = try after_this(after[2..])
      if arguments_in(after[3..]) is some(more) { return bound + more }
      if bound.is_empty() { none } else { bound + [after[..0]] }
    }
    [dot, method, ..] if dot.is_dot() and method.is_name("apply") => [after[..0]]
    [optional, ..] if optional.is_symbol("?.") => arguments_in(after[1..])
    [angle, ..] if angle.is_symbol("<") => arguments_in(try after_type_arguments(after))
    else => none
  }
}

// The first argument of `call` or `bind` isn't passed on.
fn after_this(after: [Token]) -> List<[Token]>? {
  arguments = try arguments_in(after)
  if is_spread(try arguments.first()) { arguments } else { copy arguments[1..] }
}

// Whether the argument may stand for several.
fn is_spread(argument: [Token]) -> Bool {
  argument.first()?.kind is none | some(:symbol("..." | "*" | "**"))
}

// As in the methods `t(key) { … }` and `t(key: string): string`.
fn is_declaration(parameters: [Token], after: [Token]) -> Bool {
  has_type = parameters is [name, colon, ..] and name.kind is :name(_) and colon.is_symbol(":")
  has_body = after.first()?.kind is some(:group(:curly, _))
  has_type
    or (has_body and expression.split(parameters, ",")[0] is [first] and first.kind is :name(_))
}

fn after_type_arguments(code: [Token]) -> [Token]? {
  var depth = 0
  for at, token in code {
    :symbol(symbol) = token.kind else continue
    match symbol {
      "<" => depth += 1
      ">" => depth -= 1
      "," | "." | "|" | "&" | "=>" | "typeof" | "void" => {}
      else => return none
    }

    if depth == 0 { return code[at + 1..] }
  }

  none
}

fn queries_of(arguments: [[Token]]) -> List<Query> {
  first = arguments.first() else return []
  has_context =
    is_spread(first) or has_label(first, "context") or arguments[1..].any(may_set_context)
  key_queries(if has_label(first, "key") { first[2..] } else { first }, has_context)
}

fn has_label(argument: [Token], name: Str) -> Bool {
  argument is [label, equals, ..] and label.is_name(name) and equals.is_symbol("=")
}

// Options that aren't written out in the call may hold anything.
fn may_set_context(argument: [Token]) -> Bool {
  match argument {
    [only] if only.kind is :group(:curly, fields) => expression.items(fields).any(is_context_field)
    [label, equals, ..] if equals.is_symbol("=") => label.is_name("context")
    else => not is_text_or_number(argument)
  }
}

fn is_text_or_number(code: [Token]) -> Bool {
  code.first()?.kind is some(:string(_) | :other) and code.all(expression.can_be_in_sum)
}

fn is_context_field(field: [Token]) -> Bool {
  field.first_where(token => not token.is_name("get"))?.kind
    is some(:name("context") | :string([:text("context")]) | :symbol("...") | :group(:square, _))
}

fn key_queries(key: [Token], has_context: Bool) -> List<Query> {
  queries = written_queries(key)
  if has_context { queries.map(query => pattern.with_context(query)) } else { queries }
}

// Each branch of a choice is a lookup of its own, but an array is one lookup with keys to fall
// back on.
fn written_queries(key: [Token]) -> List<Query> {
  if key is [only] and only.kind is :group(:square, list) and not list.is_empty() {
    return [expression.items(list).flat_map(expression.values)]
  }

  Set.of(expression.values(key)).map(value => List.filled(1, value))
}
