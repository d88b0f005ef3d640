// Recognizes a call of a named function, however it's written.
import ./expression
import ./tokens { Token }

// TypeScript gives up on types that nest deeper, so a longer run of `<` is one of comparisons.
const max_type_depth = 100

// Returns the arguments, if the token at `at` ends the name of one of the functions in a call.
pub fn arguments_at(level: [Token], at: Int, functions: [Text]) -> List<[Token]>? {
  from level

  // This runs for every token, and what follows rules out most of them.
  next = try level.get(at + 1)
  if next.kind is not :group(:round, _) | :string(_) | :symbol("." | "?." | "<") { return none }
  if not ends_with_function(level[..at + 1], functions) or is_defined_at(level, at) { return none }
  arguments_in(level[at + 1..])
}

// As in `function* t(key)`, or the method `t(key) { … }`.
fn is_defined_at(level: [Token], at: Int) -> Bool {
  keyword = if at > 0 and level[at - 1].is_symbol("*") { at - 2 } else { at - 1 }
  if level.get(keyword)?.kind is some(:symbol("def" | "class" | "function")) { return true }
  level[at].may_name_method
    and plain_call(level[at + 1..]) is some(call)
    and call.arguments is [[first], ..]
    and first.kind is :name(_)
    and call.rest.first()?.kind is some(:group(:curly, _))
}

// Whether the argument's value may be one of the functions, as `i18n.t.bind(i18n)` is.
pub fn is_function(argument: [Token], functions: [Text]) -> Bool {
  not argument.any(token => token.kind is :symbol("=>" | "lambda"))
    and argument.split_where(is_between_operands)
      .any(part => ends_with_function(unbound(part), functions))
}

fn unbound(code: [Token]) -> [Token] {
  is_bound = code.last_items(3) is [dot, method, _] and dot.is_dot() and method.is_name("bind")
  if is_bound { code[..code.size - 3] } else { code }
}

fn ends_with_function(code: [Token], functions: [Text]) -> Bool {
  code.last()?.kind is some(:name(_) | :group(:round | :square, _))
    and functions.any(function => ends_with_path(code, function))
}

// The path `i18n.t` is at the end of `this.i18n?.t`, `i18n["t"]` and `(i18n.t as Translate)`.
fn ends_with_path(code: [Token], path: Str) -> Bool {
  last = code.last() else return false
  before = code[..code.size - 1]
  if last.kind is :group(:round, inner) {
    return is_operand(before, inner)
      and inner.split_where(is_between_operands).any(part => ends_with_path(part, path))
  }

  (owner, some(member)) = path.cut_last('.') else return last.is_name(path) or is_index(last, path)
  if is_index(last, member) { return ends_with_path(before, owner) }
  last.is_name(member)
    and before.last() is some(dot)
    and dot.is_dot()
    and ends_with_path(before[..before.size - 1], owner)
}

// Tells parentheses around a value from a call's arguments or a condition. Compilers write a call
// of an import as `(0, i18n.t)(key)`.
fn is_operand(before: [Token], inner: [Token]) -> Bool {
  (inner is [zero, comma, ..] and zero.kind is :other and comma.is_symbol(","))
    or before.last()?.kind is not some(:name(_) | :symbol("if" | "while"))
}

fn is_between_operands(token: Token) -> Bool {
  token.kind is :symbol("," | "||" | "??" | "?" | ":" | "as" | "satisfies" | "or" | "if" | "else")
}

fn is_index(token: Token, member: Str) -> Bool {
  token.kind is :group(:square, [only]) and only.kind is :string([:text(text)]) and text == member
}

// Takes what follows a function's name, and returns none unless that calls it. An argument with no
// code stands for any that aren't known.
fn arguments_in(after: [Token]) -> List<[Token]>? {
  var arguments = List<[Token]>(), rest = after
  while method_call(rest, "bind") is some(bind) {
    arguments.extend(bind.after_this())
    rest = bind.rest
  }

  if plain_call(rest) is some(call) {
    arguments.extend(call.arguments)
  } else if method_call(rest, "call") is some(call) {
    arguments.extend(call.after_this())
  } else if method_call(rest, "apply") is not none or not arguments.is_empty() {
    arguments.push(after[..0])
  } else {
    return none
  }

  arguments
}

// A call's arguments, and the code after them.
type Call { arguments: List<[Token]>, rest: [Token] }

fn plain_call(after: [Token]) -> Call? {
  var code = after
  if (try code.first()).is_symbol("?.") { code = code[1..] }
  if (try code.first()).is_symbol("<") { code = try after_type_arguments(code) }
  match (try code.first()).kind {
    :string(_) => Call { arguments: [code[..1]], rest: code[1..] }
    :group(:round, inner) if not has_type(inner) => Call {
      arguments: tokens.items(inner),
      rest: code[1..],
    }
    else => none
  }
}

fn method_call(after: [Token], name: Str) -> Call? {
  from after

  is_method = after is [dot, method, ..] and dot.is_dot() and method.is_name(name)
  if is_method { plain_call(after[2..]) } else { none }
}

// The first argument of `call` or `bind` isn't passed on.
fn Call.after_this(self) -> [[Token]] {
  if @arguments is [first, ..] and not is_spread(first) { @arguments[1..] } else { @arguments }
}

// Whether the argument may stand for several.
pub fn is_spread(argument: [Token]) -> Bool {
  argument.first()?.kind is none | some(:symbol("..." | "*" | "**"))
}

// As in the method `t(key: string): string`.
fn has_type(parameters: [Token]) -> Bool {
  parameters is [name, colon, ..] and name.kind is :name(_) and colon.is_symbol(":")
}

fn after_type_arguments(code: [Token]) -> [Token]? {
  var depth = 0
  for at, token in code {
    :symbol(symbol) = token.kind else continue
    match symbol {
      "<" if depth < max_type_depth => depth += 1
      ">" => depth -= 1
      "," | "." | "|" | "&" | "=>" | "typeof" | "void" => {}
      else => return none
    }

    if depth == 0 { return code[at + 1..] }
  }

  none
}
