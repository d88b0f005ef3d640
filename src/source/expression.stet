// Works out which strings an expression can produce. Whatever isn't understood becomes a gap, so
// the answer may be too wide, but never too narrow.
import /src/pattern { Pattern }
import ./placeholders
import ./tokens { Piece, Token }

// Joining choices multiplies them. Past this many, a choice is widened to a gap.
const max_choices = 256

fn unknown() -> List<Pattern> { [pattern.anything()] }

pub fn values(code: [Token]) -> List<Pattern> {
  if code.any(is_looser_than_choice) { return unknown() }

  // However `a ? b : c` nests, each branch ends at a colon or the end, and has no `?` in it.
  // In Python's `b if a else c`, each starts after an `else` or at the start, and runs to an `if`.
  split(code, ":").flat_map(part => {
    split(after_last(part, "?"), "else").flat_map(branch => branch_values(split(branch, "if")[0]))
  })
}

fn is_looser_than_choice(token: Token) -> Bool {
  token.kind is :symbol("," | ";" | "=" | "+=" | "||=" | "&&=" | "??=" | "=>" | "...")
    or token.kind is :symbol(":=" | "yield" | "lambda" | "for")
}

// Empty parts are kept.
pub fn split(code: [Token], separator: Str) -> List<[Token]> {
  from code

  var parts = List<[Token]>(), start = 0
  for at, token in code {
    if token.is_symbol(separator) {
      parts.push(code[start..at])
      start = at + 1
    }
  }

  parts.push(code[start..])
  parts
}

// The arguments of a call, or the items of an array, which may end with a comma.
pub fn items(code: [Token]) -> List<[Token]> {
  var parts = split(code, ",")
  if parts.last() is some([]) { _ = parts.pop() }
  parts
}

fn after_last(code: [Token], symbol: Str) -> [Token] {
  from code

  at = code.find_last_where(token => token.is_symbol(symbol)) else return code
  code[at + 1..]
}

fn branch_values(code: [Token]) -> List<Pattern> {
  code.split_where(token => token.kind is :symbol("||" | "??" | "or")).list().flat_map(sum_values)
}

fn sum_values(code: [Token]) -> List<Pattern> {
  if not code.all(can_be_in_sum) { return unknown() }
  joined(split(code, "+").map(term => term_values(without_cast(term))))
}

pub fn can_be_in_sum(token: Token) -> Bool {
  :symbol(symbol) = token.kind else return true
  symbol is "+" | "." | "?." | "*" | "/" | "%" | "as" | "satisfies" | "typeof" | "await"
}

pub fn without_cast(term: [Token]) -> [Token] {
  term[..term.find_where(token => token.kind is :symbol("as" | "satisfies")) else term.size]
}

fn term_values(term: [Token]) -> List<Pattern> {
  match term {
    [only] if only.kind is :string(pieces) => joined(pieces.map(piece_values))
    [only] if only.kind is :group(:round, inner) => values(inner)
    [_, percent, ..] if percent.is_symbol("%") and is_one_operand(term[2..]) =>
      formatted(term[..1], placeholders.percent)
    [_, dot, method, call] if dot.is_dot() and call.kind is :group(:round, arguments) =>
      method_values(term[..1], method, items(arguments))
    else => unknown()
  }
}

fn piece_values(piece: Piece) -> List<Pattern> {
  match piece {
    :text(text) => [pattern.literal(text)]
    :hole(code) => values(code)
    :markup(_) => unknown()
  }
}

fn is_one_operand(code: [Token]) -> Bool {
  code.all(token => token.is_dot() or token.kind is not :symbol(_))
}

fn formatted(template: [Token], read: fn(Str) -> Pattern) -> List<Pattern> {
  term_values(template)
    .map(value => if value.is_literal() { read(value.head) } else { pattern.anything() })
}

fn method_values(receiver: [Token], method: Token, arguments: [[Token]]) -> List<Pattern> {
  match (receiver[0].kind, method.kind) {
    (:string(pieces), :name("concat")) => joined(pieces.map(piece_values) + arguments.map(values))
    (:string(_), :name("format")) => formatted(receiver, placeholders.braces)
    (:group(:square, list), :name("join")) if arguments is [separator] =>
      list_values(list, values(separator))
    (:string(_), :name("join"))
      if arguments is [[only]]
        and only.kind is :group(:square | :round, list)
        and items(list).size > 1 => list_values(list, values(receiver))
    else => unknown()
  }
}

// A spread or a comprehension may add no item at all, and then not even a separator is there.
fn list_values(list: [Token], separator: [Pattern]) -> List<Pattern> {
  if list.any(token => token.kind is :symbol("..." | "*" | "for")) { return unknown() }

  var parts = List<List<Pattern>>()
  for position, item in items(list) {
    if position > 0 { parts.push(separator) }
    parts.push(values(item))
  }

  joined(parts)
}

// Every way to take one choice from each part, in order.
fn joined(parts: [List<Pattern>]) -> List<Pattern> {
  var starts: List<Pattern> = [pattern.literal("")]
  for choices in parts {
    if choices is [only] {
      for edit start in starts { start.append(only) }
    } else if starts.size * choices.size <= max_choices {
      starts = starts.flat_map(start => choices.map(choice => start.then(choice)))
    } else {
      for edit start in starts { start.append(pattern.anything()) }
    }
  }

  starts
}
