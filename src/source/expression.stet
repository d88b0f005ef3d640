// Works out which strings an expression can produce. Whatever isn't understood becomes a gap, so
// the answer may be too wide, but never too narrow.
import /src/pattern { Pattern }
import ./placeholders
import ./sums { Span }
import ./tokens { Piece, Token }

// Joining choices multiplies them. Past this many, a choice is widened to a gap.
const max_choices = 256

fn unknown() -> List<Pattern> { [pattern.anything()] }

// Some values, and the sums whose text has gone into them.
pub data Assembly { values: List<Pattern>, pieces: List<Span> = [] }

type Reader {
  ignores_methods: Bool = false,
  sums_read: List<Span> = [],
  has_dropped_text: Bool = false,  // Whether any text that was read has been widened to a gap.
}

pub fn values(code: [Token]) -> List<Pattern> {
  var reader = Reader {}
  reader.values(code)
}

// Takes a method that isn't understood to leave its string as it is, so this may be too narrow.
pub fn values_as_written(code: [Token]) -> List<Pattern> {
  var reader = Reader { ignores_methods: true }
  reader.values(code)
}

pub fn assembly(code: [Token]) -> Assembly {
  var reader = Reader {}
  found = reader.values(code)
  reader.assembly(found)
}

// Passes over the methods that are called on the term's text, but not those in its pieces. Returns
// none if it has no text.
pub fn assembly_as_written(term: [Token]) -> Assembly? {
  if not sums.may_have_text(term) or start_values(term) == unknown() { return none }
  var reader = Reader {}
  found = reader.chain_values(sums.without_cast(term))
  if found == unknown() { none } else { reader.assembly(found) }
}

fn Reader.assembly(take self, take found: List<Pattern>) -> Assembly {
  Assembly { values: found, pieces: if @has_dropped_text { [] } else { @sums_read } }
}

fn Reader.values(edit self, code: [Token]) -> List<Pattern> {
  if code.any(is_looser_than_choice) { return unknown() }

  // However `a ? b : c` nests, each branch ends at a colon or the end, and has no `?` in it.
  // In Python's `b if a else c`, each starts after an `else` or at the start, and runs to an `if`.
  tokens.split(code, ":").flat_map(part => {
    tokens.split(after_last(part, "?"), "else")
      .flat_map(branch => @branch_values(tokens.split(branch, "if")[0]))
  })
}

fn is_looser_than_choice(token: Token) -> Bool {
  token.kind is :symbol("," | ";" | "=" | "+=" | "||=" | "&&=" | "??=" | "=>" | "...")
    or token.kind is :symbol(":=" | "yield" | "lambda" | "for")
}

fn after_last(code: [Token], symbol: Str) -> [Token] {
  from code

  at = code.find_last_where(token => token.is_symbol(symbol)) else return code
  code[at + 1..]
}

fn Reader.branch_values(edit self, code: [Token]) -> List<Pattern> {
  code
    .split_where(token => token.kind is :symbol("||" | "??" | "or"))
    .list()
    .flat_map(sum => @sum_values(sum))
}

fn Reader.sum_values(edit self, code: [Token]) -> List<Pattern> {
  if not code.all(sums.can_be_in_sum) { return unknown() }
  if not code.is_empty() { @sums_read.push(sums.span_of(code)) }
  @joined(tokens.split(code, "+").map(term => @operand_values(sums.without_cast(term))))
}

fn Reader.operand_values(edit self, term: [Token]) -> List<Pattern> {
  if @ignores_methods { @chain_values(term) } else { @term_values(term) }
}

// Returns the terms that aren't understood, such as `"…".trim()`. They may still have a string in
// them.
pub fn unknown_terms(sum: [Token]) -> List<[Token]> {
  tokens.split(sum, "+").filter(term => not term.is_empty() and values(term) == unknown())
}

// What a term is before the first call that isn't understood.
pub fn start_values(term: [Token]) -> List<Pattern> {
  with_call = values(term.first_items(4))
  if with_call == unknown() { values(term.first_items(1)) } else { with_call }
}

fn Reader.term_values(edit self, term: [Token]) -> List<Pattern> {
  match term {
    [only] if only.kind is :string(pieces) => @joined(pieces.map(piece => @piece_values(piece)))
    [only] if only.kind is :group(:round, inner) => @values(inner)
    [_, percent, ..] if percent.is_symbol("%") and is_one_operand(term[2..]) =>
      @formatted(term[..1], placeholders.percent)
    [_, dot, method, call] if dot.is_dot() and call.kind is :group(:round, arguments) =>
      @method_values(term[..1], method, tokens.items(arguments))
    else => unknown()
  }
}

// Follows whatever adds to a term's first string or fills it in, and passes over all else.
fn Reader.chain_values(edit self, term: [Token]) -> List<Pattern> {
  is_join = term is [_, dot, method, ..] and dot.is_dot() and method.is_name("join")
  var found = @term_values(term.first_items(if is_join { 4 } else { 1 }))
  for at, token in term {
    if token.is_symbol("%") { return filled(found, placeholders.percent) }
    [method, call, ..] = term[at + 1..] else continue
    :group(:round, arguments) = call.kind else continue
    match method.kind {
      :name("concat") if token.is_dot() => for argument in tokens.items(arguments) {
        @append_choices(edit found, @values(argument))
      }
      :name("format" | "format_map") if token.is_dot() => found = filled(found, placeholders.braces)
      else => {}
    }
  }

  found
}

fn filled(templates: [Pattern], read: fn(Str) -> Pattern) -> List<Pattern> {
  templates.map(template => pattern.with_gaps_between(template.pieces().map(piece => read(piece))))
}

fn Reader.piece_values(edit self, piece: Piece) -> List<Pattern> {
  match piece {
    :text(text) => [pattern.literal(text)]
    :hole(code) => @values(code)
    :markup(_) => unknown()
  }
}

fn is_one_operand(code: [Token]) -> Bool {
  code.all(token => token.is_dot() or token.kind is not :symbol(_))
}

fn Reader.formatted(edit self, template: [Token], read: fn(Str) -> Pattern) -> List<Pattern> {
  templates = @term_values(template)
  if not templates.all(value => value.is_literal()) { @has_dropped_text = true }
  templates.map(value => if value.is_literal() { read(value.head) } else { pattern.anything() })
}

fn Reader.method_values(
  edit self,
  receiver: [Token],
  method: Token,
  arguments: [[Token]],
) -> List<Pattern> {
  match (receiver[0].kind, method.kind) {
    (:string(pieces), :name("concat")) =>
      @joined(pieces.map(piece => @piece_values(piece)) + arguments.map(code => @values(code)))
    (:string(_), :name("format")) => @formatted(receiver, placeholders.braces)
    (:group(:square, list), :name("join")) if arguments is [separator] =>
      @list_values(list, @values(separator))
    (:string(_), :name("join"))
      if arguments is [[only]]
        and only.kind is :group(:square | :round, list)
        and tokens.items(list).size > 1 => @list_values(list, @values(receiver))
    else => unknown()
  }
}

// A spread or a comprehension may add no item at all, and then not even a separator is there.
fn Reader.list_values(edit self, list: [Token], separator: [Pattern]) -> List<Pattern> {
  if list.any(token => token.kind is :symbol("..." | "*" | "for")) {
    @has_dropped_text = true
    return unknown()
  }

  var parts = List<List<Pattern>>()
  for position, item in tokens.items(list) {
    if position > 0 { parts.push(separator) }
    parts.push(@values(item))
  }

  @joined(parts)
}

// Every way to take one choice from each part, in order.
fn Reader.joined(edit self, parts: [List<Pattern>]) -> List<Pattern> {
  var starts: List<Pattern> = [pattern.literal("")]
  for choices in parts { @append_choices(edit starts, choices) }
  starts
}

fn Reader.append_choices(edit self, edit starts: List<Pattern>, choices: [Pattern]) {
  if choices is [only] {
    for edit start in starts { start.append(only) }
  } else if starts.size * choices.size <= max_choices {
    starts = starts.flat_map(start => choices.map(choice => start.then(choice)))
  } else {
    for edit start in starts { start.append(pattern.anything()) }
    @has_dropped_text = true
  }
}
