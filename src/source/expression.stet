// Works out which strings an expression can produce, with a gap for whatever isn't understood.
//
// Call `values`, or `assembly` if you also have to know which inner code the text came from. Where
// they leave a gap for a term that may still have text in it, `unknown_terms` finds that term.
import /src/pattern { Pattern }
import ./placeholders
import ./sums { Span }
import ./tokens { Piece, Token }

// Joining choices multiplies them. Past this many, a choice is widened to a gap.
const max_choices = 256

// The tokens in a term such as `"a".concat(b)`: a value, a dot, a name and the arguments.
const call_size = 4

// What to make of code that's called on a string and isn't understood, as in `"a".trim()`.
pub type Reading =
  | cautious    // It may give any text. The values may be too wide, but are never too narrow.
  | as_written  // It leaves the string as it is. That's a guess, so the values may be too narrow.

// Some values, and the sums whose text has gone into them.
pub data Assembly { values: List<Pattern>, pieces: List<Span> = [] }

// A term that could be any text by a cautious reading, such as `"a".trim()` or `f("a")`.
pub data UnknownTerm { code: [Token] }

type Reader {
  reading: Reading = :cautious,
  sums_read: List<Span> = [],
  has_dropped_text: Bool = false,  // Whether any text that was read has been widened to a gap.
}

fn unknown() -> List<Pattern> { [pattern.anything()] }

pub fn values(code: [Token], reading: Reading = :cautious) -> List<Pattern> {
  var reader = Reader { reading }
  reader.values(code)
}

// The values are read cautiously.
pub fn assembly(code: [Token]) -> Assembly {
  var reader = Reader {}
  found = reader.values(code)
  reader.assembly(found)
}

pub fn unknown_terms(sum: [Token]) -> List<UnknownTerm> {
  tokens.split(sum, "+").filter_map(code => if not code.is_empty() and values(code) == unknown() {
    UnknownTerm { code }
  } else {
    none
  })
}

// The values of its first token, together with the call on that if the two are understood.
pub fn UnknownTerm.start(self) -> List<Pattern> {
  with_call = values(@code.first_items(call_size))
  if with_call == unknown() { values(@code.first_items(1)) } else { with_call }
}

// Reads the term itself as it's written, and the code inside it cautiously. Returns none if it
// doesn't start with any text.
pub fn UnknownTerm.text(self) -> Assembly? {
  if not sums.may_have_text(@code) or @start() == unknown() { return none }
  var reader = Reader {}
  found = reader.term_values(sums.without_cast(@code), :as_written)
  if found == unknown() { none } else { reader.assembly(found) }
}

fn Reader.assembly(take self, take found: List<Pattern>) -> Assembly {
  Assembly { values: found, pieces: if @has_dropped_text { [] } else { @sums_read } }
}

fn Reader.values(edit self, code: [Token]) -> List<Pattern> {
  if code.any(is_looser_than_choice) { return unknown() }

  // However `a ? b : c` nests, each branch ends at a colon or the end, and has no `?` in it.
  // In Python's `b if a else c`, each starts after an `else` or at the start, and runs to an `if`.
  tokens.split(code, ":").flat_map(part => {
    tokens.split(after_last(part, "?"), "else")
      .flat_map(branch => @branch_values(tokens.split(branch, "if")[0]))
  })
}

fn is_looser_than_choice(token: Token) -> Bool {
  token.kind is :symbol("," | ";" | "=" | "+=" | "||=" | "&&=" | "??=" | "=>" | "...")
    or token.kind is :symbol(":=" | "yield" | "lambda" | "for")
}

fn after_last(code: [Token], symbol: Str) -> [Token] {
  from code

  at = code.find_last_where(token => token.is_symbol(symbol)) else return code
  code[at + 1..]
}

fn Reader.branch_values(edit self, code: [Token]) -> List<Pattern> {
  code
    .split_where(token => token.kind is :symbol("||" | "??" | "or"))
    .list()
    .flat_map(sum => @sum_values(sum))
}

fn Reader.sum_values(edit self, code: [Token]) -> List<Pattern> {
  if not code.all(sums.can_be_in_sum) { return unknown() }
  if not code.is_empty() { @sums_read.push(sums.span_of(code)) }
  @joined(tokens.split(code, "+").map(term => @term_values(sums.without_cast(term), @reading)))
}

// A term starts with a value or a call of `join`. Each step after that changes the text.
fn Reader.term_values(edit self, term: [Token], reading: Reading) -> List<Pattern> {
  is_join = term is [_, dot, method, ..] and dot.is_dot() and method.is_name("join")
  start = term.first_items(if is_join { call_size } else { 1 })
  steps: List<Step> = match reading {
    :as_written => all_steps(term)
    :cautious if start.size == term.size => []
    :cautious => [only_step(term) else return unknown()]
  }

  var found = if is_join { @join_values(start) } else { @operand_values(start) }
  for step in steps {
    match step {
      :concat(arguments) => for argument in tokens.items(arguments) {
        @append_choices(edit found, @values(argument))
      }
      :format | :format_map => found = @filled(found, placeholders.braces, reading)
      :percent => found = @filled(found, placeholders.percent, reading)
    }
  }

  found
}

// The ways to add to a string or fill it in that are understood.
type Step = concat(arguments: [Token]) | format | format_map | percent

fn step_at(term: [Token], at: Int) -> Step? {
  if term[at].is_symbol("%") { return :percent }
  [dot, method, call, ..] = term[at..] else return none
  :group(:round, arguments) = call.kind else return none
  match method.kind {
    :name("concat") if dot.is_dot() => :concat(arguments)
    :name("format") if dot.is_dot() => :format
    :name("format_map") if dot.is_dot() => :format_map
    else => none
  }
}

// Passes over all other code. What follows a `%` is its operand, and isn't called on the string.
fn all_steps(term: [Token]) -> List<Step> {
  var steps = List<Step>()
  for at in 0..term.size {
    step = step_at(term, at) else continue
    steps.push(step)
    if step is :percent { break }
  }

  steps
}

// Returns none unless one step is surely all that the term does. A method only counts on a string
// in quotes, since another value may have its own method of that name.
fn only_step(term: [Token]) -> Step? {
  step = try step_at(term, 1)
  is_sure = match step {
    :concat(_) | :format => term.size == call_size and term[0].kind is :string(_)
    :format_map => false
    :percent => term[2..].all(token => token.is_dot() or token.kind is not :symbol(_))
  }

  if is_sure { step } else { none }
}

fn Reader.operand_values(edit self, operand: [Token]) -> List<Pattern> {
  match operand.first()?.kind {
    some(:string(pieces)) => @joined(pieces.map(piece => @piece_values(piece)))
    some(:group(:round, inner)) => @values(inner)
    else => unknown()
  }
}

fn Reader.piece_values(edit self, piece: Piece) -> List<Pattern> {
  match piece {
    :text(text) => [pattern.literal(text)]
    :hole(code) => @values(code)
    :markup(_) => unknown()
  }
}

// A gap in a format may hold part of a placeholder, so a cautious reading gives up on that format.
fn Reader.filled(
  edit self,
  formats: [Pattern],
  read: fn(Str) -> Pattern,
  reading: Reading,
) -> List<Pattern> {
  formats.map(format => {
    if reading == :cautious and not format.is_literal() {
      @has_dropped_text = true
      return pattern.anything()
    }

    pattern.with_gaps_between(format.pieces().map(piece => read(piece)))
  })
}

// Reads JavaScript's `[a, b].join(".")` and Python's `".".join([a, b])`.
fn Reader.join_values(edit self, code: [Token]) -> List<Pattern> {
  [receiver, _, _, call] = code else return unknown()
  :group(:round, inner) = call.kind else return unknown()
  [argument] = tokens.items(inner) else return unknown()
  match receiver.kind {
    :group(:square, list) => @list_values(list, @values(argument))
    :string(_)
      if argument is [only]
        and only.kind is :group(:square | :round, list)
        and tokens.items(list).size > 1 => @list_values(list, @values(code[..1]))
    else => unknown()
  }
}

// A spread or a comprehension may add no item at all, and then not even a separator is there.
fn Reader.list_values(edit self, list: [Token], separator: [Pattern]) -> List<Pattern> {
  if list.any(token => token.kind is :symbol("..." | "*" | "for")) {
    @has_dropped_text = true
    return unknown()
  }

  var parts = List<List<Pattern>>()
  for position, item in tokens.items(list) {
    if position > 0 { parts.push(separator) }
    parts.push(@values(item))
  }

  @joined(parts)
}

// Every way to take one choice from each part, in order.
fn Reader.joined(edit self, parts: [List<Pattern>]) -> List<Pattern> {
  var starts: List<Pattern> = [pattern.literal("")]
  for choices in parts { @append_choices(edit starts, choices) }
  starts
}

fn Reader.append_choices(edit self, edit starts: List<Pattern>, choices: [Pattern]) {
  if choices is [only] {
    for edit start in starts { start.append(only) }
  } else if starts.size * choices.size <= max_choices {
    starts = starts.flat_map(start => choices.map(choice => start.then(choice)))
  } else {
    for edit start in starts { start.append(pattern.anything()) }
    @has_dropped_text = true
  }
}
