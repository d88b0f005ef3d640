// Reads JavaScript and TypeScript into tokens. It fails if quotes or brackets don't balance, since
// a reader that has lost its place could take a lookup for text.
part jsx

import scan
import ./members { Contents, Place }
import ./tokens { Bracket, Element, Kind, Piece, SyntaxError, Token }

// From the offset `from` in the source on, an offset in its file is larger by `by`.
pub data Shift { from: Int, by: Int }

type Lexer { input: scan.Scanner, has_jsx: Bool, shifts: [Shift] }

const long_symbols: List<Text> = [
  "...", "===", "!==", "??=", "||=", "&&=", "??", "||", "&&", "==", "!=", "<=", ">=", "<<", "=>",
  "+=", "++", "--",
]

// Only the keywords that matter for where an expression starts or ends.
const keywords: List<Text> = [
  "as", "await", "case", "default", "delete", "do", "else", "for", "function", "if", "in",
  "instanceof", "new", "of", "return", "satisfies", "throw", "typeof", "void", "while", "yield",
]

fn is_in_line(c: Char) -> Bool { c is not '\r' | '\n' | '\u{2028}' | '\u{2029}' }

// A .ts file has no JSX, and there `<T>x` is a cast. The `shifts` are in order, and say where
// the source is in its file.
pub fn read(
  source: Str,
  has_jsx: Bool = true,
  shifts: [Shift] = [],
  contents: Contents = :statements,
) -> List<Token> {
  var lexer = Lexer { input: scan.new(source), has_jsx, shifts }
  _ = lexer.input.eat("\u{feff}")
  if lexer.input.eat("#!") { _ = lexer.input.eat_chars_while(is_in_line) }
  lexer.code(none, contents)
}

fn Lexer.offset(self) -> Int {
  offset = @input.offset()
  passed = @shifts[..@shifts.partition_point(shift => shift.from <= offset)]
  offset + (passed.last()?.by else 0)
}

// Reads up to and including the bracket's closer, or to the end if there's no bracket.
fn Lexer.code(edit self, inside: Bracket?, contents: Contents = :values) -> List<Token> {
  max_depth 1000

  start = @offset()
  var found = List<Token>(), place = Place(contents)
  loop {
    if ends_with_value(found) { @skip_postfix() }
    blanks_start = @input.offset()
    @skip_blanks()
    starts_line = not @input.text_since(blanks_start).chars.all(is_in_line)
    offset = @offset()
    if inside is some(bracket) {
      if @input.eat(bracket.closer) { return found }
      if @input.is_at_end() {
        fail SyntaxError { offset: start, message: "this {bracket.opener} is never closed" }
      }
    }

    next = @input.peek() else return found
    if next is ')' | ']' | '}' {
      fail SyntaxError { offset, message: "this {next} closes nothing" }
    }

    kind = @token(next, found, place)
    place.pass(kind)
    found.push(Token { kind, offset, starts_line })
  }
}

fn Lexer.token(edit self, next: Char, before: [Token], place: Place) -> Kind {
  if tokens.eat_number(edit @input) { return :other }
  if tokens.is_name_char(next) {
    word = @input.eat_chars_while(tokens.is_name_char)
    return if is_keyword(word, before) { :symbol(word) } else { :name(word) }
  }

  if tokens.eat_opener(edit @input) is some(bracket) {
    contents: Contents = if bracket == :curly { place.in_braces(before) } else { :values }
    var inner = @code(bracket, contents)
    if contents == :members { members.mark_methods(edit inner) }
    return :group(bracket, inner)
  }

  if next is '"' | '\'' | '`' { return :string(@string(next)) }
  if next == '/' and not ends_with_value(before) and @eat_regex() { return :other }
  if next == '<'
      and @has_jsx
      and not ends_with_value(before)
      and not follows_dot(before)
      and @is_at_element() {
    return @element()
  }

  // In `a?.5:1`, the dot belongs to the number.
  if not (@input.rest.get(2) is some('0'..='9')) and @input.eat("?.") { return :symbol("?.") }
  tokens.eat_symbol(edit @input, long_symbols)
}

// After a dot, any word is a name. Some are also names unless they follow an operand.
fn is_keyword(word: Str, before: [Token]) -> Bool {
  if not keywords.has(word) or follows_dot(before) { return false }
  word is not "as" | "of" | "satisfies" or before.last()?.kind is not none | some(:symbol(_))
}

fn follows_dot(before: [Token]) -> Bool { before.last() is some(last) and last.is_dot() }

// After a value, `/` divides. Anywhere else, it starts a regular expression.
fn ends_with_value(before: [Token]) -> Bool {
  last = before.last() else return false
  match last.kind {
    :symbol(_) | :group(:curly, _) => false
    :group(:round, _) =>
      before.get(before.size - 2)?.kind is not some(:symbol("if" | "while" | "for"))
    else => true
  }
}

// Dropping the operator in `n++` or TypeScript's `key!` leaves a value as the last token.
fn Lexer.skip_postfix(edit self) {
  loop {
    @input.skip_while(ascii_set(" \t"))
    if @input.rest.starts_with("!=") { return }
    if not (@input.eat("!") or @input.eat("++") or @input.eat("--")) { return }
  }
}

fn Lexer.skip_blanks(edit self) {
  loop {
    _ = @input.eat_chars_while(tokens.is_space)
    offset = @offset()
    if @input.eat("//") {
      _ = @input.eat_chars_while(is_in_line)
    } else if @input.eat("/*") {
      _ = @input.eat_until_text("*/")
      if not @input.eat("*/") {
        fail SyntaxError { offset, message: "this comment is never closed" }
      }
    } else {
      return
    }
  }
}

fn Lexer.string(edit self, quote: Char) -> List<Piece> {
  offset = @offset()
  _ = @input.next()
  var pieces = List<Piece>()
  loop {
    pieces.push(:text(@input.eat_until_one_of(ascii_set("'\"`\\$\r\n"))))
    match @input.next() {
      some(c) if c == quote => return pieces
      some('\\') if @input.peek() == 'U' => {}  // Only Python has this escape.
      some('\\') if @input.eat("$") => pieces.push(:text("$"))
      some('\\') => pieces.push(tokens.eat_escape(edit @input))
      some('$') if quote == '`' and @input.rest.starts_with("\{") => {
        _ = @input.next()
        pieces.push(:hole(@code(:curly)))
      }
      some('\r') => {}  // A template reads CR LF as LF.
      some(c) if c != '\n' or quote == '`' => pieces.push(:text("{c}"))
      else => fail SyntaxError { offset, message: "this string is never closed" }
    }
  }
}

// Consumes nothing unless the expression ends on its line.
fn Lexer.eat_regex(edit self) -> Bool {
  var ahead = @input, is_in_class = false
  _ = ahead.next()
  while ahead.next() is some(c) and c != '\n' {
    match c {
      '\\' => _ = ahead.next()
      '[' => is_in_class = true
      ']' => is_in_class = false
      '/' if not is_in_class => {
        @input = ahead
        return true
      }
      else => {}
    }
  }

  false
}
