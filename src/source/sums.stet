// Finds where sums start and end. A sum is a run of terms that `+` may join into one string, and a
// term is a value with all that's called on it.
import ./tokens { Token }

// Where a sum starts, and how many tokens it has.
pub type Span = (Int, Int)

pub fn span_of(sum: [Token]) -> Span { (sum[0].offset, sum.size) }

// Calls `visit` with each sum in the code, at any depth.
pub fn each_sum(code: [Token], visit: fn([Token])) {
  tokens.each_level(code, level => {
    var start = 0
    for end in 0..=level.size {
      is_operator = end == level.size or not can_be_in_sum(level[end])
      if not is_operator and starts_statement(level, end) is not :surely { continue }

      if start < end { visit(level[start..end]) }
      start = if is_operator { end + 1 } else { end }
    }
  })
}

pub fn can_be_in_sum(token: Token) -> Bool {
  :symbol(symbol) = token.kind else return true
  symbol is "+" | "." | "?." | "*" | "/" | "%" | "as" | "satisfies" | "typeof" | "await"
}

// Returns the code before the first line that may be meant as a statement of its own.
pub fn before_next_line(code: [Token]) -> [Token]? {
  for at, token in code {
    if token.starts_line and starts_statement(code, at) is not :no { return code[..at] }
  }

  none
}

type Likelihood = surely | perhaps | no

// Where semicolons are left out, a statement starts with a value that directly follows another. A
// bracket, a slash or a keyword may also go on with the last one, as a call's parentheses do.
fn starts_statement(code: [Token], at: Int) -> Likelihood {
  if not follows_value(code, at) { return :no }
  match code[at].kind {
    :name(_) | :string(_) | :other | :group(:curly, _) | :symbol("await" | "typeof") => :surely
    :symbol(symbol) if symbol != "/" and not symbol[0].is_letter() => :no
    else => :perhaps
  }
}

fn follows_value(code: [Token], at: Int) -> Bool { at > 0 and code[at - 1].kind is not :symbol(_) }

// Most code can't give any value but a gap, and this quickly tells which may.
pub fn may_have_text(sum: [Token]) -> Bool {
  for at, token in sum {
    match token.kind {
      :string(_) | :name("concat") => return true
      :group(:round | :square, _) if not follows_value(sum, at) => return true
      else => {}
    }
  }

  false
}

pub fn without_cast(term: [Token]) -> [Token] {
  term[..term.find_where(token => token.kind is :symbol("as" | "satisfies")) else term.size]
}
