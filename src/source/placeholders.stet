// Turns Python's format strings into patterns, with a gap for each placeholder.
import scan
import /src/pattern { Pattern }

// For `"errors.%s" % code`.
pub fn percent(template: Str) -> Pattern {
  var input = scan.new(template), whole = pattern.literal("")
  loop {
    whole.append(pattern.literal(input.eat_until('%')))
    if not input.eat("%") { return whole }
    skip_name(edit input)
    input.skip_while(ascii_set("#0123456789-+ .*hlL"))
    whole.append(if input.next() == '%' { pattern.literal("%") } else { pattern.anything() })
  }
}

// As in `%(name)s`. The name may have parentheses of its own.
fn skip_name(edit input: scan.Scanner) {
  var depth = if input.eat("(") { 1 } else { 0 }
  while depth > 0 and input.next() is some(c) {
    if c == '(' { depth += 1 }
    if c == ')' { depth -= 1 }
  }
}

// For `"errors.{}".format(code)`.
pub fn braces(template: Str) -> Pattern {
  var input = scan.new(template), whole = pattern.literal(""), depth = 0
  while input.next() is some(c) {
    if depth == 0 and (c is not '{' | '}' or input.eat("{c}")) {
      whole.append(pattern.literal("{c}"))
    } else {
      whole.append(pattern.anything())
      if c == '{' { depth += 1 }
      if c == '}' { depth -= 1 }
    }
  }

  whole
}

expect percent("a.%s.%(name)s.%03d%%").text() == "a.*.*.*%"
expect braces(`a.{}.{0:>{width}}.{{b}}`).text() == `a.*.*.{b}`
