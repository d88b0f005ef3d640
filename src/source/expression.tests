import ./javascript
import ./python

fn js(source: Str) -> Text { pattern.query_text(values(javascript.read(source))) }

expect js(`'a.' + "b"`) == "a.b"
expect js(`'a.' + x.y[0] + f('z') + '.b'`) == "a.*.b"
expect js("`a.$\{x}.$\{on ? 'on' : 'off'}`") == "a.*.on | a.*.off"
expect js(`a || b === 'x' ? (c ? 'p' : 'q') : d ? e ? 'r' : 's' : 't'`) == "p | q | r | s | t"
expect js(`'a.' + (kind ?? 'plain')`) == "a.* | a.plain"
expect js(`'a.' + x as Key`) == "a.*"
expect js(`['a', x, 'b',].join('.')`) == "a.*.b"
expect js(`'a.'.concat(x, '.b')`) == "a.*.b"

test "what might change the text is unknown" {
  source = each(
    `'A'.toLowerCase()`,
    `'ab'[0]`,
    `k += c ? 'a' : 'b'`,
    `('a', x)`,
    `'a' + x - 1`,
    `['a', ...xs].join('.')`,
    `$ => $.a`,
    "",
  )
  expect js(source) == "*"
}

fn both_readings(code: [Token]) -> List<Text> {
  Reading.all.map(reading => pattern.query_text(values(code, reading)))
}

test "only a reading as written goes past what isn't surely understood" {
  expect both_readings(javascript.read(`'a.'.trim().concat(x, '.b')`)) == ["*", "a.*.b"]
  expect both_readings(javascript.read(`x.concat('.b')`)) == ["*", "*.b"]
  expect both_readings(python.read(`"a.{b}".format_map(x)`)) == ["*", "a.*"]
  expect both_readings(python.read(`f"{x}.%s.b" % y`)) == ["*", "*.*.b"]
}

test "a long run of choices is widened, and still covers them all" {
  found = values(javascript.read("(c ? 'a' : 'b') + ".repeat(40) + "'!'"))
  expect found.size == max_choices and found.any(key => key.matches("ab".repeat(20) + "!"))
}

fn py(source: Str) -> Text { pattern.query_text(values(python.read(source))) }

expect py(`f"a.{x}.{'on' if on else 'off'}"`) == "a.*.on | a.*.off"
expect py(`"p" if a or b == "x" else "q" if c else d or "r"`) == "p | q | * | r"
expect py(`"a.%s" % x.y + ".b"`) == "a.*.b"
expect py(`"a.{}".format(x) + ".b"`) == "a.*.b"
expect py(`".".join(["a", x]) + "_".join(("b", "c"))`) == "a.*b_c"

test "what might change the text in Python is unknown" {
  source = each(
    `f"{'a'!r}"`,
    `"a%s" % x * 2`,
    `".".join(["a", *xs])`,
    `".".join([a for a, b in xs])`,
    `".".join(("ab"))`,
    `lambda: "a"`,
  )
  expect py(source) == "*"
}

type Word = a | b | ab

type Expression =
  | literal(Word)
  | variable(Word)
  | upper(Word)
  | plus(Expression, Expression)
  | template(Word, Expression)
  | choice(Bool, Expression, Expression)
  | either(Expression, Expression)
  | join(Expression, Expression)

// Returns the expression's source, and the value that JavaScript gives it.
fn Expression.run(self) -> (Text, Text) {
  match self {
    :literal(word) => ("'{word.name}'", word.name)
    :variable(word) => ("vars.{word.name}", word.name)
    :upper(word) => ("'{word.name}'.toUpperCase()", word.name.upper_ascii())
    :plus(left, right) => {
      (l, r) = (left.operand(), right.operand())
      ("{l.0} + {r.0}", l.1 + r.1)
    }
    :template(word, inner) => {
      (source, value) = inner.run()
      ("`{word.name}$\{{source}}`", word.name + value)
    }
    :choice(is_first, left, right) => {
      (l, r) = (left.run(), right.run())
      ("x || 'c' + y ? {l.0} : {r.0}", if is_first { l.1 } else { r.1 })
    }
    :either(left, right) => {
      (l, r) = (left.operand(), right.operand())
      ("{l.0} || {r.0}", l.1)
    }
    :join(left, right) => {
      (l, r) = (left.run(), right.run())
      ("[{l.0}, {r.0}].join('.')", "{l.1}.{r.1}")
    }
  }
}

fn Expression.operand(self) -> (Text, Text) {
  (source, value) = @run()
  (if self is :choice(_, _, _) | :either(_, _) { "({source})" } else { source }, value)
}

test "an expression's real value is always among its patterns" (expression: Expression) {
  (source, value) = expression.run()
  expect values(javascript.read(source)).any(key => key.matches(value))
}
