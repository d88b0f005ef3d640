import /src/fixtures { placed_lookups }
import ./sketch { sketch }

fn seen(source: Str) -> Text { sketch(read(source)) }

expect seen("a = 7 // 2  # t('it's')\nb = '#' \\\n  + c") == "a = … / / … ; b = «#» + c"
expect seen("'''It's\nt('x')'''\n'b'") == "«It's\nt('x')» ; «b»"
expect seen("t('a.'  # more\n  \"b\")") == "t («a.b»)"
expect seen(`r'\n\'' + '\x41{x}'`) == `«\n\'» + «A{x}»`
expect seen(`f"{{a}}.{b["c"]}.{d != e}"`) == `«{a}.‹b [«c»]›.‹d != e›»`
expect seen(`F'{n:#x}{s!r:>{w}}'`) == "«‹n ;›‹s ; «‹w›»›»"

test "code that doesn't balance is refused" {
  expect seen(each("f(a", "a)", "'a\n'", "'''a", `f'{a`, `f'{a:`, `r'\`)) fails SyntaxError { .. }
}

// What may stand between the quotes of a string that isn't raw, and what Python reads it as.
table Spelling | source: Str     | value: Str {
  letter       | "a"             | "a"
  dot          | "."             | "."
  accent       | "é"             | "é"
  hash         | " # "           | " # "
  quote        | `\'`            | "'"
  backslash    | `\\`            | `\`
  newline      | `\n`            | "\n"
  continued    | "\\\n"          | ""
  hex          | `\x411`         | "A1"
  octal        | `\1011`         | "A1"
  short_code   | `\u00e9e`       | "ée"
  long_code    | `\U0001F600`    | "😀"
  named        | `\N{DIGIT ONE}` | "1"
  named_as_hex | `\N{FF}`        | "\u{c}"
  no_escape    | `\d`            | `\d`
  backtick     | "\\`"           | "\\`"
}

// A placeholder with its arguments, and the text that takes its place.
table Placeholder | source: Str | arguments: Str            | value: Str {
  percent         | "%s"        | " % v.a"                  | "a"
  padded          | "%-3s"      | " % 'a'"                  | "a  "
  starred         | "%0*.*f"    | " % (4, 1, 2)"            | "02.0"
  sign            | "%%%d"      | " % (7,)"                 | "%7"
  keyed           | "%(k)s"     | ` % {'k': 'a'}`           | "a"
  nested_key      | "%(k(1)s)s" | ` % {'k(1)s': 'a'}`       | "a"
  empty           | `{}`        | ".format(v.a)"            | "a"
  doubled         | `{{{0}}}`   | ".format('a')"            | `{a}`
  nested_width    | `{k:>{w}}`  | ".format(k='a', w=2)"     | " a"
  converted       | `{0[0]!r}`  | ".format('ab')"           | "'a'"
  mapped          | `{k}`       | `.format_map({'k': 'a'})` | "a"
}

// What may follow the code in an f-string's field, and what it puts before and after the value.
table Ending | source: Str | before: Str | after: Str {
  plain      | ""          | ""          | ""
  spaced     | " "         | ""          | ""
  as_text    | "!s"        | ""          | ""
  quoted     | "!r"        | "'"         | "'"
  centered   | ":#^3"      | "#"         | "#"
  nested     | `:_>{2}`    | "_"         | ""
}

// A call that gives the string some other value.
table Change | source: Str                                    | value: Str {
  upper      | "'ab'.upper()"                                 | "AB"
  sliced     | "'ab'[1:]"                                     | "b"
  repeated   | "'ab' * 2"                                     | "abab"
  doubled    | "2 * 'ab'"                                     | "abab"
  replaced   | "'ab'.replace('a', '')"                        | "b"
  letters    | "'.'.join(('ab'))"                             | "a.b"
  spread     | "'.'.join(['a', *[]])"                         | "a"
  filtered   | "'.'.join([c for c in ('a', 'b') if c < 'b'])" | "a"
  assigned   | "(k := 'ab')"                                  | "ab"
  guarded    | "(v.a and 'b')"                                | "b"
  raw        | `r'\n\''`                                      | `\n\'`
}

type Word = List<Spelling> where it.size <= 3

type Expression =
  | literal(Word)
  | side_by_side(Word, Word)
  | variable
  | formatted(Word, Placeholder, Word)
  | field(Word, Ending, Word)
  | changed(Change)
  | interpolated(Word, Expression)
  | plus(Expression, Expression)
  | choice(Bool, Expression, Expression)
  | either(Expression, Expression)
  | join(Bool, Expression, Expression)

// Some source, and the value that Python gives it.
data Sample { source: Text, value: Text }

fn spelled(word: [Spelling]) -> Sample {
  Sample {
    source: word.map(part => part.source).join(""),
    value: word.map(part => part.value).join(""),
  }
}

fn Expression.run(self) -> Sample {
  match self {
    :literal(word) => Sample { source: "'{spelled(word).source}'", value: spelled(word).value }
    :side_by_side(first, second) => {
      (a, b) = (spelled(first), spelled(second))
      Sample { source: "U\"{a.source}\"  # 'c'\n '''{b.source}'''", value: a.value + b.value }
    }
    :variable => Sample { source: "v.a", value: "a" }
    :formatted(start, middle, end) => {
      (a, b) = (spelled(start), spelled(end))
      Sample {
        source: "'{a.source}{middle.source}{b.source}'{middle.arguments}",
        value: "{a.value}{middle.value}{b.value}",
      }
    }
    :field(start, ending, end) => {
      (a, b) = (spelled(start), spelled(end))
      Sample {
        source: "f\"{a.source}\{'x'{ending.source}}\{\{}}{b.source}\"",
        value: "{a.value}{ending.before}x{ending.after}\{}{b.value}",
      }
    }
    :changed(change) => Sample { source: change.source, value: change.value }
    // A field may hold any code since Python 3.12.
    :interpolated(start, inner) => {
      (a, b) = (spelled(start), inner.run())
      Sample { source: "f'''{a.source}\{{b.source}}'''", value: a.value + b.value }
    }
    :plus(left, right) => {
      (a, b) = (left.operand(), right.operand())
      Sample { source: "{a.source} + {b.source}", value: a.value + b.value }
    }
    :choice(is_first, left, right) => {
      (a, b) = (left.operand(), right.run())
      Sample {
        source: "{a.source} if v.a {if is_first { "not in" } else { "in" }} 'c' or '' else {b.source}",
        value: if is_first { a.value } else { b.value },
      }
    }
    :either(left, right) => {
      (a, b) = (left.operand(), right.operand())
      Sample {
        source: "{a.source} or {b.source}",
        value: if a.value.is_empty() { b.value } else { a.value },
      }
    }
    :join(is_tuple, left, right) => {
      (a, b) = (left.run(), right.run())
      items = if is_tuple { "({a.source}, {b.source})" } else { "[{a.source}, {b.source},]" }
      Sample { source: "'.'.join({items})", value: "{a.value}.{b.value}" }
    }
  }
}

fn Expression.operand(self) -> Sample {
  sample = @run()
  if self is not :choice(_, _, _) | :either(_, _) { return sample }
  Sample { ..sample, source: "({sample.source})" }
}

fn expect_covered(expression: Expression) {
  Sample { source, value } = expression.run()
  found = placed_lookups(read("show(_({source}))"), ["_"])
  expect found.any(call => call.query.any(key => key.matches(value)))
}

test "a key's real value is always among its patterns" (expression: Expression) {
  expect_covered(expression)
}

test "no escape is read too narrowly" {
  word: Word = [each(Spelling.all)]
  expect_covered(:side_by_side(word, word))
  expect_covered(:field(word, :plain, word))
}

test "no placeholder is read too narrowly" {
  expect_covered(:formatted([:letter], each(Placeholder.all), [:dot]))
}

test "no field is read too narrowly" { expect_covered(:field([:letter], each(Ending.all), [:dot])) }

test "no change to a string is overlooked" {
  expect_covered(:plus(:literal([:dot]), :changed(each(Change.all))))
}
