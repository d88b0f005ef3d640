// Tests the includes in a lookup's arguments.
import /src/fixtures { Picks, pick }
import /src/sources { Syntax }
import /src/surroundings { tsx }
import ./searching { lookups_in, ways_to_call }

// A text with an include, and all that the include may ask for.
table Includer | code: Str                           | asks_for: Str {
  plain        | `'see $t(b)'`                       | "b"
  link         | `"see @:b now"`                     | "b"
  escaped      | "`\\$t(b)`"                         | "b"
  repeated     | `'$t(b) $t(b)' + ('$t(b)')`         | "b"
  chosen       | `on ? '$t(b)' : ''`                 | "b"
  in_hole      | "`$\{on && '$t(b)'}`"               | "b"
  changed      | `'$t(b) '.trim()`                   | "b"
  split        | `'$t(b' + '.c)'`                    | "b.c"
  template     | "`$t(b.$\{x}.c)`"                   | "b.*.c"
  sum          | `'$t(b.' + x + '.c)'`               | "b.*.c"
  joined       | `['Hi,', '$t(b)'].join(' ')`        | "b"
  link_sum     | `'@:b.' + x`                        | "b | b.* | b."
  brackets     | `'$t(b[0])'`                        | "b[0] | b.0"
  options      | "`$t(b, $\{JSON.stringify(more)})`" | "b | b_*"
}

test "an include is found once at any depth of a lookup's arguments, and nowhere else" (
  includer: Includer,
  wrappers: Picks,
) {
  var code: Text = includer.code
  for number in wrappers { code = pick(tsx.wrappers, number).replace("□", "({code})") }
  expect lookups_in(:javascript, "\nt('k',\n\{x: {code}} /* $t(x) */)")
    == [":2 k", ":2 {includer.asks_for}"]
  expect lookups_in(:javascript, "log({code}, t('k'), {code})") == [":{code.count("\n") + 1} k"]
}

test "an include is found in the arguments however the function is called" {
  includer = each(Includer.all)
  for call in ways_to_call.filter(way => not way.contains("[□]")) {
    code = call.replace("f", "t").replace("□", "'k', \{x: {includer.code}}")
    expect lookups_in(:typescript, code) == [":1 k", ":1 {includer.asks_for}"]
  }
}

test "an include is found in the arguments in each language, and in what a tag hands on" {
  (syntax, code) = each(
    (Syntax.python, `t('k', default='$t(b)')`),
    (Syntax.python, `t('k', default=f'{x} \$t(b)')`),
    (Syntax.python, `t('k', default='$t(%s)' % 'b' if on else '')`),
    (Syntax.vue, `<template>{{ 'k' | t({x: '@:b'}) }}</template>`),
    (Syntax.vue, `<template><a i18n-key="k" :values="['@:b']" title="@:x" /></template>`),
    (Syntax.javascript, `<Trans i18nKey="k" defaults="$t(b)" title="$t(x)" />`),
    (Syntax.javascript, `<Label i18nKey="k" values={{x: '$t(b)'}}>$t(x)</Label>`),
    (Syntax.javascript, `<Trans i18nKey="k">See <b>$t(b)</b>{/* $t(x) */}</Trans>`),
    (Syntax.javascript, `<Trans i18nKey="k">{'$t(b)'}</Trans>; <p values="$t(x)">$t(x)</p>`),
  )
  expect lookups_in(syntax, code) == [":1 k", if code.has('%') { ":1 *" } else { ":1 b" }]
}

// Each joins the strings ◁ and ▷.
const joins: List<Text> = [
  "◁ + ▷",
  "(◁) + (▷)",
  "[◁, ▷].join('')",
  "['', ▷].join(◁)",
  "''.concat(◁, ▷)",
  "`$\{◁}$\{▷}`",
  "(on ? ◁ : ◁) + ▷",
]

// Joins the text from pieces. Each step picks a place to cut it, and a way to join the two halves.
fn assembled(text: Str, steps: [(u8, u8)]) -> Text {
  (cut, way) = steps.first() else return "'{text}'"
  at = Int(cut) % (text.size + 1)
  pick(joins, way)
    .replace("◁", assembled(text[..at], steps[1..]))
    .replace("▷", assembled(text[at..], steps[1..]))
}

type Steps = List<(u8, u8)> where it.size <= 2

test "a text has the same includes however it's cut up and joined" (steps: Steps) {
  text = each("see $t(a.b) now", "@:a.b @:c", `$t(a, {"context": 1})`)
  code = assembled(text, steps)
  expected = lookups_in(:javascript, "t('k', \{x: '{text}'})")
  for whole in [code, "({code}).trim()", "[{code}, ''].join('').trim()", "f({code})"] {
    expect lookups_in(:javascript, "t('k', \{x: {whole}})") == expected
  }
}

test "an include may be joined by a chain of calls, or in Python" {
  (syntax, code) = each(
    (Syntax.javascript, `'$t('.concat('b').concat('.c', ')')`),
    (Syntax.python, `''.join(['$t(', 'b.c', ')'])`),
    (Syntax.python, `f"{'$t(b'}.c)".strip()`),
  )
  expect lookups_in(syntax, "t('k', default={code})") == [":1 k", ":1 b.c"]
}

test "an include isn't lost in a piece that the whole text has a gap for" {
  (syntax, code) = each(
    (Syntax.javascript, "[f('$t(b)'), 'c'].join('')"),
    (Syntax.javascript, "[on && '$t(b)', 'c'].join('')"),
    (Syntax.javascript, "['$t(b)', ...more].join('')"),
    (Syntax.javascript, "[...more].join('$t(b)') + 'c'"),
    (Syntax.javascript, "items.concat('$t(b)', '$t(b)')"),
    (Syntax.javascript, "(on ? 'c' : 'd') + ".repeat(8) + "['$t(b)', on ? 'c' : 'd'].join('')"),
    (Syntax.python, `f"{x} {'$t(b)'}".format(y) + 'c'`),
    (Syntax.python, `('$t(b)' + x) % y`),
  )
  expect lookups_in(syntax, "t('k', default={code})") == [":1 k", ":1 b"]
}

test "an include belongs to the nearest lookup, and has its context" {
  expect lookups_in(:javascript, "t('k', \{x: '$t(a)', y:\nt('l', '$t(b)', \{context})})")
    == [":1 k", ":1 a", ":2 l | l_*", ":2 b | b_*"]
  expect lookups_in(:javascript, `t('k', '$t(b, {{more}})', options)`)
    == [":1 k | k_*", ":1 b | b_*"]
  expect lookups_in(:javascript, "t(on ? 'k' : '$t(x)', '$t(b)')") == [":1 k", ":1 $t(x)", ":1 b"]
}
