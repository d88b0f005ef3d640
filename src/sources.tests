import ./fixtures { pick }
import ./pattern

expect syntax_of("a/b.test.TSX") == :javascript and syntax_of("a.js/README") is none

const everything = Wanted {
  calls: calls.Options { functions: ["t"] },
  finds_trusted_strings: true,
  finds_sparing_strings: true,
}

// The pieces that move a reader from one state to another.
const fragments: List<Text> = [
  "t",
  "t(",
  "(",
  ")",
  "[",
  "]",
  "\{",
  "}",
  "'",
  `"`,
  "`",
  "$\{",
  "'a'",
  "f'",
  "r'",
  "'''",
  "\\",
  "\\u",
  "\n",
  " ",
  "é",
  "/",
  "/*",
  "*/",
  "#",
  "<",
  ">",
  "<a ",
  "</a>",
  "/>",
  "=",
  ":",
  "?",
  "+",
  "%",
  ",",
  ".",
  "!",
  ".join",
  ".format",
  ".call",
  "keyPrefix",
  "&#39;",
  "&nGt;",
  "<template>",
  "</template>",
  "<script>",
  "</script>",
  "\{\{",
  "}}",
]

test "any source is either searched or refused" (syntax: Syntax, picks: List<u8>) {
  text = picks.map(number => pick(fragments, number)).join("")
  found = search("file", syntax, text, everything) catch e {
    expect e.message.starts_with("file:")
    return
  }

  expect found.lookups.all(call => not call.query.is_empty())
}

fn outcome(syntax: Syntax, text: Str) -> Text {
  found = search("file", syntax, text, everything) catch e { return e.message }
  "{found.lookups} {found.trusted_strings} {found.sparing_strings}"
}

test "a byte-order mark changes nothing, whatever follows it" (syntax: Syntax, picks: List<u8>) {
  text = each("", "#!", "#! t('b')\n") + picks.map(number => pick(fragments, number)).join("")
  expect outcome(syntax, "\u{feff}{text}") == outcome(syntax, text)
}

test "a comment changes nothing, whatever is in it" (picks: List<u8>) {
  words = picks
    .map(number => pick(fragments, number))
    .filter(word => word != "\n" and not word.has('*'))
    .join("")
  (syntax, text) = each(
    (Syntax.javascript, "t('a') // {words} t('b')"),
    (Syntax.typescript, "/* {words} t('b') */ t('a')"),
    (Syntax.python, "t('a') # {words} t('b')"),
    (Syntax.vue, "<template><!-- {words} \{\{ t('b') }} -->\{\{ t('a') }}</template>"),
  )
  expect search("file", syntax, text, everything)
    == search("file", :javascript, "t('a')", everything)
}

test "the deepest code that's allowed fits on the stack" {
  deep = "t" + "(".repeat(999) + "'a'" + ")".repeat(999)
  syntax = each(Syntax.javascript, Syntax.python)
  expect search("file", syntax, deep, everything).lookups.size == 1
  expect search("file", syntax, "({deep})", everything) fails Unreadable {
    message: "file: the code is nested too deeply",
  }
}

fn sparing_strings(syntax: Syntax, text: Str) -> Text {
  search("file", syntax, text, everything).sparing_strings
    .map(string => pattern.query_text(string.query))
    .join(", ")
}

test "a string with no gaps is found wherever it's written" {
  (syntax, text) = each(
    (Syntax.javascript, "tc('save') // 'old'"),
    (Syntax.javascript, "tc`save`"),
    (Syntax.javascript, "key = 'sa' + 've'"),
    (Syntax.javascript, "key = 'save'.trim()"),
    (Syntax.javascript, "key = 'save'\n\{ go() }"),
    (Syntax.javascript, "labels = \{'save': 1}"),
    (Syntax.javascript, "`a $\{tc('save')}`"),
    (Syntax.javascript, `<Tab label="save">old</Tab>`),
    (Syntax.typescript, "const key = 'save' as const"),
    (Syntax.python, "tc('sa' 've')  # 'old'"),
    (Syntax.vue, `<template><Tab label="save" /><!-- 'old' --></template>`),
    (Syntax.vue, `<template>{{ 'save' | tc }}</template>`),
  )
  expect sparing_strings(syntax, text) == "save"
}

expect sparing_strings(:javascript, "f('a' + x, `b$\{x}`, x + 'c')") == ""

expect sparing_strings(:javascript, "f(g('a'), 'Wait...', '?', on ? 'b' : 'c')")
  == "a, Wait..., ?, b, c"

expect sparing_strings(:javascript, "f('a[0]', 'app:a:b')") == "a[0] | a.0, app:a:b | app:a.b"

expect sparing_strings(:javascript, "useTranslations('Cart'); f('a')")
  == "Cart | Cart.Cart, a | Cart.a"

expect sparing_strings(:javascript, "useTranslations(name); f('a')") == "a | *.a"
