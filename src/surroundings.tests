// Puts a real lookup among varied code, and checks that it's found on its line, and that nothing
// else is. A reader that takes code for a string, a comment or a regular expression would lose it.
import ./fixtures { Picks, pick }
import ./source/searching { expect_found }
import ./sources { Syntax }

// In each list, □ is where the inner code goes, and ▸ marks the line that the lookup is reported
// on. The real key is k, and `t('x')` is only ever a mention.
pub data Dialect {
  syntax: Syntax,
  lookups: List<Text>,
  wrappers: List<Text>,
  statements: List<Text>,
}

const plain_lookups: List<Text> = [
  `▸t('k')`,
  "i18n\n  ?.▸t?.(\"k\", \{n: 1})",
  "this.▸t /* t('x') */ (\n  // t('x')\n  `k`,\n)",
  "▸t`k`",
  `▸t.call(null, '\x6b')`,
  `▸t.bind(null, 'k')()`,
  `▸(0, i18n.t)('k')`,
  `▸(t)('k')`,
  `▸(props.t ?? echo)('k')`,
  `i18n▸['t']('k')`,
  "React.createElement(Trans, \{\n  ▸i18nKey: 'k',\n})",
]

const plain_wrappers: List<Text> = [
  `f(a / 2, □, b / 2)`,
  `[a++ / 2, □, b-- / 2]`,
  `[a ++ / 2, □, b / 2]`,
  `[a ++ < b, □, c > d]`,
  `[of / 2, □, as / 2]`,
  `[a.return / 2, □, a?.in / 2]`,
  `[f(a) / 2, □, a[0] / 2]`,
  `[1. / 2, □, 1e-3 / .5]`,
  `[/'/, □, /'/]`,
  `[/[/"]\//g, □, /t('x')\/*/]`,
  `[!/"/.test(a), □, typeof /"/]`,
  `['//', □, "/*"]`,
  `['\\', □, '\'t("x")']`,
  `[a <b, □, c> d]`,
  `(a ?.5 : □)`,
  `({a: □, t: 1, 'b': {}})`,
  `({t(key) { return □ }})`,
  `(async (a = □) => {})`,
  `(function* () { yield □ })`,
  `(class { static #a = □ })`,
  "`it's // $\{□} \\` \\$\{t('x')} $`",
  "`$\{`$\{\{a: □}.a}`}`",
  "(/* it's */ □ // t('x') )\n)",
  "(// t('x')\r□)",
  "(// t('x')\u{2028}□)",
]

const plain_statements: List<Text> = [
  `if (a) /'/.test(b);`,
  `while (a) /"/.exec(b);`,
  `for (const a of /'/.exec(b)) {}`,
  `{ function t(key, options) {} } /'/.test(a);`,
  `switch (a) { case /'/.source: default: /"/ }`,
  "a = b\n++c\n",
  "a = 'line \\\r\n t(\"x\")';",
  "/** @example t('x') // */",
  "// it's t('x') /*\n",
  `if (a || t) (b)();`,
  `curry(a, t)(b);`,
  `a = t < 0 ? 0 : t > (b) ? b : t;`,
]

const typed_lookups: List<Text> = [
  `▸t!('k' as Key)`,
  `▸t<Key<'x'>, string[]>('k' satisfies Key)`,
  `▸t<() => void>('k')`,
  `▸t?.<Key[]>('k')`,
  `▸(i18n.t as Translate<'x'>)('k')`,
  `i18n!.▸t('k'!)`,
]

const typed_wrappers: List<Text> = [
  `[a! / 2, □, b! / 2]`,
  `[a!! < b, □, c > d]`,
  `[a!= b, □, a !== /'/]`,
  `f<Map<string, Set<'a'>>>(□)`,
  `of<string[]>(□)`,
  `(□ as unknown as Array<{a: 1}>)`,
  `(<T,>(a: T): T => □)`,
  `(<T extends object>(a: T) => □)`,
  "(<\n  T extends\n    A | B\n>(a: T) => □)",
  `(<T extends{a: 1}>(a: T) => □)`,
  `(function <T>(this: T, a?: T) { return □ })`,
  `(class<T> extends A<T> { private a?: T = □ })`,
]

const typed_statements: List<Text> = [
  `interface I { t(key: string): string; <T>(a: T): T; new <T>(a: T): I }`,
  `type F = <T>(a: T) => T extends 't' ? 1 : 2;`,
  "type K = `a.$\{string}`;",
  `enum E { a = 1 << 2, b = 4 / 2 }`,
  `let n!: number;`,
]

// These would be tags in a file that may have JSX.
const casts: List<Text> = [`(<string>□)`, `[<any>a / 2, □, <any>b / 2]`, `(<T>(a: T) => □)`]

const jsx_lookups: List<Text> = [
  `<Trans ▸i18nKey="k" />`,
  `<Trans title='a > b' hidden ▸i18nKey = {'k'}>it's t('x')</Trans>`,
  `< Trans ▸i18nKey="k" / >`,
  `<A b=<Trans ▸i18nKey='k' /> />`,
]

const jsx_wrappers: List<Text> = [
  `<p>Don't {□} won't</p>`,
  `<p>http://a.b {□} t('x')</p>`,
  `<>/* {□} */ ) ]</>`,
  "<p>` \{/* t('x') */} \{□} `</p>",
  `<b>(a) // {□}</b>`,
  "<i>(a) // \{□}</i\n>",
  `<A.B c="\" d={□} e="t('x')" />`,
  "<svg:a // t('x') >\n  data-b=\{□} /* it's */></svg:a>",
  `<A {...{b: □}}><br/><br /></A>`,
  `<ul>{a.map(b => <li key={b / 2}>"{□}</li>)}</ul>`,
  `(a < b ? <i>'</i> : c && <b>{□}'</b>)`,
  `<Select<(a: A) => B> c={□} />`,
]

const typescript = Dialect {
  syntax: :typescript,
  lookups: plain_lookups + typed_lookups,
  wrappers: plain_wrappers + typed_wrappers + casts,
  statements: plain_statements + typed_statements,
}

pub const tsx = Dialect {
  syntax: :javascript,
  lookups: plain_lookups + typed_lookups + jsx_lookups,
  wrappers: plain_wrappers + typed_wrappers + jsx_wrappers,
  statements: plain_statements + typed_statements,
}

// Each field picks from one of a dialect's lists.
data Plan { before: Picks, wrappers: Picks, lookup: u16, after: Picks }

fn Dialect.expression(self, plan: Plan) -> Text {
  var code = pick(@lookups, plan.lookup)
  for number in plan.wrappers { code = pick(@wrappers, number).replace("□", code) }
  code
}

// The statements share a line, so that a quote or a slash in one can pair with another's.
fn Dialect.program(self, plan: Plan) -> Text {
  before = plan.before.map(number => pick(@statements, number))
  after = plan.after.map(number => pick(@statements, number))
  (before + ["a = {@expression(plan)};"] + after).join(" ")
}

test "a lookup is found among any TypeScript" (plan: Plan) {
  expect_found(:typescript, typescript.program(plan))
}

test "a lookup is found among any JSX" (plan: Plan) { expect_found(:javascript, tsx.program(plan)) }

test "each kind of lookup is found in each wrapper, and between each two statements" {
  dialect = each(typescript, tsx)
  for lookup in dialect.lookups {
    for wrapper in dialect.wrappers {
      expect_found(dialect.syntax, "a = {wrapper.replace("□", lookup)}")
    }
  }

  for before in dialect.statements {
    for after in dialect.statements { expect_found(dialect.syntax, "{before} ▸t('k'); {after}") }
  }
}

// Where a template may hold code, and how that code has to be written there.
table Slot              | text: Str                                   | escapes: Str {
  interpolation         | "\{\{ □ }}"                                 | ""
  escaped_interpolation | "\{\{□}}"                                   | "&<>'"
  bound                 | `<a :title="□" />`                          | `&"`
  single_quoted         | `<a v-bind:title.camel='□'></a>`            | "&'"
  handler               | "<a\n  hidden\n  @click = \"□\"\n></a\n>"   | `&"<>`
  looped                | `<template v-for="(a, b) in □"></template>` | `&"`
  defaulted             | `<template #item="{ a = □ }" />`            | `&"`
}

const entities: List<(Text, Text)> = [
  ("&", "&amp;"),
  ("<", "&lt;"),
  (">", "&gt;"),
  (`"`, "&quot;"),
  ("'", "&#39;"),
]

fn Slot.holding(self, code: Str) -> Text {
  var escaped = code.replace("}", "} ")  // Vue ends an interpolation at the first `}}`.
  for (plain, entity) in entities {
    if @escapes.contains(plain) { escaped = escaped.replace(plain, entity) }
  }

  @text.replace("□", escaped)
}

const markup_lookups: List<Text> = [
  `<i18n-t ▸keypath="k" />`,
  `<i18n-t tag=p ▸keypath=k></i18n-t>`,
  `<i18n-t ▸:keypath="'k'" />`,
  `<i18n-t ▸.keypath="'k'" />`,
  `<p ▸v-t.preserve="'k'"></p>`,
  `<Field ▸label-key="k" />`,
  `<Field ▸v-bind:label-key="'k'" />`,
  `{{ 'k' | ▸t }}`,
  "\{\{ a || b ? 'k' : 'k'\n  | ▸t(\{n: 1})\n  | upper }}",
  `<a :title="'k' | ▸t() | cut(2)" />`,
  `{{ a | either(▸t('k')) }}`,
  `{{ a | b + ▸t('k') }}`,
]

const markup_wrappers: List<Text> = [
  `<p>Don't □ won't t('x')</p>`,
  `<p>http://a.b /* □ */</p>`,
  `<p>1 < 2 { □ } > 0</p>`,
  `<div title="a > b </template> {{ t('x') }}" alt=it's>□</div>`,
  `<template v-if="a > b"><br></template >□<template v-else />`,
  `<img src=a/b.png><input disabled/>□`,
  `<!-- it's </template> {{ t('x') }} -->□<!---->`,
  `{{ '<!--' }}□{{ '-->' }}`,
  `<i18n>□</i18n>`,
]

const blocks: List<Text> = [
  "<style scoped>a > b \{ content: \"\{\{ t('x') }}\" }</style>\n",
  `<docs><template>{{ t('x') }}</template></docs>`,
  `<i18n>{"en": {"a": "it's"}}</i18n>`,
  `<!-- <script>t('x')</script> -->`,
  `<style src="./a.css" />`,
]

fn component(around: [u16], middle: Str) -> Text {
  others = around.map(number => pick(blocks, number)).join("")
  "{others}{middle}{others}"
}

fn template(wrappers: [u16], inner: Str) -> Text {
  var markup: Text = inner
  for number in wrappers { markup = pick(markup_wrappers, number).replace("□", markup) }
  "<template>\n{markup}\n</template>"
}

test "a lookup is found in any Vue template" (
  plan: Plan,
  slot: Slot,
  markup: Picks,
  around: Picks,
) {
  code = slot.holding(typescript.expression(plan))
  expect_found(:vue, component(around, template(markup, code)))
}

test "a key attribute or a filter is found in any Vue template" (markup: Picks, around: Picks) {
  for lookup in markup_lookups {
    expect_found(:vue, component(around, template(markup, lookup)))
  }
}

test "a lookup is found in any Vue script" (plan: Plan, markup: Picks, around: Picks) {
  (tag, dialect) = each(
    (`<script setup lang="ts" generic="T extends A<B>">`, typescript),
    (`<script lang='tsx'>`, tsx),
  )
  script = "{tag}{dialect.program(plan)}</script>"
  expect_found(:vue, component(around, template(markup, "") + script))
}

test "each wrapper is read in each of a template's slots" {
  slot = each(Slot.all)
  for wrapper in typescript.wrappers {
    expect_found(:vue, template([], slot.holding(wrapper.replace("□", "\n▸t('k')"))))
  }
}

test "a lookup is found in any Vue style" (plan: Plan, around: Picks) {
  // Vue reads no escapes here, and takes the style's comments out first.
  code = typescript.expression(plan)
  if code.has('"') or code.contains("/*") { return }
  style = """
    <style lang="scss">/* it's v-bind("t('x')") */
    a \{ // v-bind("t('x')")
      color: v-bind(color); background: url(http://a.b); content: v-bind ( "{code}" ) ")" }
    </style>
    """
  expect_found(:vue, component(around, style))
}
