// Puts a real lookup among varied code, and checks that it's found on its line, and that nothing
// else is. A reader that takes code for a string, a comment or a regular expression would lose it.
import ./lookup { Lookup }
import ./pattern
import ./source/calls
import ./sources { Syntax }

// In each list, □ is where the inner code goes, and ▸ marks the line that the lookup is reported
// on. The real key is k, and `t('x')` is only ever a mention.
data Dialect { syntax: Syntax, lookups: List<Text>, wrappers: List<Text>, statements: List<Text> }

const plain_lookups: List<Text> = [
  `▸t('k')`,
  "i18n\n  ?.▸t?.(\"k\", \{n: 1})",
  "this.▸t /* t('x') */ (\n  // t('x')\n  `k`,\n)",
  "▸t`k`",
  `▸t.call(null, '\x6b')`,
  `▸t.bind(null, 'k')()`,
  `▸(0, i18n.t)('k')`,
  `▸(t)('k')`,
  `▸(props.t ?? echo)('k')`,
  `i18n▸['t']('k')`,
  "React.createElement(Trans, \{\n  ▸i18nKey: 'k',\n})",
]

const plain_wrappers: List<Text> = [
  `f(a / 2, □, b / 2)`,
  `[a++ / 2, □, b-- / 2]`,
  `[a ++ / 2, □, b / 2]`,
  `[a ++ < b, □, c > d]`,
  `[of / 2, □, as / 2]`,
  `[a.return / 2, □, a?.in / 2]`,
  `[f(a) / 2, □, a[0] / 2]`,
  `[1. / 2, □, 1e-3 / .5]`,
  `[/'/, □, /'/]`,
  `[/[/"]\//g, □, /t('x')\/*/]`,
  `[!/"/.test(a), □, typeof /"/]`,
  `['//', □, "/*"]`,
  `['\\', □, '\'t("x")']`,
  `[a <b, □, c> d]`,
  `(a ?.5 : □)`,
  `({a: □, t: 1, 'b': {}})`,
  `({t(key) { return □ }})`,
  `(async (a = □) => {})`,
  `(function* () { yield □ })`,
  `(class { static #a = □ })`,
  "`it's // $\{□} \\` \\$\{t('x')} $`",
  "`$\{`$\{\{a: □}.a}`}`",
  "(/* it's */ □ // t('x') )\n)",
  "(// t('x')\r□)",
  "(// t('x')\u{2028}□)",
]

const plain_statements: List<Text> = [
  `if (a) /'/.test(b);`,
  `while (a) /"/.exec(b);`,
  `for (const a of /'/.exec(b)) {}`,
  `{ function t(key, options) {} } /'/.test(a);`,
  `switch (a) { case /'/.source: default: /"/ }`,
  "a = b\n++c\n",
  "a = 'line \\\r\n t(\"x\")';",
  "/** @example t('x') // */",
  "// it's t('x') /*\n",
  `if (a || t) (b)();`,
  `curry(a, t)(b);`,
  `a = t < 0 ? 0 : t > (b) ? b : t;`,
]

const typed_lookups: List<Text> = [
  `▸t!('k' as Key)`,
  `▸t<Key<'x'>, string[]>('k' satisfies Key)`,
  `▸t<() => void>('k')`,
  `▸t?.<Key[]>('k')`,
  `▸(i18n.t as Translate<'x'>)('k')`,
  `i18n!.▸t('k'!)`,
]

const typed_wrappers: List<Text> = [
  `[a! / 2, □, b! / 2]`,
  `[a!! < b, □, c > d]`,
  `[a!= b, □, a !== /'/]`,
  `f<Map<string, Set<'a'>>>(□)`,
  `of<string[]>(□)`,
  `(□ as unknown as Array<{a: 1}>)`,
  `(<T,>(a: T): T => □)`,
  `(<T extends object>(a: T) => □)`,
  "(<\n  T extends\n    A | B\n>(a: T) => □)",
  `(<T extends{a: 1}>(a: T) => □)`,
  `(function <T>(this: T, a?: T) { return □ })`,
  `(class<T> extends A<T> { private a?: T = □ })`,
]

const typed_statements: List<Text> = [
  `interface I { t(key: string): string; <T>(a: T): T; new <T>(a: T): I }`,
  `type F = <T>(a: T) => T extends 't' ? 1 : 2;`,
  "type K = `a.$\{string}`;",
  `enum E { a = 1 << 2, b = 4 / 2 }`,
  `let n!: number;`,
]

// These would be tags in a file that may have JSX.
const casts: List<Text> = [`(<string>□)`, `[<any>a / 2, □, <any>b / 2]`, `(<T>(a: T) => □)`]

const jsx_lookups: List<Text> = [
  `<Trans ▸i18nKey="k" />`,
  `<Trans title='a > b' hidden ▸i18nKey = {'k'}>it's t('x')</Trans>`,
  `< Trans ▸i18nKey="k" / >`,
  `<A b=<Trans ▸i18nKey='k' /> />`,
]

const jsx_wrappers: List<Text> = [
  `<p>Don't {□} won't</p>`,
  `<p>http://a.b {□} t('x')</p>`,
  `<>/* {□} */ ) ]</>`,
  "<p>` \{/* t('x') */} \{□} `</p>",
  `<b>(a) // {□}</b>`,
  "<i>(a) // \{□}</i\n>",
  `<A.B c="\" d={□} e="t('x')" />`,
  "<svg:a // t('x') >\n  data-b=\{□} /* it's */></svg:a>",
  `<A {...{b: □}}><br/><br /></A>`,
  `<ul>{a.map(b => <li key={b / 2}>"{□}</li>)}</ul>`,
  `(a < b ? <i>'</i> : c && <b>{□}'</b>)`,
  `<Select<(a: A) => B> c={□} />`,
]

const typescript = Dialect {
  syntax: :typescript,
  lookups: plain_lookups + typed_lookups,
  wrappers: plain_wrappers + typed_wrappers + casts,
  statements: plain_statements + typed_statements,
}

const tsx = Dialect {
  syntax: :javascript,
  lookups: plain_lookups + typed_lookups + jsx_lookups,
  wrappers: plain_wrappers + typed_wrappers + jsx_wrappers,
  statements: plain_statements + typed_statements,
}

fn pick(choices: [Text], number: Int) -> Text { choices[number % choices.size] }

// Each field picks from one of a dialect's lists.
type Picks = List<u16> where it.size <= 5
data Plan { before: Picks, wrappers: Picks, lookup: u16, after: Picks }

fn Dialect.expression(self, plan: Plan) -> Text {
  var code = pick(@lookups, plan.lookup)
  for number in plan.wrappers { code = pick(@wrappers, number).replace("□", code) }
  code
}

// The statements share a line, so that a quote or a slash in one can pair with another's.
fn Dialect.program(self, plan: Plan) -> Text {
  before = plan.before.map(number => pick(@statements, number))
  after = plan.after.map(number => pick(@statements, number))
  (before + ["a = {@expression(plan)};"] + after).join(" ")
}

fn expect_found(syntax: Syntax, marked: Str) {
  line = marked.cut_text("▸").0.count("\n") + 1
  wanted = sources.Wanted { calls: calls.Options { functions: ["t"], attributes: ["labelKey"] } }

  found = sources.search("file", syntax, marked.replace("▸", ""), wanted)
  expect found.lookups == [Lookup { query: [pattern.literal("k")], site: :source("file", line) }]
}

test "a lookup is found among any TypeScript" (plan: Plan) {
  expect_found(:typescript, typescript.program(plan))
}

test "a lookup is found among any JSX" (plan: Plan) { expect_found(:javascript, tsx.program(plan)) }

test "each kind of lookup is found in each wrapper, and between each two statements" {
  dialect = each(typescript, tsx)
  for lookup in dialect.lookups {
    for wrapper in dialect.wrappers {
      expect_found(dialect.syntax, "a = {wrapper.replace("□", lookup)}")
    }
  }

  for before in dialect.statements {
    for after in dialect.statements { expect_found(dialect.syntax, "{before} ▸t('k'); {after}") }
  }
}

// Where a template may hold code, and how that code has to be written there.
table Slot              | text: Str                                   | escapes: Str {
  interpolation         | "\{\{ □ }}"                                 | ""
  escaped_interpolation | "\{\{□}}"                                   | "&<>'"
  bound                 | `<a :title="□" />`                          | `&"`
  single_quoted         | `<a v-bind:title.camel='□'></a>`            | "&'"
  handler               | "<a\n  hidden\n  @click = \"□\"\n></a\n>"   | `&"<>`
  looped                | `<template v-for="(a, b) in □"></template>` | `&"`
  defaulted             | `<template #item="{ a = □ }" />`            | `&"`
}

const entities: List<(Text, Text)> = [
  ("&", "&amp;"),
  ("<", "&lt;"),
  (">", "&gt;"),
  (`"`, "&quot;"),
  ("'", "&#39;"),
]

fn Slot.holding(self, code: Str) -> Text {
  var escaped = code.replace("}", "} ")  // Vue ends an interpolation at the first `}}`.
  for (plain, entity) in entities {
    if @escapes.contains(plain) { escaped = escaped.replace(plain, entity) }
  }

  @text.replace("□", escaped)
}

const markup_lookups: List<Text> = [
  `<i18n-t ▸keypath="k" />`,
  `<i18n-t tag=p ▸keypath=k></i18n-t>`,
  `<i18n-t ▸:keypath="'k'" />`,
  `<i18n-t ▸.keypath="'k'" />`,
  `<p ▸v-t.preserve="'k'"></p>`,
  `<Field ▸label-key="k" />`,
  `<Field ▸v-bind:label-key="'k'" />`,
  `{{ 'k' | ▸t }}`,
  "\{\{ a || b ? 'k' : 'k'\n  | ▸t(\{n: 1})\n  | upper }}",
  `<a :title="'k' | ▸t() | cut(2)" />`,
  `{{ a | either(▸t('k')) }}`,
  `{{ a | b + ▸t('k') }}`,
]

const markup_wrappers: List<Text> = [
  `<p>Don't □ won't t('x')</p>`,
  `<p>http://a.b /* □ */</p>`,
  `<p>1 < 2 { □ } > 0</p>`,
  `<div title="a > b </template> {{ t('x') }}" alt=it's>□</div>`,
  `<template v-if="a > b"><br></template >□<template v-else />`,
  `<img src=a/b.png><input disabled/>□`,
  `<!-- it's </template> {{ t('x') }} -->□<!---->`,
  `{{ '<!--' }}□{{ '-->' }}`,
  `<i18n>□</i18n>`,
]

const blocks: List<Text> = [
  "<style scoped>a > b \{ content: \"\{\{ t('x') }}\" }</style>\n",
  `<docs><template>{{ t('x') }}</template></docs>`,
  `<i18n>{"en": {"a": "it's"}}</i18n>`,
  `<!-- <script>t('x')</script> -->`,
  `<style src="./a.css" />`,
]

fn component(around: [u16], middle: Str) -> Text {
  others = around.map(number => pick(blocks, number)).join("")
  "{others}{middle}{others}"
}

fn template(wrappers: [u16], inner: Str) -> Text {
  var markup: Text = inner
  for number in wrappers { markup = pick(markup_wrappers, number).replace("□", markup) }
  "<template>\n{markup}\n</template>"
}

test "a lookup is found in any Vue template" (
  plan: Plan,
  slot: Slot,
  markup: Picks,
  around: Picks,
) {
  code = slot.holding(typescript.expression(plan))
  expect_found(:vue, component(around, template(markup, code)))
}

test "a key attribute or a filter is found in any Vue template" (markup: Picks, around: Picks) {
  for lookup in markup_lookups {
    expect_found(:vue, component(around, template(markup, lookup)))
  }
}

test "a lookup is found in any Vue script" (plan: Plan, markup: Picks, around: Picks) {
  (tag, dialect) = each(
    (`<script setup lang="ts" generic="T extends A<B>">`, typescript),
    (`<script lang='tsx'>`, tsx),
  )
  script = "{tag}{dialect.program(plan)}</script>"
  expect_found(:vue, component(around, template(markup, "") + script))
}

test "each wrapper is read in each of a template's slots" {
  slot = each(Slot.all)
  for wrapper in typescript.wrappers {
    expect_found(:vue, template([], slot.holding(wrapper.replace("□", "\n▸t('k')"))))
  }
}

// Whether the one lookup in the code could ask for the key.
fn can_ask(syntax: Syntax, code: Str, key: Str) -> Bool {
  wanted = sources.Wanted { calls: calls.Options { functions: ["t"] } }

  lookups = sources.search("file", syntax, code, wanted).lookups
  expect lookups.size == 1
  lookups[0].query.any(one => one.matches(key))
}

table Argument | text: Str                      | may_set_context: Bool {
  field        | `{context: g}`                 | true
  quoted       | `{n, 'context': g}`            | true
  getter       | `{get context() { return g }}` | true
  computed     | `{[name]: g}`                  | true
  spread       | `{n, ...more}`                 | true
  variable     | `options`                      | true
  cast         | `{context} as Options`         | true
  choice       | `'g' in user ? user : {}`      | true
  guarded      | `0 < n && options`             | true
  count        | `{count, name: context.name}`  | false
  number       | `2`                            | false
  default_text | `'Hi, ' + user.name`           | false
}

test "a call tries a context just where an argument may set one" {
  argument = each(Argument.all)
  for call in [
    "t('k', □)",
    "t('k', 'Default', □)",
    "t.call(null, 'k', □)",
    "t.bind(null, 'k', □)()",
    "t.bind(null, 'k')(□)",
    "t.bind(null)('k', □)",
  ] {
    code = call.replace("□", argument.text)
    expect can_ask(:typescript, code, "k")
    expect can_ask(:typescript, code, "k_male") == argument.may_set_context
  }

  expect can_ask(:typescript, "later = t.bind(null, 'k', {argument.text})", "k_male")
}

table Prop | jsx: Str         | vue: Str         | may_set_context: Bool {
  fixed    | `context="male"` | `context="male"` | true
  bound    | `context={g}`    | `:context="g"`   | true
  options  | `tOptions={o}`   | `:t-options="o"` | true
  spread   | `{...props}`     | `v-bind="props"` | true
  count    | `count={n}`      | `:count="n"`     | false
}

test "a tag tries a context just where one of its own attributes may set one" {
  prop = each(Prop.all)
  (syntax, attribute) = each((Syntax.javascript, prop.jsx), (Syntax.vue, prop.vue))
  for (markup, is_own) in [
    (`<A i18nKey="k" □ />`, true),
    (`<A □ i18nKey="k"></A>`, true),
    (`<A i18nKey="k"><B □ /></A>`, false),
    (`<B □><A i18nKey="k" /></B>`, false),
    (`<B □ /><A i18nKey="k" />`, false),
  ] {
    code = "<template>{markup.replace("□", attribute)}</template>"
    expect can_ask(syntax, code, "k_male") == (is_own and prop.may_set_context)
  }
}

// Each calls the function `f`, which is also a member of `lib`, with the arguments □.
const ways_to_call: List<Text> = [
  "f(□)",
  "lib?.f?.(□)",
  "f!<'a', B>(□)",
  "(0, lib.f)(□)",
  "(f as any)(□)",
  "lib['f'](□)",
  "f.call(lib, □)",
  "f.apply(lib, [□])",
  "f.bind(lib)(□)",
  "f(...[□])",
]

test "a key prefix is found however its function is called" {
  (function, arguments) = each(
    ("getFixedT", "null, 'app', 'form'"),
    ("useTranslations", "'form'"),
    ("getTranslations", `{locale, namespace: 'form'}`),
  )
  for call in ways_to_call {
    setup = call.replace("f", function).replace("□", arguments)
    expect can_ask(:typescript, "t = {setup}; t('k')", "form.k")
  }
}

test "a key prefix is found however its option is set" {
  (syntax, setup) = each(
    (Syntax.typescript, `use({lng, keyPrefix: □, ns})`),
    (Syntax.typescript, `use({'keyPrefix': □})`),
    (Syntax.typescript, `keyPrefix = □; use({keyPrefix})`),
    (Syntax.typescript, `options.keyPrefix = □;`),
    (Syntax.typescript, `options.keyPrefix ??= □`),
    (Syntax.javascript, `<Translation keyPrefix={□} />`),
    (Syntax.python, `use(keyPrefix=□, lng=lng)`),
  )
  for value in ["'form'", "'fo' + rest", "name"] {
    expect can_ask(syntax, "{setup.replace("□", value)}\nt('k')", "form.k")
  }
}

test "a lookup function that's mapped is found however it's written" {
  (owner, function, arguments) =
    each(("keys", "map", "□"), ("keys", "flatMap", "□, self"), ("Array", "from", "keys, □"))
  for call in ways_to_call.filter(way => way.contains("lib") and not way.starts_with("f")) {
    code = call.replace("f", function).replace("lib", owner).replace("□", arguments)
    for value in ["t", "use().t", "i18n['t']", "t as F", "(t ?? echo)", "i18n.t.bind(i18n)"] {
      expect can_ask(:typescript, code.replace("□", value), "k")
    }

    for other in ["t => t", "a => a.t", "row(t)", "t.name", "row.bind(t)"] {
      expect_found(:typescript, "{code.replace("□", other)}; ▸t('k')")
    }
  }
}

test "a lookup is found in any Vue style" (plan: Plan, around: Picks) {
  // Vue reads no escapes here, and takes the style's comments out first.
  code = typescript.expression(plan)
  if code.has('"') or code.contains("/*") { return }
  style = """
    <style lang="scss">/* it's v-bind("t('x')") */
    a \{ // v-bind("t('x')")
      color: v-bind(color); background: url(http://a.b); content: v-bind ( "{code}" ) ")" }
    </style>
    """
  expect_found(:vue, component(around, style))
}

// What react-i18next makes of each child in a key. □ is the child's number.
table Child | jsx: Str                | in_key: Str {
  word      | "It's"                  | "It's"
  spaced    | " a  b "                | " a  b "
  wrapped   | "a \r\n\n\t b"          | "a b"
  entity    | "Q&amp;A"               | "Q&A"
  space     | `{' '}`                 | " "
  comment   | `{/* t('x') */}`        | ""
  value     | `{{ name }}`            | `{{name}}`
  variable  | `{text}`                | "any text"
  element   | `<Link to="a">b</Link>` | "<□>b</□>"
  own_line  | "a\n  <br />\n  b"      | "a<br/>b"
}

test "the key that a <Trans> makes of its children is among its patterns" (children: List<Child>) {
  var jsx = "", key = ""
  for at, child in children {
    jsx.add(child.jsx)
    key.add(child.in_key.replace("□", "{at}"))
  }

  expect can_ask(:javascript, "<Trans count=\{n}>{jsx}</Trans>", key)
  indented = "<i18n.Trans>\n  ({jsx})\n</i18n.Trans>"
  expect can_ask(:javascript, indented, "({key})") and not can_ask(:javascript, indented, "k")
}

test "a library's component is one lookup, wherever its key comes from" {
  for tag in [
    `<Trans i18nKey="k">Default</Trans>`,
    `<Trans {...props}>Default</Trans>`,
    `<Trans defaults="k" />`,
    `<Trans children={key}></Trans>`,
  ] {
    expect can_ask(:javascript, tag, "k")
  }

  for tag in [
    `<i18n-t keypath="k" v-bind="props" />`,
    `<i18n-t v-bind="{keypath: 'k'}">Slot</i18n-t>`,
    `<I18nT :[name]="key" />`,
    `<i18n path="k" tag="p"></i18n>`,
  ] {
    expect can_ask(:vue, "<template>{tag}</template>", "k")
  }
}

// Each lookup in the code, after its line.
fn lookups_in(syntax: Syntax, code: Str) -> List<Text> {
  wanted = sources.Wanted { calls: calls.Options { functions: ["t"] } }

  sources.search("", syntax, code, wanted).lookups
    .map(call => "{call.site.text()} {pattern.query_text(call.query)}")
}

// A text with an include, and all that the include may ask for.
table Includer | code: Str                           | asks_for: Str {
  plain        | `'see $t(b)'`                       | "b"
  link         | `"see @:b now"`                     | "b"
  escaped      | "`\\$t(b)`"                         | "b"
  repeated     | `'$t(b) $t(b)' + ('$t(b)')`         | "b"
  chosen       | `on ? '$t(b)' : ''`                 | "b"
  in_hole      | "`$\{on && '$t(b)'}`"               | "b"
  changed      | `'$t(b) '.trim()`                   | "b"
  split        | `'$t(b' + '.c)'`                    | "b.c"
  template     | "`$t(b.$\{x}.c)`"                   | "b.*.c"
  sum          | `'$t(b.' + x + '.c)'`               | "b.*.c"
  joined       | `['Hi,', '$t(b)'].join(' ')`        | "b"
  link_sum     | `'@:b.' + x`                        | "b | b.* | b."
  brackets     | `'$t(b[0])'`                        | "b[0] | b.0"
  options      | "`$t(b, $\{JSON.stringify(more)})`" | "b | b_*"
}

test "an include is found once at any depth of a lookup's arguments, and nowhere else" (
  includer: Includer,
  wrappers: Picks,
) {
  var code: Text = includer.code
  for number in wrappers { code = pick(tsx.wrappers, number).replace("□", "({code})") }
  expect lookups_in(:javascript, "\nt('k',\n\{x: {code}} /* $t(x) */)")
    == [":2 k", ":2 {includer.asks_for}"]
  expect lookups_in(:javascript, "log({code}, t('k'), {code})") == [":{code.count("\n") + 1} k"]
}

test "an include is found in the arguments however the function is called" {
  includer = each(Includer.all)
  for call in ways_to_call.filter(way => not way.contains("[□]")) {
    code = call.replace("f", "t").replace("□", "'k', \{x: {includer.code}}")
    expect lookups_in(:typescript, code) == [":1 k", ":1 {includer.asks_for}"]
  }
}

test "an include is found in the arguments in each language, and in what a tag hands on" {
  (syntax, code) = each(
    (Syntax.python, `t('k', default='$t(b)')`),
    (Syntax.python, `t('k', default=f'{x} \$t(b)')`),
    (Syntax.python, `t('k', default='$t(%s)' % 'b' if on else '')`),
    (Syntax.vue, `<template>{{ 'k' | t({x: '@:b'}) }}</template>`),
    (Syntax.vue, `<template><a i18n-key="k" :values="['@:b']" title="@:x" /></template>`),
    (Syntax.javascript, `<Trans i18nKey="k" defaults="$t(b)" title="$t(x)" />`),
    (Syntax.javascript, `<Label i18nKey="k" values={{x: '$t(b)'}}>$t(x)</Label>`),
    (Syntax.javascript, `<Trans i18nKey="k">See <b>$t(b)</b>{/* $t(x) */}</Trans>`),
    (Syntax.javascript, `<Trans i18nKey="k">{'$t(b)'}</Trans>; <p values="$t(x)">$t(x)</p>`),
  )
  expect lookups_in(syntax, code) == [":1 k", if code.has('%') { ":1 *" } else { ":1 b" }]
}

// Each joins the strings ◁ and ▷.
const joins: List<Text> = [
  "◁ + ▷",
  "(◁) + (▷)",
  "[◁, ▷].join('')",
  "['', ▷].join(◁)",
  "''.concat(◁, ▷)",
  "`$\{◁}$\{▷}`",
  "(on ? ◁ : ◁) + ▷",
]

// Joins the text from pieces. Each step picks a place to cut it, and a way to join the two halves.
fn assembled(text: Str, steps: [(u8, u8)]) -> Text {
  (cut, way) = steps.first() else return "'{text}'"
  at = Int(cut) % (text.size + 1)
  pick(joins, way)
    .replace("◁", assembled(text[..at], steps[1..]))
    .replace("▷", assembled(text[at..], steps[1..]))
}

type Steps = List<(u8, u8)> where it.size <= 2

test "a text has the same includes however it's cut up and joined" (steps: Steps) {
  text = each("see $t(a.b) now", "@:a.b @:c", `$t(a, {"context": 1})`)
  code = assembled(text, steps)
  expected = lookups_in(:javascript, "t('k', \{x: '{text}'})")
  for whole in [code, "({code}).trim()", "[{code}, ''].join('').trim()", "f({code})"] {
    expect lookups_in(:javascript, "t('k', \{x: {whole}})") == expected
  }
}

test "an include may be joined by a chain of calls, or in Python" {
  (syntax, code) = each(
    (Syntax.javascript, `'$t('.concat('b').concat('.c', ')')`),
    (Syntax.python, `''.join(['$t(', 'b.c', ')'])`),
    (Syntax.python, `f"{'$t(b'}.c)".strip()`),
  )
  expect lookups_in(syntax, "t('k', default={code})") == [":1 k", ":1 b.c"]
}

test "an include isn't lost in a piece that the whole text has a gap for" {
  (syntax, code) = each(
    (Syntax.javascript, "[f('$t(b)'), 'c'].join('')"),
    (Syntax.javascript, "[on && '$t(b)', 'c'].join('')"),
    (Syntax.javascript, "['$t(b)', ...more].join('')"),
    (Syntax.javascript, "[...more].join('$t(b)') + 'c'"),
    (Syntax.javascript, "items.concat('$t(b)', '$t(b)')"),
    (Syntax.javascript, "(on ? 'c' : 'd') + ".repeat(8) + "['$t(b)', on ? 'c' : 'd'].join('')"),
    (Syntax.python, `f"{x} {'$t(b)'}".format(y) + 'c'`),
    (Syntax.python, `('$t(b)' + x) % y`),
  )
  expect lookups_in(syntax, "t('k', default={code})") == [":1 k", ":1 b"]
}

test "an include belongs to the nearest lookup, and has its context" {
  expect lookups_in(:javascript, "t('k', \{x: '$t(a)', y:\nt('l', '$t(b)', \{context})})")
    == [":1 k", ":1 a", ":2 l | l_*", ":2 b | b_*"]
  expect lookups_in(:javascript, `t('k', '$t(b, {{more}})', options)`)
    == [":1 k | k_*", ":1 b | b_*"]
  expect lookups_in(:javascript, "t(on ? 'k' : '$t(x)', '$t(b)')") == [":1 k", ":1 $t(x)", ":1 b"]
}

// Each of these is written as in a tag, and then as in a call.
table Component | tag: Str    | call: Str {
  trans         | "Trans"     | "Trans"
  member        | "lib.Trans" | "lib['Trans'] as any"
  vue           | "i18n-t"    | "'i18n-t'"
  own           | "Label"     | "Label"
  plain         | "p"         | "'p'"
}

table Field | tag: Str                    | call: Str {
  key       | `i18nKey="k"`               | `i18nKey: 'k'`
  quoted    | `keypath={'k.' + x}`        | `"keypath": 'k.' + x`
  choice    | `i18nKey={on ? 'k' : 'l'}`  | `i18nKey: on ? 'k' : 'l'`
  shorthand | `i18nKey={i18nKey}`         | `i18nKey`
  getter    | `i18nKey={f()}`             | `get i18nKey() { return f() }`
  context   | `context={g}`               | `context: g`
  spread    | `{...props}`                | `...props`
  computed  | `{...{[name]: 'x'}}`        | `[name]: 'x'`
  defaults  | `defaults="$t(b)"`          | `defaults: '$t(b)'`
  inner     | `title={t('m')}`            | `title: t('m')`
  other     | `data={{i18nKey: '$t(x)'}}` | `data: {i18nKey: '$t(x)'}`
}

table Content | tag: Str                | call: Str {
  text        | "It's "                 | `"It's "`
  include     | "$t(c) "                | `'$t(c) '`
  variable    | `{text}`                | `text`
  sum         | `Hi {name}!`            | `'Hi ' + name + '!'`
  element     | `<Trans i18nKey="n" />` | `createElement(Trans, {i18nKey: 'n'})`
}

test "a createElement is the lookup that its tag would be" (
  component: Component,
  fields: List<Field>,
  contents: List<Content>,
) {
  attributes = fields.map(field => field.tag).join(" ")
  children = contents.map(content => content.tag).join("")
  expected = lookups_in(:javascript, "<{component.tag} {attributes}>{children}</{component.tag}>")

  object = "\{{fields.map(field => field.call).join(", ")}}{each("", " as Props")}"
  arguments = (["{component.call}", object] + contents.map(content => "{content.call}")).join(", ")
  for call in ways_to_call.filter(way => not way.contains("[□]")) {
    code = call.replace("f", "createElement").replace("□", arguments)
    expect lookups_in(:typescript, code).sorted() == expected.sorted()
  }
}

test "a createElement whose key can't be known could ask for any" {
  arguments = each(
    "Trans",
    "Trans, null",
    "Trans, props, 'Default'",
    "Trans, ...rest",
    "Trans, null, ...children",
    `Trans, extend({i18nKey: 'l'}, props)`,
    `'i18n', {props: {path: 'k'}}`,
  )
  expect can_ask(:javascript, "createElement({arguments})", "k")
}

test "a createElement with no attributes asks for its children, as they're written" {
  code = "createElement(Trans, {each("null", "undefined", "void 0")}, 'a \\n b')"
  expect can_ask(:javascript, code, "a \n b") and not can_ask(:javascript, code, "k")
  expect lookups_in(:javascript, "createElement(Label, props); document.createElement('p')") == []
}

// Where statements may stand.
const bodies: List<Text> = [
  "□",
  "if (a) \{ □ }",
  "if (a) \{} else \{ □ }",
  "do \{ □ } while (a)",
  "try \{ □ } finally \{}",
  "a(); \{ □ }",
  "\{ □ }",
  "found: \{ □ }",
  "a = on ? b : c\nouter: inner: \{ □ }",
  "switch (a) \{ case 1: \{ □ } }",
  "switch (a) \{ case on ? 1 : 2: \{ □ } }",
  "switch (a) \{ default: □ }",
  "a = () => \{ □ }",
  "function f(): void \{ □ }",
  "function f(): Promise<A> \{ □ }",
  "class A \{}\nfunction f(): A \{ □ }",
  "class A \{ static \{ □ } }",
  "class A \{ f() \{ □ } }",
  "a = \{class: 'b', f() \{ □ }}",
  "a.class\nnamespace N \{ □ }",
]

// Each ends with the call □, and a block may follow it.
const endings: List<Text> = [
  "□",
  "a(); □",
  "a()\n□",
  "const x = □",
  "x += a * □",
  "x = a > □",
  "x = on ? a : □",
  "x = a, □",
  "x = a => □",
  "x = await this.□",
  "return □",
  "class B extends □",
]

const definitions: List<Text> = [
  "function □",
  "async function* □",
  "class B \{ □ }",
  "class B<T> extends C<\{a: T}, \{}> implements D \{ a = 1; □ }",
  "class B extends mix(C) \{ f() \{} static async *□ }",
  "class B \{ a: Set<T>\n□ }",
  "class B \{ a: () => void\n@memo() private □ }",
  "b = class \{ a = 'b'\n#□ }",
  "b = \{ □ }",
  "b = on ? c : \{ a, async □, d }",
  "b = on ? up ? \{ □ } : c : \{ □ }",
  "f(\{ a: \{ *□ } }, [\{ □ }])",
  "export default \{ methods: \{ □ } }",
  "return \{ □ }",
  "b = <A value=\{\{ □ }} />",
]

fn in_bodies(picks: [u16], statement: Str) -> Text {
  var code: Text = statement
  for number in picks { code = pick(bodies, number).replace("□", code) }
  code
}

test "a call before a brace is a lookup wherever no definition can stand" (around: Picks) {
  for ending in endings {
    for call in ["t(key)", "t<K>(key, 2)", "t.call(self, key)", "keys.map(t)"] {
      code = in_bodies(around, "{ending.replace("□", call)}\n\{ y() }")
      expect lookups_in(:typescript, code).map(found => found.ends_with(" *")) == [true]
    }

    setup = in_bodies(around, "{ending.replace("□", "useTranslations(name)")}\n\{ t('k') }")
    expect can_ask(:typescript, setup, "form.k")
  }
}

test "a definition is no lookup, wherever its brace is" (around: Picks) {
  for definition in definitions {
    for method in ["t(key) \{}", "t<K>(key, options)\n\{ return key }"] {
      expect lookups_in(:javascript, in_bodies(around, definition.replace("□", method))) == []
    }
  }
}

test "each body is told from a class and an object" {
  body = each(bodies)
  expect can_ask(:typescript, body.replace("□", "t(key)\n\{ y() }"), "k")
}

test "a brace starts a block in a Vue script, and an object in a binding" {
  expect can_ask(:vue, "<script>\{ t(key)\n\{ y() } }</script>", "k")
  expect lookups_in(:vue, `<template><a :b="{ t(key) {} }" /></template>`) == []
}

fn quoted_calls_in(code: Str) -> List<Text> {
  wanted = sources.Wanted { calls: calls.Options { functions: ["t", "tr"] } }

  sources.search("", :javascript, code, wanted).quoted_calls.map(site => site.text())
}

test "a call in a string is noticed at any depth, except in a lookup's arguments" (
  wrappers: Picks,
) {
  var code = "□"
  for number in wrappers { code = pick(tsx.wrappers, number).replace("□", "({code})") }
  (quiet, calling) = (code.replace("□", `"tr(x)"`), code.replace("□", `"tr('x')"`))
  expect quoted_calls_in(calling).size == quoted_calls_in(quiet).size + 1
  expect quoted_calls_in("t('k', {calling})") == []
}

expect quoted_calls_in("f([\n`t('a')`],\n`t('b') t('c')`)") == [":2", ":3"]
expect quoted_calls_in("`t($\{a}'b') t$\{c}('d')`") == []
