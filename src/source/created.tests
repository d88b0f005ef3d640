// Tests that a createElement is read as its tag.
import ./searching { can_ask, lookups_in, ways_to_call }

// Each of these is written as in a tag, and then as in a call.
table Component | tag: Str    | call: Str {
  trans         | "Trans"     | "Trans"
  member        | "lib.Trans" | "lib['Trans'] as any"
  vue           | "i18n-t"    | "'i18n-t'"
  own           | "Label"     | "Label"
  plain         | "p"         | "'p'"
}

table Field | tag: Str                    | call: Str {
  key       | `i18nKey="k"`               | `i18nKey: 'k'`
  quoted    | `keypath={'k.' + x}`        | `"keypath": 'k.' + x`
  choice    | `i18nKey={on ? 'k' : 'l'}`  | `i18nKey: on ? 'k' : 'l'`
  shorthand | `i18nKey={i18nKey}`         | `i18nKey`
  getter    | `i18nKey={f()}`             | `get i18nKey() { return f() }`
  context   | `context={g}`               | `context: g`
  spread    | `{...props}`                | `...props`
  computed  | `{...{[name]: 'x'}}`        | `[name]: 'x'`
  defaults  | `defaults="$t(b)"`          | `defaults: '$t(b)'`
  inner     | `title={t('m')}`            | `title: t('m')`
  other     | `data={{i18nKey: '$t(x)'}}` | `data: {i18nKey: '$t(x)'}`
}

table Content | tag: Str                | call: Str {
  text        | "It's "                 | `"It's "`
  include     | "$t(c) "                | `'$t(c) '`
  variable    | `{text}`                | `text`
  sum         | `Hi {name}!`            | `'Hi ' + name + '!'`
  element     | `<Trans i18nKey="n" />` | `createElement(Trans, {i18nKey: 'n'})`
}

test "a createElement is the lookup that its tag would be" (
  component: Component,
  fields: List<Field>,
  contents: List<Content>,
) {
  attributes = fields.map(field => field.tag).join(" ")
  children = contents.map(content => content.tag).join("")
  expected = lookups_in(:javascript, "<{component.tag} {attributes}>{children}</{component.tag}>")

  object = "\{{fields.map(field => field.call).join(", ")}}{each("", " as Props")}"
  arguments = (["{component.call}", object] + contents.map(content => "{content.call}")).join(", ")
  for call in ways_to_call.filter(way => not way.contains("[□]")) {
    code = call.replace("f", "createElement").replace("□", arguments)
    expect lookups_in(:typescript, code).sorted() == expected.sorted()
  }
}

test "a createElement whose key can't be known could ask for any" {
  arguments = each(
    "Trans",
    "Trans, null",
    "Trans, props, 'Default'",
    "Trans, ...rest",
    "Trans, null, ...children",
    `Trans, extend({i18nKey: 'l'}, props)`,
    `'i18n', {props: {path: 'k'}}`,
  )
  expect can_ask(:javascript, "createElement({arguments})", "k")
}

test "a createElement with no attributes asks for its children, as they're written" {
  code = "createElement(Trans, {each("null", "undefined", "void 0")}, 'a \\n b')"
  expect can_ask(:javascript, code, "a \n b") and not can_ask(:javascript, code, "k")
  expect lookups_in(:javascript, "createElement(Label, props); document.createElement('p')") == []
}
