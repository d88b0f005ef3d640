// Tests what a library's component asks for.
import ./searching { can_ask }

// What react-i18next makes of each child in a key. □ is the child's number.
table Child | jsx: Str                | in_key: Str {
  word      | "It's"                  | "It's"
  spaced    | " a  b "                | " a  b "
  wrapped   | "a \r\n\n\t b"          | "a b"
  entity    | "Q&amp;A"               | "Q&A"
  space     | `{' '}`                 | " "
  comment   | `{/* t('x') */}`        | ""
  value     | `{{ name }}`            | `{{name}}`
  variable  | `{text}`                | "any text"
  element   | `<Link to="a">b</Link>` | "<□>b</□>"
  own_line  | "a\n  <br />\n  b"      | "a<br/>b"
}

test "the key that a <Trans> makes of its children is among its patterns" (children: List<Child>) {
  var jsx = "", key = ""
  for at, child in children {
    jsx.add(child.jsx)
    key.add(child.in_key.replace("□", "{at}"))
  }

  expect can_ask(:javascript, "<Trans count=\{n}>{jsx}</Trans>", key)
  indented = "<i18n.Trans>\n  ({jsx})\n</i18n.Trans>"
  expect can_ask(:javascript, indented, "({key})") and not can_ask(:javascript, indented, "k")
}

test "a library's component is one lookup, wherever its key comes from" {
  for tag in [
    `<Trans i18nKey="k">Default</Trans>`,
    `<Trans {...props}>Default</Trans>`,
    `<Trans defaults="k" />`,
    `<Trans children={key}></Trans>`,
  ] {
    expect can_ask(:javascript, tag, "k")
  }

  for tag in [
    `<i18n-t keypath="k" v-bind="props" />`,
    `<i18n-t v-bind="{keypath: 'k'}">Slot</i18n-t>`,
    `<I18nT :[name]="key" />`,
    `<i18n path="k" tag="p"></i18n>`,
  ] {
    expect can_ask(:vue, "<template>{tag}</template>", "k")
  }
}
