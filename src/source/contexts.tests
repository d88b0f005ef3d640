// Tests when a call or a tag may set a context.
import /src/sources { Syntax }
import ./searching { can_ask }

table Argument | text: Str                      | may_set_context: Bool {
  field        | `{context: g}`                 | true
  quoted       | `{n, 'context': g}`            | true
  getter       | `{get context() { return g }}` | true
  computed     | `{[name]: g}`                  | true
  spread       | `{n, ...more}`                 | true
  variable     | `options`                      | true
  cast         | `{context} as Options`         | true
  choice       | `'g' in user ? user : {}`      | true
  guarded      | `0 < n && options`             | true
  count        | `{count, name: context.name}`  | false
  number       | `2`                            | false
  default_text | `'Hi, ' + user.name`           | false
}

test "a call tries a context just where an argument may set one" {
  argument = each(Argument.all)
  for call in [
    "t('k', □)",
    "t('k', 'Default', □)",
    "t.call(null, 'k', □)",
    "t.bind(null, 'k', □)()",
    "t.bind(null, 'k')(□)",
    "t.bind(null)('k', □)",
  ] {
    code = call.replace("□", argument.text)
    expect can_ask(:typescript, code, "k")
    expect can_ask(:typescript, code, "k_male") == argument.may_set_context
  }

  expect can_ask(:typescript, "later = t.bind(null, 'k', {argument.text})", "k_male")
}

table Prop | jsx: Str         | vue: Str         | may_set_context: Bool {
  fixed    | `context="male"` | `context="male"` | true
  bound    | `context={g}`    | `:context="g"`   | true
  options  | `tOptions={o}`   | `:t-options="o"` | true
  spread   | `{...props}`     | `v-bind="props"` | true
  count    | `count={n}`      | `:count="n"`     | false
}

test "a tag tries a context just where one of its own attributes may set one" {
  prop = each(Prop.all)
  (syntax, attribute) = each((Syntax.javascript, prop.jsx), (Syntax.vue, prop.vue))
  for (markup, is_own) in [
    (`<A i18nKey="k" □ />`, true),
    (`<A □ i18nKey="k"></A>`, true),
    (`<A i18nKey="k"><B □ /></A>`, false),
    (`<B □><A i18nKey="k" /></B>`, false),
    (`<B □ /><A i18nKey="k" />`, false),
  ] {
    code = "<template>{markup.replace("□", attribute)}</template>"
    expect can_ask(syntax, code, "k_male") == (is_own and prop.may_set_context)
  }
}
