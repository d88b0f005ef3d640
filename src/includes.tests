fn found(message: Str) -> Text {
  find(message).map(query => pattern.query_text(query)).join(", ")
}

expect found("Welcome to $t(app.name), $t( 'common:you' )!")
  == "app.name, common:you | 'common:you'"

expect found(`$t(girls, {"count": {{girls}} }) and $t(boys)`) == "girls, boys"
expect found(`$t(errors.{{code, lowercase}}.title)`) == "errors.*.title"
expect found(`$t(friend, {"context": "{{gender}}"})`) == "friend | friend_*"
expect found("$t(units.$t(unit))") == "units.*, unit"
expect found("$t(cut") == "cut"

expect found("See @:help.title. Or @.upper:faq, @:(a b)")
  == "help.title | help.title., faq | faq,, a b"

expect found(`@:{'app.name'}s and @:{target}`) == "app.name, *"
expect found("@:app.name。") == "app.name | app.name。"
expect found("Pay $5 to ann@example.com or @ann: thanks @:") == ""

test "any text can be searched" (before: Text, after: Text) {
  expect found("$t(a) {before}{each("$t(", "@:", "")}{after}").starts_with("a")
}

// Keys may be whole sentences. `is_link` says that one can follow a bare `@:`.
table Key    | text: Str      | is_link: Bool {
  plain      | "a"            | true
  nested     | "a.b_c-1"      | true
  namespaced | "app:save"     | true
  accented   | "menü.öffnen"  | true
  dotted     | "Loading..."   | true
  question   | "Sure?"        | true
  priced     | "usd$"         | true
  possessive | "users'"       | true
  quoting    | `Click "Save"` | false
  counted    | "Item(s) left" | false
}

// How i18next's `$t(…)` may go on after its key, and what it then adds to the key.
table Options  | text: Str               | suffix: Str {
  nothing      | ""                      | ""
  spaced       | "\t\n "                 | ""
  format       | ", uppercase"           | ""
  count        | `, {"count": {{n}} }`   | ""
  context      | `, {"context": "male"}` | "_male"
  late_context | `, {"what": "$t(x)", "context": "{{gender}}"}` | "_male"
  variable     | `, {{options}}`         | "_male"
}

table Modifier | text: Str {
  plain        | ""
  upper        | ".upper"
  custom       | ".snake_case2"
}

type Include =
  | nested(Key, Options)
  | assembled(Key, Key, Options)
  | link(Modifier, Key)
  | quoted_link(Modifier, Key)
  | variable_link(Modifier, Key)

// Returns the include's text, and the key that its library asks for.
fn Include.run(self) -> (Text, Text) {
  match self {
    :nested(key, options) => ("$t({key.text}{options.text})", "{key.text}{options.suffix}")
    :assembled(start, filling, options) => (
      "$t(\n {start.text} \{\{x, lowercase}}.{start.text}{options.text})",
      "{start.text} {filling.text}.{start.text}{options.suffix}",
    )
    :link(modifier, key) if key.is_link => ("@{modifier.text}:{key.text} ", key.text)
    :link(modifier, key) | :quoted_link(modifier, key) =>
      ("@{modifier.text}:\{ '{key.text.replace("'", `\'`)}' }", key.text)
    :variable_link(modifier, key) => ("@{modifier.text}:\{name}", key.text)
  }
}

const prose: List<Text> = [
  "",
  "It's $5",
  "(a",
  "b)",
  "ann@example.com, ",
  `{{n}}`,
  "$",
  "@",
  "é\n",
  `"`,
]

// Each include has to be found by itself, so that another's gap can't cover for it.
fn expect_covered(parts: [(u8, Include)]) {
  var message = "", starts = List<Int>()
  for (pick, include) in parts {
    message.add(prose[Int(pick) % prose.size])
    starts.push(find(message).size)
    message.add(include.run().0)
  }

  queries = find(message)
  for at, (_, include) in parts {
    expect queries.get(starts[at]) is some(query) and query.any(key => key.matches(include.run().1))
  }
}

test "an include's real key is always among its patterns" (parts: List<(u8, Include)>) {
  expect_covered(parts)
}

test "no key is read too narrowly by i18next's rules" {
  (key, options) = (each(Key.all), each(Options.all))
  expect_covered([(0, :nested(key, options)), (1, :assembled(key, :plain, options))])
}

test "no key is read too narrowly by vue-i18n's rules" {
  (modifier, key) = (each(Modifier.all), each(Key.all))
  expect_covered([(0, :link(modifier, key)), (1, :quoted_link(modifier, key))])
}
