// Tests the ways to set a key prefix.
import /src/sources { Syntax }
import ./searching { can_ask, ways_to_call }

test "a key prefix is found however its function is called" {
  (function, arguments) = each(
    ("getFixedT", "null, 'app', 'form'"),
    ("useTranslations", "'form'"),
    ("getTranslations", `{locale, namespace: 'form'}`),
  )
  for call in ways_to_call {
    setup = call.replace("f", function).replace("□", arguments)
    expect can_ask(:typescript, "t = {setup}; t('k')", "form.k")
  }
}

test "a key prefix is found however its option is set" {
  (syntax, setup) = each(
    (Syntax.typescript, `use({lng, keyPrefix: □, ns})`),
    (Syntax.typescript, `use({'keyPrefix': □})`),
    (Syntax.typescript, `keyPrefix = □; use({keyPrefix})`),
    (Syntax.typescript, `options.keyPrefix = □;`),
    (Syntax.typescript, `options.keyPrefix ??= □`),
    (Syntax.javascript, `<Translation keyPrefix={□} />`),
    (Syntax.python, `use(keyPrefix=□, lng=lng)`),
  )
  for value in ["'form'", "'fo' + rest", "name"] {
    expect can_ask(syntax, "{setup.replace("□", value)}\nt('k')", "form.k")
  }
}
