import ./javascript
import ./python

fn js(source: Str, functions: [Text] = ["t"]) -> Text {
  find(javascript.read(source), Options { functions, attributes: ["labelKey"] })
    .map(call => pattern.query_text(call.query))
    .join(", ")
}

expect js(`t('a'); this.props.t("b", {n: t('c.' + x)}); split('d'); t()`) == "a, b, c.*"
expect js(`i18n.t('a'); app.i18n?.t('b'); t('c'); x.t('d'); $t('e')`, ["i18n.t", "$t"]) == "a, b, e"
expect js("t?.('a'); t!('b'); t<Key<'x'>, string>('c'); t`d`; (0, lib.t)('e')") == "a, b, c, d, e"
expect js(`t.call(this, 'a'); t.apply(this, args); keys.map(i18n.t)`) == "a, *, *"
expect js(`t(on ? 'a' : 'b'); t(['c.' + code, 'c.other'])`) == "a, b, c.* | c.other"
expect js("`$\{t('a')}`") == "a"

test "a mention isn't a call" {
  expect js("// t('a')\n/* t('b') */ log(\"t('c')\", /t('d')/); t(/* 'e' */ 'f')") == "f"
  expect js(`const {t} = use(); effect(f, [t]); xs.map(t => t); if (t < a && b > (c)) {}`) == ""
  expect js(`function t(key, options) {}; interface I { t(key: string): string }`) == ""
}

expect js(`<Trans i18nKey="a" id="b" t={t} labelKey={'c.' + x}>t('d') {t('e')}</Trans>`)
  == "a, c.*, e"

fn py(source: Str) -> Text {
  find(python.read(source), Options { functions: ["_"] })
    .map(call => pattern.query_text(call.query))
    .join(", ")
}

expect py("def _(key):\n  'Call it as _(\"a\").'\n  # _('b')\nfor _ in (1, 2): pass") == ""
expect py(`print(f"{_('a')}", _(key="b"), _(count=1, key="c"), map(_, keys))`) == "a, b, *, *"
