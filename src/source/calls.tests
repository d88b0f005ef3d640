import /src/fixtures { placed_lookups }
import ./javascript
import ./python

fn js(source: Str, functions: [Text] = ["t"]) -> Text {
  placed_lookups(javascript.read(source), functions, ["labelKey"])
    .map(call => pattern.query_text(call.query))
    .join(", ")
}

expect js(`t('a'); this.props.t("b", {n: t('c.' + x)}); split('d'); t()`) == "a, b, c.*"
expect js(`i18n.t('a'); app.i18n?.t('b'); t('c'); x.t('d'); $t('e')`, ["i18n.t", "$t"]) == "a, b, e"

expect js(`(i18n as any).t('a'); i18n['t']('b'); (x ? i18n.t : f)('c'); x['t']('d')`, ["i18n.t"])
  == "a, b, c"

expect js("t?.('a'); t!('b'); t<Key<'x'>, string>('c'); t`d`; (0, lib.t)('e')") == "a, b, c, d, e"
expect js(`t.call(this, 'a'); t.apply(this, args); keys.map(i18n.t)`) == "a, * | *_*, *"
expect js(`t(on ? 'a' : 'b'); t(['c.' + code, 'c.other'])`) == "a, b, c.* | c.other"
expect js("`$\{t('a')}`") == "a"

test "a mention isn't a call" {
  expect js("// t('a')\n/* t('b') */ log(\"t('c')\", /t('d')/); t(/* 'e' */ 'f')") == "f"
  expect js(`const {t} = use(); effect(f, [t]); xs.map(t => t); if (t < a && b > (c)) {}`) == ""
  expect js(`function t(key, options) {}; interface I { t(key: string): string }`) == ""
}

expect js(`<Trans i18nKey="a" id="b" t={t} labelKey={'c.' + x}>t('d') {t('e')}</Trans>`)
  == "a, c.*, e"

fn py(source: Str) -> Text {
  placed_lookups(python.read(source), ["_"]).map(call => pattern.query_text(call.query)).join(", ")
}

expect py("def _(key):\n  'Call it as _(\"a\").'\n  # _('b')\nfor _ in (1, 2): pass") == ""
expect py(`print(f"{_('a')}", _(key="b"), _(count=1, key="c"), map(_, keys))`) == "a, b, *, *"

test "a lookup function that's bound and then mapped could ask for any key" {
  expect js("keys.map(i18n.t.bind(i18n))") == "*"
}

test "a block that starts another, or has a label, isn't an object" {
  expect js("function f() \{ \{ t(key)\n\{ y() } } }") == "*"
  expect js("found: \{ t(key)\n\{ y() } }") == "*"
}

test "a context may add a suffix to the key" {
  expect js("t('a', {each(`{context}`, `{n, 'context': g}`, `{...rest}`, "'Default', options")})")
    == "a | a_*"
  expect js(`<Trans i18nKey="a" context={gender} />`) == "a | a_*"
  expect js(`t('a', 'Default', {name: context.name}); t('b', 2)`) == "a, b"
  expect py("_('a', context=g), _('b', **options), _('c', name=n)") == "a | a_*, b | b_*, c"
}

test "a context may be among the props that are spread" {
  expect js(`<Trans i18nKey="a" {...props} />`) == "a | a_*"
  expect js(`<Trans title='a > b' {...a} hidden i18nKey = {'k'}>it's t('x')</Trans>`) == "k | k_*"
}

// With --trust-strings, `*` alone would keep a string's key and not its contexts.
test "arguments that aren't written out may hold a context too" {
  expect js(each("t(...args)", "t.apply(null, args)", "t.call(...args)")) == "* | *_*"
  expect py(each("_(*args)", "_(**named)", "_(context=g, key=k)")) == "* | *_*"
}

test "a file's key prefix may come before the key" {
  setup = each(
    `useTranslation('app', {keyPrefix: 'form', lng})`,
    "i18n.getFixedT(null, 'app', 'form')",
    "useTranslations('form')",
    `<Translation keyPrefix="form" />`,
  )
  expect js("{setup}; t('save')") == "save | form.save"
  expect js(`useTranslation('app', {keyPrefix}); t('save')`) == "save | *.save"
}

test "a key prefix counts though its name is quoted" {
  expect js(`useTranslation('app', {"keyPrefix": "form"}); t('save')`) == "save | form.save"
}

test "a <Trans> with no i18nKey still looks up a key" {
  expect js("<Trans>Your cart is empty</Trans>") == "Your cart is empty"
  expect js(`<Trans {...props} />`) == "* | *_*"
  expect js(`<Trans labelKey="a">Default</Trans>`) == "a"
}

test "a tag may be written as a call" {
  expect js(`React.createElement(Trans, {i18nKey: 'b'});`) == "b"
}

test "an include that's joined from pieces is only looked for in the whole" {
  expect js(`t('a', {x: ['see $t(', 'b', ')'].join('')})`) == "a, b"
}
