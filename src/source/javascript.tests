import ./sketch { sketch }

fn seen(source: Str) -> Text { sketch(read(source)) }

expect seen("#!/bin/it's\nf(a, [b]) // t('x')\n/* t('y') */ g") == "f (a , [b]) g"
expect seen(`"http://a" + '/* b */'`) == "«http://a» + «/* b */»"
expect seen(`'it\'s \u00e9\x41\u{42} \101'`) == "«it's éAB ‹›»"
expect seen("`a.$\{f(`$\{b}`) /* } */}$.c`") == "«a.‹f («‹b›»)›$.c»"
expect seen(`'\U0001F600'`) == "«U0001F600»"
expect seen("a?.b ?? c?.5:1") == "a ?. b ?? c ? . … : …"

test "a regular expression is told from a division" {
  expect seen(`s.split(/['"/]\//g)`) == "s . split (… g)"
  expect seen(`return /'/`) == "return …"
  expect seen(`if (a) /'/.test(b)`) == "if (a) … . test (b)"
  value = each("a", "a++", "a!", "f(a)", "a[0]", "a.in", "1.")
  expect seen("{value} / t('k') / 2").ends_with("/ t («k») / …")
}

test "code that doesn't balance is refused" {
  expect seen(each("f(a", "a)", "(]", "'a\n'", "`a", "/* a")) fails SyntaxError { .. }
  expect seen("(".repeat(5000)) fails TooDeep {}
}

test "text between tags hides no code" {
  expect seen(`<p>Don't see http://a.b {t('x')} /* <b>{y}</b>{/* t('z') */}</p>`)
    == `[{t («x»)} [{y}] {}]`
  expect seen(`<>(a) <A.B c="\" d {...e} /* f */ g={<i/>} /></>`) == `[[c=«\» ...=... e g=[]]]`
  expect seen(`<b>({x})</b>`) == `[{x}]`
  expect seen(`<Select<(a: A) => B> c='Q &amp; A' />`) == "[c=«Q ‹›»]"
}

test "type parameters, casts and comparisons aren't tags" {
  expect seen("f = <{each("T,", "T extends U", "T = U", "const T", "T")}>(x) => 'k'")
    .ends_with("> (x) => «k»")
  expect seen("a <b && c<<d") == "a < b && c << d"
  expect sketch(read("<Key>'k'", has_jsx: false)) == "< Key > «k»"
}

expect seen("<p>never closed") fails SyntaxError { offset: 0, .. }
