import ./sketch { sketch }

fn seen(source: Str) -> Text { sketch(read(source)) }

expect seen("a = 7 // 2  # t('it's')\nb = '#' \\\n  + c") == "a = … / / … ; b = «#» + c"
expect seen("'''It's\nt('x')'''\n'b'") == "«It's\nt('x')» ; «b»"
expect seen("t('a.'  # more\n  \"b\")") == "t («a.b»)"
expect seen(`r'\n\'' + '\x41{x}'`) == `«\n\'» + «A{x}»`
expect seen(`f"{{a}}.{b["c"]}.{d != e}"`) == `«{a}.‹b [«c»]›.‹d != e›»`
expect seen(`F'{n:#x}{s!r:>{w}}'`) == "«‹n ;›‹s ; «‹w›»›»"

test "code that doesn't balance is refused" {
  expect seen(each("f(a", "a)", "'a\n'", "'''a", `f'{a`, `f'{a:`, `r'\`)) fails SyntaxError { .. }
}
