import ./fixtures { entries_of }

// Returns the used, the possibly used and the unused keys.
fn sorted(patterns: Str, english: Str, german: Str = `{}`) -> (Text, Text, Text) {
  all = Index(keys.merge(entries_of([("en.json", english), ("de.json", german)])))
  lookups = patterns.words().map(word => List.filled(1, pattern.parse(word)))
  verdicts = judge(all, lookups, lookups)
  (verdicts.used.join(" "), verdicts.possibly_used.join(" "), verdicts.unused.join(" "))
}

expect sorted("a1 a*", `{"a1": "", "a2": "", "b": ""}`) == ("a1", "a2", "b")
expect sorted("", `{"a": ""}`) == ("", "", "a")
expect sorted("a", `{}`) == ("", "", "")

test "an included message is only as certain as the way to it" {
  english = `{"a": "$t(b)", "b": "$t(c{{n}})", "c1": "@:d", "d": "", "e": ""}`
  expect sorted("a", english) == ("a b", "c1 d", "e")
}

test "unused messages don't keep each other alive" {
  expect sorted("d", `{"a": "$t(b)", "b": "$t(a) $t(d)", "c": "$t(c) $t({{any}})", "d": ""}`)
    == ("d", "", "a b c")
}

test "a key that only one language includes is kept" {
  expect sorted("a", `{"a": "", "b": ""}`, `{"a": "$t(b)", "old": ""}`) == ("a b", "", "old")
}

test "plural variants live and die together" {
  english = `{"a_one": "", "a_other": "$t(c)", "b_one": "", "b_other": "", "c": ""}`
  expect sorted(each("a", "a_one"), english) == ("a_one a_other c", "", "b_one b_other")
}
