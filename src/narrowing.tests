import ./fixtures { entries_of }
import ./keys

// Takes the words that are looked up, and the patterns. Lists the keys that go.
fn deleted(files: [(Str, Str)], lookups: Str, patterns: Str) -> Text {
  entries = entries_of(files)
  all = Index(keys.merge(entries), keys.namespaces(entries))
  queries = lookups.words().map(word => List.filled(1, pattern.parse(word)))
  unused = verdicts.judge(all, queries, queries).unused
  narrow(all, unused, patterns.words().map(word => pattern.parse(word))).join(" ")
}

fn in_english(catalog: Str, patterns: Str) -> Text { deleted([("en.json", catalog)], "", patterns) }

expect deleted([("en.json", `{"a1": "", "a2": "", "b": "", "c": ""}`)], "a1", "a* c") == "a2 c"

test "a pattern matches a key by the names that --keep does" {
  files = [
    ("en/app.json", `{"sale": {"banner": ""}, "sales": "", "n_one": "", "n_other": ""}`),
    ("en/promo.json", `{"code": "", "sale": {"ends": ""}}`),
  ]
  expect deleted(files, "", each("sale", "sale.*")) == "app:sale.banner promo:sale.ends"
  expect deleted(files, "", each("promo:*", "promo.*")) == "promo:code promo:sale.ends"
  expect deleted(files, "", "app:n") == "app:n_one app:n_other"
}

test "no prefix or namespace is guessed for a pattern" {
  expect deleted([("en/app.json", `{"sale": {"banner": ""}}`)], "", "banner app") == ""
}

test "what a key that's left includes is left too, in any language" {
  english = ("en.json", `{"old": "", "s1": "$t(s2)", "s2": "", "s3": "$t(old)"}`)
  expect deleted([english], "", "s*") == "s1 s2 s3"
  expect deleted([english, ("de.json", `{"old": "$t(s1)"}`)], "", "s*") == "s3"
  expect in_english(`{"old": "$t(b)", "sale": {"a": "", "b": ""}}`, "sale") == "sale.a"
  expect in_english(`{"old": "$t({{key}})", "sale": ""}`, "sale") == ""
}

test "a key that's left hands its context on through a key that's used" {
  catalog = `{"a": "$t(b, {{options}})", "b": "$t(c)", "c": "", "c_male": "", "d_male": ""}`
  expect deleted([("en.json", catalog)], "b", "*_male") == "d_male"
}

test "a plural only goes if all its variants match" {
  catalog = `{"n_one": "", "n_other": ""}`
  expect in_english(catalog, each("n_one", "n_other")) == ""
  expect in_english(catalog, "n_one n_other") == "n_one n_other"
}

test "no item that's left is renumbered" {
  expect in_english(`{"a": ["", "", "", ""]}`, "a.0 a.2 a.3") == "a.2 a.3"
}
