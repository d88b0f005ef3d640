import ./fixtures { entries_of }

// Takes the words that are looked up, and those that are only strings. Lists each key that's
// spared, with its string.
fn spared(files: [(Str, Str)], lookups: Str, strings: Str) -> Text {
  entries = entries_of(files)
  all = Index(keys.merge(entries), keys.namespaces(entries))
  queries = lookups.words().map(word => List.filled(1, pattern.parse(word)))
  sparing_strings =
    strings.words().map(word => Lookup { query: [pattern.parse(word)], site: :option })
  find(all, entries, verdicts.judge(all, queries, queries).unused, sparing_strings)
    .map((id, string) => "{id}={pattern.query_text(string.query)}")
    .join(" ")
}

fn in_english(catalog: Str, strings: Str) -> Text { spared([("en.json", catalog)], "", strings) }

expect spared([("en.json", `{"a": "", "b": "", "c": ""}`)], "a", "a b") == "b=b"

test "a string has to be the key's own name, or its plural's" {
  expect in_english(`{"menu": {"old": ""}, "list": [""]}`, "menu old list") == ""
  expect in_english(`{"menu": {"old": ""}}`, "menu:old") == "menu.old=menu:old"
  expect in_english(`{"n": {"one": "", "other": ""}}`, "n") == "n.one=n n.other=n"
  expect in_english(`{"step_one": "", "step_two": "", "a_male": ""}`, "step a") == ""
}

test "a key in a namespace has each of its spellings, even if it's flat in another language" {
  name = each("save", "app:save", "app.save")
  files = [("de.json", `{"app:save": ""}`), ("en/app.json", `{"save": "", "old": ""}`)]
  expect spared(files, "", "app {name}") == "app:save={name}"
}

test "all that a spared key would keep is spared too" {
  expect in_english(`{"a_one": "", "a_other": "$t(b)", "b": ""}`, "a_one")
    == "a_one=a_one a_other=a_one b=a_one"
  expect in_english(`{"a": ["", "", ""]}`, "a.1") == "a.0=a.1 a.1=a.1"
  expect in_english(`{"a": "$t(b) $t(c)", "b": {"x": ""}, "in": {"c": ""}}`, "a")
    == "a=a b.x=a in.c=a"
}

test "a spared key hands its context on through a key that's used" {
  catalog = `{"a": "$t(b, {{options}})", "b": "$t(c)", "c": "", "c_male": ""}`
  expect spared([("en.json", catalog)], "b", "a") == "a=a c_male=a"
}

test "the first string that spares a key is the one that's given" {
  expect in_english(`{"a": "$t(b)", "b": ""}`, "a b") == "a=a b=a"
  expect in_english(`{"a": "$t(b)", "b": ""}`, "b a") == "a=a b=b"
}
