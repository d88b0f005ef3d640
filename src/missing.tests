import ./fixtures { entries_of }

fn missed(patterns: Str, rules: Str = "", live_keys: [Text] = []) -> Text {
  all = Index(keys.merge(entries_of([
    (
      "en.json",
      `{"hi": "$t(name)", "name": "", "cat_one": "", "cat_other": "", "bye": "$t(gone)"}`,
    ),
    ("pt.json", `{"hi": "$t(nome)", "cat_many": "", "cat_other": "", "name": null}`),
    ("pt-BR.json", `{"nome": "", "bye": ""}`),
  ])))
  fallbacks = rules.words().filter_map(rule => language.parse_fallback(rule))
  lookups =
    patterns.words().map(word => Lookup { query: [pattern.parse(word)], site: :source("a.js", 1) })
  find(all, ["en", "pt", "pt-BR"], fallbacks, lookups, live_keys)
    .map(miss => "{pattern.query_text(miss.lookup.query)}: {miss.languages.join(" ")}")
    .join(", ")
}

expect missed("hi cat n*e") == "n*e: pt"
expect missed("name nome") == "name: pt pt-BR, nome: en pt"
expect missed("name nome", "en pt=pt-BR") == "nome: en"
expect missed("cat_many errors.*", "en") == "cat_many: en, errors.*: en pt pt-BR"

test "an include is looked up in the reader's language, and not in the one that it fell back to" {
  expect missed("", "en", ["hi"]) == "nome: pt"
}

test "an include is only missing for readers who are shown it" {
  expect missed("", "", ["bye"]) == "gone: en"
  expect missed("", "en", ["bye"]) == "gone: en pt"
}

test "a key that's nested in one language is found by its object's name in all" {
  files = [("en.json", `{"menu": {"open": ""}}`), ("gl.json", `{"menu.open": ""}`)]
  menu = Lookup { query: [pattern.literal("menu")], site: :source("a.js", 1) }
  expect find(Index(keys.merge(entries_of(files))), ["en", "es", "gl"], [], [menu], [])
    == [Missing { lookup: menu, languages: ["es"] }]
}
