import ./fixtures { entries_of }

fn key_in(files: [(Str, Str)], id: Str) -> CatalogKey {
  keys = merge(entries_of(files))
  keys.get(id) else panic("no such key")
}

test "a plural's variants are grouped across languages" {
  key = key_in(
    [("en.json", `{"cat_one": "", "cat_other": ""}`), ("pl.json", `{"cat_few": ""}`)],
    "cat_few",
  )
  expect key.message == "cat" and key.variants == ["cat_one", "cat_other", "cat_few"]
  expect key.exact_names == ["cat_few", "cat"]
}

test "an old-style plural is grouped with its singular" {
  expect key_in([("en.json", `{"cat": "", "cat_plural": ""}`)], "cat").variants
    == ["cat", "cat_plural"]
}

test "keys that only look like variants stay apart, though a count may still choose them" {
  key = key_in([("en.json", `{"step_one": "", "step_two": ""}`)], "step_one")
  expect key.variants == ["step_one"]
  expect key.exact_names == ["step_one"] and key.names == ["step_one", "step"]
}

test "a key goes by its namespace and by the objects around it" {
  key = key_in([("en/app.json", `{"menu": {"open": ""}}`)], "app:menu.open")
  expect key.exact_names == ["menu.open", "app:menu.open", "app.menu.open"]
  expect key.names[3..] == ["menu", "app:menu", "app.menu"]
}

expect key_in([("en.json", `{"Loading...": ""}`)], "Loading...").names == ["Loading..."]

test "a null isn't a translation" {
  key = key_in([("en.json", `{"a": "$t(b)"}`), ("de.json", `{"a": null}`)], "a")
  expect key.translations == [Translation { language: "en", includes: [[pattern.literal("b")]] }]
}

test "a key that one file spells with its namespace still goes by the other file's names" {
  key = key_in([("de.json", `{"app:save": ""}`), ("en/app.json", `{"save": ""}`)], "app:save")
  expect key.names == ["app:save", "save", "app.save"]
}

test "a key that's flat in one language still goes by the namespace that it has in another" {
  files = [("de.json", `{"app.cat_other": ""}`), ("en.json", `{"app": {"cat_other": ""}}`)]
  key = key_in(each(files, [files[1], files[0]]), "app.cat_other")
  expect key.exact_names.sorted() == ["app.cat", "app.cat_other", "app:cat", "app:cat_other"]
}
