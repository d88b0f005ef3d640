import ./fixtures { entries_of }

// Returns the certain keys and the possible ones.
fn reached(patterns: Str) -> (Text, Text) {
  index = Index(keys.merge(entries_of([
    (
      "en/app.json",
      `{"save": "", "menu": {"open": "", "quit": ""}, "cat_one": "", "cat_other": ""}`,
    ),
    ("en/admin.json", `{"save": ""}`),
  ])))
  query = patterns.words().map(word => pattern.parse(word))
  (index.certain_keys(query).join(" "), Set.of(index.possible_keys(query)).keys().join(" "))
}

expect reached("menu.open") == ("app:menu.open", "app:menu.open")
expect reached("admin:save") == ("admin:save", "admin:save")
expect reached("save") == ("", "app:save admin:save")
expect reached("cat") == ("app:cat_one app:cat_other", "app:cat_one app:cat_other")
expect reached("c*t") == ("", "app:cat_one app:cat_other")
expect reached("menu") == ("", "app:menu.open app:menu.quit")
expect reached("*.quit") == ("", "app:menu.quit")
expect reached("nothing menu.quit") == ("app:menu.quit", "app:menu.quit")
expect reached("admin:menu.*") == ("", "")
