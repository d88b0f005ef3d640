// Tests which keys a lookup reaches, by running the real main.
import json
import server/scenarios { CommandResult, run_command, write_file }
import ./commands { expect_outcome, with_shop }
import ./shown { ShownReport, keys_under }

test "a lookup of a variable leaves nothing unused, and is pointed out" with scenarios {
  with_shop(() => {
    write_file("src/any.js", "t(key)")
    stdout = run_command("-c locales -f t src").stdout
    expect stdout.contains("almost any key (see --trust-strings):\n  *  src/any.js:1\n")
      and stdout.contains(" 0 unused")
    expect stdout.contains("through errors.* (src/app.js:2)")
  })
}

test "--keep spares keys and what they include, and is never missing" with scenarios {
  with_shop(() => {
    stdout = run_command("-c locales -f t src --keep old --keep c*n --keep nothing").stdout
    expect stdout.contains("through old (--keep)")
    expect stdout.ends_with("2 used, 5 possibly used, 0 unused. 2 lookups missing.\n")
  })
}

test "a lookup's context reaches the messages that it includes" with scenarios {
  with_shop(() => {
    write_file("en.json", `{"met": "You met $t(friend)", "friend": "", "friend_female": ""}`)
    write_file("one.js", `t('met', {context: 'female'})`)
    expect keys_under(run_command("-c en.json -f t one.js").stdout, "Possibly used")
      == ["friend_female"]
  })
}

test "a context reaches the includes of a key that has a prefix" with scenarios {
  files = [
    (
      "l/en.json",
      `{"form": {"met": "You met $t(friend)"}, "friend": "F", "friend_female": "G", "foe_female": "X"}`,
    ),
    ("src/a.js", "useTranslation('app', \{keyPrefix: 'form'});\nt('met', \{context: g});\n"),
  ]
  stdout = """
    Possibly used:
      friend_female  through met | met_* | form.met | form.met_* (src/a.js:2)

    Unused, so they look safe to delete:
      foe_female  en

    4 keys in 1 language: 2 used, 1 possibly used, 1 unused. 0 lookups missing.

    """
  expect_outcome(files, "", CommandResult { exit_code: 1, stdout })
}

test "an array's items may be looked up in brackets" with scenarios {
  with_shop(() => {
    write_file("en.json", `{"days": ["Mo", "Tu"]}`)
    write_file("one.js", "t('days[' + day + ']')")
    expect keys_under(run_command("-c en.json -f t one.js").stdout, "Possibly used")
      == ["days.0", "days.1"]
  })
}

// One level of a catalog, with □ for what's inside. `written` has the ways to write it in a path.
table Level | json: Str             | in_key: Str | written: Str {
  object    | `{"b": □, "old": ""}` | ".b"        | `.b :b [b] ['b'] ["b"]`
  array     | `[□, ""]`             | ".0"        | ".0 :0 [0]"
}

type Levels = List<(Level, u8)> where it.size <= 4

// Where the namespace app may be, and how its key a is then reported.
table Home | file: Str     | json: Str           | key: Str {
  own_file | "en/app.json" | `{"a": □}`          | "app:a"
  object   | "en.json"     | `{"app": {"a": □}}` | "app.a"
}

test "a path keeps just its key, however its steps are written" (home: Home, levels: Levels)
    with scenarios {
  var catalog: Text = home.json, key: Text = home.key, path = "app:a"
  for (level, pick) in levels {
    ways = level.written.words().list()
    catalog = catalog.replace("□", level.json)
    key.add(level.in_key)
    path.add(ways[Int(pick) % ways.size])
  }

  with_shop(() => {
    write_file("paths/{home.file}", catalog.replace("□", `""`))
    for (code, text) in [
      ("t(`{path}`)", ""),
      ("t(`{path.replace("app", "ap$\{p}")}`)", ""),
      ("key = `{path}`; t(key)", ""),
      ("", "$t({path})"),
    ] {
      write_file("en.json", "\{\"top\": {json.encode(text)}}")
      write_file("one.js", "t('top'); {code}")
      stdout = run_command("-c paths -c en.json -f t one.js --trust-strings --json").stdout
      found = json.decode<ShownReport>(stdout).findings()
      expect (found.used + found.possibly_used).sorted() == [key, "top"]
        and found.missing.is_empty()
    }
  })
}

test "a top-level object may be written as a namespace" with scenarios {
  files = [
    ("l/en.json", `{"app": {"save": "Save", "old": "Old"}}`),
    ("src/a.js", "t('app:save')\n"),
  ]
  stdout = """
    Used:
      app.save  en

    Unused, so they look safe to delete:
      app.old  en

    2 keys in 1 language: 1 used, 0 possibly used, 1 unused. 0 lookups missing.

    """
  expect_outcome(files, "--used", CommandResult { exit_code: 1, stdout })
}

test "a key is used by its namespace's name for it, though another file has it flat"
    with scenarios {
  files = [
    ("l/en.json", `{"a": "A", "app:save": "S", "b": "B"}`),
    ("l/en/app.json", `{"save": "S"}`),
    ("src/a.js", "t('save');\nt('a', \{x: ['see $t(', 'b', ')'].join('')});\nt('gone');\n"),
  ]
  stdout = """
    Used:
      a         en
      app:save  en
      b         en

    Missing, so these lookups would find nothing:
      gone  in every language (src/a.js:3)

    3 keys in 1 language: 3 used, 0 possibly used, 0 unused. 1 lookup missing.

    """
  expect_outcome(files, "--used src/a.js", CommandResult { exit_code: 1, stdout })
}

test "a lookup that reaches no key may have a prefix from another file" with scenarios {
  files = [
    ("l/en.json", `{"Cart": {"title": "Cart", "subtitle": "Yours", "ok": "Fine"}, "ok": "OK"}`),
    ("src/a.jsx", "const t = useTranslations('Cart');\ncolumns(t);\n"),
    ("src/b.js", "export const columns = t => [t('title')];\n"),
    ("src/c.js", "t('ok'); // t('subtitle')\n"),
  ]
  stdout = """
    Possibly used:
      Cart.title  through title (src/b.js:1)

    Unused, so they look safe to delete:
      Cart.ok        en
      Cart.subtitle  en

    Missing, so these lookups would find nothing:
      title  in every language (src/b.js:1)

    4 keys in 1 language: 1 used, 1 possibly used, 2 unused. 1 lookup missing.

    """
  expect_outcome(files, "", CommandResult { exit_code: 1, stdout })
}

test "a live message's include may have a prefix too" with scenarios {
  catalog = `{"translation": {"a": "$t(b)", "b_one": "B", "b_other": "Bs", "c": "$t(d)", "d": "D"}}`
  stdout = """
    Possibly used:
      translation.a               through a (src/a.js:1)
      translation.b\{_one,_other}  through a (src/a.js:1)

    Unused, so they look safe to delete:
      translation.c  en
      translation.d  en

    Missing, so these lookups would find nothing:
      a  in every language (src/a.js:1)
      b  in every language (message translation.a)

    5 keys in 1 language: 0 used, 3 possibly used, 2 unused. 2 lookups missing.

    """
  files = [("l/en.json", catalog), ("src/a.js", "t('a')\n")]
  expect_outcome(files, "", CommandResult { exit_code: 1, stdout })
}

test "a lookup that reaches no key may ask for a whole namespace" with scenarios {
  files = [
    ("l/en/app.json", `{"save": "Save"}`),
    ("l/en/common.json", `{"settings": "Settings"}`),
    ("l/en/settings.json", `{"old": "Old"}`),
    ("src/a.js", "t('app')\nt('settings')\n"),
  ]
  stdout = """
    Possibly used:
      app:save  through app (src/a.js:1)

    Unused, so they look safe to delete:
      settings:old  en

    Missing, so these lookups would find nothing:
      app  in every language (src/a.js:1)

    3 keys in 1 language: 1 used, 1 possibly used, 1 unused. 1 lookup missing.

    """
  expect_outcome(files, "", CommandResult { exit_code: 1, stdout })
}

test "an include in a lookup's arguments is one more lookup" with scenarios {
  code = """
    t('a', 'see $t(b)');
    t('a', \{x: '$t(c)'}); // $t(d)
    log('$t(d)');
    t('a', \{defaultValue: '$t(z)'});

    """
  stdout = """
    Unused, so they look safe to delete:
      d  en

    Missing, so these lookups would find nothing:
      z  in every language (src/a.js:4)

    4 keys in 1 language: 3 used, 0 possibly used, 1 unused. 1 lookup missing.

    """
  files = [("l/en.json", `{"a": "{{x}}", "b": "B", "c": "C", "d": "D"}`), ("src/a.js", code)]
  expect_outcome(files, "", CommandResult { exit_code: 1, stdout })
}

test "a lookup before a brace isn't a method's definition" with scenarios {
  code = "const x = t(key)\n\{ y() }\nclass A \{\n  t(key)\n  \{ return key }\n}\n"
  stdout = """
    Possibly used:
      a  through * (src/a.js:1)
      b  through * (src/a.js:1)

    Lookups that could ask for almost any key (see --trust-strings):
      *  src/a.js:1

    2 keys in 1 language: 0 used, 2 possibly used, 0 unused. 0 lookups missing.

    """
  files = [("l/en.json", `{"a": "A", "b": "B"}`), ("src/a.js", code)]
  expect_outcome(files, "", CommandResult { stdout })
}
