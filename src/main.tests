// These tests run the real main on a simulated machine.
import json { Json }
import server/scenarios { CommandResult, main_host, read_file, run_command, write_file }
import ./commands { Refused, expect_outcome, refusal, with_files, with_shop }
import ./model { Findings }

test "the report lists what's doubtful, unused and missing" with scenarios {
  expected = """
    Used:
      brand  en
      title  de, en

    Possibly used:
      errors.404  through errors.* (src/app.js:2)

    Unused, so they look safe to delete:
      coupon\{_one,_other}  en
      old                  de, en
      older                en

    Missing, so these lookups would find nothing:
      errors.*  in de (src/app.js:2)
      titel     in every language (src/app.js:3)

    7 keys in 2 languages: 2 used, 1 possibly used, 4 unused. 2 lookups missing.

    """
  with_shop(() => {
    expect run_command("-c locales -f t src --used")
      == CommandResult { exit_code: 1, stdout: expected }
    expect run_command("-c locales -f t src --fallback en").stdout.ends_with("1 lookup missing.\n")
  })
}

test "--json lists every key" with scenarios {
  with_shop(() => {
    write_file("en.json", `{"title": "", "errors.404": "", "cat_other": ""}`)
    expect run_command("-c en.json -f t src --json").stdout
      == [
        `{"languages":["en"],"used":[{"key":"title"}],`,
        `"possibly_used":[{"key":"errors.404","kept_by":{"keys":["errors.*"],"at":"src/app.js:2"}}],`,
        `"unused":[{"key":"cat_other","plural_of":"cat"}],`,
        `"missing":[{"lookup":{"keys":["titel"],"at":"src/app.js:3"},"languages":["en"]}],`,
        `"opaque_lookups":[]}`,
        "\n",
      ].join("")
  })
}

test "a tidy project exits with 0" with scenarios {
  with_shop(() => {
    write_file("all.ts", "t('title'), t('old')")
    stdout = "2 keys in 1 language: 2 used, 0 possibly used, 0 unused. 0 lookups missing.\n"
    expect run_command("-c locales/de.json -f t all.ts") == CommandResult { stdout }
  })
}

test "a lookup of a variable leaves nothing unused, and is pointed out" with scenarios {
  with_shop(() => {
    write_file("src/any.js", "t(key)")
    stdout = run_command("-c locales -f t src").stdout
    expect stdout.contains("almost any key (see --trust-strings):\n  *  src/any.js:1\n")
      and stdout.contains(" 0 unused")
    expect stdout.contains("through errors.* (src/app.js:2)")
  })
}

test "with --trust-strings, a variable only holds strings from the sources" with scenarios {
  with_shop(() => {
    write_file("src/tabs.js", "export const tabs = ['coupon', 'not a key']  // 'old'")
    expect run_command("-c locales -f t src --trust-strings") == run_command("-c locales -f t src")

    write_file("src/any.js", "t([tabs[0], 'older'])")
    stdout = run_command("-c locales -f t src --trust-strings").stdout
    expect stdout.contains("through coupon (src/tabs.js:1)")
    expect stdout.ends_with("2 used, 4 possibly used, 1 unused. 2 lookups missing.\n")
  })
}

test "a trusted string still gets the lookup's context" with scenarios {
  with_shop(() => {
    write_file("en.json", `{"friend": "", "friend_female": ""}`)
    write_file("one.js", `const key = 'friend'; t(key, {context})`)
    expect run_command("-c en.json -f t one.js --trust-strings").exit_code == 0
  })
}

test "a lookup's context reaches the messages that it includes" with scenarios {
  with_shop(() => {
    write_file("en.json", `{"met": "You met $t(friend)", "friend": "", "friend_female": ""}`)
    write_file("one.js", `t('met', {context: 'female'})`)
    expect keys_under(run_command("-c en.json -f t one.js").stdout, "Possibly used")
      == ["friend_female"]
  })
}

test "an array's items may be looked up in brackets" with scenarios {
  with_shop(() => {
    write_file("en.json", `{"days": ["Mo", "Tu"]}`)
    write_file("one.js", "t('days[' + day + ']')")
    expect keys_under(run_command("-c en.json -f t one.js").stdout, "Possibly used")
      == ["days.0", "days.1"]
  })
}

test "--keep spares keys and what they include, and is never missing" with scenarios {
  with_shop(() => {
    stdout = run_command("-c locales -f t src --keep old --keep c*n --keep nothing").stdout
    expect stdout.contains("through old (--keep)")
    expect stdout.ends_with("2 used, 5 possibly used, 0 unused. 2 lookups missing.\n")
  })
}

test "excluded sources keep no key alive" with scenarios {
  with_shop(() => {
    before = run_command("-c locales -f t src")
    for name in ["node_modules/a/b.js", "dist/app.js", "app.test.js"] {
      write_file("src/{name}", "t('old')")
    }

    expect run_command("-c locales -f t src --exclude dist/ --exclude *.test.js") == before
  })
}

test "it warns when it may not have seen the lookups" with scenarios {
  with_shop(() => {
    write_file("src/page.erb", "<%= tr('old') %>")
    expect run_command("-c locales -f tr src").stderr.lines() == [
      "keysweep: warning: files that weren't searched: 1 .erb",
      "keysweep: warning: nothing calls tr",
    ]
  })
}

test "it warns of a catalog that it can't read" with scenarios {
  with_shop(() => {
    write_file("locales/fr.yml", `title: "@:old"`)
    expect run_command("-c locales -f t src").stderr
      == "keysweep: warning: files among the catalogs that weren't read: 1 .yml\n"
  })
}

test "there's no report if an input can't be read" with scenarios {
  with_shop(() => {
    expect refusal("-c locales src")
      == Refused { reason: "name the lookup functions with --function (see --help)" }
    expect refusal("-c locales -f t lib") == Refused { reason: "lib: no such file or folder" }
    expect refusal("-c src -f t src") == Refused { reason: "src: no .json catalog is there" }
    expect refusal("-c locales -f t locales")
      == Refused { reason: "none of the sources is of a kind that can be read" }
    expect refusal("-c locales -f t src --fallback eng")
      == Refused { reason: "--fallback eng: there's no catalog for eng" }
    expect refusal("-c locales -f t src --fallback de=")
      == Refused { reason: "--fallback de=: write it like en or gl=es" }
    write_file("src/cut.js", "\nt('old")
    expect refusal("-c locales -f t src")
      == Refused { reason: "src/cut.js:2: this string is never closed" }
    write_file("locales/index.json", `{}`)
    expect refusal("-c locales -f t src") is Refused { warnings: [], reason }
      and reason.starts_with("locales/index.json: a catalog has to be named")
    write_file("locales/fr.json", "\{\n,}")
    expect refusal("-c locales -f t src") is Refused { warnings: [], reason }
      and reason.starts_with("locales/fr.json:2: ")
  })
}

data ShownLookup is Json { keys: List<Text>, at: Text }
data ShownKey is Json { key: Text, kept_by: ShownLookup? }
data ShownMiss is Json { lookup: ShownLookup, languages: List<Text> }

data ShownReport is Json {
  used: List<ShownKey>,
  possibly_used: List<ShownKey>,
  unused: List<ShownKey>,
  missing: List<ShownMiss>,
}

fn ShownReport.findings(self) -> Findings {
  Findings {
    used: @used.map(item => item.key).sorted(),
    possibly_used: @possibly_used.map(item => item.key).sorted(),
    unused: @unused.map(item => item.key).sorted(),
    missing: @missing
      .flat_map(
        miss => miss.languages.map(
          tag => "{miss.lookup.keys.join(" ")} in {tag} ({miss.lookup.at})"
        )
      )
      .sorted(),
  }
}

// The two columns of each row below the title.
fn rows(stdout: Str, title: Str) -> List<(Text, Text)> {
  section = stdout.split_text("\n\n").first_where(part => part.starts_with(title)) else return []
  section.lines()[1..].map(line => {
    (name, details) = line.trim().cut_text("  ")
    ("{name}", "{(details else "").trim()}")
  })
}

fn keys_under(stdout: Str, title: Str) -> List<Text> {
  rows(stdout, title)
    .flat_map(((label, _)) => {
      (stem, endings) = label.trim_suffix("}").cut('{')
      (endings else "").split(',').map(ending => "{stem}{ending}")
    })
    .sorted()
}

fn findings_in(stdout: Str) -> Findings {
  Findings {
    used: keys_under(stdout, "Used"),
    possibly_used: keys_under(stdout, "Possibly used"),
    unused: keys_under(stdout, "Unused"),
    missing: rows(stdout, "Missing")
      .flat_map(((keys, details)) => {
        (tags, site) = details.trim_prefix("in ").cut('(')
        tags.replace("every language", "en, es, gl, pt, pt-BR")
          .split(',')
          .map(tag => "{keys.replace(" | ", " ")} in {tag.trim()} ({site else ""}")
      })
      .sorted(),
  }
}

fn expect_as_modeled(project: model.Project) {
  expected = project.findings()
  with_files(project.files().map(x => (x.0[..], x.1[..])), () => {
    shown = json.decode<ShownReport>(run_command("{project.arguments()} --json").stdout)
    expect shown.findings() == expected
    expect shown.possibly_used.all(
      item => item.kept_by is some(call) and project.explains(call.keys.join(" "), item.key)
    )

    outcome = run_command("{project.arguments()} --used")
    expect findings_in(outcome.stdout) == expected
    expect outcome.stderr == project.warnings()
    expect outcome.stdout.contains(
      "{expected.used.size} used, {expected.possibly_used.size} possibly used, {expected.unused.size} unused."
    )
    expect outcome.exit_code
      == if expected.unused.is_empty() and expected.missing.is_empty() { 0 } else { 1 }
  })
}

test "both reports and the exit code match a model" (project: model.Project) with scenarios {
  set_time_limit(120s)
  expect_as_modeled(project)
}

test "each lookup matches the model beside keys that it nearly reaches" with scenarios {
  expect_as_modeled(each(model.near_misses()))
}

data ShownFile is Json { file: Text, keys: List<Text> }

data ShownDeletion is Json {
  spared: List<ShownKey>,
  deleted: List<ShownFile>,
  left: List<ShownKey>?,
}

fn expect_deletion_as_modeled(project: model.Project, only: [model.Only]) {
  (before, spared, left) = (project.findings(), project.spared(), project.left(only))
  deleted = before.unused.filter(id => not spared.has(id) and not left.has(id))
  staying = (spared.keys() + left).sorted()
  command =
    "{project.arguments()} --delete --force" + only.map(one => " --only {one.text}").join("")
  files = project.files()
  with_files(files.map(x => (x.0[..], x.1[..])), () => {
    if project.without(deleted).findings().missing != before.missing {
      expect project.arguments().contains("--trust-strings")
      expect run_command(command).exit_code == 2
      expect files.all(((path, text)) => read_file(path) == text)
      return
    }

    dry_run = run_command("{command} --dry-run").stdout
    expect findings_in(dry_run).unused == before.unused
    expect keys_under(dry_run, "Spared") == spared.keys().sorted()
    leaving = if only.is_empty() { "" } else { ", and leave {left.size}" }
    expect dry_run.contains("Would delete {deleted.size} key")
      and dry_run.ends_with(" spare {spared.size}{leaving}.\n")
    expect files.all(((path, text)) => read_file(path) == text)

    outcome = run_command("{command} --json")
    shown = json.decode<ShownDeletion>(outcome.stdout)
    expect json.decode<ShownReport>(outcome.stdout).findings() == before
    expect Map.of(shown.spared, item => (item.key, "{item.kept_by?.at else ""}")) == spared
    expect shown.deleted.map(item => (item.file, item.keys)) == project.losses(deleted)
    expect shown.left.map(items => items.map(item => item.key).sorted())
      == if only.is_empty() { none } else { left }
    expect outcome.stderr == project.warnings() + project.warnings_of(only)
    expect outcome.exit_code == if staying.is_empty() and before.missing.is_empty() { 0 } else { 1 }
    expect project.files(deleted).all(((path, text)) => read_file(path) == text)

    afterward = json.decode<ShownReport>(run_command("{project.arguments()} --json").stdout)
    expect afterward.findings() == Findings { ..before, unused: staying }
  })
}

test "a deletion matches the model, and leaves just the spared keys unused" (project: model.Project)
    with scenarios {
  set_time_limit(120s)
  expect_deletion_as_modeled(project, [])
}

test "each string spares as the model does beside keys that it nearly names" with scenarios {
  set_time_limit(120s)
  expect_deletion_as_modeled(each(model.near_misses()), [])
}

test "a deletion with --only matches the model" (project: model.Project, only: model.Onlys)
    with scenarios {
  set_time_limit(120s)
  expect_deletion_as_modeled(project, only)
}

test "each pattern matches the model beside each include of a key that's left" with scenarios {
  set_time_limit(120s)
  expect_deletion_as_modeled(each(model.left_includers()), [each(model.Only.all)])
}

test "a source that can't be read is never passed over" with scenarios {
  with_shop(() => {
    write_file("src/deep/more.vue", "<script>t('old')</script>")
    expect not keys_under(run_command("-c locales -f t src").stdout, "Unused").has("old")

    // A file that can't even be looked at stops the listing of its folder.
    (path, folder) =
      each(("src/deep/more.vue", "src/deep"), ("src/deep", "src"), ("locales/de.json", "locales"))
    main_host().edit_disk(disk => disk.denied.push(path))
    expect refusal("-c locales -f t src") == Refused { reason: "{folder}: access is denied" }
  })
}

test "a source that isn't UTF-8 is refused" with scenarios {
  with_shop(() => {
    write_file("src/wide.js", concat([[0xff, 0xfe], "t('old')"]))
    expect refusal("-c locales -f t src") is Refused { warnings: [], reason }
      and reason.starts_with("src/wide.js: ")
  })
}

// One level of a catalog, with □ for what's inside. `written` has the ways to write it in a path.
table Level | json: Str             | in_key: Str | written: Str {
  object    | `{"b": □, "old": ""}` | ".b"        | `.b :b [b] ['b'] ["b"]`
  array     | `[□, ""]`             | ".0"        | ".0 :0 [0]"
}

type Levels = List<(Level, u8)> where it.size <= 4

// Where the namespace app may be, and how its key a is then reported.
table Home | file: Str     | json: Str           | key: Str {
  own_file | "en/app.json" | `{"a": □}`          | "app:a"
  object   | "en.json"     | `{"app": {"a": □}}` | "app.a"
}

test "a path keeps just its key, however its steps are written" (home: Home, levels: Levels)
    with scenarios {
  var catalog: Text = home.json, key: Text = home.key, path = "app:a"
  for (level, pick) in levels {
    ways = level.written.words().list()
    catalog = catalog.replace("□", level.json)
    key.add(level.in_key)
    path.add(ways[Int(pick) % ways.size])
  }

  with_shop(() => {
    write_file("paths/{home.file}", catalog.replace("□", `""`))
    for (code, text) in [
      ("t(`{path}`)", ""),
      ("t(`{path.replace("app", "ap$\{p}")}`)", ""),
      ("key = `{path}`; t(key)", ""),
      ("", "$t({path})"),
    ] {
      write_file("en.json", "\{\"top\": {json.encode(text)}}")
      write_file("one.js", "t('top'); {code}")
      stdout = run_command("-c paths -c en.json -f t one.js --trust-strings --json").stdout
      found = json.decode<ShownReport>(stdout).findings()
      expect (found.used + found.possibly_used).sorted() == [key, "top"]
        and found.missing.is_empty()
    }
  })
}

test "a top-level object may be written as a namespace" with scenarios {
  files = [
    ("l/en.json", `{"app": {"save": "Save", "old": "Old"}}`),
    ("src/a.js", "t('app:save')\n"),
  ]
  stdout = """
    Used:
      app.save  en

    Unused, so they look safe to delete:
      app.old  en

    2 keys in 1 language: 1 used, 0 possibly used, 1 unused. 0 lookups missing.

    """
  expect_outcome(files, "--used", CommandResult { exit_code: 1, stdout })
}

test "a lookup that reaches no key may have a prefix from another file" with scenarios {
  files = [
    ("l/en.json", `{"Cart": {"title": "Cart", "subtitle": "Yours", "ok": "Fine"}, "ok": "OK"}`),
    ("src/a.jsx", "const t = useTranslations('Cart');\ncolumns(t);\n"),
    ("src/b.js", "export const columns = t => [t('title')];\n"),
    ("src/c.js", "t('ok'); // t('subtitle')\n"),
  ]
  stdout = """
    Possibly used:
      Cart.title  through title (src/b.js:1)

    Unused, so they look safe to delete:
      Cart.ok        en
      Cart.subtitle  en

    Missing, so these lookups would find nothing:
      title  in every language (src/b.js:1)

    4 keys in 1 language: 1 used, 1 possibly used, 2 unused. 1 lookup missing.

    """
  expect_outcome(files, "", CommandResult { exit_code: 1, stdout })
}

test "a live message's include may have a prefix too" with scenarios {
  catalog = `{"translation": {"a": "$t(b)", "b_one": "B", "b_other": "Bs", "c": "$t(d)", "d": "D"}}`
  stdout = """
    Possibly used:
      translation.a               through a (src/a.js:1)
      translation.b\{_one,_other}  through a (src/a.js:1)

    Unused, so they look safe to delete:
      translation.c  en
      translation.d  en

    Missing, so these lookups would find nothing:
      a  in every language (src/a.js:1)
      b  in every language (message translation.a)

    5 keys in 1 language: 0 used, 3 possibly used, 2 unused. 2 lookups missing.

    """
  files = [("l/en.json", catalog), ("src/a.js", "t('a')\n")]
  expect_outcome(files, "", CommandResult { exit_code: 1, stdout })
}

test "a lookup that reaches no key may ask for a whole namespace" with scenarios {
  files = [
    ("l/en/app.json", `{"save": "Save"}`),
    ("l/en/common.json", `{"settings": "Settings"}`),
    ("l/en/settings.json", `{"old": "Old"}`),
    ("src/a.js", "t('app')\nt('settings')\n"),
  ]
  stdout = """
    Possibly used:
      app:save  through app (src/a.js:1)

    Unused, so they look safe to delete:
      settings:old  en

    Missing, so these lookups would find nothing:
      app  in every language (src/a.js:1)

    3 keys in 1 language: 1 used, 1 possibly used, 1 unused. 1 lookup missing.

    """
  expect_outcome(files, "", CommandResult { exit_code: 1, stdout })
}

test "an include in a lookup's arguments is one more lookup" with scenarios {
  code = """
    t('a', 'see $t(b)');
    t('a', \{x: '$t(c)'}); // $t(d)
    log('$t(d)');
    t('a', \{defaultValue: '$t(z)'});

    """
  stdout = """
    Unused, so they look safe to delete:
      d  en

    Missing, so these lookups would find nothing:
      z  in every language (src/a.js:4)

    4 keys in 1 language: 3 used, 0 possibly used, 1 unused. 1 lookup missing.

    """
  files = [("l/en.json", `{"a": "{{x}}", "b": "B", "c": "C", "d": "D"}`), ("src/a.js", code)]
  expect_outcome(files, "", CommandResult { exit_code: 1, stdout })
}

test "it warns of an <i18n> block" with scenarios {
  component =
    "<template><p>\{\{ t('a') }}</p></template>\n<i18n>\n\{\"en\":\{\"hi\":\"Hi\"}}\n</i18n>\n"
  expect_outcome([("l/en.json", `{"a": "A"}`), ("src/a.vue", component)], "", CommandResult {
    stdout: "1 key in 1 language: 1 used, 0 possibly used, 0 unused. 0 lookups missing.\n",
    stderr: "keysweep: warning: 1 <i18n> block wasn't read\n",
  })
}

table Part  | text: Str                                     | unread: Int {
  block     | `<i18n>{"en": {"a": "@:b <i18n>"}}</i18n>`    | 1
  yaml      | "<i18n lang=\"yaml\"\n>en: \{}</i18n >"       | 1
  imported  | `<i18n src="./en.json" />`                    | 1
  component | `<template><i18n path="a"></i18n></template>` | 0
  comment   | `<!-- <i18n></i18n> -->`                      | 0
  script    | `<script>a = '<i18n></i18n>'</script>`        | 0
  docs      | `<docs><i18n></i18n></docs>`                  | 0
}

test "the <i18n> blocks of all components are counted" (first: List<Part>, second: List<Part>)
    with scenarios {
  count = (first + second).sum(part => part.unread)
  warning = match count {
    0 => ""
    1 => "keysweep: warning: 1 <i18n> block wasn't read\n"
    else => "keysweep: warning: {count} <i18n> blocks weren't read\n"
  }

  with_shop(() => {
    write_file("src/a.vue", first.map(part => part.text).join(""))
    write_file("src/b.vue", second.map(part => part.text).join("\n"))
    expect run_command("-c locales -f t src").stderr == warning
  })
}

test "a lookup before a brace isn't a method's definition" with scenarios {
  code = "const x = t(key)\n\{ y() }\nclass A \{\n  t(key)\n  \{ return key }\n}\n"
  stdout = """
    Possibly used:
      a  through * (src/a.js:1)
      b  through * (src/a.js:1)

    Lookups that could ask for almost any key (see --trust-strings):
      *  src/a.js:1

    2 keys in 1 language: 0 used, 2 possibly used, 0 unused. 0 lookups missing.

    """
  files = [("l/en.json", `{"a": "A", "b": "B"}`), ("src/a.js", code)]
  expect_outcome(files, "", CommandResult { stdout })
}

test "a fallback is tried through a parent, another rule or a last resort" with scenarios {
  with_shop(() => {
    write_file("locales/pt-BR.json", `{}`)
    rules = each("pt=en", "PT_br=en", "de=de-AT --fallback de-AT=en", "en-US --fallback en-US=de")
    expect run_command("-c locales -f t src --fallback {rules}").stderr == ""
  })
}

test "it warns of a fallback for a language that's never tried" with scenarios {
  with_shop(() => {
    stderr = "keysweep: warning: --fallback dee=en: no language with a catalog tries dee\n"
    expect run_command("-c locales -f t src --fallback dee=en")
      == CommandResult { ..run_command("-c locales -f t src"), stderr }
  })
}

test "a byte-order mark may come before a #! line" with scenarios {
  files = [
    ("l/en.json", `{"a": "A", "b": "B", "c": "C"}`),
    ("src/a.js", "React.createElement(Trans, \{i18nKey: 'b'});\n"),
    ("src/b.js", "\u{feff}#!/usr/bin/env -S node (x\nt('a');\n"),
  ]
  stdout = """
    Used:
      a  en
      b  en

    Unused, so they look safe to delete:
      c  en

    3 keys in 1 language: 2 used, 0 possibly used, 1 unused. 0 lookups missing.

    """
  stderr = "keysweep: warning: --fallback gll=en: no language with a catalog tries gll\n"
  expect_outcome(files, "--used --fallback gll=en", CommandResult { exit_code: 1, stdout, stderr })
}

test "a source that's named again counts once, under its first name" with scenarios {
  (named, first) = each(
    ("src src/a.js", "src/a.js"),
    ("src ./src/a.js", "src/a.js"),
    ("./src/a.js src", "./src/a.js"),
  )
  stdout = """
    Missing, so these lookups would find nothing:
      gone  in every language ({first}:1)

    0 keys in 1 language: 0 used, 0 possibly used, 0 unused. 1 lookup missing.

    """
  with_shop(() => {
    write_file("en.json", `{}`)
    write_file("src/app.js", "")
    write_file("src/a.js", "t('gone')")
    expect run_command("-c en.json -f t {named}") == CommandResult { exit_code: 1, stdout }
  })
}

// Each names some of the sources again.
const other_names: List<Text> = [
  "src", "./src/", "src/lib", "src/lib/../a.js", "src/lib/b.vue", "src/c.erb",
]

type Picks = List<u8> where it.size <= 3

test "naming sources again changes no report and no warning" (picks: Picks) with scenarios {
  with_shop(() => {
    write_file("src/a.js", `t('gone'); t(key); tc('old'); f("t('a')")`)
    write_file("src/lib/b.vue", `<template>{{ t('lost') }}</template><i18n></i18n>`)
    write_file("src/c.erb", "")
    again = picks.map(pick => other_names[Int(pick) % other_names.size]).join(" ")
    command =
      "-c locales -f t {each("--used", "--json", "--trust-strings --delete --dry-run --force")} src"
    expect run_command("{command} {again}") == run_command(command)
  })
}

test "a key is used by its namespace's name for it, though another file has it flat"
    with scenarios {
  files = [
    ("l/en.json", `{"a": "A", "app:save": "S", "b": "B"}`),
    ("l/en/app.json", `{"save": "S"}`),
    ("src/a.js", "t('save');\nt('a', \{x: ['see $t(', 'b', ')'].join('')});\nt('gone');\n"),
  ]
  stdout = """
    Used:
      a         en
      app:save  en
      b         en

    Missing, so these lookups would find nothing:
      gone  in every language (src/a.js:3)

    3 keys in 1 language: 3 used, 0 possibly used, 0 unused. 1 lookup missing.

    """
  expect_outcome(files, "--used src/a.js", CommandResult { exit_code: 1, stdout })
}
