// These tests run the real main with --delete on a simulated machine.
import server/scenarios { CommandResult, read_file, write_file }
import ./commands { command, refusal, run, with_files }

const terms = `{"a": "A", "brand": "Acme", "menu": {"old": "Old"}, "n_one": "One", "n_other": "Many", "terms": "Terms of $t(brand)"}`

const aliases =
  "t('a');\nt.rich('terms');\ntc('n', \{count});\nshow('menu', 'old', 'terms'); // 'menu.old'\n"

test "a dry run says what would go and what's spared" with scenarios {
  stdout = """
    Unused, so they look safe to delete:
      brand           en
      menu.old        en
      n\{_one,_other}  en
      terms           en

    Spared, since the sources name them:
      brand           through terms (src/a.js:2)
      n\{_one,_other}  through n (src/a.js:3)
      terms           through terms (src/a.js:2)

    Deletions by file:
      l/en.json  1 key

    6 keys in 1 language: 1 used, 0 possibly used, 5 unused. 0 lookups missing.
    Would delete 1 key from 1 file, and spare 4.

    """
  with_files([("l/en.json", terms), ("src/a.js", aliases)], () => {
    expect run("--delete --dry-run") == CommandResult { exit_code: 1, stdout }
    expect read_file("l/en.json") == terms
  })
}

test "the JSON report gains three last fields" with scenarios {
  stdout = [
    `{"languages":["en"],"used":[{"key":"a"}],"possibly_used":[],`,
    `"unused":[{"key":"brand"},{"key":"menu.old"},{"key":"n_one","plural_of":"n"},`,
    `{"key":"n_other","plural_of":"n"},{"key":"terms"}],"missing":[],"opaque_lookups":[],`,
    `"spared":[{"key":"brand","kept_by":{"keys":["terms"],"at":"src/a.js:2"}},`,
    `{"key":"n_one","plural_of":"n","kept_by":{"keys":["n"],"at":"src/a.js:3"}},`,
    `{"key":"n_other","plural_of":"n","kept_by":{"keys":["n"],"at":"src/a.js:3"}},`,
    `{"key":"terms","kept_by":{"keys":["terms"],"at":"src/a.js:2"}}],`,
    `"deleted":[{"file":"l/en.json","keys":["menu.old"]}],"dry_run":□}`,
    "\n",
  ].join("")
  with_files([("l/en.json", terms), ("src/a.js", aliases)], () => {
    expect run("--delete --dry-run --json")
      == CommandResult { exit_code: 1, stdout: stdout.replace("□", "true") }
    expect run("--delete --json")
      == CommandResult { exit_code: 1, stdout: stdout.replace("□", "false") }
    expect read_file("l/en.json") == terms.replace(`"menu": {"old": "Old"}, `, "")
  })
}

test "--dry-run, --force and --only are wrong options without --delete" with scenarios {
  (option, value) = each(("--dry-run", ""), ("--force", ""), ("--only", " menu"))
  with_files([("l/en.json", terms), ("src/a.js", aliases)], () => {
    expect refusal(command(option + value)).reason == "{option} needs --delete (see --help)"
  })
}

test "it refuses after a warning that a lookup may not have been seen, unless it's forced"
    with scenarios {
  (path, text, warning, advice) = each(
    ("src/b.svelte", "<p>Hello</p>", "1 .svelte", "Use --exclude for sources"),
    ("l/fr.yml", "a: A", "1 .yml", "Move the other files"),
    ("src/b.vue", "<i18n></i18n>", "1 <i18n> block", "Move each <i18n> block's messages"),
    ("src/a.js", "tr('a', 'terms', 'n')", "nothing calls t", "Give --function"),
  )
  options = each("--delete", "--delete --dry-run", "--delete --only menu")
  with_files([("l/en.json", terms), ("src/a.js", aliases)], () => {
    write_file(path, text)
    message = refusal(command(options)).reason
    expect message.contains(advice) and message.ends_with("Or use --force to go ahead")
    expect message.count(". ") == 2

    forced = run("{options} --force")
    expect forced.exit_code == 1 and forced.stderr.contains(warning)
    expect forced.stdout.contains("Deletions by file:\n  l/en.json  1 key\n")
  })
}

test "nothing else stops a deletion" with scenarios {
  with_files([("l/en.json", terms), ("src/a.js", "t('typo')"), ("src/b.svelte", "")], () => {
    outcome = run("--delete --dry-run --exclude *.svelte --fallback gll=en")
    expect outcome.exit_code == 1 and outcome.stderr.contains("gll=en")
    expect outcome.stdout.ends_with("6 keys from 1 file, and spare 0.\n")
  })
}

test "a file with two namespaces is refused, even if it's forced" with scenarios {
  options = each("--delete", "--delete --dry-run", "--delete --force", "--delete --only a")
  with_files([("l/en/de.json", `{"a": ""}`), ("src/a.js", "t('a')")], () => {
    expect refusal(command("{options} -c l/en")).reason
      .contains("one file with different namespaces")
    expect run("-c l/en").exit_code == 0
  })
}

test "the unused keys go from every language, and nothing else does" with scenarios {
  english = """
    \{
      "a": "Caf\\u00e9",
      "sale": \{
        "days_one": "Day",
        "days_other": "Days"
      },
      "todo": \{},
      "old": "Old"
    }

    """
  files = [
    ("l/en.json", english),
    ("l/de.json", `{"old": null, "a": "A", "sale.days_one": "Tag", "old": null}`),
    ("l/fr.json", `{"a":"A"}`),
    ("src/a.js", "t('a'); // t('old')\n"),
  ]
  stdout = """
    Unused, so they look safe to delete:
      old                     en
      sale.days\{_one,_other}  de, en

    Deletions by file:
      l/de.json  2 keys
      l/en.json  3 keys

    4 keys in 3 languages: 1 used, 0 possibly used, 3 unused. 0 lookups missing.
    Deleted 3 keys from 2 files, and spared 0.

    """
  afterward = """
    Used:
      a  de, en, fr

    1 key in 3 languages: 1 used, 0 possibly used, 0 unused. 0 lookups missing.

    """
  with_files(files, () => {
    expect run("--delete --dry-run").exit_code == 1
    expect run("--delete") == CommandResult { stdout }
    expect read_file("l/en.json") == "\{\n  \"a\": \"Caf\\u00e9\",\n  \"todo\": \{}\n}\n"
    expect read_file("l/de.json") == `{"a": "A"}`
    expect run("--used") == CommandResult { stdout: afterward }
  })
}

test "--force still spares" with scenarios {
  files = [
    ("l/en.json", `{"a": "A", "b": "B", "c": "C"}`),
    ("src/a.js", "t('a');\nconst label = 'c';\n"),
    ("src/b.svelte", "<p>Hello</p>\n"),
  ]
  stdout = """
    Unused, so they look safe to delete:
      b  en
      c  en

    Spared, since the sources name them:
      c  through c (src/a.js:2)

    Deletions by file:
      l/en.json  1 key

    3 keys in 1 language: 1 used, 0 possibly used, 2 unused. 0 lookups missing.
    Deleted 1 key from 1 file, and spared 1.

    """
  stderr = "keysweep: warning: files that weren't searched: 1 .svelte\n"
  with_files(files, () => {
    expect refusal(command("--delete")).reason.contains("--force")
    expect run("--delete --force") == CommandResult { exit_code: 1, stdout, stderr }
    expect read_file("l/en.json") == `{"a": "A", "c": "C"}`
  })
}

test "no item is renumbered, and no file is removed" with scenarios {
  files = [
    ("l/en/app.json", `{"steps": ["One", {}, "Three", "Four"], "cart": {"title": "Cart"}}`),
    ("l/en/promo.json", "\{\n  \"old\": \"Old\"\n}\n"),
    ("src/a.js", "t('app:steps.2');\nt('title');\n"),
  ]
  possibly_used = """
    Possibly used:
      app:cart.title  through title (src/a.js:2)
      app:steps.0     through app:steps.2 (src/a.js:1)
    """
  missing = """
    Missing, so these lookups would find nothing:
      title  in every language (src/a.js:2)
    """
  first = """
    {possibly_used}

    Unused, so they look safe to delete:
      app:steps.3  en
      promo:old    en

    {missing}

    Deletions by file:
      l/en/app.json    1 key
      l/en/promo.json  1 key

    5 keys in 1 language: 1 used, 2 possibly used, 2 unused. 1 lookup missing.
    Deleted 2 keys from 2 files, and spared 0.

    """
  second = """
    Used:
      app:steps.2  en

    {possibly_used}

    {missing}

    3 keys in 1 language: 1 used, 2 possibly used, 0 unused. 1 lookup missing.
    Deleted 0 keys from 0 files, and spared 0.

    """
  with_files(files, () => {
    expect run("--delete") == CommandResult { exit_code: 1, stdout: first }
    expect read_file("l/en/promo.json") == "\{}\n"
    expect run("--delete --used") == CommandResult { exit_code: 1, stdout: second }
  })
}

test "it refuses to make a trusted lookup missing, by deleting all that a language has for it"
    with scenarios {
  files = [
    ("l/de.json", `{"old": "Alt"}`),
    ("l/en.json", `{"a": "A", "old": "Old"}`),
    ("src/a.js", "key = 'a'; t(key)"),
  ]
  with_files(files, () => {
    expect refusal(command("--trust-strings --delete {each("", "--force", "--dry-run")}")).reason
      .contains("the lookup at src/a.js:1 would then be missing in de.")
    expect run("--trust-strings --delete --fallback en").exit_code == 0
    expect read_file("l/de.json") == `{}`
  })
}

test "--only deletes one feature's keys, and leaves the rest for later" with scenarios {
  english = `{"old": "Old", "sale": {"banner": "Sale", "days_one": "Day", "days_other": "Days", "title": "Offers"}}`
  files = [
    ("l/en.json", english),
    ("l/de.json", `{"old": "Alt", "sale.banner": "Angebot"}`),
    ("src/a.js", "t('sale.title');\n"),
  ]
  stdout = """
    Unused, so they look safe to delete:
      old                     de, en
      sale.banner             de, en
      sale.days\{_one,_other}  en

    Deletions by file:
      l/de.json  1 key
      l/en.json  3 keys

    5 keys in 2 languages: 1 used, 0 possibly used, 4 unused. 0 lookups missing.
    Deleted 3 keys from 2 files, spared 0, and left 1.

    """
  afterward = """
    Used:
      sale.title  en

    Unused, so they look safe to delete:
      old  de, en

    2 keys in 2 languages: 1 used, 0 possibly used, 1 unused. 0 lookups missing.

    """
  with_files(files, () => {
    expect run("--fallback en --delete --only sale.*") == CommandResult { exit_code: 1, stdout }
    expect read_file("l/de.json") == `{"old": "Alt"}`
    expect read_file("l/en.json") == `{"old": "Old", "sale": {"title": "Offers"}}`
    expect run("--fallback en --used") == CommandResult { exit_code: 1, stdout: afterward }
  })
}

test "with --only, both reports have every unused and spared key, and say what's left"
    with scenarios {
  app = `{"a": "A", "help": "Help", "n_one": "One", "n_other": "Many", "sale": {"banner": "Sale", "terms": "Terms"}}`
  files = [
    ("l/en/app.json", app),
    ("l/en/promo.json", `{"code": "Code"}`),
    ("src/a.js", "t('a');\nt.rich('sale.terms');\ntc('help');\n"),
  ]
  as_text = """
    Unused, so they look safe to delete:
      app:help            en
      app:n\{_one,_other}  en
      app:sale.banner     en
      app:sale.terms      en
      promo:code          en

    Spared, since the sources name them:
      app:help        through help (src/a.js:3)
      app:sale.terms  through sale.terms (src/a.js:2)

    Deletions by file:
      l/en/app.json    1 key
      l/en/promo.json  1 key

    7 keys in 1 language: 1 used, 0 possibly used, 6 unused. 0 lookups missing.
    Would delete 2 keys from 2 files, spare 2, and leave 2.

    """
  as_json = [
    `{"languages":["en"],"used":[{"key":"app:a"}],"possibly_used":[],"unused":[{"key":"app:help"},`,
    `{"key":"app:n_one","plural_of":"app:n"},{"key":"app:n_other","plural_of":"app:n"},`,
    `{"key":"app:sale.banner"},{"key":"app:sale.terms"},{"key":"promo:code"}],`,
    `"missing":[],"opaque_lookups":[],`,
    `"spared":[{"key":"app:help","kept_by":{"keys":["help"],"at":"src/a.js:3"}},`,
    `{"key":"app:sale.terms","kept_by":{"keys":["sale.terms"],"at":"src/a.js:2"}}],`,
    `"deleted":[{"file":"l/en/app.json","keys":["app:sale.banner"]},`,
    `{"file":"l/en/promo.json","keys":["promo:code"]}],"dry_run":false,`,
    `"left":[{"key":"app:n_one","plural_of":"app:n"},{"key":"app:n_other","plural_of":"app:n"}]}`,
    "\n",
  ].join("")
  with_files(files, () => {
    expect run("--delete --dry-run --only sale --only promo:*")
      == CommandResult { exit_code: 1, stdout: as_text }
    expect run("--delete --json --only sale --only promo:*")
      == CommandResult { exit_code: 1, stdout: as_json }
  })
}

const one_old = `{"a": "A", "old": "Old"}`

test "--only deletes no used key that it matches" with scenarios {
  stdout = """
    Unused, so they look safe to delete:
      old  en

    2 keys in 1 language: 1 used, 0 possibly used, 1 unused. 0 lookups missing.
    Deleted 0 keys from 0 files, spared 0, and left 1.

    """
  with_files([("l/en.json", one_old), ("src/a.js", "t('a');\n")], () => {
    expect run("--delete --only a") == CommandResult { exit_code: 1, stdout }
    expect read_file("l/en.json") == one_old
  })
}

test "a pattern that matches no key is warned of, and the deletion goes ahead" with scenarios {
  stdout = """
    Unused, so they look safe to delete:
      old  en

    Deletions by file:
      l/en.json  1 key

    2 keys in 1 language: 1 used, 0 possibly used, 1 unused. 0 lookups missing.
    Deleted 1 key from 1 file, spared 0, and left 0.

    """
  stderr = "keysweep: warning: --only slae.*: no key matches it\n"
  with_files([("l/en.json", one_old), ("src/a.js", "t('a');\n")], () => {
    expect run("--delete --only slae.* --only old{each("", " --only slae.*")}")
      == CommandResult { stdout, stderr }
  })
}

test "nothing is deleted if no pattern matches a key" with scenarios {
  with_files([("l/en.json", one_old), ("src/a.js", "t('a');\n")], () => {
    outcome = run("--delete --only slae.* --only ol")
    expect outcome.stderr.lines().size == 2 and read_file("l/en.json") == one_old
    expect outcome.exit_code == 1
  })
}

test "--only exits with 0 once nothing is left, but not in a dry run" with scenarios {
  with_files([("l/en.json", one_old), ("src/a.js", "t('a');\n")], () => {
    dry_run = run("--delete --only old --dry-run")
    expect dry_run.exit_code == 1
    expect dry_run.stdout.ends_with("Would delete 1 key from 1 file, spare 0, and leave 0.\n")

    outcome = run("--delete --only old --json")
    expect outcome.exit_code == 0 and outcome.stdout.ends_with(`"dry_run":false,"left":[]}` + "\n")
  })
}

test "a key that matches is left if deleting it would break one that's left" with scenarios {
  catalog =
    `{"a": "A", "old": "$t(s1)", "s1": "", "s2": "", "n_one": "", "n_other": "", "l": ["", ""]}`
  with_files([("l/en.json", catalog), ("src/a.js", "t('a')")], () => {
    expect run("--delete --only s* --only n_one --only l.0").stdout
      .ends_with("Deleted 1 key from 1 file, spared 0, and left 6.\n")
    expect read_file("l/en.json") == catalog.replace(`"s2": "", `, "")
  })
}

test "with --only, it's the narrowed deletion that mustn't make a lookup missing" with scenarios {
  files = [
    ("l/de.json", `{"old": "Alt", "sale": "Angebot"}`),
    ("l/en.json", one_old),
    ("src/a.js", "key = 'a'; t(key)"),
  ]
  with_files(files, () => {
    expect refusal(command("--trust-strings --delete --only old --only sale")).reason
      .contains("missing in de.")
    expect run("--trust-strings --delete --only sale").exit_code == 1
    expect read_file("l/de.json") == `{"old": "Alt"}`
  })
}

const offline = `{"ok": "OK", "errors": {"offline": "O"}}`

test "a tag with a key doesn't hide a wrong --function" with scenarios {
  component = """
    <template>
      <i18n-t keypath="ok" />
      <p>\{\{ $t("errors." + code) }}</p>
    </template>

    """
  with_files([("l/en.json", offline), ("src/a.vue", component)], () => {
    expect refusal(command("--delete")).reason.contains("--function")
    expect run("--delete").stderr.starts_with("keysweep: warning: nothing calls t\n")
  })
}

// Every run has to give just these warnings, and if there are any, only --force may delete.
fn expect_warnings(options: Str, warnings: [Text]) {
  stderr = warnings.map(warning => "keysweep: warning: {warning}\n").join("")
  plain = run(options)
  expect plain.stderr == stderr and plain.exit_code is 0 | 1
  if not warnings.is_empty() {
    for deleting in ["--delete", "--delete --dry-run"] {
      message = refusal(command("{options} {deleting}")).reason
      expect run("{options} {deleting}").stderr == "{stderr}keysweep: {message}\n"
    }
  }

  done = run("{options} --delete{if warnings.is_empty() { "" } else { " --force" }}")
  expect done.stderr == stderr and done.stdout.contains("\nDeleted ")
}

// Each way to ask for a key, and whether it calls `t` or `lib.tr`.
table Asker | kind: Str | code: Str                                      | is_call: Bool {
  plain     | "js"      | `t('ok')`                                      | true
  second    | "js"      | `lib.tr('ok')`                                 | true
  mapped    | "js"      | `keys.map(t)`                                  | true
  python    | "py"      | `t('ok')`                                      | true
  filter    | "vue"     | `<template>{{ 'ok' | t }}</template>`          | true
  in_key    | "jsx"     | `<Trans i18nKey={t('ok')} />`                  | true
  other     | "js"      | `$t('ok'); tr('ok')  // t('ok')`               | false
  trans     | "jsx"     | `<Trans i18nKey="ok" />`                       | false
  children  | "jsx"     | `<Trans>ok</Trans>`                            | false
  spread    | "jsx"     | `<Trans {...props} />`                         | false
  include   | "jsx"     | `<Trans i18nKey="ok" defaults="$t(ok)" />`     | false
  attribute | "jsx"     | `<Tab labelKey="ok" />`                        | false
  created   | "js"      | `createElement(Trans, {i18nKey: 'ok'})`        | false
  keypath   | "vue"     | `<template><i18n-t keypath="ok" /></template>` | false
  directive | "vue"     | `<template><p v-t="'ok'" /></template>`        | false
}

type Askers = List<Asker> where it.size <= 3

test "it warns just if no source calls a named function, whatever else asks for keys" (
  others: Askers,
) with scenarios {
  set_time_limit(120s)
  askers = [each(Asker.all)] + others
  with_files([("l/en.json", offline)], () => {
    for at, asker in askers { write_file("src/{at}.{asker.kind}", asker.code) }
    is_called = askers.any(asker => asker.is_call)
    expect_warnings(
      "-f lib.tr --attribute labelKey",
      if is_called { [] } else { ["nothing calls t or lib.tr"] },
    )
  })
}

test "a mistyped --keep is warned of once, and stops a deletion" with scenarios {
  stdout = """
    Unused, so they look safe to delete:
      errors.offline  en

    2 keys in 1 language: 1 used, 0 possibly used, 1 unused. 0 lookups missing.

    """
  warning = "--keep erors.*: no key matches it"
  options = each("--keep erors.*", "--keep erors.* --keep ok --keep erors.*")
  with_files([("l/en.json", offline), ("src/a.js", `t("ok");`)], () => {
    expect refusal(command("{options} --delete")).reason.contains("each --keep pattern")
    expect run(options)
      == CommandResult { exit_code: 1, stdout, stderr: "keysweep: warning: {warning}\n" }
    expect_warnings(options, [warning])
  })
}

test "a namespace's name is no key for --keep" with scenarios {
  with_files(
    [("l/en.json", offline), ("l/en/server.json", `{"a": ""}`), ("src/a.js", "t('ok')")],
    () => {
      expect_warnings("--keep server:* --keep errors", [])
      expect_warnings("--keep server --keep srver:*", [
        "--keep server: no key matches it",
        "--keep srver:*: no key matches it",
      ])
    },
  )
}

test "a mistyped --keep is warned of in a run that's refused for more than that" with scenarios {
  with_files([("l/en.json", offline), ("src/a.js", "tr('ok')")], () => {
    message = refusal(command("--keep a --keep b --delete")).reason
    expect message.count("--function") == 1 and message.count("--keep") == 1
    expect_warnings("--keep a", ["nothing calls t", "--keep a: no key matches it"])
  })
}

test "a template in a string is warned of, and keeps no key" with scenarios {
  component = """
    app.component("x", \{
      template: `<h1>\{\{ $t('errors.offline') }}</h1>`,
      computed: \{ a() \{ return this.$t("ok") } },
    })

    """
  with_files([("l/en.json", offline), ("src/a.js", component)], () => {
    expect refusal(command("-f $t --delete")).reason.contains("out of its string")
    expect_warnings("-f $t", ["1 string seems to call a lookup function, at src/a.js:2"])
    expect read_file("l/en.json") == `{"ok": "OK"}`
  })
}

test "a comment, a gap and a lookup's argument aren't such a string" with scenarios {
  code = """
    const a = `<b>$\{t("ok")}</b>`; // t("errors.offline")
    log("format('x') and t() failed");
    t("ok", \{hint: "write t('x')"});

    """
  stdout = """
    Unused, so they look safe to delete:
      errors.offline  en

    Deletions by file:
      l/en.json  1 key

    2 keys in 1 language: 1 used, 0 possibly used, 1 unused. 0 lookups missing.
    Deleted 1 key from 1 file, and spared 0.

    """
  with_files([("l/en.json", offline), ("src/a.js", code)], () => {
    expect run("--delete") == CommandResult { stdout }
  })
}

// What may come before the parenthesis, and whether it ends in the whole name `t` or `lib.tr`.
table Callee  | text: Str     | is_named: Bool {
  bare        | "t"           | true
  member      | "a.t"         | true
  dotted      | "lib.tr"      | true
  owned       | "this.lib.tr" | true
  in_markup   | "<b>t"        | true
  second      | "f(t"         | true
  dollar      | "$t"          | false
  longer      | "format"      | false
  numbered    | "a1t"         | false
  accented    | "ét"          | false
  start       | "tc"          | false
  no_owner    | "tr"          | false
  other_owner | "mylib.tr"    | false
}

table Blank | text: Str {
  nothing   | ""
  spaces    | " \t "
  lines     | "\r\n\n"
  wide      | "\u{a0}"
}

table Opening | text: Str   | is_quote: Bool {
  single      | "'x')"      | true
  double      | `"x")`      | true
  backtick    | "`x`)"      | true
  variable    | "key, 'x')" | false
  closer      | ") 'x'"     | false
}

data Mention { callee: Callee, before: Blank, after: Blank, opening: Opening }
type Mentions = List<Mention> where 1 <= it.size <= 2

// How a text is written between a string's quotes.
type Quoting = escapes | template | entities

fn Quoting.write(self, text: Str) -> Text {
  match self {
    :escapes => text.replace("\r", `\r`).replace("\n", `\n`).replace(`"`, `\"`)
    :template => text.replace("`", "\\`")
    :entities => text.replace("<", "&lt;").replace(`"`, "&quot;")
  }
}

// □ is where the text goes, in a string that starts on line 2.
table Holder | kind: Str | code: Str                                  | quoting: Quoting         | counts: Bool {
  plain      | "js"      | "a =\n\"□\""                               | :escapes                 | true
  template   | "ts"      | "a =\nhtml`\n$\{b} □ $\{c}`"               | :template                | true
  in_gap     | "js"      | "a = `$\{\nf(\"□\")}`"                     | :escapes                 | true
  beside     | "js"      | "f(t('ok'),\n\"□\")"                       | :escapes                 | true
  docstring  | "py"      | "def f():\n  \"\"\"\n□.\"\"\""             | :escapes                 | true
  attribute  | "jsx"     | "<Trans i18nKey='ok'\ntitle=\"□\" />"      | :entities                | true
  markup     | "vue"     | "<template>\n<p title=\"a &amp; □\" /></template>" | :entities        | true
  script     | "vue"     | "<script>\na = `□`</script>"               | :template                | true
  comment    | "js"      | "/*\n\"□\" */"                             | :escapes                 | false
  remark     | "py"      | "\n# \"□\""                                | :escapes                 | false
  key        | "js"      | "t(\n\"□\")"                               | :escapes                 | false
  option     | "js"      | "lib.tr('ok', \{a: [f(\n`$\{\"□\"}`)]})"   | :escapes                 | false
  keyword    | "py"      | "t('ok',\nhint=\"□\")"                     | :escapes                 | false
  filtered   | "vue"     | "<template>\n\{\{ \"□\" | t }}</template>" | :escapes                 | false
  tag_key    | "jsx"     | "<Trans\ni18nKey=\"□\" />"                 | :entities                | false
  defaults   | "jsx"     | "<Trans i18nKey='ok'\ndefaults=\"□\" />"   | :entities                | false
  child      | "jsx"     | "<Trans>\n\{\"□\"}</Trans>"                | :escapes                 | false
  created    | "js"      | "createElement(Trans, \{i18nKey: 'ok', values:\n[\"□\"]})" | :escapes | false
}

data Quoted { holder: Holder, mentions: Mentions }
type Quoteds = List<Quoted> where it.size <= 4

fn expect_quoted_calls(strings: [Quoted]) {
  with_files([("l/en.json", offline), ("src/main.js", "t('ok')")], () => {
    var sites = List<Text>()
    for at, string in strings {
      Quoted { holder, mentions } = string
      text = mentions
        .map(one => "{one.callee.text}{one.before.text}({one.after.text}{one.opening.text}")
        .join(" ")
      write_file("src/{at}.{holder.kind}", holder.code.replace("□", holder.quoting.write(text)))
      if holder.counts and mentions.any(one => one.callee.is_named and one.opening.is_quote) {
        sites.push("src/{at}.{holder.kind}:2")
      }
    }

    expect_warnings("-f lib.tr", match sites[..] {
      [] => []
      [only] => ["1 string seems to call a lookup function, at {only}"]
      [first, ..] => ["{sites.size} strings seem to call a lookup function, the first at {first}"]
    })
  })
}

test "just the strings that seem to call a lookup function are counted" (strings: Quoteds)
    with scenarios {
  set_time_limit(120s)
  expect_quoted_calls(strings)
}

test "each quote and blank is seen in each kind of string" with scenarios {
  set_time_limit(120s)
  holder = each(Holder.all)
  expect_quoted_calls([Opening.single, :double, :backtick].flat_map(opening => {
    [Blank.nothing, :lines, :wide].map(blank => Quoted {
      holder,
      mentions: [Mention { callee: :in_markup, before: blank, after: blank, opening }],
    })
  }))
}

test "only a function's whole name counts in a string" with scenarios {
  mention = Mention { callee: each(Callee.all), before: :nothing, after: :spaces, opening: :single }
  expect_quoted_calls([Quoted { holder: :plain, mentions: [mention] }])
}
