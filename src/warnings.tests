// Tests what the real main warns of, and that a doubt stops a deletion.
import server/scenarios { CommandResult, read_file, run_command, write_file }
import ./commands { command, expect_outcome, one_old, refusal, run, with_files, with_shop }

const offline = `{"ok": "OK", "errors": {"offline": "O"}}`

// Every run has to give just these warnings, and if there are any, only --force may delete.
fn expect_warnings(options: Str, warnings: [Text]) {
  stderr = warnings.map(warning => "keysweep: warning: {warning}\n").join("")
  plain = run(options)
  expect plain.stderr == stderr and plain.exit_code is 0 | 1
  if not warnings.is_empty() {
    for deleting in ["--delete", "--delete --dry-run"] {
      message = refusal(command("{options} {deleting}")).reason
      expect run("{options} {deleting}").stderr == "{stderr}keysweep: {message}\n"
    }
  }

  done = run("{options} --delete{if warnings.is_empty() { "" } else { " --force" }}")
  expect done.stderr == stderr and done.stdout.contains("\nDeleted ")
}

test "it warns when it may not have seen the lookups" with scenarios {
  with_shop(() => {
    write_file("src/page.erb", "<%= tr('old') %>")
    expect run_command("-c locales -f tr src").stderr.lines() == [
      "keysweep: warning: files that weren't searched: 1 .erb",
      "keysweep: warning: nothing calls tr",
    ]
  })
}

test "it warns of a catalog that it can't read" with scenarios {
  with_shop(() => {
    write_file("locales/fr.yml", `title: "@:old"`)
    expect run_command("-c locales -f t src").stderr
      == "keysweep: warning: files among the catalogs that weren't read: 1 .yml\n"
  })
}

test "it warns of an <i18n> block" with scenarios {
  component =
    "<template><p>\{\{ t('a') }}</p></template>\n<i18n>\n\{\"en\":\{\"hi\":\"Hi\"}}\n</i18n>\n"
  expect_outcome([("l/en.json", `{"a": "A"}`), ("src/a.vue", component)], "", CommandResult {
    stdout: "1 key in 1 language: 1 used, 0 possibly used, 0 unused. 0 lookups missing.\n",
    stderr: "keysweep: warning: 1 <i18n> block wasn't read\n",
  })
}

table Part  | text: Str                                     | unread: Int {
  block     | `<i18n>{"en": {"a": "@:b <i18n>"}}</i18n>`    | 1
  yaml      | "<i18n lang=\"yaml\"\n>en: \{}</i18n >"       | 1
  imported  | `<i18n src="./en.json" />`                    | 1
  component | `<template><i18n path="a"></i18n></template>` | 0
  comment   | `<!-- <i18n></i18n> -->`                      | 0
  script    | `<script>a = '<i18n></i18n>'</script>`        | 0
  docs      | `<docs><i18n></i18n></docs>`                  | 0
}

test "the <i18n> blocks of all components are counted" (first: List<Part>, second: List<Part>)
    with scenarios {
  count = (first + second).sum(part => part.unread)
  warning = match count {
    0 => ""
    1 => "keysweep: warning: 1 <i18n> block wasn't read\n"
    else => "keysweep: warning: {count} <i18n> blocks weren't read\n"
  }

  with_shop(() => {
    write_file("src/a.vue", first.map(part => part.text).join(""))
    write_file("src/b.vue", second.map(part => part.text).join("\n"))
    expect run_command("-c locales -f t src").stderr == warning
  })
}

test "a tag with a key doesn't hide a wrong --function" with scenarios {
  component = """
    <template>
      <i18n-t keypath="ok" />
      <p>\{\{ $t("errors." + code) }}</p>
    </template>

    """
  with_files([("l/en.json", offline), ("src/a.vue", component)], () => {
    expect refusal(command("--delete")).reason.contains("--function")
    expect run("--delete").stderr.starts_with("keysweep: warning: nothing calls t\n")
  })
}

// Each way to ask for a key, and whether it calls `t` or `lib.tr`.
table Asker | kind: Str | code: Str                                      | is_call: Bool {
  plain     | "js"      | `t('ok')`                                      | true
  second    | "js"      | `lib.tr('ok')`                                 | true
  mapped    | "js"      | `keys.map(t)`                                  | true
  python    | "py"      | `t('ok')`                                      | true
  filter    | "vue"     | `<template>{{ 'ok' | t }}</template>`          | true
  in_key    | "jsx"     | `<Trans i18nKey={t('ok')} />`                  | true
  other     | "js"      | `$t('ok'); tr('ok')  // t('ok')`               | false
  trans     | "jsx"     | `<Trans i18nKey="ok" />`                       | false
  children  | "jsx"     | `<Trans>ok</Trans>`                            | false
  spread    | "jsx"     | `<Trans {...props} />`                         | false
  include   | "jsx"     | `<Trans i18nKey="ok" defaults="$t(ok)" />`     | false
  attribute | "jsx"     | `<Tab labelKey="ok" />`                        | false
  created   | "js"      | `createElement(Trans, {i18nKey: 'ok'})`        | false
  keypath   | "vue"     | `<template><i18n-t keypath="ok" /></template>` | false
  directive | "vue"     | `<template><p v-t="'ok'" /></template>`        | false
}

type Askers = List<Asker> where it.size <= 3

test "it warns just if no source calls a named function, whatever else asks for keys" (
  others: Askers,
) with scenarios {
  set_time_limit(120s)
  askers = [each(Asker.all)] + others
  with_files([("l/en.json", offline)], () => {
    for at, asker in askers { write_file("src/{at}.{asker.kind}", asker.code) }
    is_called = askers.any(asker => asker.is_call)
    expect_warnings(
      "-f lib.tr --attribute labelKey",
      if is_called { [] } else { ["nothing calls t or lib.tr"] },
    )
  })
}

test "a template in a string is warned of, and keeps no key" with scenarios {
  component = """
    app.component("x", \{
      template: `<h1>\{\{ $t('errors.offline') }}</h1>`,
      computed: \{ a() \{ return this.$t("ok") } },
    })

    """
  with_files([("l/en.json", offline), ("src/a.js", component)], () => {
    expect refusal(command("-f $t --delete")).reason.contains("out of its string")
    expect_warnings("-f $t", ["1 string seems to call a lookup function, at src/a.js:2"])
    expect read_file("l/en.json") == `{"ok": "OK"}`
  })
}

test "a comment, a gap and a lookup's argument aren't such a string" with scenarios {
  code = """
    const a = `<b>$\{t("ok")}</b>`; // t("errors.offline")
    log("format('x') and t() failed");
    t("ok", \{hint: "write t('x')"});

    """
  stdout = """
    Unused, so they look safe to delete:
      errors.offline  en

    Deletions by file:
      l/en.json  1 key

    2 keys in 1 language: 1 used, 0 possibly used, 1 unused. 0 lookups missing.
    Deleted 1 key from 1 file, and spared 0.

    """
  with_files([("l/en.json", offline), ("src/a.js", code)], () => {
    expect run("--delete") == CommandResult { stdout }
  })
}

// What may come before the parenthesis, and whether it ends in the whole name `t` or `lib.tr`.
table Callee  | text: Str     | is_named: Bool {
  bare        | "t"           | true
  member      | "a.t"         | true
  dotted      | "lib.tr"      | true
  owned       | "this.lib.tr" | true
  in_markup   | "<b>t"        | true
  second      | "f(t"         | true
  dollar      | "$t"          | false
  longer      | "format"      | false
  numbered    | "a1t"         | false
  accented    | "ét"          | false
  start       | "tc"          | false
  no_owner    | "tr"          | false
  other_owner | "mylib.tr"    | false
}

table Blank | text: Str {
  nothing   | ""
  spaces    | " \t "
  lines     | "\r\n\n"
  wide      | "\u{a0}"
}

table Opening | text: Str   | is_quote: Bool {
  single      | "'x')"      | true
  double      | `"x")`      | true
  backtick    | "`x`)"      | true
  variable    | "key, 'x')" | false
  closer      | ") 'x'"     | false
}

data Mention { callee: Callee, before: Blank, after: Blank, opening: Opening }
type Mentions = List<Mention> where 1 <= it.size <= 2

// How a text is written between a string's quotes.
type Quoting = escapes | template | entities

fn Quoting.write(self, text: Str) -> Text {
  match self {
    :escapes => text.replace("\r", `\r`).replace("\n", `\n`).replace(`"`, `\"`)
    :template => text.replace("`", "\\`")
    :entities => text.replace("<", "&lt;").replace(`"`, "&quot;")
  }
}

// □ is where the text goes, in a string that starts on line 2.
table Holder | kind: Str | code: Str                                  | quoting: Quoting         | counts: Bool {
  plain      | "js"      | "a =\n\"□\""                               | :escapes                 | true
  template   | "ts"      | "a =\nhtml`\n$\{b} □ $\{c}`"               | :template                | true
  in_gap     | "js"      | "a = `$\{\nf(\"□\")}`"                     | :escapes                 | true
  beside     | "js"      | "f(t('ok'),\n\"□\")"                       | :escapes                 | true
  docstring  | "py"      | "def f():\n  \"\"\"\n□.\"\"\""             | :escapes                 | true
  attribute  | "jsx"     | "<Trans i18nKey='ok'\ntitle=\"□\" />"      | :entities                | true
  markup     | "vue"     | "<template>\n<p title=\"a &amp; □\" /></template>" | :entities        | true
  script     | "vue"     | "<script>\na = `□`</script>"               | :template                | true
  comment    | "js"      | "/*\n\"□\" */"                             | :escapes                 | false
  remark     | "py"      | "\n# \"□\""                                | :escapes                 | false
  key        | "js"      | "t(\n\"□\")"                               | :escapes                 | false
  option     | "js"      | "lib.tr('ok', \{a: [f(\n`$\{\"□\"}`)]})"   | :escapes                 | false
  keyword    | "py"      | "t('ok',\nhint=\"□\")"                     | :escapes                 | false
  filtered   | "vue"     | "<template>\n\{\{ \"□\" | t }}</template>" | :escapes                 | false
  tag_key    | "jsx"     | "<Trans\ni18nKey=\"□\" />"                 | :entities                | false
  defaults   | "jsx"     | "<Trans i18nKey='ok'\ndefaults=\"□\" />"   | :entities                | false
  child      | "jsx"     | "<Trans>\n\{\"□\"}</Trans>"                | :escapes                 | false
  created    | "js"      | "createElement(Trans, \{i18nKey: 'ok', values:\n[\"□\"]})" | :escapes | false
}

data Quoted { holder: Holder, mentions: Mentions }
type Quoteds = List<Quoted> where it.size <= 4

fn expect_quoted_calls(strings: [Quoted]) {
  with_files([("l/en.json", offline), ("src/main.js", "t('ok')")], () => {
    var sites = List<Text>()
    for at, string in strings {
      Quoted { holder, mentions } = string
      text = mentions
        .map(one => "{one.callee.text}{one.before.text}({one.after.text}{one.opening.text}")
        .join(" ")
      write_file("src/{at}.{holder.kind}", holder.code.replace("□", holder.quoting.write(text)))
      if holder.counts and mentions.any(one => one.callee.is_named and one.opening.is_quote) {
        sites.push("src/{at}.{holder.kind}:2")
      }
    }

    expect_warnings("-f lib.tr", match sites[..] {
      [] => []
      [only] => ["1 string seems to call a lookup function, at {only}"]
      [first, ..] => ["{sites.size} strings seem to call a lookup function, the first at {first}"]
    })
  })
}

test "just the strings that seem to call a lookup function are counted" (strings: Quoteds)
    with scenarios {
  set_time_limit(120s)
  expect_quoted_calls(strings)
}

test "each quote and blank is seen in each kind of string" with scenarios {
  set_time_limit(120s)
  holder = each(Holder.all)
  expect_quoted_calls([Opening.single, :double, :backtick].flat_map(opening => {
    [Blank.nothing, :lines, :wide].map(blank => Quoted {
      holder,
      mentions: [Mention { callee: :in_markup, before: blank, after: blank, opening }],
    })
  }))
}

test "only a function's whole name counts in a string" with scenarios {
  mention = Mention { callee: each(Callee.all), before: :nothing, after: :spaces, opening: :single }
  expect_quoted_calls([Quoted { holder: :plain, mentions: [mention] }])
}

test "a fallback is tried through a parent, another rule or a last resort" with scenarios {
  with_shop(() => {
    write_file("locales/pt-BR.json", `{}`)
    rules = each("pt=en", "PT_br=en", "de=de-AT --fallback de-AT=en", "en-US --fallback en-US=de")
    expect run_command("-c locales -f t src --fallback {rules}").stderr == ""
  })
}

test "it warns of a fallback for a language that's never tried" with scenarios {
  with_shop(() => {
    stderr = "keysweep: warning: --fallback dee=en: no language with a catalog tries dee\n"
    expect run_command("-c locales -f t src --fallback dee=en")
      == CommandResult { ..run_command("-c locales -f t src"), stderr }
  })
}

test "a mistyped --keep is warned of once, and stops a deletion" with scenarios {
  stdout = """
    Unused, so they look safe to delete:
      errors.offline  en

    2 keys in 1 language: 1 used, 0 possibly used, 1 unused. 0 lookups missing.

    """
  warning = "--keep erors.*: no key matches it"
  options = each("--keep erors.*", "--keep erors.* --keep ok --keep erors.*")
  with_files([("l/en.json", offline), ("src/a.js", `t("ok");`)], () => {
    expect refusal(command("{options} --delete")).reason.contains("each --keep pattern")
    expect run(options)
      == CommandResult { exit_code: 1, stdout, stderr: "keysweep: warning: {warning}\n" }
    expect_warnings(options, [warning])
  })
}

test "a namespace's name is no key for --keep" with scenarios {
  with_files(
    [("l/en.json", offline), ("l/en/server.json", `{"a": ""}`), ("src/a.js", "t('ok')")],
    () => {
      expect_warnings("--keep server:* --keep errors", [])
      expect_warnings("--keep server --keep srver:*", [
        "--keep server: no key matches it",
        "--keep srver:*: no key matches it",
      ])
    },
  )
}

test "a mistyped --keep is warned of in a run that's refused for more than that" with scenarios {
  with_files([("l/en.json", offline), ("src/a.js", "tr('ok')")], () => {
    message = refusal(command("--keep a --keep b --delete")).reason
    expect message.count("--function") == 1 and message.count("--keep") == 1
    expect_warnings("--keep a", ["nothing calls t", "--keep a: no key matches it"])
  })
}

test "an --only pattern that matches no key is warned of, and the deletion goes ahead"
    with scenarios {
  stdout = """
    Unused, so they look safe to delete:
      old  en

    Deletions by file:
      l/en.json  1 key

    2 keys in 1 language: 1 used, 0 possibly used, 1 unused. 0 lookups missing.
    Deleted 1 key from 1 file, spared 0, and left 0.

    """
  stderr = "keysweep: warning: --only slae.*: no key matches it\n"
  with_files([("l/en.json", one_old), ("src/a.js", "t('a');\n")], () => {
    expect run("--delete --only slae.* --only old{each("", " --only slae.*")}")
      == CommandResult { stdout, stderr }
  })
}
