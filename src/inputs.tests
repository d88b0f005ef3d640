// Tests which files the real main reads, and that it refuses those that it can't.
import server/scenarios { CommandResult, main_host, run_command, write_file }
import ./commands { Refused, command, expect_outcome, refusal, with_files, with_shop }
import ./fixtures { Picks, pick }
import ./shown { keys_under }

test "excluded sources keep no key alive" with scenarios {
  with_shop(() => {
    before = run_command("-c locales -f t src")
    for name in ["node_modules/a/b.js", "dist/app.js", "app.test.js"] {
      write_file("src/{name}", "t('old')")
    }

    expect run_command("-c locales -f t src --exclude dist/ --exclude *.test.js") == before
  })
}

test "there's no report if an input can't be read" with scenarios {
  with_shop(() => {
    expect refusal("-c locales src")
      == Refused { reason: "name the lookup functions with --function (see --help)" }
    expect refusal("-c locales -f t lib") == Refused { reason: "lib: no such file or folder" }
    expect refusal("-c src -f t src") == Refused { reason: "src: no .json catalog is there" }
    expect refusal("-c locales -f t locales")
      == Refused { reason: "none of the sources is of a kind that can be read" }
    expect refusal("-c locales -f t src --fallback eng")
      == Refused { reason: "--fallback eng: there's no catalog for eng" }
    expect refusal("-c locales -f t src --fallback de=")
      == Refused { reason: "--fallback de=: write it like en or gl=es" }
    write_file("src/cut.js", "\nt('old")
    expect refusal("-c locales -f t src")
      == Refused { reason: "src/cut.js:2: this string is never closed" }
    write_file("locales/index.json", `{}`)
    expect refusal("-c locales -f t src") is Refused { warnings: [], reason }
      and reason.starts_with("locales/index.json: a catalog has to be named")
    write_file("locales/fr.json", "\{\n,}")
    expect refusal("-c locales -f t src") is Refused { warnings: [], reason }
      and reason.starts_with("locales/fr.json:2: ")
  })
}

test "a source that can't be read is never passed over" with scenarios {
  with_shop(() => {
    write_file("src/deep/more.vue", "<script>t('old')</script>")
    expect not keys_under(run_command("-c locales -f t src").stdout, "Unused").has("old")

    // A file that can't even be looked at stops the listing of its folder.
    (path, folder) =
      each(("src/deep/more.vue", "src/deep"), ("src/deep", "src"), ("locales/de.json", "locales"))
    main_host().edit_disk(disk => disk.denied.push(path))
    expect refusal("-c locales -f t src") == Refused { reason: "{folder}: access is denied" }
  })
}

test "a source that doesn't balance is refused, though the one before it was read" with scenarios {
  files = [
    ("l/en.json", `{"a": "A", "b": "B"}`),
    ("src/a.js", "t('a');\n"),
    ("src/b.js", "\nt('b);\n"),
  ]
  with_files(files, () => {
    expect refusal(command("")) == Refused { reason: "src/b.js:2: this string is never closed" }
  })
}

test "a source that isn't UTF-8 is refused" with scenarios {
  with_shop(() => {
    write_file("src/wide.js", concat([[0xff, 0xfe], "t('old')"]))
    expect refusal("-c locales -f t src") is Refused { warnings: [], reason }
      and reason.starts_with("src/wide.js: ")
  })
}

test "a byte-order mark may come before a #! line" with scenarios {
  files = [
    ("l/en.json", `{"a": "A", "b": "B", "c": "C"}`),
    ("src/a.js", "React.createElement(Trans, \{i18nKey: 'b'});\n"),
    ("src/b.js", "\u{feff}#!/usr/bin/env -S node (x\nt('a');\n"),
  ]
  stdout = """
    Used:
      a  en
      b  en

    Unused, so they look safe to delete:
      c  en

    3 keys in 1 language: 2 used, 0 possibly used, 1 unused. 0 lookups missing.

    """
  stderr = "keysweep: warning: --fallback gll=en: no language with a catalog tries gll\n"
  expect_outcome(files, "--used --fallback gll=en", CommandResult { exit_code: 1, stdout, stderr })
}

test "a source that's named again counts once, under its first name" with scenarios {
  (named, first) = each(
    ("src src/a.js", "src/a.js"),
    ("src ./src/a.js", "src/a.js"),
    ("./src/a.js src", "./src/a.js"),
  )
  stdout = """
    Missing, so these lookups would find nothing:
      gone  in every language ({first}:1)

    0 keys in 1 language: 0 used, 0 possibly used, 0 unused. 1 lookup missing.

    """
  with_shop(() => {
    write_file("en.json", `{}`)
    write_file("src/app.js", "")
    write_file("src/a.js", "t('gone')")
    expect run_command("-c en.json -f t {named}") == CommandResult { exit_code: 1, stdout }
  })
}

// Each names some of the sources again.
const other_names: List<Text> = [
  "src", "./src/", "src/lib", "src/lib/../a.js", "src/lib/b.vue", "src/c.erb",
]

test "naming sources again changes no report and no warning" (picks: Picks) with scenarios {
  with_shop(() => {
    write_file("src/a.js", `t('gone'); t(key); tc('old'); f("t('a')")`)
    write_file("src/lib/b.vue", `<template>{{ t('lost') }}</template><i18n></i18n>`)
    write_file("src/c.erb", "")
    again = picks.map(number => pick(other_names, number)).join(" ")
    command =
      "-c locales -f t {each("--used", "--json", "--trust-strings --delete --dry-run --force")} src"
    expect run_command("{command} {again}") == run_command(command)
  })
}
