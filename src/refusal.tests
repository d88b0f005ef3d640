// Tests when the real main refuses to delete, and what --force waives.
import server/scenarios { CommandResult, read_file, write_file }
import ./commands { aliases, command, one_old, refusal, run, terms, with_files }

test "--dry-run, --force and --only are wrong options without --delete" with scenarios {
  (option, value) = each(("--dry-run", ""), ("--force", ""), ("--only", " menu"))
  with_files([("l/en.json", terms), ("src/a.js", aliases)], () => {
    expect refusal(command(option + value)).reason == "{option} needs --delete (see --help)"
  })
}

test "it refuses after a warning that a lookup may not have been seen, unless it's forced"
    with scenarios {
  (path, text, warning, advice) = each(
    ("src/b.svelte", "<p>Hello</p>", "1 .svelte", "Use --exclude for sources"),
    ("l/fr.yml", "a: A", "1 .yml", "Move the other files"),
    ("src/b.vue", "<i18n></i18n>", "1 <i18n> block", "Move each <i18n> block's messages"),
    ("src/a.js", "tr('a', 'terms', 'n')", "nothing calls t", "Give --function"),
  )
  options = each("--delete", "--delete --dry-run", "--delete --only menu")
  with_files([("l/en.json", terms), ("src/a.js", aliases)], () => {
    write_file(path, text)
    message = refusal(command(options)).reason
    expect message.contains(advice) and message.ends_with("Or use --force to go ahead")
    expect message.count(". ") == 2

    forced = run("{options} --force")
    expect forced.exit_code == 1 and forced.stderr.contains(warning)
    expect forced.stdout.contains("Deletions by file:\n  l/en.json  1 key\n")
  })
}

test "--force still spares" with scenarios {
  files = [
    ("l/en.json", `{"a": "A", "b": "B", "c": "C"}`),
    ("src/a.js", "t('a');\nconst label = 'c';\n"),
    ("src/b.svelte", "<p>Hello</p>\n"),
  ]
  stdout = """
    Unused, so they look safe to delete:
      b  en
      c  en

    Spared, since the sources name them:
      c  through c (src/a.js:2)

    Deletions by file:
      l/en.json  1 key

    3 keys in 1 language: 1 used, 0 possibly used, 2 unused. 0 lookups missing.
    Deleted 1 key from 1 file, and spared 1.

    """
  stderr = "keysweep: warning: files that weren't searched: 1 .svelte\n"
  with_files(files, () => {
    expect refusal(command("--delete")).reason.contains("--force")
    expect run("--delete --force") == CommandResult { exit_code: 1, stdout, stderr }
    expect read_file("l/en.json") == `{"a": "A", "c": "C"}`
  })
}

test "nothing else stops a deletion" with scenarios {
  with_files([("l/en.json", terms), ("src/a.js", "t('typo')"), ("src/b.svelte", "")], () => {
    outcome = run("--delete --dry-run --exclude *.svelte --fallback gll=en")
    expect outcome.exit_code == 1 and outcome.stderr.contains("gll=en")
    expect outcome.stdout.ends_with("6 keys from 1 file, and spare 0.\n")
  })
}

test "a file with two namespaces is refused, even if it's forced" with scenarios {
  options = each("--delete", "--delete --dry-run", "--delete --force", "--delete --only a")
  with_files([("l/en/de.json", `{"a": ""}`), ("src/a.js", "t('a')")], () => {
    expect refusal(command("{options} -c l/en")).reason
      .contains("one file with different namespaces")
    expect run("-c l/en").exit_code == 0
  })
}

test "it refuses to make a trusted lookup missing, by deleting all that a language has for it"
    with scenarios {
  files = [
    ("l/de.json", `{"old": "Alt"}`),
    ("l/en.json", `{"a": "A", "old": "Old"}`),
    ("src/a.js", "key = 'a'; t(key)"),
  ]
  with_files(files, () => {
    expect refusal(command("--trust-strings --delete {each("", "--force", "--dry-run")}")).reason
      .contains("the lookup at src/a.js:1 would then be missing in de.")
    expect run("--trust-strings --delete --fallback en").exit_code == 0
    expect read_file("l/de.json") == `{}`
  })
}

test "the refusal names the line of that lookup, and not of its string" with scenarios {
  files = [
    ("l/en.json", `{"a": "A", "old": "Old"}`),
    ("l/de.json", `{"old": "Alt"}`),
    ("src/a.js", "const key = 'a';\nt(key);\n"),
  ]
  with_files(files, () => {
    expect refusal(command("--trust-strings --delete --force")).reason
      .contains("src/a.js:2 would then be missing in de")
  })
}

test "with --only, it's the narrowed deletion that mustn't make a lookup missing" with scenarios {
  files = [
    ("l/de.json", `{"old": "Alt", "sale": "Angebot"}`),
    ("l/en.json", one_old),
    ("src/a.js", "key = 'a'; t(key)"),
  ]
  with_files(files, () => {
    expect refusal(command("--trust-strings --delete --only old --only sale")).reason
      .contains("missing in de.")
    expect run("--trust-strings --delete --only sale").exit_code == 1
    expect read_file("l/de.json") == `{"old": "Alt"}`
  })
}
