// These tests run the real main with --delete on a simulated machine.
import server/scenarios { CommandResult, read_file, run_command, write_file }
import ./main

fn with_files(files: [(Str, Str)], scene: fn()) {
  scenarios.run(main.main, autostart: false, files: files.map(x => (x.0, x.1.bytes)), scene)
}

fn run(options: Str) -> CommandResult { run_command("-c l -f t {options} src") }

const terms = `{"a": "A", "brand": "Acme", "menu": {"old": "Old"}, "n_one": "One", "n_other": "Many", "terms": "Terms of $t(brand)"}`

const aliases =
  "t('a');\nt.rich('terms');\ntc('n', \{count});\nshow('menu', 'old', 'terms'); // 'menu.old'\n"

test "a dry run says what would go and what's spared" with scenarios {
  stdout = """
    Unused, so they look safe to delete:
      brand           en
      menu.old        en
      n\{_one,_other}  en
      terms           en

    Spared, since the sources name them:
      brand           through terms (src/a.js:2)
      n\{_one,_other}  through n (src/a.js:3)
      terms           through terms (src/a.js:2)

    Deletions by file:
      l/en.json  1 key

    6 keys in 1 language: 1 used, 0 possibly used, 5 unused. 0 lookups missing.
    Would delete 1 key from 1 file, and spare 4.

    """
  with_files([("l/en.json", terms), ("src/a.js", aliases)], () => {
    expect run("--delete --dry-run") == CommandResult { exit_code: 1, stdout }
    expect read_file("l/en.json") == terms
  })
}

test "the JSON report gains three last fields" with scenarios {
  stdout = [
    `{"languages":["en"],"used":[{"key":"a"}],"possibly_used":[],`,
    `"unused":[{"key":"brand"},{"key":"menu.old"},{"key":"n_one","plural_of":"n"},`,
    `{"key":"n_other","plural_of":"n"},{"key":"terms"}],"missing":[],"opaque_lookups":[],`,
    `"spared":[{"key":"brand","kept_by":{"keys":["terms"],"at":"src/a.js:2"}},`,
    `{"key":"n_one","plural_of":"n","kept_by":{"keys":["n"],"at":"src/a.js:3"}},`,
    `{"key":"n_other","plural_of":"n","kept_by":{"keys":["n"],"at":"src/a.js:3"}},`,
    `{"key":"terms","kept_by":{"keys":["terms"],"at":"src/a.js:2"}}],`,
    `"deleted":[{"file":"l/en.json","keys":["menu.old"]}],"dry_run":true}`,
    "\n",
  ].join("")
  with_files([("l/en.json", terms), ("src/a.js", aliases)], () => {
    expect run("--delete --dry-run --json") == CommandResult { exit_code: 1, stdout }
  })
}

// Returns the last line on standard error.
fn refusal(options: Str) -> Text {
  before = read_file("l/en.json")
  outcome = run(options)
  expect outcome.exit_code == 2 and outcome.stdout == "" and read_file("l/en.json") == before
  outcome.stderr.lines().last() else panic("a refusal says why")
}

test "--dry-run and --force are wrong options without --delete" with scenarios {
  option = each("--dry-run", "--force")
  with_files([("l/en.json", terms), ("src/a.js", aliases)], () => {
    expect refusal(option) == "keysweep: {option} needs --delete (see --help)"
  })
}

test "it refuses after a warning that a lookup may not have been seen, unless it's forced"
    with scenarios {
  (path, text, warning) = each(
    ("src/b.svelte", "<p>Hello</p>", "1 .svelte"),
    ("l/fr.yml", "a: A", "1 .yml"),
    ("src/b.vue", "<i18n></i18n>", "1 <i18n> block"),
    ("src/a.js", "tr('a', 'terms', 'n')", "nothing calls t"),
  )
  options = "--delete --dry-run"
  with_files([("l/en.json", terms), ("src/a.js", aliases)], () => {
    write_file(path, text)
    message = refusal(options)
    expect message.contains("--exclude") and message.contains("--force")

    forced = run("{options} --force")
    expect forced.exit_code == 1 and forced.stderr.contains(warning)
    expect forced.stdout.contains("Deletions by file:\n  l/en.json  1 key\n")
  })
}

test "nothing else stops a deletion" with scenarios {
  with_files([("l/en.json", terms), ("src/a.js", "t('typo')"), ("src/b.svelte", "")], () => {
    outcome = run("--delete --dry-run --exclude *.svelte --fallback gll=en")
    expect outcome.exit_code == 1 and outcome.stderr.contains("gll=en")
    expect outcome.stdout.ends_with("6 keys from 1 file, and spare 0.\n")
  })
}

test "a file with two namespaces is refused, even if it's forced" with scenarios {
  options = each("--delete --dry-run", "--delete --dry-run --force")
  with_files([("l/en/de.json", `{"a": ""}`), ("src/a.js", "t('a')")], () => {
    expect refusal("{options} -c l/en").contains("one file with different namespaces")
    expect run("-c l/en").exit_code == 0
  })
}
