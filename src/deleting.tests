// These tests run the real main with --delete on a simulated machine.
import server/scenarios { CommandResult, run_command }
import ./main

fn with_files(files: [(Str, Str)], scene: fn()) {
  scenarios.run(main.main, autostart: false, files: files.map(x => (x.0, x.1.bytes)), scene)
}

fn run(options: Str) -> CommandResult { run_command("-c l -f t {options} src") }

const terms = `{"a": "A", "brand": "Acme", "menu": {"old": "Old"}, "n_one": "One", "n_other": "Many", "terms": "Terms of $t(brand)"}`

const aliases =
  "t('a');\nt.rich('terms');\ntc('n', \{count});\nshow('menu', 'old', 'terms'); // 'menu.old'\n"

test "a dry run says what would go and what's spared" with scenarios {
  stdout = """
    Unused, so they look safe to delete:
      brand           en
      menu.old        en
      n\{_one,_other}  en
      terms           en

    Spared, since the sources name them:
      brand           through terms (src/a.js:2)
      n\{_one,_other}  through n (src/a.js:3)
      terms           through terms (src/a.js:2)

    Deletions by file:
      l/en.json  1 key

    6 keys in 1 language: 1 used, 0 possibly used, 5 unused. 0 lookups missing.
    Would delete 1 key from 1 file, and spare 4.

    """
  with_files([("l/en.json", terms), ("src/a.js", aliases)], () => {
    expect run("--delete --dry-run") == CommandResult { exit_code: 1, stdout }
    expect scenarios.read_file("l/en.json") == terms
  })
}

test "the JSON report gains three last fields" with scenarios {
  stdout = [
    `{"languages":["en"],"used":[{"key":"a"}],"possibly_used":[],`,
    `"unused":[{"key":"brand"},{"key":"menu.old"},{"key":"n_one","plural_of":"n"},`,
    `{"key":"n_other","plural_of":"n"},{"key":"terms"}],"missing":[],"opaque_lookups":[],`,
    `"spared":[{"key":"brand","kept_by":{"keys":["terms"],"at":"src/a.js:2"}},`,
    `{"key":"n_one","plural_of":"n","kept_by":{"keys":["n"],"at":"src/a.js:3"}},`,
    `{"key":"n_other","plural_of":"n","kept_by":{"keys":["n"],"at":"src/a.js:3"}},`,
    `{"key":"terms","kept_by":{"keys":["terms"],"at":"src/a.js:2"}}],`,
    `"deleted":[{"file":"l/en.json","keys":["menu.old"]}],"dry_run":true}`,
    "\n",
  ].join("")
  with_files([("l/en.json", terms), ("src/a.js", aliases)], () => {
    expect run("--delete --dry-run --json") == CommandResult { exit_code: 1, stdout }
  })
}

test "--dry-run is a wrong option without --delete" with scenarios {
  with_files([("l/en.json", terms), ("src/a.js", aliases)], () => {
    outcome = run("--dry-run")
    expect outcome.exit_code == 2 and outcome.stdout == ""
    expect outcome.stderr.starts_with("keysweep: --dry-run needs --delete")
  })
}
