// Helpers for the tests that run the real main on a simulated machine.
import server/scenarios { CommandResult, main_host, run_command }
import ./main
import ./model

// Takes each file's path and text.
pub fn with_files(files: [(Str, Str)], scene: fn()) {
  scenarios.run(main.main, autostart: false, files: files.map(x => (x.0, x.1.bytes)), scene)
}

pub fn with_project(project: model.Project, scene: fn()) {
  files = project.files()
  with_files(files.map(x => (x.0[..], x.1[..])), scene)
}

// Checks the catalogs in l against the calls of t in src.
pub fn command(options: Str) -> Text { "-c l -f t {options} src" }

pub fn run(options: Str) -> CommandResult { run_command(command(options)) }

pub fn expect_outcome(files: [(Str, Str)], options: Str, expected: CommandResult) {
  with_files(files, () => { expect run(options) == expected })
}

// The lines on standard error. The last is the reason, which is given without the program's name.
pub data Refused { warnings: List<Text> = [], reason: Text }

// The command has to exit with 2, print no report and change no file.
pub fn refusal(arguments: Str) -> Refused {
  before = main_host().edit_disk(disk => disk.files)
  outcome = run_command(arguments)
  expect outcome.exit_code == 2 and outcome.stdout == ""
  expect main_host().edit_disk(disk => disk.files) == before

  var warnings = outcome.stderr.lines().map(line => "{line}")
  last = warnings.pop() else panic("a refusal says why")
  Refused { warnings, reason: last.strip_prefix("keysweep: ") else panic("it names the program") }
}

const english = `
  {
    "title": "$t(brand) shop", "brand": "Acme", "errors": {"404": "Gone"},
    "old": "$t(older)", "older": "", "coupon_one": "", "coupon_other": ""
  }
  `

const app = """
  show(t('title'))  // t('old')
  show(t('errors.' + code))
  show(t('titel'))
  """

pub fn with_shop(scene: fn()) {
  files = [
    ("locales/en.json", english),
    ("locales/de.json", `{"title": "Laden", "old": ""}`),
    ("src/app.js", app),
  ]
  with_files(files, scene)
}

// A catalog and a source, whose aliases spare all the unused keys but menu.old.
pub const terms = `{"a": "A", "brand": "Acme", "menu": {"old": "Old"}, "n_one": "One", "n_other": "Many", "terms": "Terms of $t(brand)"}`

pub const aliases =
  "t('a');\nt.rich('terms');\ntc('n', \{count});\nshow('menu', 'old', 'terms'); // 'menu.old'\n"

pub const one_old = `{"a": "A", "old": "Old"}`
