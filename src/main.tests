// Tests the real main's report and exit code, on examples and then against the model.
import json
import server/scenarios { CommandResult, run_command, write_file }
import ./commands { with_project, with_shop }
import ./model
import ./shown { ShownReport, findings_in }

test "the report lists what's doubtful, unused and missing" with scenarios {
  expected = """
    Used:
      brand  en
      title  de, en

    Possibly used:
      errors.404  through errors.* (src/app.js:2)

    Unused, so they look safe to delete:
      coupon\{_one,_other}  en
      old                  de, en
      older                en

    Missing, so these lookups would find nothing:
      errors.*  in de (src/app.js:2)
      titel     in every language (src/app.js:3)

    7 keys in 2 languages: 2 used, 1 possibly used, 4 unused. 2 lookups missing.

    """
  with_shop(() => {
    expect run_command("-c locales -f t src --used")
      == CommandResult { exit_code: 1, stdout: expected }
    expect run_command("-c locales -f t src --fallback en").stdout.ends_with("1 lookup missing.\n")
  })
}

test "--json lists every key" with scenarios {
  with_shop(() => {
    write_file("en.json", `{"title": "", "errors.404": "", "cat_other": ""}`)
    expect run_command("-c en.json -f t src --json").stdout
      == [
        `{"languages":["en"],"used":[{"key":"title"}],`,
        `"possibly_used":[{"key":"errors.404","kept_by":{"keys":["errors.*"],"at":"src/app.js:2"}}],`,
        `"unused":[{"key":"cat_other","plural_of":"cat"}],`,
        `"missing":[{"lookup":{"keys":["titel"],"at":"src/app.js:3"},"languages":["en"]}],`,
        `"opaque_lookups":[]}`,
        "\n",
      ].join("")
  })
}

test "a tidy project exits with 0" with scenarios {
  with_shop(() => {
    write_file("all.ts", "t('title'), t('old')")
    stdout = "2 keys in 1 language: 2 used, 0 possibly used, 0 unused. 0 lookups missing.\n"
    expect run_command("-c locales/de.json -f t all.ts") == CommandResult { stdout }
  })
}

fn expect_as_modeled(project: model.Project) {
  expected = project.findings()
  with_project(project, () => {
    shown = json.decode<ShownReport>(run_command("{project.arguments()} --json").stdout)
    expect shown.findings() == expected
    expect shown.possibly_used.all(
      item => item.kept_by is some(call) and project.explains(call.keys.join(" "), item.key)
    )

    outcome = run_command("{project.arguments()} --used")
    expect findings_in(outcome.stdout) == expected
    expect outcome.stderr == project.warnings()
    expect outcome.stdout.contains(
      "{expected.used.size} used, {expected.possibly_used.size} possibly used, {expected.unused.size} unused."
    )
    expect outcome.exit_code
      == if expected.unused.is_empty() and expected.missing.is_empty() { 0 } else { 1 }
  })
}

test "both reports and the exit code match a model" (project: model.Project) with scenarios {
  set_time_limit(120s)
  expect_as_modeled(project)
}

test "each lookup matches the model beside keys that it nearly reaches" with scenarios {
  expect_as_modeled(each(model.near_misses()))
}
