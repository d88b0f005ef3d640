// Tests the real main's report and exit code, on examples and then against the model.
import json
import server/scenarios { CommandResult, run_command, write_file }
import ./commands { expect_outcome, with_files, with_project, with_shop }
import ./model
import ./shown { ShownReport, findings_in }

test "the report lists what's doubtful, unused and missing" with scenarios {
  expected = """
    Used:
      brand  en
      title  de, en

    Possibly used:
      errors.404  through errors.* (src/app.js:2)

    Unused, so they look safe to delete:
      coupon\{_one,_other}  en
      old                  de, en
      older                en

    Missing, so these lookups would find nothing:
      errors.*  in de (src/app.js:2)
      titel     in every language (src/app.js:3)

    7 keys in 2 languages: 2 used, 1 possibly used, 4 unused. 2 lookups missing.

    """
  with_shop(() => {
    expect run_command("-c locales -f t src --used")
      == CommandResult { exit_code: 1, stdout: expected }
    expect run_command("-c locales -f t src --fallback en").stdout.ends_with("1 lookup missing.\n")
  })
}

test "--json lists every key" with scenarios {
  with_shop(() => {
    write_file("en.json", `{"title": "", "errors.404": "", "cat_other": ""}`)
    expect run_command("-c en.json -f t src --json").stdout
      == [
        `{"languages":["en"],"used":[{"key":"title"}],`,
        `"possibly_used":[{"key":"errors.404","kept_by":{"keys":["errors.*"],"at":"src/app.js:2"}}],`,
        `"unused":[{"key":"cat_other","plural_of":"cat"}],`,
        `"missing":[{"lookup":{"keys":["titel"],"at":"src/app.js:3"},"languages":["en"]}],`,
        `"opaque_lookups":[]}`,
        "\n",
      ].join("")
  })
}

test "a tidy project exits with 0" with scenarios {
  with_shop(() => {
    write_file("all.ts", "t('title'), t('old')")
    stdout = "2 keys in 1 language: 2 used, 0 possibly used, 0 unused. 0 lookups missing.\n"
    expect run_command("-c locales/de.json -f t all.ts") == CommandResult { stdout }
  })
}

test "an include is missing where the text is null, and where that's the fallback" with scenarios {
  files = [
    ("l/en.json", `{"hi": "Hi $t(name)", "name": "N", "bye": "Bye"}`),
    ("l/pt.json", `{"hi": "Oi $t(name)", "name": null, "bye": "Tchau"}`),
    ("l/pt_br.json", `{"name": "Nome"}`),
    ("l/gl.json", `{"bye": "Adeus"}`),
    ("src/a.js", "t('hi');\nt('bye');\n"),
  ]
  stdout = """
    Missing, so these lookups would find nothing:
      name  in gl, pt (message hi)

    3 keys in 4 languages: 3 used, 0 possibly used, 0 unused. 1 lookup missing.

    """
  expect_outcome(files, "--fallback gl=pt", CommandResult { exit_code: 1, stdout })
}

test "a Python project's keys may be assembled in each way" with scenarios {
  files = [
    ("l/en.json", `{"a": {"x": ""}, "b": {"x": ""}, "c": {"x": "", "y": ""}, "d": "", "old": ""}`),
    (
      "src/a.py",
      "_(f\"a.\{k}\")\n_(\"b.%s\" % k)\n_(\"\{}.y\".format(k))\n_(\"d\")  # _(\"old\")\n",
    ),
  ]
  stdout = """
    Possibly used:
      a.x  through a.* (src/a.py:1)
      b.x  through b.* (src/a.py:2)
      c.y  through *.y (src/a.py:3)

    Unused, so they look safe to delete:
      c.x  en
      old  en

    6 keys in 1 language: 1 used, 3 possibly used, 2 unused. 0 lookups missing.

    """
  with_files(files, () => {
    expect run_command("-c l -f _ src") == CommandResult { exit_code: 1, stdout }
  })
}

test "a Vue project's keys may be in filters, directives and attributes" with scenarios {
  files = [
    (
      "l/en.json",
      `{"a": "@:brand", "b": "B", "c": "C", "brand": "Acme", "old": "@:older", "older": "O"}`,
    ),
    (
      "src/a.vue",
      "<template>\n<p>\{\{ 'a' | $t }}</p>\n<p v-t=\"'b'\" />\n<Tab label-key=\"c\" />\n<!-- \{\{ $t('old') }} -->\n</template>\n",
    ),
  ]
  stdout = """
    Used:
      a      en
      b      en
      brand  en
      c      en

    Unused, so they look safe to delete:
      old    en
      older  en

    6 keys in 1 language: 4 used, 0 possibly used, 2 unused. 0 lookups missing.

    """
  with_files(files, () => {
    expect run_command("-c l -f $t --attribute labelKey --used src")
      == CommandResult { exit_code: 1, stdout }
  })
}

test "--trust-strings, --keep and --exclude work together" with scenarios {
  files = [
    ("l/en.json", `{"ok": "", "errors": {"offline": ""}, "server": {"down": ""}, "old": ""}`),
    ("src/a.js", "t('ok');\nk = 'errors.offline'.trim();\nk = `errors.$\{code}`;\nt(k);\n"),
    ("src/dist/b.js", "t('old');\n"),
  ]
  stdout = [
    `{"languages":["en"],"used":[{"key":"ok"}],`,
    `"possibly_used":[{"key":"errors.offline","kept_by":{"keys":["errors.*"],"at":"src/a.js:3"}},`,
    `{"key":"server.down","kept_by":{"keys":["server.*"],"at":"--keep"}}],`,
    `"unused":[{"key":"old"}],"missing":[],"opaque_lookups":[{"keys":["*"],"at":"src/a.js:4"}]}`,
    "\n",
  ].join("")
  options = "--trust-strings --keep server.* --exclude dist --json"
  expect_outcome(files, options, CommandResult { exit_code: 1, stdout })
}

fn expect_as_modeled(project: model.Project) {
  expected = project.findings()
  with_project(project, () => {
    shown = json.decode<ShownReport>(run_command("{project.arguments()} --json").stdout)
    expect shown.findings() == expected
    expect shown.possibly_used.all(
      item => item.kept_by is some(call) and project.explains(call.keys.join(" "), item.key)
    )

    outcome = run_command("{project.arguments()} --used")
    expect findings_in(outcome.stdout) == expected
    expect outcome.stderr == project.warnings()
    expect outcome.stdout.contains(
      "{expected.used.size} used, {expected.possibly_used.size} possibly used, {expected.unused.size} unused."
    )
    expect outcome.exit_code
      == if expected.unused.is_empty() and expected.missing.is_empty() { 0 } else { 1 }
  })
}

test "both reports and the exit code match a model" (project: model.Project) with scenarios {
  set_time_limit(120s)
  expect_as_modeled(project)
}

test "each lookup matches the model beside keys that it nearly reaches" with scenarios {
  expect_as_modeled(each(model.near_misses()))
}
