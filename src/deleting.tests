// Tests what the real main deletes, spares and leaves, on examples and then against the model.
import json
import server/scenarios { CommandResult, read_file, run_command }
import ./commands { aliases, one_old, run, terms, with_files, with_project }
import ./model { Findings }
import ./shown { ShownDeletion, ShownReport, findings_in, keys_under }

test "the unused keys go from every language, and nothing else does" with scenarios {
  english = """
    \{
      "a": "Caf\\u00e9",
      "sale": \{
        "days_one": "Day",
        "days_other": "Days"
      },
      "todo": \{},
      "old": "Old"
    }

    """
  files = [
    ("l/en.json", english),
    ("l/de.json", `{"old": null, "a": "A", "sale.days_one": "Tag", "old": null}`),
    ("l/fr.json", `{"a":"A"}`),
    ("src/a.js", "t('a'); // t('old')\n"),
  ]
  stdout = """
    Unused, so they look safe to delete:
      old                     en
      sale.days\{_one,_other}  de, en

    Deletions by file:
      l/de.json  2 keys
      l/en.json  3 keys

    4 keys in 3 languages: 1 used, 0 possibly used, 3 unused. 0 lookups missing.
    Deleted 3 keys from 2 files, and spared 0.

    """
  afterward = """
    Used:
      a  de, en, fr

    1 key in 3 languages: 1 used, 0 possibly used, 0 unused. 0 lookups missing.

    """
  with_files(files, () => {
    expect run("--delete --dry-run").exit_code == 1
    expect run("--delete") == CommandResult { stdout }
    expect read_file("l/en.json") == "\{\n  \"a\": \"Caf\\u00e9\",\n  \"todo\": \{}\n}\n"
    expect read_file("l/de.json") == `{"a": "A"}`
    expect run("--used") == CommandResult { stdout: afterward }
  })
}

test "no item is renumbered, and no file is removed" with scenarios {
  files = [
    ("l/en/app.json", `{"steps": ["One", {}, "Three", "Four"], "cart": {"title": "Cart"}}`),
    ("l/en/promo.json", "\{\n  \"old\": \"Old\"\n}\n"),
    ("src/a.js", "t('app:steps.2');\nt('title');\n"),
  ]
  possibly_used = """
    Possibly used:
      app:cart.title  through title (src/a.js:2)
      app:steps.0     through app:steps.2 (src/a.js:1)
    """
  missing = """
    Missing, so these lookups would find nothing:
      title  in every language (src/a.js:2)
    """
  first = """
    {possibly_used}

    Unused, so they look safe to delete:
      app:steps.3  en
      promo:old    en

    {missing}

    Deletions by file:
      l/en/app.json    1 key
      l/en/promo.json  1 key

    5 keys in 1 language: 1 used, 2 possibly used, 2 unused. 1 lookup missing.
    Deleted 2 keys from 2 files, and spared 0.

    """
  second = """
    Used:
      app:steps.2  en

    {possibly_used}

    {missing}

    3 keys in 1 language: 1 used, 2 possibly used, 0 unused. 1 lookup missing.
    Deleted 0 keys from 0 files, and spared 0.

    """
  with_files(files, () => {
    expect run("--delete") == CommandResult { exit_code: 1, stdout: first }
    expect read_file("l/en/promo.json") == "\{}\n"
    expect run("--delete --used") == CommandResult { exit_code: 1, stdout: second }
  })
}

test "a dry run says what would go and what's spared" with scenarios {
  stdout = """
    Unused, so they look safe to delete:
      brand           en
      menu.old        en
      n\{_one,_other}  en
      terms           en

    Spared, since the sources name them:
      brand           through terms (src/a.js:2)
      n\{_one,_other}  through n (src/a.js:3)
      terms           through terms (src/a.js:2)

    Deletions by file:
      l/en.json  1 key

    6 keys in 1 language: 1 used, 0 possibly used, 5 unused. 0 lookups missing.
    Would delete 1 key from 1 file, and spare 4.

    """
  with_files([("l/en.json", terms), ("src/a.js", aliases)], () => {
    expect run("--delete --dry-run") == CommandResult { exit_code: 1, stdout }
    expect read_file("l/en.json") == terms
  })
}

test "the JSON report of a deletion ends with spared, deleted and dry_run" with scenarios {
  stdout = [
    `{"languages":["en"],"used":[{"key":"a"}],"possibly_used":[],`,
    `"unused":[{"key":"brand"},{"key":"menu.old"},{"key":"n_one","plural_of":"n"},`,
    `{"key":"n_other","plural_of":"n"},{"key":"terms"}],"missing":[],"opaque_lookups":[],`,
    `"spared":[{"key":"brand","kept_by":{"keys":["terms"],"at":"src/a.js:2"}},`,
    `{"key":"n_one","plural_of":"n","kept_by":{"keys":["n"],"at":"src/a.js:3"}},`,
    `{"key":"n_other","plural_of":"n","kept_by":{"keys":["n"],"at":"src/a.js:3"}},`,
    `{"key":"terms","kept_by":{"keys":["terms"],"at":"src/a.js:2"}}],`,
    `"deleted":[{"file":"l/en.json","keys":["menu.old"]}],"dry_run":□}`,
    "\n",
  ].join("")
  with_files([("l/en.json", terms), ("src/a.js", aliases)], () => {
    expect run("--delete --dry-run --json")
      == CommandResult { exit_code: 1, stdout: stdout.replace("□", "true") }
    expect run("--delete --json")
      == CommandResult { exit_code: 1, stdout: stdout.replace("□", "false") }
    expect read_file("l/en.json") == terms.replace(`"menu": {"old": "Old"}, `, "")
  })
}

test "--only deletes one feature's keys, and leaves the rest for later" with scenarios {
  english = `{"old": "Old", "sale": {"banner": "Sale", "days_one": "Day", "days_other": "Days", "title": "Offers"}}`
  files = [
    ("l/en.json", english),
    ("l/de.json", `{"old": "Alt", "sale.banner": "Angebot"}`),
    ("src/a.js", "t('sale.title');\n"),
  ]
  stdout = """
    Unused, so they look safe to delete:
      old                     de, en
      sale.banner             de, en
      sale.days\{_one,_other}  en

    Deletions by file:
      l/de.json  1 key
      l/en.json  3 keys

    5 keys in 2 languages: 1 used, 0 possibly used, 4 unused. 0 lookups missing.
    Deleted 3 keys from 2 files, spared 0, and left 1.

    """
  afterward = """
    Used:
      sale.title  en

    Unused, so they look safe to delete:
      old  de, en

    2 keys in 2 languages: 1 used, 0 possibly used, 1 unused. 0 lookups missing.

    """
  with_files(files, () => {
    expect run("--fallback en --delete --only sale.*") == CommandResult { exit_code: 1, stdout }
    expect read_file("l/de.json") == `{"old": "Alt"}`
    expect read_file("l/en.json") == `{"old": "Old", "sale": {"title": "Offers"}}`
    expect run("--fallback en --used") == CommandResult { exit_code: 1, stdout: afterward }
  })
}

test "with --only, both reports have every unused and spared key, and say what's left"
    with scenarios {
  app = `{"a": "A", "help": "Help", "n_one": "One", "n_other": "Many", "sale": {"banner": "Sale", "terms": "Terms"}}`
  files = [
    ("l/en/app.json", app),
    ("l/en/promo.json", `{"code": "Code"}`),
    ("src/a.js", "t('a');\nt.rich('sale.terms');\ntc('help');\n"),
  ]
  as_text = """
    Unused, so they look safe to delete:
      app:help            en
      app:n\{_one,_other}  en
      app:sale.banner     en
      app:sale.terms      en
      promo:code          en

    Spared, since the sources name them:
      app:help        through help (src/a.js:3)
      app:sale.terms  through sale.terms (src/a.js:2)

    Deletions by file:
      l/en/app.json    1 key
      l/en/promo.json  1 key

    7 keys in 1 language: 1 used, 0 possibly used, 6 unused. 0 lookups missing.
    Would delete 2 keys from 2 files, spare 2, and leave 2.

    """
  as_json = [
    `{"languages":["en"],"used":[{"key":"app:a"}],"possibly_used":[],"unused":[{"key":"app:help"},`,
    `{"key":"app:n_one","plural_of":"app:n"},{"key":"app:n_other","plural_of":"app:n"},`,
    `{"key":"app:sale.banner"},{"key":"app:sale.terms"},{"key":"promo:code"}],`,
    `"missing":[],"opaque_lookups":[],`,
    `"spared":[{"key":"app:help","kept_by":{"keys":["help"],"at":"src/a.js:3"}},`,
    `{"key":"app:sale.terms","kept_by":{"keys":["sale.terms"],"at":"src/a.js:2"}}],`,
    `"deleted":[{"file":"l/en/app.json","keys":["app:sale.banner"]},`,
    `{"file":"l/en/promo.json","keys":["promo:code"]}],"dry_run":false,`,
    `"left":[{"key":"app:n_one","plural_of":"app:n"},{"key":"app:n_other","plural_of":"app:n"}]}`,
    "\n",
  ].join("")
  with_files(files, () => {
    expect run("--delete --dry-run --only sale --only promo:*")
      == CommandResult { exit_code: 1, stdout: as_text }
    expect run("--delete --json --only sale --only promo:*")
      == CommandResult { exit_code: 1, stdout: as_json }
  })
}

test "--only deletes no used key that it matches" with scenarios {
  stdout = """
    Unused, so they look safe to delete:
      old  en

    2 keys in 1 language: 1 used, 0 possibly used, 1 unused. 0 lookups missing.
    Deleted 0 keys from 0 files, spared 0, and left 1.

    """
  with_files([("l/en.json", one_old), ("src/a.js", "t('a');\n")], () => {
    expect run("--delete --only a") == CommandResult { exit_code: 1, stdout }
    expect read_file("l/en.json") == one_old
  })
}

test "nothing is deleted if no pattern matches a key" with scenarios {
  with_files([("l/en.json", one_old), ("src/a.js", "t('a');\n")], () => {
    outcome = run("--delete --only slae.* --only ol")
    expect outcome.stderr.lines().size == 2 and read_file("l/en.json") == one_old
    expect outcome.exit_code == 1
  })
}

test "--only exits with 0 once nothing is left, but not in a dry run" with scenarios {
  with_files([("l/en.json", one_old), ("src/a.js", "t('a');\n")], () => {
    dry_run = run("--delete --only old --dry-run")
    expect dry_run.exit_code == 1
    expect dry_run.stdout.ends_with("Would delete 1 key from 1 file, spare 0, and leave 0.\n")

    outcome = run("--delete --only old --json")
    expect outcome.exit_code == 0 and outcome.stdout.ends_with(`"dry_run":false,"left":[]}` + "\n")
  })
}

test "a key that matches is left if deleting it would break one that's left" with scenarios {
  catalog =
    `{"a": "A", "old": "$t(s1)", "s1": "", "s2": "", "n_one": "", "n_other": "", "l": ["", ""]}`
  with_files([("l/en.json", catalog), ("src/a.js", "t('a')")], () => {
    expect run("--delete --only s* --only n_one --only l.0").stdout
      .ends_with("Deleted 1 key from 1 file, spared 0, and left 6.\n")
    expect read_file("l/en.json") == catalog.replace(`"s2": "", `, "")
  })
}

test "a key that matches is left if an unused key that doesn't match includes it" with scenarios {
  files = [
    ("l/en.json", `{"a": "A", "old": "$t(sale.name)", "sale": {"name": "N", "banner": "B"}}`),
    ("src/a.js", "t('a');\n"),
  ]
  stdout = """
    Unused, so they look safe to delete:
      old          en
      sale.banner  en
      sale.name    en

    Deletions by file:
      l/en.json  1 key

    4 keys in 1 language: 1 used, 0 possibly used, 3 unused. 0 lookups missing.
    Deleted 1 key from 1 file, spared 0, and left 2.

    """
  with_files(files, () => {
    expect run("--delete --only sale.*") == CommandResult { exit_code: 1, stdout }
    expect read_file("l/en.json") == `{"a": "A", "old": "$t(sale.name)", "sale": {"name": "N"}}`
  })
}

fn expect_deletion_as_modeled(project: model.Project, only: [model.Only]) {
  (before, spared, left) = (project.findings(), project.spared(), project.left(only))
  deleted = before.unused.filter(id => not spared.has(id) and not left.has(id))
  staying = (spared.keys() + left).sorted()
  command =
    "{project.arguments()} --delete --force" + only.map(one => " --only {one.text}").join("")
  files = project.files()
  with_project(project, () => {
    if project.without(deleted).findings().missing != before.missing {
      expect project.arguments().contains("--trust-strings")
      expect run_command(command).exit_code == 2
      expect files.all(((path, text)) => read_file(path) == text)
      return
    }

    dry_run = run_command("{command} --dry-run").stdout
    expect findings_in(dry_run).unused == before.unused
    expect keys_under(dry_run, "Spared") == spared.keys().sorted()
    leaving = if only.is_empty() { "" } else { ", and leave {left.size}" }
    expect dry_run.contains("Would delete {deleted.size} key")
      and dry_run.ends_with(" spare {spared.size}{leaving}.\n")
    expect files.all(((path, text)) => read_file(path) == text)

    outcome = run_command("{command} --json")
    shown = json.decode<ShownDeletion>(outcome.stdout)
    expect json.decode<ShownReport>(outcome.stdout).findings() == before
    expect Map.of(shown.spared, item => (item.key, "{item.kept_by?.at else ""}")) == spared
    expect shown.deleted.map(item => (item.file, item.keys)) == project.losses(deleted)
    expect shown.left.map(items => items.map(item => item.key).sorted())
      == if only.is_empty() { none } else { left }
    expect outcome.stderr == project.warnings() + project.warnings_of(only)
    expect outcome.exit_code == if staying.is_empty() and before.missing.is_empty() { 0 } else { 1 }
    expect project.files(deleted).all(((path, text)) => read_file(path) == text)

    afterward = json.decode<ShownReport>(run_command("{project.arguments()} --json").stdout)
    expect afterward.findings() == Findings { ..before, unused: staying }
  })
}

test "a deletion matches the model, and leaves just the spared keys unused" (project: model.Project)
    with scenarios {
  set_time_limit(120s)
  expect_deletion_as_modeled(project, [])
}

test "each string spares as the model does beside keys that it nearly names" with scenarios {
  set_time_limit(120s)
  expect_deletion_as_modeled(each(model.near_misses()), [])
}

test "a deletion with --only matches the model" (project: model.Project, only: model.Onlys)
    with scenarios {
  set_time_limit(120s)
  expect_deletion_as_modeled(project, only)
}

test "each pattern matches the model beside each include of a key that's left" with scenarios {
  set_time_limit(120s)
  expect_deletion_as_modeled(each(model.left_includers()), [each(model.Only.all)])
}
