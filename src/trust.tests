// These tests run the real main with --trust-strings on a simulated machine.
import server/scenarios { CommandResult, read_file, run_command, write_file }
import ./commands { run, with_files, with_shop }

test "with --trust-strings, a variable only holds strings from the sources" with scenarios {
  with_shop(() => {
    write_file("src/tabs.js", "export const tabs = ['coupon', 'not a key']  // 'old'")
    expect run_command("-c locales -f t src --trust-strings") == run_command("-c locales -f t src")

    write_file("src/any.js", "t([tabs[0], 'older'])")
    stdout = run_command("-c locales -f t src --trust-strings").stdout
    expect stdout.contains("through coupon (src/tabs.js:1)")
    expect stdout.ends_with("2 used, 4 possibly used, 1 unused. 2 lookups missing.\n")
  })
}

test "a trusted string still gets the lookup's context" with scenarios {
  with_shop(() => {
    write_file("en.json", `{"friend": "", "friend_female": ""}`)
    write_file("one.js", `const key = 'friend'; t(key, {context})`)
    expect run_command("-c en.json -f t one.js --trust-strings").exit_code == 0
  })
}

// The source has `t("ok")`, a string that keeps errors.offline, and a lookup that could be
// anything.
fn expect_kept(file: Str, code: Str, through: Str, lookup_line: Int) {
  stdout = """
    Possibly used:
      errors.offline  through {through}

    Unused, so they look safe to delete:
      old  en

    Lookups that were trusted to ask only for strings in the sources:
      *  {file}:{lookup_line}

    Deletions by file:
      l/en.json  1 key

    3 keys in 1 language: 1 used, 1 possibly used, 1 unused. 0 lookups missing.
    Deleted 1 key from 1 file, and spared 0.

    """
  files = [("l/en.json", `{"ok": "OK", "errors": {"offline": "O"}, "old": "X"}`), (file, code)]
  with_files(files, () => {
    expect run("--trust-strings --delete") == CommandResult { stdout }
    expect read_file("l/en.json") == `{"ok": "OK", "errors": {"offline": "O"}}`
  })
}

test "a string is trusted though a method is called on it" with scenarios {
  (file, line, key) = each(
    ("src/a.js", "t(`errors.$\{code}`.toLowerCase());", "errors.*"),
    ("src/a.js", `t(("errors." + code).toLowerCase());`, "errors.*"),
    ("src/a.js", `t("errors.".concat(a).concat(b));`, "errors.*"),
    ("src/a.js", `k = "errors.offline".trim(); t(k);`, "errors.offline"),
    ("src/a.py", `t(f"errors.{code}".lower())`, "errors.*"),
    ("src/a.py", `t("errors.{}".format(code).lower())`, "errors.*"),
  )
  expect_kept(file, "t(\"ok\");\n{line}\n", through: "{key} ({file}:2)", lookup_line: 2)
}

test "a string is trusted with or without a semicolon after it" with scenarios {
  (string, key) = each(("`errors.$\{code}`", "errors.*"), (`"errors.offline"`, "errors.offline"))
  code = """
    t("ok")
    async function report(code) \{
      const key = {string}{each(";", "")}
      {each("await save()", "typeof save", `{ save() }`)}
      toast(t(key))
    }

    """
  expect_kept("src/a.js", code, through: "{key} (src/a.js:3)", lookup_line: 5)
}

test "a key's end is trusted with or without a semicolon after it" with scenarios {
  code = "t('ok')\nkey = start + '.offline'{each(";", "")}\nawait a + 'b'\nt(key)\n"
  expect_kept("src/a.js", code, through: "*.offline (src/a.js:2)", lookup_line: 4)
}
