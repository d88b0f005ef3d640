# Reviews

## 2027-01-07, at b79107a
Four bugs. The first three delete a key that's on screen, with no warning, and exit with 0. None is in `--only`
or in saving.

I ran the built program on:
- 30,000 drawn projects with namespaces, arrays, plurals, includes and `--only`. Each was deleted from twice, and
  the files, the dry run and the check afterwards were compared. Nothing differed.
- Three deletions at once, 150 times, with some killed. No catalog was damaged, and reruns finished the job.
- Odd catalogs: linked, named twice, empty, 80 MB, with CR LF, a byte-order mark or a repeated key.
- About 140 snippets of TSX, Vue and Python, and projects of 100,000 keys.

I ran no interpreter or i18n library, so what the samples ask for comes from reading them. I ran as root, so a
catalog that can't be written wasn't tried.

### Bugs
In 1 and 2, l/en.json is `{"ok": "OK", "errors": {"offline": "O"}}`, and the command is
`tmp/main -c l -f t --trust-strings --delete src`.

**1. With `--trust-strings`, a key is deleted if a method is called on the string that assembles it.** src/a.js:

    t("ok");
    t(`errors.${code}`.toLowerCase());

- Right: `errors.offline` is possibly used, and stays. README.md only asks the user to vouch for strings that are
  "assembled there in one expression that has some of their words", and this is one.
  `t(("errors." + code).toLowerCase())` does keep it.
- Seen: it's called unused, and en.json becomes `{"ok": "OK"}`.
- So too with `"errors.".concat(a).concat(b)`, and Python's `f"errors.{code}".lower()` and
  `"errors.{}".format(code).lower()`. After `const k = "errors.offline".trim(); t(k)`, it's called unused but spared.

**2. With `--trust-strings`, a key is deleted if its line has no semicolon and the next starts with `await`.** src/a.js:

    t("ok")
    async function report(code) {
      const key = `errors.${code}`
      await save()
      toast(t(key))
    }

- Right: `errors.offline` is possibly used, and stays, by the same sentence of README.md. It does if line 3 ends in
  a semicolon, which doesn't change what the code means.
- Seen: it's called unused, and en.json becomes `{"ok": "OK"}`.
- With `const key = "errors.offline"` the key is called unused too, as it is if the next line starts with `typeof`
  or `{`.

**3. A key that only a Vue template in a string looks up is deleted.** l/en.json is `{"ok": "OK", "title": "T"}`,
the command is `tmp/main -c l -f '$t' --delete src`, and src/a.js is:

    app.component("x", {
      template: `<h1>{{ $t('title') }}</h1>`,
      computed: { a() { return this.$t("ok") } },
    })

- Right: `title` stays, or else there's a warning that stops the deletion. It's a lookup by a named function, which
  rule 2 of NOTES.md covers, and README.md doesn't list it among what can't be seen.
- Seen: `title` is called unused and isn't spared, and en.json becomes `{"ok": "OK"}`.

**4. It takes minutes if many files have both a key prefix of their own and a `t(key)`.** en.json and de.json have
the objects `Comp0` to `Comp1999`, each with `label0` to `label49`. There's a source for each N:

    const t = useTranslations("CompN");
    t("label0");
    t(key);

- Right: seconds, as rule 8 says of 100,000 keys. It takes 0.5 s with `t("label1")` for `t(key)`, and about 1 s
  without the prefixes.
- Seen: `tmp/main -c l -f t src` gives the right counts after 183 s. With 500 such files and objects it takes 7 s,
  and with 1,000 it takes 40 s, or 17 s with `--trust-strings`.

### For the owner to decide
I saw each of these. All but the last delete a key that may be in use, without `--force`.
- **A short name is taken for a language.** With locales/app/en.json, or with `-c locales/en` where that has just
  app.json and nav.json, the languages are `app` and `nav`. `t("app:save")` is reported as missing, but by then
  `--delete` has made the files `{}`. Should it refuse when no lookup finds any key?
- **A missing lookup doesn't stop a deletion.** README.md says to look at those first. If en/store is a link to the
  folder en/shop, `t("store/cart:a")` is missing, and `shop/cart:a` is deleted.
- **A hidden prefix is lost more easily than README.md says.** It says "if the bare key exists too", and then
  `Cart.title` is deleted. But with `t("title", values)`, a stale `title_old` is enough, and nothing is missing.
- **Naming only some catalogs.** `-c l/en.json --delete` deletes a `brand` that only l/de.json includes. Nothing
  says that de.json lies beside it, unread.
- **Limits that README.md gives:** `tc("errors." + code)` where `tc` isn't listed, and with `--trust-strings`, a key
  that's built by `+=`. `["errors", code].filter(Boolean).join(".")` likewise loses a flat `"errors.offline"`.
- **Older i18next plurals** such as `key_11` and `key_plural_2` aren't variants of `key`, and are deleted.
- **A valid Vue file is refused,** with exit code 2, if it has `<code v-pre>{{ it's }}</code>`.
