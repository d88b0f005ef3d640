# Reviews

Mended since these were written: bugs 1 to 3 of the first review, bug 1 of the second, and the mistyped `--keep`.
The rest are open.

## 2027-01-07, at b79107a
Four bugs. The first three delete a key that's on screen, with no warning, and exit with 0. None is in `--only`
or in saving.

I ran the built program on:
- 30,000 drawn projects with namespaces, arrays, plurals, includes and `--only`. Each was deleted from twice, and
  the files, the dry run and the check afterwards were compared. Nothing differed.
- Three deletions at once, 150 times, with some killed. No catalog was damaged, and reruns finished the job.
- Odd catalogs: linked, named twice, empty, 80 MB, with CR LF, a byte-order mark or a repeated key.
- About 140 snippets of TSX, Vue and Python, and projects of 100,000 keys.

I ran no interpreter or i18n library, so what the samples ask for comes from reading them. I ran as root, so a
catalog that can't be written wasn't tried.

### Bugs
In 1 and 2, l/en.json is `{"ok": "OK", "errors": {"offline": "O"}}`, and the command is
`tmp/main -c l -f t --trust-strings --delete src`.

**1. With `--trust-strings`, a key is deleted if a method is called on the string that assembles it.** src/a.js:

    t("ok");
    t(`errors.${code}`.toLowerCase());

- Right: `errors.offline` is possibly used, and stays. README.md only asks the user to vouch for strings that are
  "assembled there in one expression that has some of their words", and this is one.
  `t(("errors." + code).toLowerCase())` does keep it.
- Seen: it's called unused, and en.json becomes `{"ok": "OK"}`.
- So too with `"errors.".concat(a).concat(b)`, and Python's `f"errors.{code}".lower()` and
  `"errors.{}".format(code).lower()`. After `const k = "errors.offline".trim(); t(k)`, it's called unused but spared.

**2. With `--trust-strings`, a key is deleted if its line has no semicolon and the next starts with `await`.** src/a.js:

    t("ok")
    async function report(code) {
      const key = `errors.${code}`
      await save()
      toast(t(key))
    }

- Right: `errors.offline` is possibly used, and stays, by the same sentence of README.md. It does if line 3 ends in
  a semicolon, which doesn't change what the code means.
- Seen: it's called unused, and en.json becomes `{"ok": "OK"}`.
- With `const key = "errors.offline"` the key is called unused too, as it is if the next line starts with `typeof`
  or `{`.

**3. A key that only a Vue template in a string looks up is deleted.** l/en.json is `{"ok": "OK", "title": "T"}`,
the command is `tmp/main -c l -f '$t' --delete src`, and src/a.js is:

    app.component("x", {
      template: `<h1>{{ $t('title') }}</h1>`,
      computed: { a() { return this.$t("ok") } },
    })

- Right: `title` stays, or else there's a warning that stops the deletion. It's a lookup by a named function, which
  rule 2 of NOTES.md covers, and README.md doesn't list it among what can't be seen.
- Seen: `title` is called unused and isn't spared, and en.json becomes `{"ok": "OK"}`.

**4. It takes minutes if many files have both a key prefix of their own and a `t(key)`.** en.json and de.json have
the objects `Comp0` to `Comp1999`, each with `label0` to `label49`. There's a source for each N:

    const t = useTranslations("CompN");
    t("label0");
    t(key);

- Right: seconds, as rule 8 says of 100,000 keys. It takes 0.5 s with `t("label1")` for `t(key)`, and about 1 s
  without the prefixes.
- Seen: `tmp/main -c l -f t src` gives the right counts after 183 s. With 500 such files and objects it takes 7 s,
  and with 1,000 it takes 40 s, or 17 s with `--trust-strings`.

### For the owner to decide
I saw each of these. All but the last delete a key that may be in use, without `--force`.
- **A short name is taken for a language.** With locales/app/en.json, or with `-c locales/en` where that has just
  app.json and nav.json, the languages are `app` and `nav`. `t("app:save")` is reported as missing, but by then
  `--delete` has made the files `{}`. Should it refuse when no lookup finds any key?
- **A missing lookup doesn't stop a deletion.** README.md says to look at those first. If en/store is a link to the
  folder en/shop, `t("store/cart:a")` is missing, and `shop/cart:a` is deleted.
- **A hidden prefix is lost more easily than README.md says.** It says "if the bare key exists too", and then
  `Cart.title` is deleted. But with `t("title", values)`, a stale `title_old` is enough, and nothing is missing.
- **Naming only some catalogs.** `-c l/en.json --delete` deletes a `brand` that only l/de.json includes. Nothing
  says that de.json lies beside it, unread.
- **Limits that README.md gives:** `tc("errors." + code)` where `tc` isn't listed, and with `--trust-strings`, a key
  that's built by `+=`. `["errors", code].filter(Boolean).join(".")` likewise loses a flat `"errors.offline"`.
- **Older i18next plurals** such as `key_11` and `key_plural_2` aren't variants of `key`, and are deleted.
- **A valid Vue file is refused,** with exit code 2, if it has `<code v-pre>{{ it's }}</code>`.

## 2027-01-07, again, at c76ab3e
Five more bugs. Each deletes a key that's on screen, with no warning, and exits with 0. The code hasn't changed
since the review above, so its four are still open.

I ran the built program on:
- 9,353 real Python files, and compared 103,760 calls with Python's own parser. No call was lost, and each key that
  I could work out fit its pattern. None of 4,792 real JavaScript files was refused.
- About 110 snippets, mostly of Vue markup and filters, `<Trans>`, contexts and ways to format a key.
- Mistyped options, and odd files: cut short, with names that aren't UTF-8, 300 folders deep, or with another owner.
  A catalog that couldn't be written, under a limit on file size, was left whole, and a rerun finished the job.
- Other kinds of size: 300 languages, 15,000 catalogs, 100,000 sentences as keys, and an array and a chain of includes
  of that length. None took over 10 s.

I ran no JavaScript or i18n library, so what those samples ask for comes from reading them.

### Bugs
In 1, 2 and 5, l/en.json is `{"ok": "OK", "errors": {"offline": "O"}}`, and it becomes `{"ok": "OK"}`. The command is
`tmp/main -c l -f t --delete src`, with `--trust-strings` in 4 and 5.

**1. One tag with a key is enough to stop the refusal for a wrong `--function`.** The code calls `$t`, and the user
wrote `-f t`. src/a.vue:

    <template>
      <i18n-t keypath="ok" />
      <p>{{ $t("errors." + code) }}</p>
    </template>

- Right: it warns that nothing calls `t`, changes nothing and exits with 2, as README.md says under "It refuses".
  It does if line 2 is taken out.
- Seen: there's no warning, and `errors.offline` is deleted.
- So too with `-f tt` for `t`, if there's a `<Trans i18nKey="ok" />` in the sources.

**2. A Vue 2 filter's lookup is lost if another filter in its chain is named `default`, or has a hyphen.** src/a.vue:

    <template><p>{{ 'ok' | t }} {{ 'errors.' + code | t | default('?') }}</p></template>

- Right: `errors.offline` is possibly used, since NOTES.md says that a lookup function may be called as a filter.
  It is with `fallback('?')` for `default('?')`.
- Seen: it's called unused, and deleted.
- So too with `| t | upper-first` and `| snake-case | t`, and in an attribute such as `:title`.

**3. A context in a `<Trans>`'s `values` keeps no key.** l/en.json is `{"friend": "F", "friend_male": "M"}`, and
src/a.jsx is:

    const a = <Trans i18nKey="friend" values={{ context: gender }} />;

- Right: `friend_male` is possibly used, as it is with `tOptions` for `values`. NOTES.md counts `values` among a tag's
  arguments, and has a lookup with a `context` try `key_*`. As I know react-i18next, it merges `values` into the
  lookup's options, but I couldn't run it.
- Seen: en.json becomes `{"friend": "F"}`. So too with `values={values}`, which isn't written out.

**4. With `--trust-strings`, a `<Trans>` loses its key if all its words are in inner tags, or after an entity.**
l/en.json is `{"ok": "OK", "<0>Warning</0>": "W"}`, and src/a.jsx is:

    t("ok");
    const a = <Trans><b>Warning</b></Trans>;

- Right: `<0>Warning</0>` stays. The tag spells out all of it in one expression, which is all that README.md asks
  the user to vouch for. `<Trans><b>Warning</b> here</Trans>` does keep its key.
- Seen: en.json becomes `{"ok": "OK"}`. Likewise `<Trans>&copy; Acme Inc</Trans>` loses `© Acme Inc`.

**5. With `--trust-strings`, a key is deleted if a function fills in its format.** src/a.js:

    t("ok");
    t(util.format("errors.%s", code));

- Right: `errors.offline` stays, since it's "assembled there in one expression that has some of their words".
- Seen: it's called unused, and deleted.
- So too with `sprintf("errors.%s", code)`, and Python's `Template("errors.$code").substitute(code=code)`. This is
  near the first review's bug 1, but the string here has no gap that the program knows of.

### For the owner to decide
I saw each of these. The first five delete something that may be needed, without `--force`, and exit with 0.
- **A mistyped `--keep` passes in silence.** `--keep 'sever.*'` matches nothing, and `server.a` is deleted. So is all
  of en/server.json with `--keep server`, though `t("server")` would keep it. An `--only` that matches nothing is
  warned of, and that mistake does less harm. Should this one refuse?
- **So does a second `--function` that nothing calls,** as in `-f t -f tx` for `tc`.
- **What isn't a message is deleted as unused:** `$schema`, `@@locale`, and a note for translators such as
  `"@ok": {"description": "…"}`, even where `ok` is used.
- **With `--trust-strings`, the text between tags isn't a string.** `<Label>Save</Label>` loses `Save` where `Label`
  calls `t(children)`. README.md only says that such text spares nothing.
- **Lookups that aren't seen,** if their key has a gap: `i18n.getFixedT(lng)("errors." + code)`, which has no name to
  list, Vue 2's `<i18n v-bind="{path: …}">` and `<component is="i18n" :path="…">`, and `:labelKey` with
  `--attribute label-key`.
- **A source in UTF-16 with no byte-order mark** is read as having no lookups, and isn't refused. Its keys are deleted.
- **An index.js among the catalogs** stops every deletion from that folder. The message suggests `--exclude`, which
  doesn't help, and `--force` also waives the refusal for unsearched sources.
- **With `--trust-strings`, a key with no letter or digit,** such as `"%"`, is called unused though it's written in
  the sources. It's spared.
- **A valid .tsx file is refused,** with exit code 2, if it has `type F = <T>(x: T) => T` and later `<T>Hi</T>`.
