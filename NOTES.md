# Notes

## Open questions
None.

## Rules that must always hold
The limits in README.md are the known exceptions.

1. Every key in my catalogs is in exactly one of used, possibly used and unused.
2. A key that one of my lookups could produce is never called unused. If a lookup reaches no key, that
   covers all that it would reach under a prefix.
3. With `--trust-strings`, what `t(key)` could produce rests on my word. Still, a key that's written or
   assembled in one expression is never called unused because of a method that's called on that string,
   or of what's on the next line. That doesn't cover a method that's called on an array before it's joined.
4. A mention in a comment, or in a message that's itself unused, keeps no key alive.
5. A lookup is called missing in a language exactly when neither that language nor any of its
   fallbacks has anything for it.
6. I'm never told that a key is unused without being told of a source file that couldn't be read.
7. Deleting never removes or alters a used, possibly used or spared key, in any language. `--only` can
   only narrow a deletion: a key goes only if it matches a pattern and `--delete` alone would delete it.
8. Deleting breaks no message that stays, even one that `--only` leaves: what it includes stays, and so do
   its plural variants and the items before it in an array.
9. After deleting, the same check finds the same used, possibly used and missing, and only the spared
   and left keys unused.
10. No file is written without `--delete`, in a dry run or after a refusal. Without `--force`, a deletion is
    refused after any warning that a lookup may not have been seen, or that a `--keep` pattern matches no key.
11. However a run ends, each catalog is valid, and wholly old or wholly new.
12. A project with 100,000 keys and thousands of missing lookups is checked in seconds.

## Other rules
### Catalogs and languages
- A key has one verdict for all languages, so one that only the German text includes is kept in each.
- A key that's flat in one language and nested in another is one key, with the names of both. So
  `t("menu")` isn't missing where `"menu.open"` is flat, though a library may find no object there.
- Nested keys are joined by dots, and an array's items are numbered from 0. Looking up an object or an
  array makes all that's in it possibly used. So are the items before one that stays.
- A namespace is a file, as in en/common.json, and its key is reported as `common:save`. A lookup may
  write that, `common.save` or `save`. The namespace that code selects isn't followed, so if two have
  `save`, both are possibly used, and it's only missing if neither does.
- In a catalog that isn't a namespace's own file, a top-level object's name may be written before a
  colon, so `app:save` finds `app.save`. An array's may not, nor the start of a flat key.
- A null is a key with no translation, which a lookup still reaches. An empty text is a translation. If a
  key is repeated, the includes of both texts count.
- Plurals are written like `item_one`, `item.one` or `item_plural`. Any form counts, so a Polish catalog with
  no `_few` isn't reported. Forms are grouped only if some language has the `other` or `plural` one. So
  `step_one` and `step_two` are judged apart, though a lookup of `step` makes both possibly used.
- Where an include's key may end in several places, as in `@:a.` or `$t('a')`, each is tried.
- A missing include is reported only if its message isn't unused, and for languages that show that text.
- A catalog that's named directly takes its language from the file's name. `pt_br` and `pt-BR` are one.
- A language tries its own `--fallback` rules, then its parent tag, each with its own chain, and then
  the last resorts. Only languages with a catalog are checked, and a fallback to one that has none,
  nor a parent with one, is refused.

### Files
- .git, node_modules, `__pycache__` and .venv are left out of folders.
- A linked folder is only read under its own name, so `gl` linked to `pt` isn't a language.
- A source that's named again, by another path or through a link, counts once, under its first name. It's read
  again only if that name makes it another kind of source.
- There's no report if a source isn't UTF-8, doesn't balance, nests over 1,000 deep or has a Vue template
  that isn't HTML, or if a link leads out of the named folder, or to a folder that's left out. A broken
  link is taken for a file that can't be read.

### Lookups
- A key may be built with `+`, templates, f-strings, conditionals, `join`, `concat`, `format` and `%`. Constants
  aren't followed, so `t(PREFIX + "a")` is `*a`. An HTML entity is a gap, and so is a rare escape such as `\r`.
- Both branches of `t(on ? "a" : "b")` are used, and either can be missing. `t(["a", "b"])` is only
  missing if both are.
- A lookup also tries dots for its brackets, as in `a[0]['b']`, and for each colon that's written
  after the first, as in `app:a:b`. In a key with a space, the colons are left alone.
- A lookup with a `context`, or with options that aren't written out, also tries `key_*`. It hands that
  on to its message's includes, and theirs. Whether an include is missing is judged without it.
- A file's `keyPrefix`, `getFixedT`, `useTranslations` or `getTranslations` prefix is tried before
  each key in that file.
- A lookup or an include that reaches no key in any language is missing. Each key that it would reach after a
  prefix that ends in a dot is possibly used, so `title` keeps `Cart.title`, and not `Cart.subtitle`. If en/app.json is
  there, such a `t("app")` also keeps what `t("app:" + x)` would, and `t("admin.users")` names en/admin/users.json as
  `t("admin/users")` does. It hands its context on to all those keys. A pattern for `--keep` or `--only` is
  never tried in these ways.
- A lookup function may be called as `(t as any)(…)`, `(t ?? f)(…)`, `i18n["t"](…)`, `t.call` or `t.bind`,
  as a Vue 2 filter, or in a Vue style's `v-bind(…)`.
- A `t(key)` before a `{` is a method's definition where a member of a class or an object could start,
  and otherwise a lookup.
- `--attribute labelKey` also matches `label-key`. Vue's bare `:keypath` could ask for any key.
- A `<Trans>` with no key attribute asks for its children, with a gap for each that isn't text. If it
  has none, or has a spread, it could ask for any key, as could such an `<i18n-t>`. Vue 2's `<i18n>` asks
  for its `path`.
- A `createElement` is read as its tag, so it's reported on its key's line. Props that aren't written out
  are a spread, and its later arguments are its children.
- An include in a lookup's arguments, as in `t("a", {x: "$t(b)"})`, is one more lookup. It has that lookup's line
  and context, and its file's key prefixes. If lookups nest, it's the innermost one's. A tag's arguments are its
  `defaults`, `values` and `tOptions`, and a `<Trans>`'s children.
- What's joined into such an include's key is a gap. A piece of a longer text is only searched as part of it,
  unless that has over 256 values, joins a spread, or fills in a format that has a gap.

### Trusted strings
- `--trust-strings` narrows lookups in sources, and not a message's include such as `$t({{key}})`.
- Each trusted string is a lookup of its own, so if `"title"` reaches no key, it keeps `Cart.title`. It's never
  called missing.
- A string is trusted as it's written, and is also followed through each `concat`, `format` and `%` after a method. So
  `"a.".trim().concat(x, ".b")` is trusted as both `a.*` and `a.*.b`. `x.concat(".b")` is `*.b`, even if `x` is an array.

### Warnings
- These stop a deletion that isn't forced: sources that weren't searched, other files among the catalogs, Vue
  `<i18n>` blocks, that nothing calls the functions, strings that seem to call one, and a `--keep` pattern that matches
  no key.
- These don't: a `--fallback` rule whose left side no language with a catalog tries, and an `--only` pattern that
  matches no key. A run that's refused for its warnings or for a file's namespaces stops before it warns of `--only`.
- A pattern that matches no key is warned of once, however often it's given.
- For the warning that nothing calls the functions, a filter and `keys.map(t)` are calls. A tag, a key attribute,
  a `createElement` and a `t()` with no key aren't.
- A string seems to call a lookup function if its text has that function's whole name, then `(`, then a quote or a
  backtick, with any white space between. Its entities are decoded for that, and a rare escape is taken for a blank. A
  tag's attribute and a string in another's gap count. Comments, the code in a gap, the text between tags and the
  strings among a lookup's arguments don't. Such a call keeps no key, and the warning has the count and the first place.

### Deleting
- A string spares a key if it has no gaps, is outside comments, and is the key's own name or its plural's, as a
  lookup in that file could write it. `"step"` doesn't spare a `step_one` that's in no group. All that a spared key
  would keep if it were live is spared too, even with `--force`.
- Such a string is shown as a lookup of it would be, as in `save | form.save` where its file has that key prefix. If
  the prefix isn't written out, `"save"` spares each key that ends in `.save`. The one that's shown is the first in the
  order that the sources are read, whether it names the key or one that keeps it.
- A pattern for `--only` matches by the same names as one for `--keep`. So `sale.*` and `sale` both match a nested
  `sale.banner` in any namespace. A plural only goes if all its forms match, and a message that's left with
  `$t({{key}})` keeps everything.
- The report describes the catalogs as they were, so spared, left and deleted keys all count as unused. In JSON, it
  ends with `spared`, `deleted` and `dry_run`, and with `--only` also `left`. A dry run exits as a check does.
- An object or an array goes if it held keys and none stays, and a file that loses them all becomes `{}`. An empty
  one stays, unless one around it goes.
- Even with `--force`, it refuses if one file is read under names that give it different namespaces, though it may lose
  nothing. Having none counts as one of them.
- Even with `--force`, it refuses if a lookup that `--trust-strings` narrows would become missing. That's judged on
  what `--only` really deletes, so it may go ahead where `--delete` alone is refused.
- A catalog keeps its permissions, and a symbolic link stays a link. Each name of a hard-linked catalog that was read
  gets the new text, and they're listed as one. A name that wasn't read keeps the old text.
- If any catalog has changed by the time that writing starts, even one that loses nothing, none is
  written. One that changes later stops the run there. One that can't be written doesn't stop the others. Each
  such catalog is named, and there's no report.
- A run that's killed may leave a hidden file that ends in `.saving~` beside a catalog. No run warns of it,
  and the next one to write that catalog removes it.
