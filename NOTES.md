# Notes

## Open questions
- **Which formats?** The spec names none. Catalogs are JSON, as i18next and vue-i18n write them, and
  sources are JavaScript, TypeScript, JSX, Vue and Python.
- **What can `t(key)` produce?** Any key, so one such lookup leaves nothing unused. The report says
  where it is.
- **Is a key judged in each language?** No. It has one verdict, so a key that only the German text
  includes is kept in every language. Missing lookups are judged for each language.

## Rules that must always hold
1. Every key in my catalogs is in exactly one of used, possibly used and unused.
2. A key that one of my lookups could produce is never called unused.
3. Deleting the unused keys breaks no message that stays: what it includes stays, and so do its
   plural variants.
4. A mention in a comment, or in a message that's itself unused, keeps no key alive.
5. A lookup is called missing in a language exactly when neither that language nor any of its
   fallbacks has anything for it.
6. I'm never told that a key is unused without being told of a source file that couldn't be read.
