// Helpers for the tests that search a source for the calls of t.
import /src/lookup { Lookup }
import /src/pattern
import /src/sources { Syntax }
import ./calls

// The code has to have just one lookup, of the key k, on the line that ▸ marks.
pub fn expect_found(syntax: Syntax, marked: Str) {
  line = marked.cut_text("▸").0.count("\n") + 1
  wanted = sources.Wanted { calls: calls.Options { functions: ["t"], attributes: ["labelKey"] } }

  found = sources.search("file", syntax, marked.replace("▸", ""), wanted)
  expect found.lookups == [Lookup { query: [pattern.literal("k")], site: :source("file", line) }]
}

// Whether the one lookup in the code could ask for the key.
pub fn can_ask(syntax: Syntax, code: Str, key: Str) -> Bool {
  wanted = sources.Wanted { calls: calls.Options { functions: ["t"] } }

  lookups = sources.search("file", syntax, code, wanted).lookups
  expect lookups.size == 1
  lookups[0].query.any(one => one.matches(key))
}

// Each lookup in the code, after its line.
pub fn lookups_in(syntax: Syntax, code: Str) -> List<Text> {
  wanted = sources.Wanted { calls: calls.Options { functions: ["t"] } }

  sources.search("", syntax, code, wanted).lookups
    .map(call => "{call.site.text()} {pattern.query_text(call.query)}")
}

// Each calls the function `f`, which is also a member of `lib`, with the arguments □.
pub const ways_to_call: List<Text> = [
  "f(□)",
  "lib?.f?.(□)",
  "f!<'a', B>(□)",
  "(0, lib.f)(□)",
  "(f as any)(□)",
  "lib['f'](□)",
  "f.call(lib, □)",
  "f.apply(lib, [□])",
  "f.bind(lib)(□)",
  "f(...[□])",
]
