// Tests that a method's definition is told from a call before a block.
import /src/fixtures { Picks, pick }
import ./searching { can_ask, lookups_in }

// Where statements may stand.
const bodies: List<Text> = [
  "□",
  "if (a) \{ □ }",
  "if (a) \{} else \{ □ }",
  "do \{ □ } while (a)",
  "try \{ □ } finally \{}",
  "a(); \{ □ }",
  "\{ □ }",
  "found: \{ □ }",
  "a = on ? b : c\nouter: inner: \{ □ }",
  "switch (a) \{ case 1: \{ □ } }",
  "switch (a) \{ case on ? 1 : 2: \{ □ } }",
  "switch (a) \{ default: □ }",
  "a = () => \{ □ }",
  "function f(): void \{ □ }",
  "function f(): Promise<A> \{ □ }",
  "class A \{}\nfunction f(): A \{ □ }",
  "class A \{ static \{ □ } }",
  "class A \{ f() \{ □ } }",
  "a = \{class: 'b', f() \{ □ }}",
  "a.class\nnamespace N \{ □ }",
]

// Each ends with the call □, and a block may follow it.
const endings: List<Text> = [
  "□",
  "a(); □",
  "a()\n□",
  "const x = □",
  "x += a * □",
  "x = a > □",
  "x = on ? a : □",
  "x = a, □",
  "x = a => □",
  "x = await this.□",
  "return □",
  "class B extends □",
]

const definitions: List<Text> = [
  "function □",
  "async function* □",
  "class B \{ □ }",
  "class B<T> extends C<\{a: T}, \{}> implements D \{ a = 1; □ }",
  "class B extends mix(C) \{ f() \{} static async *□ }",
  "class B \{ a: Set<T>\n□ }",
  "class B \{ a: () => void\n@memo() private □ }",
  "b = class \{ a = 'b'\n#□ }",
  "b = \{ □ }",
  "b = on ? c : \{ a, async □, d }",
  "b = on ? up ? \{ □ } : c : \{ □ }",
  "f(\{ a: \{ *□ } }, [\{ □ }])",
  "export default \{ methods: \{ □ } }",
  "return \{ □ }",
  "b = <A value=\{\{ □ }} />",
]

fn in_bodies(picks: [u16], statement: Str) -> Text {
  var code: Text = statement
  for number in picks { code = pick(bodies, number).replace("□", code) }
  code
}

test "a call before a brace is a lookup wherever no definition can stand" (around: Picks) {
  for ending in endings {
    for call in ["t(key)", "t<K>(key, 2)", "t.call(self, key)", "keys.map(t)"] {
      code = in_bodies(around, "{ending.replace("□", call)}\n\{ y() }")
      expect lookups_in(:typescript, code).map(found => found.ends_with(" *")) == [true]
    }

    setup = in_bodies(around, "{ending.replace("□", "useTranslations(name)")}\n\{ t('k') }")
    expect can_ask(:typescript, setup, "form.k")
  }
}

test "a definition is no lookup, wherever its brace is" (around: Picks) {
  for definition in definitions {
    for method in ["t(key) \{}", "t<K>(key, options)\n\{ return key }"] {
      expect lookups_in(:javascript, in_bodies(around, definition.replace("□", method))) == []
    }
  }
}

test "each body is told from a class and an object" {
  body = each(bodies)
  expect can_ask(:typescript, body.replace("□", "t(key)\n\{ y() }"), "k")
}

test "a brace starts a block in a Vue script, and an object in a binding" {
  expect can_ask(:vue, "<script>\{ t(key)\n\{ y() } }</script>", "k")
  expect lookups_in(:vue, `<template><a :b="{ t(key) {} }" /></template>`) == []
}
