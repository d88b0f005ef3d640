import /src/fixtures { Picks, pick }
import ./javascript
import ./python

fn js(source: Str) -> Text {
  trusted(javascript.read(source)).map(call => pattern.query_text(call.query)).sorted().join(", ")
}

expect js(`const tabs = [{label: 'a'}, {label: on ? 'b' : 'c'}]  // 'd'`) == "a, b, c"
expect js("let k = 'a.' + x + '.b'\nshow(k)\nlet start = 'c.'\nshow(start + y)") == "a.*.b, c.*"
expect js(`<Tab label="a">{x + '.' + y}</Tab>`) == "a"

// Each assembles `errors.offline.title`, if `start` is "errors" and `code` is "offline". □ marks
// each place where a method may be called.
const in_javascript: List<Text> = [
  `"errors.offline.title"□`,
  "`errors.$\{code}.title`□",
  "`$\{start}.$\{code}.$\{'title'□}`□",
  `("errors."□ + code + ".title"□)□`,
  `"errors"□ + "." + code + "."□ + name`,
  `start + ".offline"□ + (on ? ".title"□ : ".text")□`,
  `start + ".offline.title"□`,
  `"errors."□.concat(code, ".title"□)□`,
  `""□.concat(start, ".")□.concat(code)□.concat(".title")□`,
  `start□.concat(".offline.title"□)□`,
  `["errors"□, code, name].join("."□)□`,
]

const in_python: List<Text> = [
  `"errors." "offline.title"□`,
  `f"errors.{code}.title"□`,
  `start + ".offline.title"□`,
  `"errors.{}.title"□.format(code)□`,
  `("errors.{code}" + ".title")□.format_map(names)□`,
  `f"{start}.{{}}.title"□.format(code)□`,
  `"errors.%s.title"□ % code□`,
  `("errors.%s.title"□ % code)□`,
  `".".join(["errors"□, code, "title"])□`,
]

// None of these changes the key.
const javascript_methods: List<Text> = [
  ".toLowerCase()",
  "\n  .trim()",
  "?.trim?.()",
  `.replace(/ /g, "_")`,
  `.split("?")[0]`,
  `.split("/").join("/")`,
  `["trim"]()`,
  `.concat("")`,
]

const python_methods: List<Text> = [".lower()", `.replace(" ", "_")`, `.split("?")[0]`, "[:99]"]

fn expect_trusted(code: [Token]) {
  found = trusted(code).flat_map(call => call.query)
  expect found.any(key => key.matches("errors.offline.title"))
  expect not found.any(key => key.matches("old"))
}

// Puts the next chain of methods in each marked place.
fn with_methods(template: Str, methods: [Text], chains: [Picks]) -> Text {
  var code: Text = template
  for chain in chains {
    (before, some(after)) = code.cut_text("□") else break
    code = "{before}{chain.map(number => pick(methods, number)).join("")}{after}"
  }

  code.replace("□", "")
}

test "no chain of methods loses the key, wherever it's called" (chains: List<Picks>) {
  for key in in_javascript {
    expect_trusted(javascript.read("k = {with_methods(key, javascript_methods, chains)};"))
  }

  for key in in_python {
    expect_trusted(python.read("k = {with_methods(key, python_methods, chains)}"))
  }
}

test "each method is passed over in each way to write a key" {
  for key in in_javascript {
    for method in javascript_methods { expect_trusted(javascript.read(key.replace("□", method))) }
  }

  for key in in_python {
    for method in python_methods { expect_trusted(python.read(key.replace("□", method))) }
  }
}

expect js(`k = "a.".concat(x).concat(".b")`) == ".b, a.*, a.*.b"
expect js(`k = "a".trim() + ".b"`) == "*.b, a, a.b"
expect js(`k = "a.".concat(x, ".b").trim()`) == ".b, a.*.b"

// JavaScript starts a new statement with each of these.
const statements: List<Text> = [
  "await a + 'b'",
  "typeof a + 'b'",
  "\{ a('b') }",
  "\{} + 'b'",
  "a + 'b'",
  "'a' + b",
  "1 + 'b'",
  "void a + 'b'",
  "new A + 'b'",
  "++a",
  "!a",
  "if (a) b = 'c'",
  "if (a) return b ? 'c' : 'd'",
  "return a ? 'b' : 'c'",
  "throw a ? 'b' : 'c'",
  "export default a ? 'b' : 'c'",
  "const a = 'b'",
  "async function f() \{}",
  "@decorated class A \{}",
]

// And it goes on with the line before at each of these, though the author can't have meant that.
const continuations: List<Text> = [
  "(a || b).c()",
  "(a) + 'b'",
  "[a, b].forEach(c)",
  "[a].concat('b').forEach(c)",
  "`a`.split('')",
  "/a/.test(b)",
]

// All that's read from the strings in the code.
fn strings_in(source: Str) -> (List<PlacedQuery>, List<PlacedQuery>) {
  code = javascript.read(source)
  (trusted(code), sparing(code))
}

test "leaving out semicolons changes no string" (more: Picks, chains: List<Picks>) {
  for key in in_javascript {
    first = "k = {with_methods(key, javascript_methods, chains)}"
    for next in statements {
      lines = [first, next] + more.map(number => pick(statements, number))
      expect strings_in(lines.join(" \n")) == strings_in(lines.join(";\n"))
    }
  }
}

test "no line that goes on with a key loses it" {
  code = "k = {each(in_javascript).replace("□", "")}\n{each(continuations)}"
  expect_trusted(javascript.read(code))
}

test "no next line loses a key prefix" {
  code = javascript.read("options.keyPrefix = 'form'\n{each(statements + continuations)}")
  expect prefixes.find(code).any(prefix => prefix.matches("form"))
}
