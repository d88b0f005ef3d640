import ./fixtures { entries_of }
import ./narrowing

// Returns the used, the possibly used and the unused keys.
fn sorted(patterns: Str, english: Str, german: Str = `{}`) -> (Text, Text, Text) {
  all = Index(keys.merge(entries_of([("en.json", english), ("de.json", german)])))
  lookups = patterns.words().map(word => List.filled(1, pattern.parse(word)))
  verdicts = judge(all, lookups, lookups)
  (verdicts.used.join(" "), verdicts.possibly_used.join(" "), verdicts.unused.join(" "))
}

expect sorted("a1 a*", `{"a1": "", "a2": "", "b": ""}`) == ("a1", "a2", "b")
expect sorted("", `{"a": ""}`) == ("", "", "a")
expect sorted("a", `{}`) == ("", "", "")

test "an included message is only as certain as the way to it" {
  english = `{"a": "$t(b)", "b": "$t(c{{n}})", "c1": "@:d", "d": "", "e": ""}`
  expect sorted("a", english) == ("a b", "c1 d", "e")
}

test "unused messages don't keep each other alive" {
  expect sorted("d", `{"a": "$t(b)", "b": "$t(a) $t(d)", "c": "$t(c) $t({{any}})", "d": ""}`)
    == ("d", "", "a b c")
}

test "a key that only one language includes is kept" {
  expect sorted("a", `{"a": "", "b": ""}`, `{"a": "$t(b)", "old": ""}`) == ("a b", "", "old")
}

test "plural variants live and die together" {
  english = `{"a_one": "", "a_other": "$t(c)", "b_one": "", "b_other": "", "c": ""}`
  expect sorted(each("a", "a_one"), english) == ("a_one a_other c", "", "b_one b_other")
}

// Each name has a plain text and a male one, and either may include any name.
type Name = a | b | c | d
data Ask { name: Name, has_context: Bool }
data Inclusion { outer: Name, is_male: Bool, ask: Ask }

fn key_of(name: Name, is_male: Bool) -> Text {
  if is_male { "{name.name}_male" } else { name.name }
}

fn asks_in(all: [Inclusion], key: Str) -> List<Ask> {
  all.filter(one => key_of(one.outer, one.is_male) == key).map(one => one.ask)
}

// Notes the keys that i18next may show. It passes a lookup's options on to each include.
fn show(all: [Inclusion], ask: Ask, edit asked: Set<Ask>, edit shown: Set<Text>) {
  if asked.has(ask) { return }
  asked.add(ask)
  for key in [key_of(ask.name, false), key_of(ask.name, ask.has_context)] {
    shown.add(key)
    for inner in asks_in(all, key) {
      show(
        all,
        Ask { ..inner, has_context: inner.has_context or ask.has_context },
        edit asked,
        edit shown,
      )
    }
  }
}

test "just the keys that i18next may show stay, wherever a context or a prefix is set" (
  all: List<Inclusion>,
  first: Ask,
) {
  prefix = each("", "translation.", "pages.cart.")
  ids = Name.all.flat_map(name => [key_of(name, false), key_of(name, true)])
  members = ids.map(id => {
    text = asks_in(all, id)
      .map(ask => "$t({ask.name.name}{if ask.has_context { `, {{options}}` } else { "" }})")
    "\"{prefix}{id}\": \"{text.join(" ")}\""
  })

  var asked = Set<Ask>(), shown = Set<Text>(), query: Query = [pattern.literal(first.name.name)]
  show(all, first, edit asked, edit shown)
  if first.has_context { query.push(pattern.parse("{first.name.name}_*")) }
  index = Index(keys.merge(entries_of([("en.json", "\{{members.join(",")}}")])))
  expect judge(index, [query], [query]).unused
    == ids.filter(id => not shown.has(id)).map(id => prefix + id)
}

test "deleting an array's item would renumber those after it" {
  expect sorted("steps.1", `{"steps": ["Open", "Pay", "Done"]}`)
    == ("steps.1", "steps.0", "steps.2")
}

type Value = text(is_used: Bool) | null(is_used: Bool) | array(List<Value>) | object(List<Value>)

// Each text is its own key. Returns none if the value is deleted, or all that it held is.
fn Value.written(self, path: Str, deleted: [Text], edit used: List<Query>) -> Text? {
  match self {
    :text(is_used) | :null(is_used) => {
      if is_used { used.push([pattern.literal(path)]) }
      if deleted.has(path) { return none }
      if self is :null(_) { "null" } else { "\"{path}\"" }
    }
    :array(inner) | :object(inner) => {
      var parts = List<Text>()
      for at, value in inner {
        part = value.written("{path}.{at}", deleted, edit used) else continue
        parts.push(if self is :array(_) { part } else { "\"{at}\": {part}" })
      }

      if parts.is_empty() and not inner.is_empty() { return none }
      if self is :array(_) { "[{parts.join(",")}]" } else { "\{{parts.join(",")}}" }
    }
  }
}

test "once the unused keys are deleted, each other key has the text that it had" (
  values: List<Value>,
) {
  var used = List<Query>()
  root = Value.array(values)
  before = entries_of([("en.json", "\{\"a\": {root.written("a", [], edit used) else "[]"}}")])
  unused = judge(Index(keys.merge(before)), used, used).unused
  after = entries_of([("en.json", "\{\"a\": {root.written("a", unused, edit used) else "[]"}}")])
  expect after.map(entry => (entry.key(), entry.text))
    == before.filter(entry => not unused.has(entry.key())).map(entry => (entry.key(), entry.text))
}

// Nothing is looked up, and the keys that would have been used are given to --only.
test "the same holds if only some of the unused keys are deleted" (values: List<Value>) {
  var only = List<Query>()
  root = Value.array(values)
  before = entries_of([("en.json", "\{\"a\": {root.written("a", [], edit only) else "[]"}}")])
  all = Index(keys.merge(before))
  deleted = narrowing.narrow(all, all.keys.keys(), only.map(query => query[0]))
  after = entries_of([("en.json", "\{\"a\": {root.written("a", deleted, edit only) else "[]"}}")])
  expect after.map(entry => (entry.key(), entry.text))
    == before.filter(entry => not deleted.has(entry.key())).map(entry => (entry.key(), entry.text))
}

test "a count may choose among arrays" {
  expect sorted("tip", `{"tip_one": ["a"], "tip_other": ["a", "b"]}`)
    == ("", "tip_one.0 tip_other.0 tip_other.1", "")
}

test "a lookup keeps all that's in each variant, whatever that holds" (value: Value) {
  suffix = each("", "_one", "_other", "_plural", "_2", "_ordinal_few", ".many")
  var ignored = List<Query>()
  inner = value.written("a", [], edit ignored) else panic("nothing is deleted")
  catalog = `{"in": {"tip○": □, "tips": ""}}`.replace("○", suffix).replace("□", inner)
  expect sorted("in.tip", catalog).2 == "in.tips"
}
