import ./catalog

fn keys_of(text: Str) -> List<Text> {
  catalog.parse(catalog.Origin { language: "en" }, text).map(entry => entry.key())
}

fn cut(text: Str, deleted: Str) -> Text {
  without(text, keys_of(text).map(key => deleted.words().has(key)))
}

expect cut(`{"a": 1,  "b": 2,   "c": 3 }`, "a") == `{"b": 2,   "c": 3 }`
expect cut(`{"a": 1,  "b": 2,   "c": 3 }`, "b") == `{"a": 1,  "c": 3 }`
expect cut(`{"a": 1,  "b": 2,   "c": 3 }`, "b c") == `{"a": 1 }`
expect cut(`{"old": null, "a": "A", "b.c": "", "old": null}`, "old b.c") == `{"a": "A"}`
expect cut(`{"a": ["One", {}, "Three", "Four"]}`, "a.3") == `{"a": ["One", {}, "Three"]}`
expect cut(`{"a": {"b": [""], "todo": {}}, "c": 1, "d": []}`, "a.b.0") == `{"c": 1, "d": []}`
expect cut("\u{feff} \{\r\n  \"a\": 1,\r\n  \"todo\": \{}\r\n}\r\n", "a") == "\u{feff} \{}\r\n"
expect cut(`{ "todo": { } }`, "") == `{ "todo": { } }`

table Blank | text: Str {
  nothing   | ""
  space     | " "
  line      | "\n  "
  windows   | "\r\n\t"
}

table Word | text: Str {
  plain    | `"a"`
  empty    | `""`
  escapes  | `"Caf\u00e9 \/ é"`
  quote    | `"\"}, "`
  slash    | `"\\"`
  brackets | `"]{[:,"`
}

type Value =
  | text(Word, goes: Bool)
  | null(goes: Bool)
  | number(goes: Bool)
  | array(List<Member>)
  | object(List<Member>)

data Member { before: Blank, name: Word, around_colon: Blank, value: Value, after: Blank }

// A text as it's written out, with the ranges of bytes that have to be cut from it.
type Written { text: Text = "", goes: List<Bool> = [], cuts: List<(Int, Int)> = [] }

// Returns whether the value goes whole.
fn Written.add(edit self, value: Value) -> Bool {
  first = @goes.size
  match value {
    :text(word, goes) => @add_leaf(word.text, goes)
    :null(goes) => @add_leaf("null", goes)
    :number(goes) => @add_leaf("-1.50e+3", goes)
    :array(members) => @add_members(members, is_object: false)
    :object(members) => @add_members(members, is_object: true)
  }

  @goes.size > first and @goes[first..].all(goes => goes)
}

fn Written.add_leaf(edit self, text: Str, goes: Bool) {
  @text.add(text)
  @goes.push(goes)
}

data Place { start: Int, end: Int, goes: Bool }

fn Written.add_members(edit self, members: [Member], is_object: Bool) {
  @text.add(if is_object { "\{" } else { "[" })
  var places = List<Place>()
  for at, member in members {
    @text.add("{if at > 0 { "," } else { "" }}{member.before.text}")
    start = @text.size
    blank = member.around_colon.text
    if is_object { @text.add("{member.name.text}{blank}:{blank}") }
    goes = @add(member.value)
    places.push(Place { start, end: @text.size, goes })
    @text.add(member.after.text)
  }

  @text.add(if is_object { "}" } else { "]" })
  last = places.find_last_where(place => not place.goes) else return
  for at in 0..last {
    if places[at].goes { @cuts.push((places[at].start, places[at + 1].start)) }
  }

  @cuts.push((places[last].end, places[places.size - 1].end))
}

test "just the bytes of the keys that go are cut" (members: List<Member>, outside: Blank) {
  before = each("", "\u{feff}") + outside.text
  var written = Written { text: before }
  is_emptied = written.add(:object(members))
  written.text.add(outside.text)
  var expected = List<u8>()
  for at, byte in written.text.bytes {
    if not written.cuts.any(((from, to)) => from <= at < to) { expected.push(byte) }
  }

  if is_emptied { expected = concat([before, `{}`, outside.text]) }
  expect keys_of(written.text).size == written.goes.size
  left = without(written.text, written.goes)
  expect left.bytes == expected
  expect keys_of(left).size == written.goes.count(goes => not goes)
}
