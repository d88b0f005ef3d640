// Cuts keys out of a catalog's text, and leaves every other byte as it is.
import scan

const blanks = ascii_set(" \t\r\n")
const separators = ascii_set(" \t\r\n,:")
const value_ends = ascii_set(" \t\r\n,]}")

// `goes` says of each key whether it goes, and `passed` counts those that have been read.
type Cutter { input: scan.Scanner, goes: [Bool], passed: Int = 0 }

// Takes a catalog that's known to be valid, and a Bool for each of its entries, in their order.
pub fn without(text: Str, goes: [Bool]) -> Text {
  var cutter = Cutter { input: scan.new(text), goes }
  before: Text = cutter.input.eat_until('{')
  top = cutter.value() else `{}`
  before + top + cutter.input.rest
}

// Returns what's left of the next value, or none if it held keys and none of them stays.
fn Cutter.value(edit self) -> Text? {
  first = @passed
  left = if @input.peek_byte() is some('{' | '[') { @container() } else { @leaf() }
  held = @goes[first..@passed]
  if held.is_empty() or held.has(false) { left } else { none }
}

fn Cutter.leaf(edit self) -> Text {
  start = @input.offset()
  if not @eat_string() { _ = @input.eat_until_one_of(value_ends) }
  @passed += 1
  @input.text_since(start)
}

// A member or an item that stays keeps the separator after it, unless it's the last that stays.
// That one gets what came before the closing bracket.
fn Cutter.container(edit self) -> Text {
  start = @input.offset()
  is_object = @input.next() == '{'
  @input.skip_while(blanks)
  var left: Text = @input.text_since(start), separator = "", ending = ""
  while @input.peek_byte() is not some('}' | ']') {
    label = if is_object { @label() } else { "" }
    value = @value()
    ending = @input.eat_while(separators)
    if value is some(kept) {
      left.add(separator + label + kept)
      separator = ending
    }
  }

  _ = @input.next()
  left + ending + if is_object { "}" } else { "]" }
}

// A member's name, and all that's between it and the value.
fn Cutter.label(edit self) -> Text {
  start = @input.offset()
  _ = @eat_string()
  @input.skip_while(separators)
  @input.text_since(start)
}

fn Cutter.eat_string(edit self) -> Bool {
  if not @input.eat(`"`) { return false }
  loop {
    _ = @input.eat_until_one_of(ascii_set("\"\\"))
    if not @input.eat("\\") { return @input.eat(`"`) }
    _ = @input.next()
  }
}
