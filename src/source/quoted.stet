// Finds the strings whose text seems to call a lookup function, as a template in a string does.
import html
import unicode
import ./tokens { Piece, Token }

const quotes = ascii_set("'\"`")

// Stands for a gap with code in it. It's no blank, quote or part of a name.
const gap = "\{}"

// Returns the offset of each such string.
pub fn find(code: [Token], functions: [Text]) -> List<Int> {
  var found = List<Int>()
  tokens.each_level(code, level => {
    for token in level {
      if token.kind is :string(pieces)
          and pieces.any(may_open_call)
          and seems_to_call(text_of(pieces), functions) {
        found.push(token.offset)
      }
    }
  })

  found
}

fn may_open_call(piece: Piece) -> Bool {
  piece is :markup(_) or (piece is :text(text) and text.has('('))
}

fn text_of(pieces: [Piece]) -> Text {
  var whole = ""
  for piece in pieces {
    match piece {
      :text(text) => whole.add(text)
      :markup(text) => whole.add(html.unescape(text))
      :hole([]) => whole.add(" ")  // An escape that isn't known may be a blank, as `\r` is.
      :hole(_) => whole.add(gap)
    }
  }

  whole
}

// Looks for a whole name, a parenthesis and a quote, with any blanks between them.
fn seems_to_call(text: Str, functions: [Text]) -> Bool {
  var before: Str = ""
  for after in text.split('(') {
    if unicode.trim(after).bytes.first() is some(c)
        and quotes.has(c)
        and functions.any(name => ends_with_name(unicode.trim(before), name)) {
      return true
    }

    before = after
  }

  false
}

fn ends_with_name(text: Str, name: Str) -> Bool {
  start = text.strip_suffix(name) else return false
  not (start.char_list().last() is some(c) and tokens.is_name_char(c))
}
