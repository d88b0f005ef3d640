expect parse("errors.*").matches("errors.http.404")
expect parse("errors.*").matches("errors.")
expect not parse("errors.*").matches("error")
expect parse("*.title").matches("home.title.title")
expect not parse("ab*ba").matches("aba")
expect not literal("a*").matches("ab")
expect literal("a").then(anything()).then(anything()).then(literal("b")) == parse("a*b")

// With only two letters, pieces often overlap and repeat.
type Letter = a | b
type Word = List<Letter> where it.size <= 4
type Piece = known(Word) | gap(Word)
type Pieces = List<Piece> where it.size <= 6

fn spell(word: [Letter]) -> Text { word.map(letter => letter.name).join("") }

fn pattern_of(pieces: [Piece]) -> Pattern {
  var whole = literal("")
  for piece in pieces {
    whole.append(if piece is :known(word) { literal(spell(word)) } else { anything() })
  }

  whole
}

fn matches_by_trying_everything(pieces: [Piece], key: Str) -> Bool {
  match pieces.first() else return key.is_empty() {
    :known(word) => key.strip_prefix(spell(word)) is some(rest)
      and matches_by_trying_everything(pieces[1..], rest)
    :gap(_) => matches_by_trying_everything(pieces[1..], key)
      or (key.size > 0 and matches_by_trying_everything(pieces, key[1..]))
  }
}

test "joined patterns match the key that their pieces make" (left: Pieces, right: Pieces) {
  key = (left + right)
    .map(piece => match piece {
      :known(word) | :gap(word) => spell(word)
    })
    .join("")
  expect pattern_of(left).then(pattern_of(right)).matches(key)
}

test "matching agrees with trying every way to fill the gaps" (
  pieces: Pieces,
  start: Word,
  end: Word,
) {
  key = spell(start + end)
  expect pattern_of(pieces).matches(key) == matches_by_trying_everything(pieces, key)
}
