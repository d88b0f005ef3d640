// Finds the strings in a file that count though no lookup is seen to use them.
import /src/pattern { Pattern }
import ./expression
import ./placed { PlacedQuery }
import ./prefixes
import ./sums
import ./tokens { Token }

// Finds the strings that --trust-strings lets an opaque lookup ask for. Each is trusted as it's
// written, whatever is called on it. Those that are only guessed at come last, so that they're only
// blamed for keys that no other in the file explains.
pub fn trusted(code: [Token]) -> List<PlacedQuery> {
  var sure = List<PlacedQuery>(), guessed = List<PlacedQuery>()
  sums.each_sum(code, sum => {
    if not sums.may_have_text(sum) { return }

    // The cautious reading is all that's needed for code such as `"tabs." + id`.
    values = expression.values(sum)
    sure.append(with_words(values, sum[0].offset))
    if values.all(value => value.is_literal()) { return }

    others = Set.of(guesses(sum)).keys().filter(value => not values.has(value))
    guessed.append(with_words(others, sum[0].offset))
  })

  sure + guessed
}

// Each of these three guesses finds keys that the others miss.
fn guesses(sum: [Token]) -> List<Pattern> {
  // A method may cut off what was added, as in `"a.".concat(b).concat("?c").split("?")[0]`.
  starts = expression.unknown_terms(sum).flat_map(term => term.start())

  // A key may go on after a method, as in `"a".trim() + "." + b`.
  whole = expression.values(sum, :as_written)

  // With no semicolon, a next line such as `(a) + "b"` would be read as adding to the key.
  first_line = sums.before_next_line(sum) else return starts + whole
  starts + whole + expression.values(first_line, :as_written)
}

fn with_words(values: [Pattern], offset: Int) -> List<PlacedQuery> {
  values
    .filter(value => value.has_words())
    .map(value => PlacedQuery { query: [opened(value)], offset })
}

// Finds the strings that spare a key from --delete, which are those with no gaps, in the order that
// they're written. Each asks for what a lookup of it would in this file.
pub fn sparing(code: [Token]) -> List<PlacedQuery> {
  var found = List<PlacedQuery>()
  sums.each_sum(code, sum => {
    found.append(literals_of(sum))

    // A term that isn't understood, such as `"…".trim()`, may still be the string in it.
    for term in expression.unknown_terms(sum) {
      for at, token in term.code {
        if token.kind is :string(_) { found.append(literals_of(term.code[at..at + 1])) }
      }
    }
  })

  key_prefixes = prefixes.find(code)
  found
    .map(one => PlacedQuery { ..one, query: prefixes.apply(key_prefixes, one.query) })
    .sorted_by(one => one.offset)
}

fn literals_of(sum: [Token]) -> List<PlacedQuery> {
  expression.values(sum)
    .filter(value => value.is_literal())
    .map(value => PlacedQuery { query: [value], offset: sum[0].offset })
}

// A string such as "errors." is probably the start of a key.
fn opened(value: Pattern) -> Pattern {
  if value.text().bytes.last() is some('.' | '_' | '-' | ':') {
    value.then(pattern.anything())
  } else {
    value
  }
}
