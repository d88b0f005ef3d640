// Finds all the strings in a file, since any of them may reach a lookup through a variable.
import /src/pattern { Pattern }
import ./calls { Call }
import ./expression
import ./prefixes
import ./sums
import ./tokens { Token }

// A string is trusted as it's written, whatever is called on it. Those that a method may change
// come last, so that they're only blamed for keys that no other in the file explains.
pub fn find(code: [Token]) -> List<Call> {
  var found = List<Call>(), changed = List<Call>()
  sums.each_sum(code, sum => {
    if not sums.may_have_text(sum) { return }
    values = expression.values(sum)
    found.append(trusted(values, sum[0].offset))
    if values.all(value => value.is_literal()) { return }

    var written = expression.unknown_terms(sum).flat_map(expression.start_values)
      + expression.values_as_written(sum)
    if sums.before_next_line(sum) is some(first) {
      written.append(expression.values_as_written(first))
    }

    changed.append(
      trusted(Set.of(written).keys().filter(value => not values.has(value)), sum[0].offset)
    )
  })

  found + changed
}

fn trusted(values: [Pattern], offset: Int) -> List<Call> {
  values.filter(value => value.has_words()).map(value => Call { query: [opened(value)], offset })
}

// Finds the strings that have no gaps, in the order that they're written. Each asks for what a
// lookup of it would in this file.
pub fn literals(code: [Token]) -> List<Call> {
  var found = List<Call>()
  sums.each_sum(code, sum => {
    found.append(literals_of(sum))

    // A term that isn't understood, such as `"…".trim()`, may still be the string in it.
    for term in expression.unknown_terms(sum) {
      for at, token in term {
        if token.kind is :string(_) { found.append(literals_of(term[at..at + 1])) }
      }
    }
  })

  key_prefixes = prefixes.find(code)
  found
    .map(call => Call { ..call, query: prefixes.apply(key_prefixes, call.query) })
    .sorted_by(call => call.offset)
}

fn literals_of(sum: [Token]) -> List<Call> {
  expression.values(sum)
    .filter(value => value.is_literal())
    .map(value => Call { query: [value], offset: sum[0].offset })
}

// A string such as "errors." is probably the start of a key.
fn opened(value: Pattern) -> Pattern {
  if value.text().bytes.last() is some('.' | '_' | '-' | ':') {
    value.then(pattern.anything())
  } else {
    value
  }
}
