// Finds the includes in the texts that code writes out, such as a lookup's default text.
import /src/includes
import /src/pattern { Pattern }
import ./components
import ./expression
import ./placed { PlacedQuery }
import ./sums
import ./tokens { Token }

// Each include has the offset of the text that it's in. A piece that's joined into a longer text
// isn't searched on its own, since it may end in the middle of an include.
pub fn find(code: [Token]) -> List<PlacedQuery> {
  var found = List<PlacedQuery>(), pieces = Set<sums.Span>()
  sums.each_sum(code, sum => {
    if not pieces.has(sums.span_of(sum)) {
      whole = expression.assembly(sum)
      found.append(includes_in(whole.values, sum[0].offset))
      pieces.extend(whole.pieces)
    }

    // A term that isn't understood, such as `"…".trim()`, may still show the text in it.
    for term in expression.unknown_terms(sum) {
      if term.text() is some(text) {
        found.append(includes_in(text.values, term.code[0].offset) + in_tokens(term.code[1..]))
        pieces.extend(text.pieces)
      } else {
        found.append(in_tokens(term.code))
      }
    }
  })

  found
}

// Searches each string and each element's children on its own.
fn in_tokens(code: [Token]) -> List<PlacedQuery> {
  var found = List<PlacedQuery>()
  for at, token in code {
    match token.kind {
      :string(_) => found.append(includes_in(expression.values(code[at..at + 1]), token.offset))
      :element(element) => found.append(includes_in([components.children(element)], token.offset))
      else => {}
    }
  }

  found
}

fn includes_in(texts: [Pattern], offset: Int) -> List<PlacedQuery> {
  texts.flat_map(includes.in_assembled).map(query => PlacedQuery { query, offset })
}
