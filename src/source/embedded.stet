// Finds the includes in the texts that code writes out, such as a lookup's default text.
import /src/includes
import /src/pattern { Pattern }
import ./calls { Call }
import ./components
import ./expression
import ./strings
import ./tokens { Token }

// Each include has the offset of the text that it's in.
pub fn find(code: [Token]) -> List<Call> {
  var found = List<Call>()
  strings.each_sum(code, sum => {
    found.append(includes_in(expression.values(sum), sum[0].offset))

    // A term that isn't understood, such as `"…".trim()`, may still show the text in it.
    for term in expression.unknown_terms(sum) {
      for at, token in term {
        match token.kind {
          :string(_) => found.append(includes_in(expression.values(term[at..at + 1]), token.offset))
          :element(element) =>
            found.append(includes_in([components.children(element)], token.offset))
          else => {}
        }
      }
    }
  })

  found
}

fn includes_in(texts: [Pattern], offset: Int) -> List<Call> {
  texts.flat_map(includes.in_assembled).map(query => Call { query, offset })
}
