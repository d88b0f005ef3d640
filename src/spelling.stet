// Rewrites the other ways to write a path with the dots that keys are named by.
import ./pattern { Pattern, Query }

// A key may also have brackets or colons of its own, so what's written is still tried.
pub fn with_dotted(query: Query) -> Query {
  claim every key in query { result.has(key) }

  query + query.filter_map(dotted)
}

// vue-i18n reads `a[0]['b']` as `a.0.b`, and i18next reads `app:a:b` as `app:a.b` unless it's a
// sentence. Returns none if the key has neither.
fn dotted(key: Pattern) -> Pattern? {
  is_sentence = key.text().has(' ')
  var pieces = List<Text>(), has_namespace = false
  for written in key.pieces() {
    piece = without_brackets(written)
    start = if has_namespace { 0 } else { piece.find(':').map(at => at + 1) else piece.size }
    pieces.push(if is_sentence { piece } else { piece[..start] + piece[start..].replace(":", ".") })
    has_namespace = has_namespace or piece.has(':')
  }

  head = if key.head.starts_with("[") { pieces[0].trim_prefix(".") } else { pieces[0] }
  respelled = Pattern { head, tails: pieces[1..] }
  if respelled == key { none } else { respelled }
}

fn without_brackets(piece: Str) -> Text {
  var text: Text = piece
  for opener in ["['", `["`, "["] { text = text.replace(opener, ".") }
  for closer in ["']", `"]`, "]"] { text = text.replace(closer, "") }
  text
}
