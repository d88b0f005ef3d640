// Language tags, and the order in which a lookup tries languages.

// Returns the tag in its usual spelling, so that pt_br and pt-BR are one language. Returns none if
// it doesn't look like a tag.
pub fn parse_tag(text: Str) -> Text? {
  dashed = text.replace("_", "-")
  subtags = dashed.split('-').list()
  primary = try subtags.first()
  if not 2 <= primary.size <= 3 or not primary.bytes.all(c => c.is_letter()) { return none }

  var tag = primary.lower_ascii()
  for subtag in subtags[1..] {
    if subtag.is_empty() or not subtag.bytes.all(c => c.is_letter() or c.is_digit()) { return none }

    // A region, a script or a variant.
    capitals = match subtag.size {
      2 => 2
      4 => 1
      else => 0
    }

    tag.add("-{subtag[..capitals].upper_ascii()}{subtag[capitals..].lower_ascii()}")
  }

  tag
}

// A fallback with no `from` is a last resort for every language.
pub data Fallback { from: Text?, to: Text }

// Reads "gl=es" or "en".
pub fn parse_fallback(text: Str) -> Fallback? {
  (from, some(to)) = text.cut('=') else return Fallback { from: none, to: try parse_tag(text) }
  Fallback { from: try parse_tag(from), to: try parse_tag(to) }
}

// Returns the languages that a reader of `language` is served from, in the order that they're
// tried.
pub fn chain(language: Str, fallbacks: [Fallback]) -> List<Text> {
  var tried = List<Text>()
  var stack = targets(none, fallbacks).reversed()
  stack.push(language)
  while stack.pop() is some(next) {
    if tried.has(next) { continue }
    if next.cut_last('-') is (parent, some(_)) { stack.push(parent) }
    stack.append(targets(next, fallbacks).reversed())
    tried.push(next)
  }

  tried
}

fn targets(from: Text?, fallbacks: [Fallback]) -> List<Text> {
  fallbacks.filter(fallback => fallback.from == from).map(fallback => fallback.to)
}
