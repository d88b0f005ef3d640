// Language tags, and the order in which a lookup tries languages.

// Returns the tag in its usual spelling, so that pt_br and pt-BR are one language. Returns none if
// it doesn't look like a tag.
pub fn parse_tag(text: Str) -> Text? {
  dashed = text.replace("_", "-")
  subtags = dashed.split('-').list()
  primary = try subtags.first()
  if not 2 <= primary.size <= 3 or not primary.bytes.all(c => c.is_letter()) { return none }

  var tag = primary.lower_ascii()
  for subtag in subtags[1..] {
    if subtag.is_empty() or not subtag.bytes.all(c => c.is_letter() or c.is_digit()) { return none }

    // A region, a script or a variant.
    capitals = match subtag.size {
      2 => 2
      4 => 1
      else => 0
    }

    tag.add("-{subtag[..capitals].upper_ascii()}{subtag[capitals..].lower_ascii()}")
  }

  tag
}

// A fallback with no `from` is a last resort for every language.
pub data Fallback { from: Text?, to: Text }

// Reads "gl=es" or "en".
pub fn parse_fallback(text: Str) -> Fallback? {
  (from, some(to)) = text.cut('=') else return Fallback { from: none, to: try parse_tag(text) }
  Fallback { from: try parse_tag(from), to: try parse_tag(to) }
}

// Whether the tags have the language, each last resort, and the parent and the rules' targets of
// each tag.
spec fn has_all_fallbacks(tags: [Text], language: Text, fallbacks: [Fallback]) -> Bool {
  tags.has(language)
    and (every fallback in fallbacks { fallback.from is not none or tags.has(fallback.to) })
    and every tag in tags {
      every next: Text { not falls_back(tag, next, fallbacks) or tags.has(next) }
    }
}

spec fn falls_back(from: Text, to: Text, fallbacks: [Fallback]) -> Bool {
  (from.cut_last('-') is (parent, some(_)) and parent == to)
    or any fallback in fallbacks { fallback.from == from and fallback.to == to }
}

// Returns the languages that a reader of `language` is served from, in the order that they're
// tried.
pub fn chain(language: Text, fallbacks: [Fallback]) -> List<Text> {
  claim result.size > 0 and result[0] == language

  // It has every fallback and nothing else, even if the rules form a cycle.
  claim has_all_fallbacks(result, language, fallbacks)
  claim every tags: List<Text> {
    if has_all_fallbacks(tags, language, fallbacks) {
      every tag in result { tags.has(tag) }
    }
  }

  var tried = List<Text>()
  var stack = targets(none, fallbacks).reversed()
  stack.push(language)
  while stack.pop() is some(next) {
    invariant if tried.is_empty() { stack.last() == language } else { tried[0] == language }
    invariant every fallback in fallbacks {
      fallback.from is not none or tried.has(fallback.to) or stack.has(fallback.to)
    }

    invariant every tag in tried {
      every to: Text {
        not falls_back(tag, to, fallbacks) or tried.has(to) or stack.has(to)
      }
    }

    invariant every tags: List<Text> {
      if has_all_fallbacks(tags, language, fallbacks) {
        (every tag in tried { tags.has(tag) }) and every tag in stack { tags.has(tag) }
      }
    }

    if tried.has(next) { continue }
    if next.cut_last('-') is (parent, some(_)) { stack.push(parent) }
    stack.append(targets(next, fallbacks).reversed())
    tried.push(next)
  }

  tried
}

fn targets(from: Text?, fallbacks: [Fallback]) -> List<Text> {
  claim every to: Text {
    result.has(to) == any fallback in fallbacks { fallback.from == from and fallback.to == to }
  }

  fallbacks.filter(fallback => fallback.from == from).map(fallback => fallback.to)
}
