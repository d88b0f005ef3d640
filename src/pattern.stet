// What's known about a key before the program runs: pieces of text, with gaps between them that
// may be filled by any text, even an empty one.

// A gap comes before each of the tails, so `"a." + x + ".b"` has the head "a." and the tail ".b".
pub data Pattern { head: Text, tails: List<Text> = [] }

// The keys that one lookup tries. It succeeds if any of them is there.
pub type Query = List<Pattern>

pub fn literal(text: Str) -> Pattern { Pattern { head: text } }

pub fn anything() -> Pattern { Pattern { head: "", tails: [""] } }

pub fn all_of(namespace: Str) -> Pattern {
  claim every key: List<u8> { result.can_produce(key) == key.starts_with("{namespace}:") }

  Pattern { head: "{namespace}:", tails: [""] }
}

// Reads a pattern in which each `*` is a gap.
pub fn parse(text: Str) -> Pattern {
  (head, some(rest)) = text.cut('*') else return literal(text)
  Pattern { head, tails: rest.split('*').map(tail => "{tail}") }
}

pub fn Pattern.text(self) -> Text { @head + @tails.map(tail => "*{tail}").join("") }

pub fn Pattern.pieces(self) -> List<Text> { [@head] + @tails }

pub fn Pattern.is_literal(self) -> Bool { @tails.is_empty() }

// Whether nothing is known but punctuation, as in `*` or `*.*`, so that almost any key would match.
pub fn Pattern.is_opaque(self) -> Bool { not @is_literal() and not @has_words() }

pub fn Pattern.has_words(self) -> Bool {
  @text().bytes.any(c => c.is_letter() or c.is_digit() or c > 127)
}

pub fn Pattern.append(edit self, next: Pattern) {
  if @tails.pop() is some(last) {
    // Two gaps with nothing between them are one gap.
    ending = last + next.head
    if not ending.is_empty() or next.is_literal() { @tails.push(ending) }
  } else {
    @head += next.head
  }

  @tails.extend(next.tails)
}

pub fn Pattern.then(take self, next: Pattern) -> Pattern {
  @append(next)
  self
}

pub fn with_gaps_between(parts: [Pattern]) -> Pattern {
  var whole = literal("")
  for at, part in parts {
    if at > 0 { whole.append(anything()) }
    whole.append(part)
  }

  whole
}

pub fn Pattern.with_first_gap(self, filling: Pattern) -> Pattern {
  require not @is_literal()

  literal(@head).then(filling).then(Pattern { head: @tails[0], tails: @tails[1..] })
}

// The same key after any prefix that ends in a dot. A gap at the start already allows for that.
pub fn Pattern.under_prefix(self) -> Pattern? {
  claim every key: List<u8> {
    match result {
      some(prefixed) => prefixed.can_produce(key) == @can_end(key)
      none => not @can_end(key) or @can_produce(key)
    }
  } by {
    if result is some(prefixed) {
      ends_as_prefixed(self, prefixed, key)
    } else {
      gap_is_prefix(self, key)
    }
  }

  if @head.is_empty() and not @is_literal() { return none }
  Pattern { head: "", tails: [".{@head}"] + @tails }
}

// With a context, i18next tries keys such as friend_female before it tries friend.
pub fn Pattern.with_context(self) -> Pattern { @then(parse("_*")) }

pub fn with_context(query: Query) -> Query { query + query.map(key => key.with_context()) }

pub fn has_context(query: Query) -> Bool {
  if query.size < 2 { return false }
  keys = Set.of(query)
  query.any(key => keys.has(key.with_context()))
}

// What an include asks for if `outer` looks up its message, and has a context to hand on.
pub fn in_context_of(outer: Query, include: Query) -> Query? {
  if has_context(outer) { with_context(include) } else { none }
}

pub fn query_text(query: [Pattern]) -> Text { query.map(key => key.text()).join(" | ") }

// Whether `key[from..]` is a gap and a tail, for each of the tails from `index` on.
spec fn Pattern.fits(self, index: Int, key: [u8], from: Int) -> Bool {
  decreases @tails.size - index

  if not 0 <= index < @tails.size { return from == key.size }
  any at in from..key.size + 1 {
    appears_at(key, @tails[index].bytes, at) and @fits(index + 1, key, at + @tails[index].size)
  }
}

pub spec fn Pattern.can_produce(self, key: [u8]) -> Bool {
  key.starts_with(@head.bytes) and @fits(0, key, @head.size)
}

// Whether the key is some prefix that ends in a dot, and then one that the pattern can produce.
pub spec fn Pattern.can_end(self, key: [u8]) -> Bool {
  any at in 1..key.size + 1 { key[at - 1] == '.' and @can_produce(key[at..]) }
}

pub fn Pattern.matches(self, key: [u8]) -> Bool {
  claim result == @can_produce(key)

  if not key.starts_with(@head) { return false }
  last = @tails.last() else return key.size == @head.size

  // Taking each tail as early as possible leaves the most room for the others.
  var from = @head.size
  for index in 0..@tails.size - 1 {
    invariant @fits(0, key, @head.size) == @fits(index, key, from)

    gap = key[from..].find_bytes(@tails[index]) else return false
    from += gap + @tails[index].size
  }

  prove if key[from..].ends_with(last) { appears_at(key, last.bytes, key.size - last.size) }
  key[from..].ends_with(last)
}

// Each piece of text in a pattern is somewhere in each key that it can produce.
pub proof fn keeps_pieces(pattern: Pattern, key: [u8], piece: Text) {
  require pattern.can_produce(key), piece == pattern.head or pattern.tails.has(piece)
  claim any at in 0..key.size + 1 { appears_at(key, piece.bytes, at) }

  keeps_tails(pattern, key, 0, pattern.head.size)
}

proof fn keeps_tails(pattern: Pattern, key: [u8], index: Int, from: Int) {
  require 0 <= index, 0 <= from, pattern.fits(index, key, from)
  claim every later in index..pattern.tails.size {
    any at in 0..key.size + 1 { appears_at(key, pattern.tails[later].bytes, at) }
  }

  decreases pattern.tails.size - index

  if index < pattern.tails.size {
    prove every at in from..key.size + 1 {
      if pattern.fits(index + 1, key, at + pattern.tails[index].size) {
        every later in index + 1..pattern.tails.size {
          any place in 0..key.size + 1 { appears_at(key, pattern.tails[later].bytes, place) }
        }
      }
    } by {
      keeps_tails(pattern, key, index + 1, at + pattern.tails[index].size)
    }
  }
}

proof fn gap_is_prefix(pattern: Pattern, key: [u8]) {
  require pattern.head.is_empty(), not pattern.is_literal()
  claim not pattern.can_end(key) or pattern.can_produce(key)

  prove every at in 1..key.size + 1 {
    if pattern.can_produce(key[at..]) { pattern.fits(0, key, 0) }
  } by {
    fits_after_cut(pattern, pattern, 0, 0, key, at, 0)
  }
}

proof fn ends_as_prefixed(pattern: Pattern, prefixed: Pattern, key: [u8]) {
  require prefixed.head.is_empty(), prefixed.tails.size > 0, prefixed.tails[1..] == pattern.tails
  require prefixed.tails[0].bytes == ['.'] + pattern.head.bytes
  claim prefixed.can_produce(key) == pattern.can_end(key)

  size = pattern.head.size
  prove every at in 1..key.size + 1 {
    (key[at - 1] == '.' and pattern.can_produce(key[at..]))
      == (appears_at(key, prefixed.tails[0].bytes, at - 1) and prefixed.fits(1, key, at + size))
  } by {
    fits_after_cut(pattern, prefixed, 0, 1, key, at, size)
  }
}

// Cutting off the start of a key, and the first `extra` tails of a pattern, leaves the rest to fit.
proof fn fits_after_cut(
  short: Pattern,
  long: Pattern,
  index: Int,
  extra: Int,
  key: [u8],
  cut: Int,
  from: Int,
) {
  require 0 <= extra <= long.tails.size, long.tails[extra..] == short.tails
  require 0 <= index, 0 <= cut <= key.size, 0 <= from
  claim short.fits(index, key[cut..], from) == long.fits(index + extra, key, cut + from)
  decreases short.tails.size - index

  if index < short.tails.size {
    tail = short.tails[index].bytes
    prove every at in from..key.size - cut + 1 {
      appears_at(key[cut..], tail, at) == appears_at(key, tail, cut + at)
        and short.fits(index + 1, key[cut..], at + tail.size)
          == long.fits(index + 1 + extra, key, cut + at + tail.size)
    } by {
      fits_after_cut(short, long, index + 1, extra, key, cut, at + tail.size)
    }

    prove every at in cut + from..key.size + 1 {
      appears_at(key[cut..], tail, at - cut) == appears_at(key, tail, at)
        and short.fits(index + 1, key[cut..], at - cut + tail.size)
          == long.fits(index + 1 + extra, key, at + tail.size)
    } by {
      fits_after_cut(short, long, index + 1, extra, key, cut, at - cut + tail.size)
    }
  }
}

// What the program builds from the tails from `index` on, if it puts `fills[i]` in gap i.
spec fn Pattern.filled_from(self, index: Int, fills: [List<u8>]) -> [u8] {
  decreases @tails.size - index

  if not 0 <= index < @tails.size or index >= fills.size { return [] }
  fills[index] + @tails[index].bytes + @filled_from(index + 1, fills)
}

// However the gaps are filled at run time, the key that comes out is one that `matches` accepts.
pub proof fn produces_every_filling(pattern: Pattern, fills: [List<u8>]) {
  require fills.size == pattern.tails.size
  claim pattern.can_produce(pattern.head.bytes + pattern.filled_from(0, fills))

  filling_fits(
    pattern,
    fills,
    0,
    pattern.head.bytes + pattern.filled_from(0, fills),
    pattern.head.size,
  )
}

proof fn filling_fits(pattern: Pattern, fills: [List<u8>], index: Int, key: [u8], from: Int) {
  require fills.size == pattern.tails.size, 0 <= index <= fills.size, 0 <= from <= key.size
  require key[from..] == pattern.filled_from(index, fills)
  claim pattern.fits(index, key, from)
  decreases fills.size - index

  if index < fills.size {
    at = from + fills[index].size
    filling_fits(pattern, fills, index + 1, key, at + pattern.tails[index].size)
  }
}
