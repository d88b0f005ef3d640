// Finds the keys that a lookup reaches.
import ./keys { CatalogKey }
import ./names { Names }
import ./pattern { Pattern, Query }

pub type Index {
  pub readonly keys: Map<Text, CatalogKey>,
  pub readonly namespaces: Set<Text>,  // Those that are files.
  by_name: Map<Text, List<Text>>,
  names: Names,
}
  claim every name: Text { @names.all.has(name) == @by_name.has(name) }
  claim every name: Text, id: Text { is_listed(@by_name, name, id) == goes_by(@keys, id, name) }

spec fn is_listed(by_name: Map<Text, List<Text>>, name: Text, id: Text) -> Bool {
  by_name.get(name) is some(ids) and ids.has(id)
}

spec fn goes_by(all: Map<Text, CatalogKey>, id: Text, name: Text) -> Bool {
  all.get(id) is some(key) and key.names.has(name)
}

pub fn Index.new(take all: Map<Text, CatalogKey>, take namespaces: Set<Text> = Set()) -> Index {
  claim identical(result.keys, old all) and identical(result.namespaces, old namespaces)

  var by_name = Map<Text, List<Text>>()
  for id, key in all {
    invariant every name: Text, other: Text {
      is_listed(by_name, name, other) == (goes_by(all, other, name) and not _rest.has(other))
    }

    list_under(edit by_name, key.names, id)
  }

  Index { keys: all, namespaces, names: Names(by_name.keys()), by_name }
}

fn list_under(edit by_name: Map<Text, List<Text>>, names: [Text], id: Text) {
  claim every name: Text, other: Text {
    is_listed(by_name, name, other)
      == (is_listed(old by_name, name, other) or (other == id and names.has(name)))
  }

  for at, next in names {
    invariant every name: Text, other: Text {
      is_listed(by_name, name, other)
        == (is_listed(old by_name, name, other) or (other == id and names[..at].has(name)))
    }

    by_name.get_or_insert(next, []).push(id)
  }
}

pub fn Index.key(self, id: Str) -> read CatalogKey {
  @keys.get(id) else panic("an id comes from the index")
}

// Whether the pattern can produce one of the names that the key goes by.
pub spec fn Index.can_reach(self, wanted: Pattern, id: Text) -> Bool {
  @keys.get(id) is some(key) and any name in key.names { wanted.can_produce(name.bytes) }
}

pub spec fn Index.reaches_nothing(self, query: [Pattern]) -> Bool {
  every id: Text {
    every wanted in query { not @can_reach(wanted, id) }
  }
}

fn Index.matching(self, wanted: Pattern) -> List<Text> {
  claim every id: Text { result.has(id) == @can_reach(wanted, id) }

  if wanted.is_literal() { return @named(wanted.head) }
  @names.matching(wanted).flat_map(name => @named(name))
}

fn Index.named(self, name: Str) -> List<Text> { @by_name.get(name) else [] }

// Returns the keys that the lookup may reach. A key that it reaches in several ways is repeated.
pub fn Index.possible_keys(self, query: [Pattern]) -> List<Text> {
  claim every id: Text {
    result.has(id) == any wanted in query { @can_reach(wanted, id) }
  }

  query.flat_map(wanted => @matching(wanted))
}

// Returns each pattern that matches no key at all, once.
pub fn Index.unmatched(self, patterns: [Pattern]) -> List<Pattern> {
  claim every wanted: Pattern {
    result.has(wanted) == (patterns.has(wanted) and @reaches_nothing([wanted]))
  }

  Set.of(patterns).keys().filter(wanted => @matches_nothing(wanted))
}

fn Index.matches_nothing(self, wanted: Pattern) -> Bool {
  claim result == @reaches_nothing([wanted])

  @possible_keys([wanted]).is_empty()
}

// What the pattern may have meant, if its lookup reaches no key: the same under a prefix that can't
// be seen, or all of a namespace. One in a folder may be written with dots, as it may before a key.
pub fn Index.guesses(self, wanted: Pattern) -> List<Pattern> {
  claim every guess: Pattern {
    result.has(guess)
      == (wanted.under_prefix() == guess or any name in @namespaces {
        wanted.is_literal()
          and (name == wanted.head or name == wanted.head.replace(".", "/"))
          and guess == pattern.all_of(name)
      })
  }

  var guesses = List<Pattern>()
  if wanted.under_prefix() is some(prefixed) { guesses.push(prefixed) }
  if not wanted.is_literal() { return guesses }

  for name in [wanted.head, wanted.head.replace(".", "/")] {
    if @namespaces.has(name) { guesses.push(pattern.all_of(name)) }
  }

  guesses
}

pub spec fn Index.shows_include(self, query: Query, include: Query) -> Bool {
  any id, key in @keys {
    (any wanted in query { @can_reach(wanted, id) })
      and any translation in key.translations { translation.includes.has(include) }
  }
}

// Returns what the keys that the lookup may reach include, in any language.
pub fn Index.includes_of(self, query: Query) -> List<Query> {
  claim every include: Query { result.has(include) == @shows_include(query, include) }

  @possible_keys(query).flat_map(id => @key(id).includes())
}

// Returns the keys that the lookup spells out. If it spells out several messages, as when two
// namespaces have the same key, none of them is certain.
pub fn Index.certain_keys(self, query: [Pattern]) -> List<Text> {
  claim every id in result {
    any wanted in query { wanted.is_literal() and @can_reach(wanted, id) }
  }

  named = query.flat_map(wanted => @named_exactly(wanted))
  if named.all(id => @keys.get(id)?.message == @keys.get(named[0])?.message) { named } else { [] }
}

fn Index.named_exactly(self, wanted: Pattern) -> List<Text> {
  if not wanted.is_literal() { return [] }
  @matching(wanted).filter(id => @keys.get(id) is some(key) and key.exact_names.has(wanted.head))
}
