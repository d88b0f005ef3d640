// Spares the unused keys that a string in the sources names, since an alias that the user forgot
// may look them up.
import ./catalog { Entry }
import ./index { Index }
import ./keys { CatalogKey }
import ./lookup { Lookup, has_pattern }
import ./pattern { Pattern, Query }
import ./verdicts

spec fn is_named(all: Index, entry: Entry, name: Text) -> Bool {
  all.keys.get(entry.key()) is some(key)
    and keys.is_own_name(entry, key.message != entry.key(), name)
}

// Whether the pattern can produce the entry's own name, or its plural's.
pub spec fn names(all: Index, wanted: Pattern, entry: Entry) -> Bool {
  any name: Text {
    is_named(all, entry, name) and wanted.can_produce(name.bytes)
  }
}

// Returns each of the `unused` keys that's spared, with the first of the `strings` that spares it.
pub fn find(all: Index, entries: [Entry], unused: [Text], strings: [Lookup]) -> Map<Text, Lookup> {
  claim every id, _ in result { unused.has(id) }
  claim every entry in entries {
    every wanted: Pattern {
      if unused.has(entry.key()) and has_pattern(strings, wanted) and names(all, wanted, entry) {
        result.has(entry.key())
      }
    }
  }

  // A spared key keeps all that a live one would.
  claim every lookups: List<Query> {
    if verdicts.is_safe_to_delete(all, lookups, unused)
        and every id in unused { all.keys.has(id) } {
      verdicts.is_safe_to_delete(all, lookups, unused.filter(id => not result.has(id)))
    }
  }

  if strings.is_empty() { return Map() }

  named = first_to_name(by_own_names(all, entries, Set.of(unused)), strings)
  kept = verdicts.kept_with(all, named.keys())
  namers = named.values()
  spared = Map.of_pairs(unused.filter_map(id => (id, strings[namers[try kept.get(id)]])))
  prove every id: Text { spared.has(id) == (unused.has(id) and kept.has(id)) }
  spec others = all.keys.keys().filter(id => not kept.has(id))
  spec rest = unused.filter(id => not spared.has(id))
  prove every id: Text { others.has(id) == (all.keys.has(id) and not kept.has(id)) }
  prove every lookups: List<Query> {
    if verdicts.is_safe_to_delete(all, lookups, unused)
        and every id in unused { all.keys.has(id) } {
      verdicts.is_safe_to_delete(all, lookups, rest)
    }
  } by {
    verdicts.overlap_is_safe(all, lookups, unused, others, rest)
  }

  spared
}

// Indexes the keys by their own names and their plurals', and not by the objects around them.
fn by_own_names(all: Index, entries: [Entry], ids: Set<Text>) -> Index {
  claim every entry in entries {
    every wanted: Pattern {
      if ids.has(entry.key()) and names(all, wanted, entry) {
        result.can_reach(wanted, entry.key())
      }
    }
  }

  var own = Map<Text, CatalogKey>()
  for at, entry in entries {
    invariant every id, key in own { all.keys.get(id)?.message == key.message }
    invariant every done in entries[..at] {
      every name: Text {
        if ids.has(done.key()) and is_named(all, done, name) {
          own.get(done.key()) is some(key) and key.names.has(name)
        }
      }
    }

    id = entry.key()
    if not ids.has(id) { continue }
    edit key = own.get_or_insert_by(id, () => CatalogKey { message: all.key(id).message })
    keys.add_exact_names(edit key.names, entry, is_variant: key.message != id)
  }

  Index(own)
}

// Returns each key that's named, with the position of the first string that does, in that order.
fn first_to_name(own: Index, strings: [Lookup]) -> Map<Text, Int> {
  claim every wanted: Pattern, id: Text {
    if has_pattern(strings, wanted) and own.can_reach(wanted, id) { result.has(id) }
  }

  var first_with = Map<Pattern, Int>()
  for position, string in strings {
    for wanted in string.query { _ = first_with.get_or_insert(wanted, position) }
  }

  var named = Map<Text, Int>()
  for wanted, position in first_with {
    for id in own.possible_keys([wanted]) { _ = named.get_or_insert(id, position) }
  }

  named
}
