// Spares the unused keys that a string in the sources names, since an alias that the user forgot
// may look them up.
import ./catalog { Entry }
import ./index { Index }
import ./keys { CatalogKey }
import ./lookup { Lookup }
import ./pattern { Pattern }
import ./verdicts

// Returns each of the `unused` keys that's spared, with the first of the `literals` that spares it.
pub fn find(all: Index, entries: [Entry], unused: [Text], literals: [Lookup]) -> Map<Text, Lookup> {
  if literals.is_empty() { return Map() }

  named = first_to_name(by_own_names(all, entries, Set.of(unused)), literals)
  kept = verdicts.kept_with(all, named.keys())
  namers = named.values()
  Map.of_pairs(unused.filter_map(id => (id, literals[namers[try kept.get(id)]])))
}

// Indexes the keys by their own names and their plurals', and not by the objects around them.
fn by_own_names(all: Index, entries: [Entry], ids: Set<Text>) -> Index {
  var own = Map<Text, CatalogKey>()
  for entry in entries {
    id = entry.key()
    if not ids.has(id) { continue }
    edit key = own.get_or_insert_by(id, () => CatalogKey { message: all.key(id).message })
    keys.add_exact_names(edit key.names, entry, is_variant: key.message != id)
  }

  Index(own)
}

// Returns each key that's named, with the position of the first string that does, in that order.
fn first_to_name(own: Index, literals: [Lookup]) -> Map<Text, Int> {
  var named = Map<Text, Int>(), tried = Set<Pattern>()
  for position, string in literals {
    for wanted in string.query {
      if tried.has(wanted) { continue }
      tried.add(wanted)
      for id in own.possible_keys([wanted]) { _ = named.get_or_insert(id, position) }
    }
  }

  named
}
