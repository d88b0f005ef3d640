// Finds the lookups that would come up empty, in each language.
import ./index { Index }
import ./keys { CatalogKey }
import ./language { Fallback }
import ./lookup { Lookup }
import ./pattern { Query }

pub data Missing { lookup: Lookup, languages: List<Text> }

// For each language that a reader may choose, the chain of languages that they're served from.
type Chains = Map<Text, List<Text>>

// The languages in which each query finds nothing, for the queries that have been checked.
type Cache = Map<Query, List<Text>>

pub spec fn reports(missing: [Missing], call: Lookup, tag: Text) -> Bool {
  any miss in missing { miss.lookup == call and miss.languages.has(tag) }
}

// Whether the lookup runs for a reader with this chain, and finds nothing.
pub spec fn is_missing(
  index: Index,
  lookups: [Lookup],
  live_keys: [Text],
  call: Lookup,
  chain: [Text],
) -> Bool {
  (lookups.has(call) or is_included(index, live_keys, call, chain))
    and finds_nothing(index, call.query, chain)
}

// Whether no language of the chain has a text for any key that the query can reach.
spec fn finds_nothing(index: Index, query: Query, chain: [Text]) -> Bool {
  every id, key in index.keys {
    if any wanted in query { index.can_reach(wanted, id) } {
      every translation in key.translations { not chain.has(translation.language) }
    }
  }
}

// Whether the lookup is an include of a live message, in the text that the chain leads to.
spec fn is_included(index: Index, live_keys: [Text], call: Lookup, chain: [Text]) -> Bool {
  call.site is :message(id)
    and live_keys.has(id)
    and index.keys.get(id) is some(key)
    and shows(key, call.query, chain)
}

spec fn shows(key: CatalogKey, query: Query, chain: [Text]) -> Bool {
  any translation in key.translations {
    translation.includes.has(query) and served_from(chain, key) == translation.language
  }
}

// Checks `lookups`, and what the `live_keys` include. An unused message's includes never run.
pub fn find(
  index: Index,
  languages: [Text],
  fallbacks: [Fallback],
  lookups: [Lookup],
  live_keys: [Text],
) -> List<Missing> {
  claim every miss in result {
    not miss.languages.is_empty() and every tag in miss.languages { languages.has(tag) }
  }

  claim every tag in languages {
    every call: Lookup {
      reports(result, call, tag)
        == is_missing(index, lookups, live_keys, call, language.chain(tag, fallbacks))
    }
  }

  chains = chains_of(languages, fallbacks)
  var cache: Cache = Map()
  in_code = missing_lookups(index, chains, lookups, edit cache)
  in_code + missing_includes(index, chains, live_keys, edit cache)
}

fn chains_of(languages: [Text], fallbacks: [Fallback]) -> Chains {
  claim every tag: Text { result.has(tag) == languages.has(tag) }
  claim every tag in languages { result.get(tag) == language.chain(tag, fallbacks) }

  Map.of(languages, tag => (tag, language.chain(tag, fallbacks)))
}

spec fn is_sound(miss: Missing, chains: Chains) -> Bool {
  not miss.languages.is_empty() and every tag in miss.languages { chains.has(tag) }
}

spec fn is_unserved(index: Index, chains: Chains, query: Query, tag: Text) -> Bool {
  chains.get(tag) is some(chain) and finds_nothing(index, query, chain)
}

spec fn is_fresh(cache: Cache, index: Index, chains: Chains) -> Bool {
  every query, tags in cache {
    every tag: Text { tags.has(tag) == is_unserved(index, chains, query, tag) }
  }
}

fn missing_lookups(
  index: Index,
  chains: Chains,
  lookups: [Lookup],
  edit cache: Cache,
) -> List<Missing> {
  proved require is_fresh(cache, index, chains)
  claim is_fresh(cache, index, chains)
  claim every miss in result { is_sound(miss, chains) }
  claim every call: Lookup, tag: Text {
    reports(result, call, tag)
      == (lookups.has(call) and is_unserved(index, chains, call.query, tag))
  }

  var missing = List<Missing>()
  for next in lookups {
    note(edit missing, next, unserved_languages(index, chains, next.query, edit cache))
  }

  missing
}

fn missing_includes(
  index: Index,
  chains: Chains,
  live_keys: [Text],
  edit cache: Cache,
) -> List<Missing> {
  proved require is_fresh(cache, index, chains)
  claim every miss in result { is_sound(miss, chains) }
  claim every call: Lookup, tag: Text {
    reports(result, call, tag)
      == (call.site is :message(id)
        and live_keys.has(id)
        and is_broken(index, chains, id, call.query, tag))
  }

  var missing = List<Missing>()
  for next in live_keys {
    missing.append(broken_includes(index, chains, next, edit cache))
  }

  missing
}

spec fn is_broken(index: Index, chains: Chains, id: Text, query: Query, tag: Text) -> Bool {
  is_unserved(index, chains, query, tag)
    and index.keys.get(id) is some(key)
    and chains.get(tag) is some(chain)
    and shows(key, query, chain)
}

fn broken_includes(index: Index, chains: Chains, id: Text, edit cache: Cache) -> List<Missing> {
  proved require is_fresh(cache, index, chains)
  claim is_fresh(cache, index, chains)
  claim every miss in result { is_sound(miss, chains) }
  claim every call: Lookup, tag: Text {
    reports(result, call, tag)
      == (call.site == :message(id) and is_broken(index, chains, id, call.query, tag))
  }

  key = index.key(id)
  queries = Set.of(key.translations.flat_map(translation => translation.includes)).keys()
  var missing = List<Missing>()
  for at, query in queries {
    invariant is_fresh(cache, index, chains)
    invariant every miss in missing { is_sound(miss, chains) }
    invariant every call: Lookup, tag: Text {
      reports(missing, call, tag)
        == (call.site == :message(id)
          and queries[..at].has(call.query)
          and is_broken(index, chains, id, call.query, tag))
    }

    broken = unserved_languages(index, chains, query, edit cache)
      .filter(tag => chains.get(tag) is some(chain) and is_shown(key, query, chain))
    note(edit missing, Lookup { query, site: :message(id) }, broken)
  }

  missing
}

fn note(edit missing: List<Missing>, lookup: Lookup, languages: [Text]) {
  claim every miss in missing {
    (old missing).has(miss) or (miss.languages == languages and not languages.is_empty())
  }

  claim every call: Lookup, tag: Text {
    reports(missing, call, tag)
      == (reports(old missing, call, tag) or (call == lookup and languages.has(tag)))
  }

  if not languages.is_empty() { missing.push(Missing { lookup, languages }) }
}

fn unserved_languages(index: Index, chains: Chains, query: Query, edit cache: Cache) -> List<Text> {
  proved require is_fresh(cache, index, chains)
  claim is_fresh(cache, index, chains)
  claim every tag: Text { result.has(tag) == is_unserved(index, chains, query, tag) }

  if cache.get(query) is some(known) { return known }

  found = index.possible_keys(query)
  var unserved = List<Text>()
  for next, chain in chains {
    invariant every tag: Text {
      unserved.has(tag) == (is_unserved(index, chains, query, tag) and not _rest.has(tag))
    }

    if not has_text(index, found, chain) { unserved.push(next) }
  }

  cache[query] = unserved
  unserved
}

fn has_text(index: Index, ids: [Text], chain: [Text]) -> Bool {
  claim result == any id in ids {
    index.keys.get(id) is some(key)
      and any translation in key.translations { chain.has(translation.language) }
  }

  ids.any(id => served_from(chain, index.key(id)) is not none)
}

fn is_shown(key: CatalogKey, query: Query, chain: [Text]) -> Bool {
  claim result == shows(key, query, chain)

  tag = served_from(chain, key) else return false
  key.translations.any(
    translation => translation.language == tag and translation.includes.has(query)
  )
}

// The first language of the chain that has a text for the key.
fn served_from(chain: [Text], key: CatalogKey) -> Str? {
  from chain
  claim (result is none)
    == every translation in key.translations { not chain.has(translation.language) }
  claim every at, tag in chain {
    if key.translations.any(translation => translation.language == tag) {
      result is some(served) and chain[..at + 1].has(served)
    }
  }

  claim if result is some(served) {
    key.translations.any(translation => translation.language == served)
  }

  try chain.first_where(tag => key.translations.any(translation => translation.language == tag))
}
