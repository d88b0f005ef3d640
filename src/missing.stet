// Finds the lookups that would come up empty, in each language.
import ./index { Index }
import ./keys { CatalogKey }
import ./language { Fallback }
import ./lookup { Lookup }
import ./pattern { Query }

pub data Missing { lookup: Lookup, languages: List<Text> }

// Someone who has chosen a language, and is served from its chain of fallbacks.
type Reader { language: Text, chain: List<Text> }

// Checks `lookups`, and what the `live_keys` include. An unused message's includes never run.
pub fn find(
  index: Index,
  languages: [Text],
  fallbacks: [Fallback],
  lookups: [Lookup],
  live_keys: [Text],
) -> List<Missing> {
  readers = languages.map(tag => Reader { language: tag, chain: language.chain(tag, fallbacks) })
  var missing = List<Missing>(), cache = Map<Query, List<Text>>()
  for call in lookups {
    unserved =
      cache.get_or_insert_by(call.query, () => unserved_languages(index, readers, call.query))
    if not unserved.is_empty() { missing.push(Missing { lookup: call, languages: unserved }) }
  }

  for id in live_keys {
    for query, shown_in in includes_shown(index.key(id), readers) {
      unserved = cache.get_or_insert_by(query, () => unserved_languages(index, readers, query))
      broken = unserved.filter(tag => shown_in.has(tag))
      if not broken.is_empty() {
        missing.push(Missing { lookup: Lookup { query, site: :message(id) }, languages: broken })
      }
    }
  }

  missing
}

fn unserved_languages(index: Index, readers: [Reader], query: Query) -> List<Text> {
  found = index.possible_keys(query)
  readers
    .filter(reader => found.all(id => reader.served_from(index.key(id)) is none))
    .map(reader => reader.language)
}

fn Reader.served_from(self, key: CatalogKey) -> Str? {
  try @chain.first_where(tag => key.translations.any(translation => translation.language == tag))
}

// For each of the key's includes, the languages whose readers are shown a text that has it.
fn includes_shown(key: CatalogKey, readers: [Reader]) -> Map<Query, List<Text>> {
  var shown = Map<Query, List<Text>>()
  for translation in key.translations {
    for query in translation.includes {
      for reader in readers {
        if reader.served_from(key) == translation.language {
          shown.get_or_insert(query, []).push(reader.language)
        }
      }
    }
  }

  shown
}
