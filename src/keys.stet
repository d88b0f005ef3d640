// Merges the entries of all languages into keys, and works out what a lookup may call each one.
import ./catalog { Entry }
import ./includes
import ./pattern { Query }
import ./plural

pub data Translation { language: Text, includes: List<Query> }

pub data CatalogKey {
  // The name that a plural's variants share. For any other key, it's the key's own.
  message: Text,
  // All the keys of that message, with this one among them.
  variants: List<Text> = [],
  // What a lookup asks for if it means this key.
  exact_names: List<Text> = [],
  // Those, and the names that only may reach it, such as that of an object that it's in.
  names: List<Text> = [],
  translations: List<Translation> = [],
}

pub fn merge(entries: [Entry]) -> Map<Text, CatalogKey> {
  plurals = plural_messages(entries)
  var keys = Map<Text, CatalogKey>()
  for entry in entries {
    id = entry.key()
    edit key = keys.get_or_insert_by(id, () => new_key(entry, plurals))

    // A key may be nested in one language's file and flat in another's.
    for size in entry.parent_sizes { key.add_name(entry.origin, entry.path[..size]) }
    if entry.text is some(text) {
      key.translations.push(Translation {
        language: entry.origin.language,
        includes: includes.find(text),
      })
    }
  }

  var variants = Map<Text, List<Text>>()
  for id, key in keys { variants.get_or_insert(key.message, []).push(id) }
  for _, edit key in keys {
    key.variants = variants.get(key.message) else panic("each key's message was just added")
  }

  keys
}

fn plural_messages(entries: [Entry]) -> Set<Text> {
  var messages = Set<Text>()
  for entry in entries {
    if plural.variant_of(entry.path) is some(variant) and variant.is_catch_all() {
      messages.add(entry.origin.qualify(variant.message()))
    }
  }

  messages
}

fn new_key(entry: Entry, plurals: Set<Text>) -> CatalogKey {
  var key = CatalogKey { message: entry.key() }
  key.add_name(entry.origin, entry.path)
  key.exact_names = key.names

  variant = plural.variant_of(entry.path) else return key
  key.add_name(entry.origin, variant.stem)
  key.add_name(entry.origin, variant.message())
  message = entry.origin.qualify(variant.message())
  if plurals.has(message) {
    key.message = message
    key.exact_names = key.names
  }

  key
}

// A lookup may give the namespace in either of two ways, or have it from its surroundings.
fn CatalogKey.add_name(edit self, origin: catalog.Origin, path: Str) {
  @names.push_unique(path)
  if origin.namespace is some(namespace) {
    @names.push_unique("{namespace}:{path}")
    @names.push_unique("{namespace.replace("/", ".")}.{path}")
  }
}
