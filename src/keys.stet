// Merges the entries of all languages into keys, and works out what a lookup may call each one.
import ./catalog { Entry, Origin }
import ./includes
import ./pattern { Query }
import ./plural

pub data Translation { language: Text, includes: List<Query> }

pub data CatalogKey {
  // The name that a plural's variants share. For any other key, it's the key's own.
  message: Text,
  // All the keys of that message, with this one among them.
  variants: List<Text> = [],
  // What a lookup asks for if it means this key.
  exact_names: List<Text> = [],
  // Those, and the names that only may reach it, such as that of an object that it's in.
  names: List<Text> = [],
  translations: List<Translation> = [],
  // The items that this key's number in an array depends on, in any language.
  earlier_items: List<Query> = [],
}

// What its texts include, in any language.
pub fn CatalogKey.includes(self) -> List<Query> {
  claim every query: Query {
    result.has(query) == any translation in @translations { translation.includes.has(query) }
  }

  @translations.flat_map(translation => translation.includes)
}

// A lookup may give the namespace in either of two ways, or have it from its surroundings.
spec fn spells(origin: Origin, path: Str, name: Text) -> Bool {
  name == path
    or (origin.namespace is some(namespace)
      and (name == "{namespace}:{path}" or name == "{namespace.replace("/", ".")}.{path}"))
    or (origin.object is some(object)
      and path.strip_prefix(object) is some(after)
      and after.strip_prefix(".") is some(inside)
      and name == "{object}:{inside}")
}

spec fn spells_stem(origin: Origin, path: Str, name: Text) -> Bool {
  plural.variant_of(path) is some(variant)
    and (spells(origin, variant.stem, name) or spells(origin, variant.message(), name))
}

// Whether it's the entry's own name, or that of the plural whose variant it is.
pub spec fn is_own_name(entry: Entry, is_variant: Bool, name: Text) -> Bool {
  spells(entry.origin, entry.path, name)
    or (is_variant and spells_stem(entry.origin, entry.path, name))
}

// Whether a lookup of the name may show the entry: as itself or as part of an object, either of
// which a count may choose.
pub spec fn is_name_of(entry: Entry, name: Text) -> Bool {
  spells(entry.origin, entry.path, name)
    or spells_stem(entry.origin, entry.path, name)
    or any size in entry.parent_sizes { spells_parent(entry, size, name) }
}

spec fn spells_parent(entry: Entry, size: Int, name: Text) -> Bool {
  entry.path.slice(0, size) is some(parent)
    and (spells(entry.origin, parent, name) or spells_stem(entry.origin, parent, name))
}

pub spec fn is_text_of(entry: Entry, translation: Translation) -> Bool {
  entry.text is some(text)
    and translation.language == entry.origin.language
    and translation.includes == includes.find(text)
}

// Whether some language has the message's `other` or `plural` form.
spec fn is_plural(entries: [Entry], message: Text) -> Bool {
  any entry in entries {
    plural.variant_of(entry.key()) is some(variant)
      and variant.is_catch_all()
      and variant.message() == message
  }
}

pub spec fn message_of(entries: [Entry], id: Text) -> Text {
  if plural.variant_of(id) is some(variant) and is_plural(entries, variant.message()) {
    variant.message()
  } else {
    id
  }
}

// Whether there's a key for each entry and no other, with just the names and texts of its entries.
pub spec fn is_made_of(keys: Map<Text, CatalogKey>, entries: [Entry]) -> Bool {
  (every id: Text {
    keys.has(id) == any entry in entries { entry.key() == id }
  })
    and (every id: Text, name: Text {
      (keys.get(id) is some(key) and key.names.has(name))
        == any entry in entries { entry.key() == id and is_name_of(entry, name) }
    })
    and every id: Text, translation: Translation {
      (keys.get(id) is some(key) and key.translations.has(translation))
        == any entry in entries { entry.key() == id and is_text_of(entry, translation) }
    }
}

pub spec fn has_earlier_items(keys: Map<Text, CatalogKey>, entries: [Entry]) -> Bool {
  every id: Text, item: Query {
    (keys.get(id) is some(key) and key.earlier_items.has(item))
      == any entry in entries { entry.key() == id and entry.earlier_items.has(item) }
  }
}

// Whether a key's exact names are the own names of all its entries, in whatever order they come.
spec fn has_exact_names(keys: Map<Text, CatalogKey>, entries: [Entry]) -> Bool {
  every id, key in keys {
    every name: Text {
      key.exact_names.has(name) == any entry in entries {
        entry.key() == id and is_own_name(entry, key.message != id, name)
      }
    }
  }
}

// Whether each key's variants are its whole plural group.
pub spec fn has_variants(keys: Map<Text, CatalogKey>, entries: [Entry]) -> Bool {
  every id, key in keys {
    every other: Text {
      key.variants.has(other)
        == (keys.has(other) and message_of(entries, other) == message_of(entries, id))
    }
  }
}

pub fn merge(entries: [Entry]) -> Map<Text, CatalogKey> {
  claim is_made_of(result, entries)
  claim every entry in entries {
    result.get(entry.key()) is some(key) and key.names.has(entry.key())
  } by {
    prove is_name_of(entry, entry.key())
  }

  claim has_earlier_items(result, entries)
  claim has_exact_names(result, entries)
  claim has_variants(result, entries)

  plurals = plural_messages(entries)
  var keys = Map<Text, CatalogKey>()
  for at, entry in entries {
    invariant is_made_of(keys, entries[..at])
    invariant has_earlier_items(keys, entries[..at])
    invariant has_exact_names(keys, entries[..at])
    invariant every id, key in keys { key.message == message_of(entries, id) }

    keys.get_or_insert_by(entry.key(), () => new_key(entry, plurals)).add(entry)
  }

  link_variants(edit keys)
  keys
}

pub fn namespaces(entries: [Entry]) -> Set<Text> {
  claim every name: Text {
    result.has(name) == any entry in entries { entry.origin.namespace == name }
  }

  Set.of(entries.filter_map(entry => entry.origin.namespace))
}

fn plural_messages(entries: [Entry]) -> Set<Text> {
  claim every message: Text { result.has(message) == is_plural(entries, message) }

  var messages = Set<Text>()
  for entry in entries {
    id = entry.key()
    if plural.variant_of(id) is some(variant) and variant.is_catch_all() {
      messages.add(variant.message())
    }
  }

  messages
}

fn new_key(entry: Entry, plurals: Set<Text>) -> CatalogKey {
  id = entry.key()
  var key = CatalogKey { message: id }
  if plural.variant_of(id) is some(variant) and plurals.has(variant.message()) {
    key.message = variant.message()
  }

  key
}

pub fn add_exact_names(edit names: List<Text>, entry: Entry, is_variant: Bool) {
  claim every name: Text {
    names.has(name) == ((old names).has(name) or is_own_name(entry, is_variant, name))
  }

  add_name(edit names, entry.origin, entry.path)
  if is_variant { add_stems(edit names, entry.origin, entry.path) }
}

// Each entry adds its names, since a key may be nested or have a namespace in just one language.
fn CatalogKey.add(edit self, entry: Entry) {
  claim @message == old @message
  claim every name: Text {
    @names.has(name) == ((old @names).has(name) or is_name_of(entry, name))
  }

  claim every name: Text {
    @exact_names.has(name)
      == ((old @exact_names).has(name) or is_own_name(entry, @message != entry.key(), name))
  }

  claim every translation: Translation {
    @translations.has(translation)
      == ((old @translations).has(translation) or is_text_of(entry, translation))
  }

  claim every item: Query {
    @earlier_items.has(item) == ((old @earlier_items).has(item) or entry.earlier_items.has(item))
  }

  for item in entry.earlier_items { @earlier_items.push_unique(item) }
  add_names(edit @names, entry)
  add_exact_names(edit @exact_names, entry, is_variant: @message != entry.key())

  if entry.text is some(text) {
    @translations.push(Translation {
      language: entry.origin.language,
      includes: includes.find(text),
    })
  }
}

fn add_names(edit names: List<Text>, entry: Entry) {
  claim every name: Text {
    names.has(name) == ((old names).has(name) or is_name_of(entry, name))
  }

  add_name(edit names, entry.origin, entry.path)
  add_stems(edit names, entry.origin, entry.path)
  for at, size in entry.parent_sizes {
    invariant every name: Text {
      names.has(name)
        == ((old names).has(name)
          or spells(entry.origin, entry.path, name)
          or spells_stem(entry.origin, entry.path, name)
          or any done in entry.parent_sizes[..at] { spells_parent(entry, done, name) })
    }

    add_name(edit names, entry.origin, entry.path[..size])
    add_stems(edit names, entry.origin, entry.path[..size])
  }
}

fn add_stems(edit names: List<Text>, origin: Origin, path: Str) {
  claim every name: Text {
    names.has(name) == ((old names).has(name) or spells_stem(origin, path, name))
  }

  variant = plural.variant_of(path) else return
  add_name(edit names, origin, variant.stem)
  add_name(edit names, origin, variant.message())
}

fn add_name(edit names: List<Text>, origin: Origin, path: Str) {
  claim every name: Text {
    names.has(name) == ((old names).has(name) or spells(origin, path, name))
  }

  names.push_unique(path)
  if origin.namespace is some(namespace) {
    names.push_unique("{namespace}:{path}")
    names.push_unique("{namespace.replace("/", ".")}.{path}")
  }

  if origin.object is some(object)
      and path.strip_prefix(object) is some(after)
      and after.strip_prefix(".") is some(inside) {
    names.push_unique("{object}:{inside}")
  }
}

fn link_variants(edit keys: Map<Text, CatalogKey>) {
  claim every id: Text { keys.has(id) == (old keys).has(id) }
  claim every id, key in keys {
    (old keys).get(id) is some(was) and key == CatalogKey { ..was, variants: key.variants }
  }

  claim every _, key in keys {
    every other: Text {
      key.variants.has(other) == ((old keys).get(other)?.message == key.message)
    }
  }

  var variants = Map<Text, List<Text>>()
  for id, key in keys {
    invariant every message: Text, other: Text {
      (variants.get(message) is some(ids) and ids.has(other))
        == (keys.get(other)?.message == message and not _rest.has(other))
    }

    variants.get_or_insert(key.message, []).push(id)
  }

  for _, edit key in keys {
    key.variants = variants.get(key.message) else panic("each key's message was just added")
  }
}
