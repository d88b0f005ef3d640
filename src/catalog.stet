// Reads a JSON catalog file into a flat list of entries.
import json
import ./language
import ./pattern { Query }

// Whose messages a file holds, or a part of one does.
pub data Origin {
  language: Text,
  namespace: Text? = none,
  // In a file that isn't a namespace's own, a top-level object may be one. Its name starts each
  // path.
  object: Text? = none,
}

// One key in one language. A null in the file is a key with no text, which lookups fall back past.
pub data Entry {
  origin: Origin,
  path: Text,
  text: Text?,
  parent_sizes: List<Size> = [],  // How much of the path names each object or array that it's in.
  // For each array that it's in, the last item before its own that has any key. Deleting that item
  // would give this key another number.
  earlier_items: List<Query> = [],
}

// Reads a file's name below the catalog folder, which is like en.json or en/common.json.
pub fn origin_of(name: Str) -> Origin? {
  (tag, namespace) = (try name.strip_suffix(".json")).cut('/')
  Origin { language: try language.parse_tag(tag), namespace }
}

pub fn Origin.qualify(self, path: Str) -> Text {
  if @namespace is some(namespace) { "{namespace}:{path}" } else { path }
}

pub fn Entry.key(self) -> Text { @origin.qualify(@path) }

pub fn parse(origin: Origin, contents: [u8]) -> List<Entry> {
  // Both texts of a repeated key are kept, since libraries differ on which one wins.
  document = json.parse_with(contents, json.Options { allow_duplicates: true })
  var entries = List<Entry>()
  for member in document.root().entries() {
    var place = Entry { origin, path: member.name, text: none }
    if origin.namespace is none and member.value.value() is :object(_) {
      place.origin.object = member.name
    }

    flatten(place, member.value, edit entries)
  }

  entries
}

fn Entry.inner(self, name: Str) -> Entry {
  Entry { ..self, path: "{@path}.{name}", parent_sizes: @parent_sizes + [@path.size] }
}

// `place` is the entry that the node would be if it were a null.
fn flatten(take place: Entry, node: json.Node, edit entries: List<Entry>) {
  match node.value() {
    :object(members) => for member in members {
      flatten(place.inner(member.name), member.value, edit entries)
    }
    :list(items) => {
      var earlier: Text? = none
      for index, item in items {
        var inner = place.inner("{index}")
        if earlier is some(name) { inner.earlier_items.push([pattern.literal(name)]) }
        (key, size) = (inner.key(), entries.size)
        flatten(inner, item, edit entries)
        if entries.size > size { earlier = key }
      }
    }
    :text(text) | :number(text) => entries.push(Entry { ..place, text })
    :bool(value) => entries.push(Entry { ..place, text: "{value}" })
    :null => entries.push(place)
    :missing | :raw => panic("parse_with reads every value, or fails")
  }
}
