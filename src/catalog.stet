// Reads a JSON catalog file into a flat list of entries.
import json
import ./language

// Whose messages a file holds.
pub data Origin { language: Text, namespace: Text? = none }

// One key in one language. A null in the file is a key with no text, which lookups fall back past.
pub data Entry {
  origin: Origin,
  path: Text,
  text: Text?,
  parent_sizes: List<Size> = [],  // How much of the path names each object or array that it's in.
}

// Reads a file's name below the catalog folder, which is like en.json or en/common.json.
pub fn origin_of(name: Str) -> Origin? {
  (tag, namespace) = (try name.strip_suffix(".json")).cut('/')
  Origin { language: try language.parse_tag(tag), namespace }
}

pub fn Origin.qualify(self, path: Str) -> Text {
  if @namespace is some(namespace) { "{namespace}:{path}" } else { path }
}

pub fn Entry.key(self) -> Text { @origin.qualify(@path) }

pub fn parse(origin: Origin, contents: [u8]) -> List<Entry> {
  // Both texts of a repeated key are kept, since libraries differ on which one wins.
  document = json.parse_with(contents, json.Options { allow_duplicates: true })
  var entries = List<Entry>()
  for member in document.root().entries() {
    flatten(origin, member.name, [], member.value, edit entries)
  }

  entries
}

fn flatten(
  origin: Origin,
  path: Str,
  parent_sizes: [Size],
  node: json.Node,
  edit entries: List<Entry>,
) {
  match node.value() {
    :object(members) => for member in members {
      flatten(
        origin,
        "{path}.{member.name}",
        parent_sizes + [path.size],
        member.value,
        edit entries,
      )
    }
    :list(items) => for index, item in items {
      flatten(origin, "{path}.{index}", parent_sizes + [path.size], item, edit entries)
    }
    :text(text) | :number(text) => entries.push(Entry { origin, path, text, parent_sizes })
    :bool(value) => entries.push(Entry { origin, path, text: "{value}", parent_sizes })
    :null => entries.push(Entry { origin, path, text: none, parent_sizes })
    :missing | :raw => panic("parse_with reads every value, or fails")
  }
}
