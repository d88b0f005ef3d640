// Reads a JSON catalog file into a flat list of entries.
import json
import ./language

// Whose messages a file holds.
pub data Origin { language: Text, namespace: Text? = none }

// One key in one language. A null in the file is a key with no text, which lookups fall back past.
pub data Entry { origin: Origin, path: Text, text: Text? }

// Reads a file's name below the catalog folder, which is like en.json or en/common.json.
pub fn origin_of(name: Str) -> Origin? {
  (tag, namespace) = (try name.strip_suffix(".json")).cut('/')
  Origin { language: try language.parse_tag(tag), namespace }
}

pub fn Entry.key(self) -> Text {
  if @origin.namespace is some(namespace) { "{namespace}:{@path}" } else { @path }
}

pub fn parse(origin: Origin, contents: [u8]) -> List<Entry> {
  // Both texts of a repeated key are kept, since libraries differ on which one wins.
  document = json.parse_with(contents, json.Options { allow_duplicates: true })
  var entries = List<Entry>()
  for member in document.root().entries() {
    flatten(origin, member.name, member.value, edit entries)
  }

  entries
}

fn flatten(origin: Origin, path: Str, node: json.Node, edit entries: List<Entry>) {
  match node.value() {
    :object(members) => for member in members {
      flatten(origin, "{path}.{member.name}", member.value, edit entries)
    }
    :list(items) => for index, item in items {
      flatten(origin, "{path}.{index}", item, edit entries)
    }
    :text(text) | :number(text) => entries.push(Entry { origin, path, text })
    :bool(value) => entries.push(Entry { origin, path, text: "{value}" })
    :null => entries.push(Entry { origin, path, text: none })
    :missing | :raw => panic("parse_with reads every value, or fails")
  }
}
