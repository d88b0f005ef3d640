// Writes a report as JSON, with one item for each key.
import json { Json }
import ./deletion { Deletion }
import ./lookup { Lookup }
import ./messages { Message, keys_in }
import ./report { Report }
import ./selection { Spared }

data Document is Json {
  languages: List<Text>,
  used: List<KeyItem>,
  possibly_used: List<KeyItem>,
  unused: List<KeyItem>,
  missing: List<MissingItem>,
  opaque_lookups: List<LookupItem>,
  // These are only there with --delete.
  spared: List<KeyItem>?,
  deleted: List<FileItem>?,
  dry_run: Bool?,
  left: List<KeyItem>?,  // This is only there with --only.
}

data KeyItem { key: Text, plural_of: Text?, kept_by: LookupItem? }
data MissingItem { lookup: LookupItem, languages: List<Text> }
data FileItem { file: Text, keys: List<Text> }
data LookupItem { keys: List<Text>, at: Text }

pub fn text(found: Report, deleting: Deletion?) -> Text {
  claim result.ends_with("\n")
    and json.spells(result.bytes[..result.size - 1], document(found, deleting))

  json.encode(document(found, deleting)) + "\n"
}

fn document(found: Report, deleting: Deletion?) -> Document {
  claim result.used.map(item => item.key) == keys_in(found.used)
  claim result.possibly_used.map(item => item.key)
    == keys_in(found.possibly_used.map(item => item.message))
  claim result.unused.map(item => item.key) == keys_in(found.unused)
  claim if deleting is some(done) {
    result.spared is some(items) and items.map(item => item.key) == done.selected.spared_keys()
  }

  claim (result.left is not none) == (deleting is some(done) and done.selected.left is not none)
  claim if deleting is some(done) and result.left is some(items) {
    items.map(item => item.key) == done.selected.left_keys()
  }

  claim result.missing.map(item => (item.lookup, item.languages))
    == found.missing.map(miss => (lookup_item(miss.lookup), miss.languages))

  Document {
    languages: found.languages,
    used: plain_items(found.used),
    possibly_used: kept_items(found.possibly_used),
    unused: plain_items(found.unused),
    missing: found.missing.map(miss => MissingItem {
      lookup: lookup_item(miss.lookup),
      languages: miss.languages,
    }),
    opaque_lookups: found.opaque.map(lookup_item),
    spared: deleting.map(done => spared_items(done.selected.spared)),
    deleted: deleting.map(done => done.edits.map(change => FileItem {
      file: change.name(),
      keys: change.keys,
    })),
    dry_run: deleting?.is_dry_run,
    left: if deleting is some(done) and done.selected.left is some(listed) {
      plain_items(listed)
    } else {
      none
    },
  }
}

fn plain_items(listed: [Message]) -> List<KeyItem> {
  claim result.map(item => item.key) == keys_in(listed)

  listed.flat_map(message => key_items(message, none))
}

fn kept_items(kept: [report.PossiblyUsed]) -> List<KeyItem> {
  claim result.map(item => item.key) == keys_in(kept.map(item => item.message))

  kept.flat_map(item => key_items(item.message, lookup_item(item.kept_by)))
}

fn spared_items(spared: [Spared]) -> List<KeyItem> {
  claim result.map(item => item.key) == keys_in(spared.map(item => item.message))

  spared.flat_map(item => key_items(item.message, lookup_item(item.spared_by)))
}

fn key_items(message: Message, kept_by: LookupItem?) -> List<KeyItem> {
  claim result.map(item => item.key) == message.keys

  message.keys.map(key => KeyItem {
    key,
    plural_of: if key == message.name { none } else { message.name },
    kept_by,
  })
}

fn lookup_item(call: Lookup) -> LookupItem {
  LookupItem { keys: call.query.map(key => key.text()), at: call.site.text() }
}
