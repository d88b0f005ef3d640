// Works out what each catalog becomes when keys are deleted.
import ./catalog { Entry }
import ./cutting
import ./inputs { CatalogFile }
import ./selection { Selection }

// One file that loses keys. `names` has it as it was read under each of its names, which are
// sorted.
pub data Edit { names: List<CatalogFile>, keys: List<Text>, new_text: Text }

// The edits are sorted by name.
pub data Deletion { selected: Selection, edits: List<Edit>, is_dry_run: Bool }

pub fn Edit.name(self) -> Text { @names[0].name() }

// Whether the new text has just the entries of the old that aren't deleted, each as it was.
pub spec fn Edit.only_deletes(self, deleted: Set<Text>) -> Bool {
  @names.first() is some(file)
    and is_left_of(entries_in(file.origin, @new_text), entries_in(file.origin, file.text), deleted)
}

pub fn plan(files: [CatalogFile], deletable: [Text]) -> List<Edit> {
  claim every change in result { change.only_deletes(Set.of(deletable)) }

  deleted = Set.of(deletable)
  by_identity(files).filter_map(names => edit_of(names, deleted))
}

// Returns two names that give one file different namespaces. A key that's unused under one of them
// may be used under the other.
pub fn clashing_names(files: [CatalogFile]) -> (Text, Text)? {
  for names in by_identity(files) {
    other =
      names.first_where(file => file.origin.namespace != names[0].origin.namespace) else continue
    return (names[0].name(), other.name())
  }

  none
}

// Gathers the names of each file.
fn by_identity(files: [CatalogFile]) -> List<List<CatalogFile>> {
  files.sorted_by(file => file.name()).group_by(file => file.id()).values()
}

fn edit_of(names: [CatalogFile], deleted: Set<Text>) -> Edit? {
  claim if result is some(change) { change.only_deletes(deleted) }

  file = names[0]
  entries = entries_in(file.origin, file.text)
  keys = Set.of(entries.map(entry => entry.key()).filter(id => deleted.has(id)))
  if keys.is_empty() { return none }

  // A slip in cutting would cost someone's translations, so its answer is read back.
  new_text = cutting.without(file.text, entries.map(entry => deleted.has(entry.key())))
  if not is_left_of(entries_in(file.origin, new_text), entries, deleted) {
    panic("cutting leaves the other keys as they were")
  }

  Edit { names, keys: keys.keys().sorted(), new_text }
}

fn is_left_of(left: [Entry], entries: [Entry], deleted: Set<Text>) -> Bool {
  left == entries.filter(entry => not deleted.has(entry.key()))
}

fn entries_in(origin: catalog.Origin, text: Str) -> List<Entry> {
  catalog.parse(origin, text) catch _ {
    panic("a catalog is valid as it's read, and once it's cut")
  }
}
