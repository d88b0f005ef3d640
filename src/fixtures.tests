// Helpers that the tests of several modules share.
import ./catalog

// Takes each file's name and contents.
pub fn entries_of(files: [(Str, Str)]) -> List<catalog.Entry> {
  files.flat_map(((name, contents)) => {
    catalog.parse(catalog.origin_of(name) else panic("the test names a language"), contents)
  })
}
