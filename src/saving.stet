// Replaces the catalogs that lose keys. Nothing else in the program writes a file.
import file_changes { Snapshot }
import io
import ./deletion { Edit }
import ./inputs { CatalogFile }

// Returns why each catalog that's named was left alone. A catalog that has changed may now include
// a key that was to go, so then nothing more is written.
pub fn save(files: [CatalogFile], edits: [Edit]) -> List<io.Error> {
  var failures = List<io.Error>()
  for file in files {
    confirm_unchanged(file) catch e { failures.push(e) }
  }

  if not failures.is_empty() { return failures }

  for change in edits {
    replace_text(change.names[0], change.new_text) catch e {
      failures.push(e)
      if e.reason is :changed { break }
    }
  }

  failures
}

// A pipe can't be read twice.
fn confirm_unchanged(file: CatalogFile) {
  if file.stat.kind is :file and io.read(file.path) != file.text.bytes {
    fail io.error(file.path, :changed)
  }
}

fn replace_text(file: CatalogFile, new_text: Str) {
  Snapshot { bytes: file.text.bytes }.replace_if_unchanged(file.path, new_text)
}
