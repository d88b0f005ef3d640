// Replaces the catalogs that lose keys. Nothing else in the program writes a file.
import file_changes { Snapshot }
import file_details
import io
import ./deletion { Edit }
import ./inputs { CatalogFile }

// Returns an error for each catalog that has changed or can't be written. One that has changed may
// now include a key that was to go, so then nothing more is written.
pub fn save(files: [CatalogFile], edits: [Edit]) -> List<io.Error> {
  var failures = List<io.Error>()
  for file in files {
    confirm_unchanged(file) catch e { failures.push(e) }
  }

  if not failures.is_empty() { return failures }

  for change in edits {
    apply(change) catch e {
      failures.push(e)
      if e.reason is :changed { break }
    }
  }

  failures
}

// A pipe can't be read twice.
fn confirm_unchanged(file: CatalogFile) {
  if file.stat.kind is :file and io.read(file.place.path) != file.text.bytes {
    fail io.error(file.place.path, :changed)
  }
}

// A name that's a link follows the file that's saved. A hard link doesn't, so it's saved too.
fn apply(change: Edit) {
  for at, file in change.names {
    path = file.place.path
    if change.names[..at].any(done => io.is_same_file(done.place.path, path)) { continue }
    replace_text(file, change.new_text) catch e { fail io.error(path, e.reason) }
  }
}

// A save follows a link that the command line names, but not one that was found in a folder.
fn replace_text(file: CatalogFile, new_text: Str) {
  target = match file.place.folder {
    some(folder) => file_details.resolve_inside(folder, file.place.name, :follow)
    none => file.place.path
  }

  Snapshot { bytes: file.text.bytes }.replace_if_unchanged(target, new_text)
}
