// Finds and reads the files that the command line names.
import file_trees
import glob
import io
import scan
import system
import ./catalog { Entry }
import ./sources { Unreadable }

const always_excluded: List<Text> = [".git", "node_modules", "__pycache__", ".venv"]

// How many files were passed over, for each extension that isn't understood.
pub type Skipped = Map<Text, Int>

// A catalog as it was read, under one of its names.
pub data CatalogFile { place: FoundFile, stat: system.Stat, origin: catalog.Origin, text: Text }

pub data Catalogs {
  languages: List<Text> = [],
  files: List<CatalogFile> = [],
  entries: List<Entry> = [],
  skipped: Skipped = Map(),
}

pub data Sources { found: sources.Found = sources.Found {}, skipped: Skipped = Map() }

// `name` is the path below the `folder` that was named, or the last part of a file that was named.
pub data FoundFile { path: Path, name: Text, id: FileId, folder: Path? = none }

pub type FileId = (Int, Int)

fn id_of(stat: system.Stat) -> FileId { (stat.device, stat.inode) }

pub fn CatalogFile.name(self) -> Text { @place.path.display() }

pub fn CatalogFile.id(self) -> FileId { id_of(@stat) }

fn last_part(path: Str) -> Str { path.cut_last('/').1 else path }

fn files_in(root: Path, excluded: [Text] = []) -> List<FoundFile> {
  stat = io.stat(root) else fail io.error(root, :missing)
  if stat.kind is not :folder {
    return [FoundFile { path: root, name: last_part(root.display()), id: id_of(stat) }]
  }

  rules = glob.parse_gitignore((always_excluded + excluded).join("\n"))
  entries = io
    .walk(root, below => not rules.ignores(below, is_folder: true))
    .filter(entry => not rules.ignores(entry.name, is_folder: entry.stat.kind is not :file))
    .filter(entry => not is_draft(entry.name))
  walked = Set.of([id_of(stat)] + entries.map(entry => id_of(entry.stat)))
  var found = List<FoundFile>()
  for entry in entries {
    target = if entry.stat.kind is :link { follow(entry.path, walked) } else { entry.stat }

    // A broken link counts as a file, so that it's refused or warned of like any that can't be
    // read.
    if target?.kind is none | some(:file) {
      id = id_of(target else entry.stat)
      found.push(FoundFile { path: entry.path, name: entry.name, id, folder: root })
    }
  }

  found
}

// A run that's killed as it saves leaves such a file, and a warning of it would stop the next run.
fn is_draft(name: Str) -> Bool { name.ends_with("~") and file_trees.is_unfinished(name) }

// A link that leads out of the folder is denied. A linked folder is only walked by its own name, so
// it has to be one of those that were.
fn follow(link: Path, walked: Set<FileId>) -> system.Stat? {
  refusal = Unreadable {
    message: "{link.display()}: can't follow this link. Name its target, and --exclude the link",
  }

  stat = io.stat(link) catch io.Error { reason: :denied, .. } { fail refusal }
  if stat is some(target) and target.kind is :folder and not walked.has(id_of(target)) {
    fail refusal
  }

  stat
}

fn FoundFile.kind(self) -> Text {
  sources.extension(@name).map(ending => ".{ending}") else "without an extension"
}

fn FoundFile.is_json(self) -> Bool { @name.ends_with(".json") }

fn catalog_files(roots: [Path]) -> List<FoundFile> {
  roots.flat_map(root => {
    files = files_in(root)
    if not files.any(file => file.is_json()) {
      fail Unreadable { message: "{root.display()}: no .json catalog is there" }
    }

    files
  })
}

pub fn read_catalogs(roots: [Path]) -> Catalogs {
  // A lost text would take its includes with it.
  claim if succeeds {
    read_catalog never failed and every read_catalog(_, _) returned loaded {
      every entry in loaded.1 { result.entries.has(entry) }
    }
  }

  // Each file that was listed is read, or else counted as skipped.
  claim if succeeds {
    last catalog_files returned files
      and read_catalog.calls.size + result.skipped.values().sum() == files.size
  }

  var all = Catalogs {}
  for at, file in catalog_files(roots) {
    invariant read_catalog.calls.size + all.skipped.values().sum() == at

    if not file.is_json() {
      all.skipped.increment(file.kind())
      continue
    }

    origin = catalog.origin_of(file.name) else fail Unreadable {
      message: "{file.path.display()}: a catalog has to be named like en.json or en/common.json",
    }

    all.languages.push_unique(origin.language)
    (loaded, entries) = read_catalog(file, origin)
    all.files.push(loaded)
    all.entries.append(entries)
  }

  all.languages.sort()
  all
}

fn read_catalog(place: FoundFile, origin: catalog.Origin) -> (CatalogFile, List<Entry>) {
  path = place.path
  stat = io.stat(path) else fail io.error(path, :missing)
  text = io.read_text(path)
  entries = catalog.parse(origin, text) catch e {
    line = e.offset.map(offset => ":{scan.position(text, offset).line}") else ""
    fail Unreadable { message: "{path.display()}{line}: {e}" }
  }

  (CatalogFile { place, stat, origin, text }, entries)
}

fn source_files(roots: [Path], excluded: [Text]) -> List<FoundFile> {
  under_first_names(roots.flat_map(root => files_in(root, excluded)))
}

// A link may give a file another extension, and then it's read in another way.
fn FoundFile.source_id(self) -> (FileId, sources.Syntax?) { (@id, sources.syntax_of(@name)) }

fn under_first_names(files: [FoundFile]) -> List<FoundFile> {
  // No source is lost, and none is there twice.
  claim every file in files {
    result.count(kept => kept.source_id() == file.source_id()) == 1
  }

  var seen = Set<(FileId, sources.Syntax?)>(), firsts = List<FoundFile>()
  for at, file in files {
    invariant every done in files[..at] { seen.has(done.source_id()) }
    invariant every id: (FileId, sources.Syntax?) {
      firsts.count(kept => kept.source_id() == id) == if seen.has(id) { 1 } else { 0 }
    }

    if seen.has(file.source_id()) { continue }
    seen.add(file.source_id())
    firsts.push(file)
  }

  firsts
}

pub fn read_sources(roots: [Path], excluded: [Text], wanted: sources.Wanted) -> Sources {
  // No failure to list, read or search a source is swallowed.
  claim if succeeds {
    io.walk never failed and io.read_text never failed and sources.search never failed
  }

  // No lookup that was found is dropped.
  claim if succeeds {
    every sources.search(_, _, _, _) returned found {
      every call in found.lookups { result.found.lookups.has(call) }
    }
  }

  // Each file that was listed is read and searched, or else counted as skipped.
  claim if succeeds {
    last source_files returned files
      and sources.search.calls.size + result.skipped.values().sum() == files.size
  }

  var all = Sources {}, has_source = false
  for at, file in source_files(roots, excluded) {
    invariant sources.search.calls.size + all.skipped.values().sum() == at

    syntax = sources.syntax_of(file.name) else {
      all.skipped.increment(file.kind())
      continue
    }

    has_source = true
    all.found.append(sources.search(file.path.display(), syntax, io.read_text(file.path), wanted))
  }

  if not has_source {
    fail Unreadable { message: "none of the sources is of a kind that can be read" }
  }

  all
}
