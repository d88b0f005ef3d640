// keysweep --catalog locales --function t SOURCE...
import cli
import io
import system
import ./deletion { Deletion }
import ./inputs { CatalogFile }
import ./language { Fallback }
import ./pattern { Pattern }
import ./project { Project }
import ./refusal { Refusal }
import ./render
import ./render_json
import ./report { Report }
import ./saving
import ./selection
import ./source/calls
import ./sources { Unreadable }
import ./warnings { Doubt, Warning }

// Sorts translation keys into used, possibly used and unused, and finds lookups that would find
// nothing. Exits with 1 if anything is unused or missing.
data Options {
  sources: List<cli.File>,  // source files, or folders of them
  // a folder with en.json or en/common.json and so on, or one such en.json
  catalogs: List<cli.File>,
  functions: List<Text>,   // a lookup function, such as t or i18n.t
  attributes: List<Text>,  // an attribute that holds a key, besides i18nKey, keypath and v-t
  fallbacks: List<Text>,   // en for every language's last resort, or gl=es for one language's
  keep: List<Text>,        // keys that are looked up elsewhere, such as 'server.*'
  trust_strings: Bool,     // assume that t(key) only asks for a string that's in the sources
  exclude: List<Text>,     // sources to leave out, written as in .gitignore
  used: Bool,              // list the used keys too
  json: Bool,              // write the whole report as JSON
  delete: Bool,            // delete the unused keys, but spare those that the sources name
  only: List<Text>,        // with --delete, only delete keys that match, such as 'sale.*'
  dry_run: Bool,           // with --delete, only say what would go
  force: Bool,             // with --delete, go ahead though a lookup may not have been seen
}
  where sources.size > 0, "name at least one source file or folder",
    catalogs.size > 0, "name the catalogs with --catalog",
    functions.size > 0, "name the lookup functions with --function",
    delete or only.is_empty(), "--only needs --delete",
    delete or not dry_run, "--dry-run needs --delete",
    delete or not force, "--force needs --delete"

Options is cli.Cli {
  sources as "SOURCE"
  catalogs as "-c --catalog PATH"
  functions as "-f --function NAME"
  attributes as "--attribute NAME"
  fallbacks as "--fallback RULE"
  keep as "--keep PATTERN"
  exclude as "--exclude GLOB"
  only as "--only PATTERN"
}

// A mistyped language would make lookups seem to be missing, so it's refused.
fn read_fallback(rule: Str, languages: [Text]) -> Fallback {
  fallback = language.parse_fallback(rule)
    else fail Unreadable { message: "--fallback {rule}: write it like en or gl=es" }
  if not language.chain(fallback.to, []).any(tag => languages.has(tag)) {
    fail Unreadable { message: "--fallback {rule}: there's no catalog for {fallback.to}" }
  }

  fallback
}

// Returns the exit code of a run that stops before it reports or changes anything.
fn refuse(message: Str) -> u8 { io.report(2, "keysweep: {system.unquoted_line(message)}") }

fn warn(warning: Warning) { io.print_error("keysweep: warning: {warning.message()}") }

fn warn_of_each(all: [Warning]) {
  claim every warning in all { warn(warning) called }
  claim before warn(warning) { all.has(warning) }

  for warning in all { warn(warning) }
}

type Loaded {
  project: Project,
  request: selection.Request,
  files: List<CatalogFile>,
  doubts: List<Doubt>,
}

fn load(options: Options) -> Loaded {
  claim if succeeds {
    last inputs.read_catalogs returned given
      and result.project.entries == given.entries
      and result.project.languages == given.languages
      and (given.skipped.is_empty() or warn(:doubt(:unread_catalogs(given.skipped))) called)
  }

  claim if succeeds {
    last inputs.read_sources returned code
      and result.project.lookups == code.found.lookups
      and (code.skipped.is_empty() or warn(:doubt(:unsearched_sources(code.skipped))) called)
  }

  claim if succeeds {
    (result.project.trusted_strings is not none) == options.trust_strings
  }

  claim if succeeds {
    result.request.only == options.only.map(text => pattern.parse(text))
  }

  claim if succeeds {
    result.project.kept == options.keep.map(text => pattern.parse(text))
  }

  // Each reason to think that a lookup wasn't seen is handed on, so that it can stop a deletion.
  claim if succeeds and result.doubts.is_empty() {
    (every doubt: Doubt { not warn(:doubt(doubt)) called })
      and result.project.unmatched_kept.is_empty()
      and last inputs.read_sources returned code
      and code.found.unread_blocks <= 0
      and code.found.calls_a_function
      and code.found.quoted_calls.is_empty()
  }

  claim if succeeds {
    last inputs.read_sources returned code
      and result.request.sparing_strings == code.found.sparing_strings
  }

  catalogs = inputs.read_catalogs(options.catalogs.map(file => file.path()))
  fallbacks = options.fallbacks.map(rule => read_fallback(rule, catalogs.languages))
  wanted = sources.Wanted {
    calls: calls.Options { functions: options.functions, attributes: options.attributes },
    finds_trusted_strings: options.trust_strings,
    finds_sparing_strings: options.delete,
  }

  code = inputs.read_sources(options.sources.map(file => file.path()), options.exclude, wanted)
  about_files = warnings.of_files(catalogs, code, options.functions)
  project = Project(
    languages: catalogs.languages,
    fallbacks,
    entries: catalogs.entries,
    lookups: code.found.lookups,
    kept: options.keep.map(text => pattern.parse(text)),
    trusted_strings: if options.trust_strings { code.found.trusted_strings } else { none },
  )

  request = selection.Request {
    sparing_strings: code.found.sparing_strings,
    only: options.only.map(text => pattern.parse(text)),
  }

  to_warn_of = about_files + warnings.of_options(project, options.fallbacks)
  warn_of_each(to_warn_of)
  doubts = warnings.doubts_among(to_warn_of)
  prove if project.unmatched_kept.first() is some(first) { doubts.has(:unmatched_keep(first)) }
  Loaded { project, request, files: catalogs.files, doubts }
}

fn written(found: Report, deleting: Deletion?, options: Options) -> Text {
  claim if options.json { result == render_json.text(found, deleting) }

  if options.json {
    render_json.text(found, deleting)
  } else {
    render.text(found, options.used, deleting)
  }
}

// Returns the exit code.
fn print_report(found: Report, deleting: Deletion?, options: Options) -> u8 {
  claim result == 3 or io.printed() == written(found, deleting, options).bytes
  spec staying = if deleting is some(done) and not done.is_dry_run {
    done.selected.spared.size + (done.selected.left?.size else 0)
  } else {
    found.unused.size
  }

  claim result == 3 or result == if staying == 0 and found.missing.is_empty() { 0 } else { 1 }

  output = written(found, deleting, options)
  io.with_stdout(add => add(output)) catch e {
    return io.report(3, "keysweep: the report is incomplete: {e}")
  }

  has_unused = if deleting is some(done) and not done.is_dry_run {
    done.selected.holds_any_back()
  } else {
    not found.unused.is_empty()
  }

  if has_unused or not found.missing.is_empty() { 1 } else { 0 }
}

// Returns the exit code.
fn print_failures(failures: [io.Error]) -> u8 {
  for failure in failures {
    io.print_error("keysweep: {system.unquoted_line(failure.unquoted())}")
  }

  io.report(3, "keysweep: the deletion isn't finished. Run it again to finish it")
}

// Writes no file. Fails with a Refusal if none may be written.
fn plan_deletion(loaded: Loaded, found: Report, options: Options) -> Deletion {
  if refusal.of_inputs(loaded.files, loaded.doubts, options.force) is some(reason) { fail reason }

  unmatched = loaded.project.index.unmatched(loaded.request.only)
  warn_of_each(unmatched.map(wanted => Warning.unmatched_only(wanted)))
  selected = selection.select(loaded.project, found, loaded.request)
  if selection.newly_missing(loaded.project, found, selected.deletable) is some(miss) {
    fail Refusal.newly_missing(miss)
  }

  edits = deletion.plan(loaded.files, selected.deletable)
  Deletion { selected, edits, is_dry_run: options.dry_run }
}

// Returns the exit code.
fn sweep(loaded: Loaded, options: Options) -> u8 {
  proved require if loaded.doubts.is_empty() { loaded.project.unmatched_kept.is_empty() }
  spec selected = selection.select(loaded.project, report.check(loaded.project), loaded.request)

  // The only report is that of the whole project that was read.
  claim before print_report(reported, _, _) { identical(reported, report.check(loaded.project)) }
  claim print_report.calls.size <= 1

  // It only tells of a deletion with --delete, and of a real one once all of it is saved.
  claim before print_report(_, deleting, _) {
    (deleting is not none) == options.delete
      and if deleting is some(done) {
        done.is_dry_run == options.dry_run
          and identical(done.selected, selected)
          and (done.is_dry_run or (last saving.save returned failures and failures.is_empty()))
      }
  }

  claim before saving.save(_, edits) {
    options.delete
      and not options.dry_run
      and every change in edits { change.only_deletes(Set.of(selected.deletable)) }
  }

  // The harm that must never happen: keys are deleted unforced, though some that the user asked to
  // keep weren't found.
  claim before saving.save(_, _) {
    options.force or every wanted: Pattern { not loaded.project.keeps_in_vain(wanted) }
  }

  // Only --force deletes after a warning that a lookup may not have been seen.
  claim before saving.save(_, _) {
    options.force
      or (loaded.doubts.is_empty() and every doubt: Doubt { not warn(:doubt(doubt)) called })
  }

  claim saving.save.calls.size <= 1

  claim (last print_report returned code and result == code)
    or (last saving.save returned failures and not failures.is_empty() and result == 3)
    or (last refusal.of_inputs returned reason and reason is not none and result == 2)
    or (last selection.newly_missing returned miss and miss is not none and result == 2)

  found = report.check(loaded.project)
  if not options.delete { return print_report(found, none, options) }

  planned = plan_deletion(loaded, found, options) catch reason { return refuse(reason.message()) }
  failures = if options.dry_run { [] } else { saving.save(loaded.files, planned.edits) }
  if failures.is_empty() { print_report(found, planned, options) } else { print_failures(failures) }
}

fn main() -> u8 {
  claim before sweep(swept, _) { last load returned loaded and identical(loaded, swept) }
  claim sweep.calls.size <= 1
  claim after load(_) returned _ { last sweep returned code and result == code }
  claim never uses print_report except [sweep]
  claim never uses saving.save except [sweep]
  claim never uses files except [files.read, saving.save]
  claim never uses Stdout except [print_report, cli.read, cli.report]

  options = cli.read<Options>("keysweep") catch e { return cli.report(e) }
  loaded = load(options) catch failure {
    return match failure {
      Unreadable(e) => refuse(e.message)
      io.Error(e) => refuse(e.unquoted())
    }
  }

  sweep(loaded, options)
}
