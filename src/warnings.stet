// Finds what to warn of, and words it.
import ./inputs { Skipped }
import ./language
import ./lookup { Site }
import ./pattern { Pattern }
import ./project { Project }

pub type Warning =
  | doubt(Doubt)
  | idle_fallback(rule: Text, from: Text)  // It does nothing, so its language is probably mistyped.
  | unmatched_only(Pattern)

// A reason why a key that seems unused may be in use. It stops a deletion that isn't forced.
pub type Doubt =
  | unread_catalogs(Skipped)
  | unsearched_sources(Skipped)
  | unread_blocks(Int)
  | no_calls(functions: List<Text>)
  | quoted_calls(first: Site, count: Int)
  | unmatched_keep(Pattern)

pub fn of_files(
  catalogs: inputs.Catalogs,
  code: inputs.Sources,
  functions: [Text],
) -> List<Warning> {
  var found = List<Warning>()
  if not catalogs.skipped.is_empty() { found.push(:doubt(:unread_catalogs(catalogs.skipped))) }
  if not code.skipped.is_empty() { found.push(:doubt(:unsearched_sources(code.skipped))) }
  if code.found.unread_blocks > 0 { found.push(:doubt(:unread_blocks(code.found.unread_blocks))) }
  if not code.found.calls_a_function { found.push(:doubt(:no_calls(functions))) }
  if code.found.quoted_calls.first() is some(first) {
    found.push(:doubt(:quoted_calls(first, code.found.quoted_calls.size)))
  }

  found
}

// `rules` has each of the project's fallbacks as it was written.
pub fn of_options(project: Project, rules: [Text]) -> List<Warning> {
  claim every wanted in project.unmatched_kept { result.has(:doubt(:unmatched_keep(wanted))) }

  var found = List<Warning>()
  tried = project.languages.flat_map(tag => language.chain(tag, project.fallbacks))
  for at, fallback in project.fallbacks {
    if fallback.from is some(from) and not tried.has(from) {
      found.push(:idle_fallback(rules[at], from))
    }
  }

  found + project.unmatched_kept.map(wanted => Warning.doubt(:unmatched_keep(wanted)))
}

pub fn doubts_among(all: [Warning]) -> List<Doubt> {
  claim every doubt: Doubt { result.has(doubt) == all.has(:doubt(doubt)) }

  all.filter_map(warning => if warning is :doubt(doubt) { doubt } else { none })
}

pub fn Warning.message(self) -> Text {
  match self {
    :doubt(doubt) => doubt.message()
    :idle_fallback(rule, from) => "--fallback {rule}: no language with a catalog tries {from}"
    :unmatched_only(wanted) => "--only {wanted.text()}: no key matches it"
  }
}

fn Doubt.message(self) -> Text {
  match self {
    :unread_catalogs(skipped) => "files among the catalogs that weren't read: {counts(skipped)}"
    :unsearched_sources(skipped) => "files that weren't searched: {counts(skipped)}"
    :unread_blocks(count) =>
      "{count.with_noun("<i18n> block wasn't", "<i18n> blocks weren't")} read"
    :no_calls(functions) => "nothing calls {functions.join(" or ")}"
    :quoted_calls(only, 1) => "1 string seems to call a lookup function, at {only.text()}"
    :quoted_calls(first, count) =>
      "{count.with_commas()} strings seem to call a lookup function, the first at {first.text()}"
    :unmatched_keep(wanted) => "--keep {wanted.text()}: no key matches it"
  }
}

fn counts(skipped: Skipped) -> Text { skipped.map((kind, count) => "{count} {kind}").join(", ") }
