// The reasons why a key that seems unused may be in use. Each is warned of, and stops a deletion
// that isn't forced.
import ./inputs { Skipped }
import ./lookup { Site }
import ./pattern { Pattern }

pub type Doubt =
  | unread_catalogs(Skipped)
  | unsearched_sources(Skipped)
  | unread_blocks(Int)
  | no_calls(functions: List<Text>)
  | quoted_calls(first: Site, count: Int)
  | unmatched_keep(Pattern)

pub fn of_inputs(
  catalogs: inputs.Catalogs,
  code: inputs.Sources,
  functions: [Text],
) -> List<Doubt> {
  var found = List<Doubt>()
  if not catalogs.skipped.is_empty() { found.push(:unread_catalogs(catalogs.skipped)) }
  if not code.skipped.is_empty() { found.push(:unsearched_sources(code.skipped)) }
  if code.found.unread_blocks > 0 { found.push(:unread_blocks(code.found.unread_blocks)) }
  if not code.found.calls_a_function { found.push(:no_calls(functions)) }
  if code.found.quoted_calls.first() is some(first) {
    found.push(:quoted_calls(first, code.found.quoted_calls.size))
  }

  found
}

pub fn Doubt.warning(self) -> Text {
  match self {
    :unread_catalogs(skipped) => "files among the catalogs that weren't read: {counts(skipped)}"
    :unsearched_sources(skipped) => "files that weren't searched: {counts(skipped)}"
    :unread_blocks(count) =>
      "{count.with_noun("<i18n> block wasn't", "<i18n> blocks weren't")} read"
    :no_calls(functions) => "nothing calls {functions.join(" or ")}"
    :quoted_calls(only, 1) => "1 string seems to call a lookup function, at {only.text()}"
    :quoted_calls(first, count) =>
      "{count.with_commas()} strings seem to call a lookup function, the first at {first.text()}"
    :unmatched_keep(wanted) => "--keep {wanted.text()}: no key matches it"
  }
}

fn counts(skipped: Skipped) -> Text { skipped.map((kind, count) => "{count} {kind}").join(", ") }

fn Doubt.advice(self) -> Text {
  match self {
    :unread_catalogs(_) =>
      "Move the other files away from the catalogs, since --exclude only leaves out sources"
    :unsearched_sources(_) => "Use --exclude for sources that have no lookups"
    :unread_blocks(_) =>
      "Move each <i18n> block's messages to the catalogs, or --exclude its file if that uses no key"
    :no_calls(_) => "Give --function the name that your code calls"
    :quoted_calls(_, _) =>
      "Move each such call out of its string, or --keep its key and add --force"
    :unmatched_keep(_) => "Correct or remove each --keep pattern that matches no key"
  }
}

pub fn refusal(doubts: [Doubt]) -> Text {
  advice = Set.of(doubts.map(doubt => doubt.advice())).keys()
  "won't delete, since a key that seems unused may be used by what wasn't seen. "
    + "{advice.join(". ")}. Or use --force to go ahead"
}
