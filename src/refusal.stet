// The reasons not to delete, and what the user is told of each.
import ./deletion
import ./inputs { CatalogFile }
import ./missing { Missing }
import ./warnings { Doubt }

pub type Refusal =
  | two_namespaces(first_name: Text, second_name: Text)
  | doubts(List<Doubt>)  // --force waives only this one.
  | newly_missing(Missing)

// Returns a reason that holds whichever keys would go.
pub fn of_inputs(files: [CatalogFile], doubts: [Doubt], is_forced: Bool) -> Refusal? {
  if deletion.clashing_names(files) is some((first, second)) {
    return :two_namespaces(first, second)
  }

  if doubts.is_empty() or is_forced { none } else { :doubts(doubts) }
}

pub fn Refusal.message(self) -> Text {
  reason = match self {
    :two_namespaces(first, second) => "{first} and {second} are one file with different namespaces"
    :doubts(doubts) => "a key that seems unused may be used by what wasn't seen. "
      + "{Set.of(doubts.map(advice)).keys().join(". ")}. Or use --force to go ahead"
    :newly_missing(miss) => "the lookup at {miss.lookup.site.text()} would then be missing in "
      + "{miss.languages.join(", ")}. Use --keep for a key that it may ask for, or add a --fallback"
  }

  "won't delete, since {reason}"
}

fn advice(doubt: Doubt) -> Text {
  match doubt {
    :unread_catalogs(_) =>
      "Move the other files away from the catalogs, since --exclude only leaves out sources"
    :unsearched_sources(_) => "Use --exclude for sources that have no lookups"
    :unread_blocks(_) =>
      "Move each <i18n> block's messages to the catalogs, or --exclude its file if that uses no key"
    :no_calls(_) => "Give --function the name that your code calls"
    :quoted_calls(_, _) =>
      "Move each such call out of its string, or --keep its key and add --force"
    :unmatched_keep(_) => "Correct or remove each --keep pattern that matches no key"
  }
}
