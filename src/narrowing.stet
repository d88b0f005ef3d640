// Narrows a deletion to the keys that match a pattern, for --only.
import ./index { Index }
import ./pattern { Pattern }
import ./verdicts

// Returns the `candidates` that go. The others stay in the catalogs and have to stay whole, so all
// that they would keep if they were live stays too, even if it matches.
pub fn narrow(all: Index, candidates: [Text], patterns: [Pattern]) -> List<Text> {
  matched = Set.of(all.possible_keys(patterns))
  kept = verdicts.kept_with(all, candidates.filter(id => not matched.has(id)))
  candidates.filter(id => not kept.has(id))
}

// Returns each pattern that matches no key at all, once.
pub fn unmatched(all: Index, patterns: [Pattern]) -> List<Pattern> {
  Set.of(patterns).keys().filter(wanted => all.possible_keys([wanted]).is_empty())
}
