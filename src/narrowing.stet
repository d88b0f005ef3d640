// Narrows a deletion to the keys that match a pattern, for --only.
import ./index { Index }
import ./pattern { Pattern, Query }
import ./verdicts

// With no patterns, any key may go.
pub spec fn allows(all: Index, patterns: [Pattern], id: Text) -> Bool {
  opaque

  patterns.is_empty() or any wanted in patterns { all.can_reach(wanted, id) }
}

// Returns the `candidates` that go. The others stay in the catalogs and have to stay whole, so all
// that they would keep if they were live stays too, even if it matches.
pub fn narrow(all: Index, candidates: [Text], patterns: [Pattern]) -> List<Text> {
  claim if patterns.is_empty() { result == candidates }
  claim every id: Text {
    if result.has(id) { candidates.has(id) and allows(all, patterns, id) }
  }

  claim every lookups: List<Query> {
    if verdicts.is_safe_to_delete(all, lookups, candidates) {
      verdicts.is_safe_to_delete(all, lookups, result)
    }
  }

  // No safe deletion of candidates that match has any other key.
  claim every deleted: List<Text> {
    if verdicts.is_safe_to_delete(all, [], deleted)
        and every id in deleted { candidates.has(id) and allows(all, patterns, id) } {
      every id in deleted { result.has(id) }
    }
  }

  if patterns.is_empty() { return candidates }

  matched = Set.of(all.possible_keys(patterns))
  kept = verdicts.kept_with(all, candidates.filter(id => not matched.has(id)))
  going = candidates.filter(id => matched.has(id) and not kept.has(id))
  spec others = all.keys.keys().filter(id => not kept.has(id))
  prove every id: Text { others.has(id) == (all.keys.has(id) and not kept.has(id)) }
  prove every id: Text { going.has(id) == (candidates.has(id) and others.has(id)) }
  prove every lookups: List<Query> {
    if verdicts.is_safe_to_delete(all, lookups, candidates) {
      verdicts.is_safe_to_delete(all, lookups, going)
    }
  } by {
    verdicts.overlap_is_safe(all, lookups, candidates, others, going)
  }

  going
}
