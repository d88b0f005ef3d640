// All that the check is given, with an index of the keys.
import ./catalog { Entry }
import ./index { Index }
import ./keys
import ./language { Fallback }
import ./lookup { Lookup, has_pattern }
import ./pattern { Pattern }
import ./trust

pub type Project {
  pub readonly languages: List<Text>,
  pub readonly fallbacks: List<Fallback>,
  pub readonly entries: List<Entry>,
  pub readonly lookups: List<Lookup>,
  // The patterns of --keep, for keys that are looked up somewhere else.
  pub readonly kept: List<Pattern>,
  // The strings in the sources, if the user says that an opaque lookup only asks for one of those.
  pub readonly trusted_strings: List<Lookup>?,
  pub readonly index: Index,
  pub readonly unmatched_kept: List<Pattern>,
}
  claim keys.is_made_of(@index.keys, @entries) and keys.has_earlier_items(@index.keys, @entries)
  claim keys.has_variants(@index.keys, @entries)
  claim every entry in @entries {
    entry.origin.namespace is not some(name) or @index.namespaces.has(name)
  }
  claim every wanted: Pattern { @unmatched_kept.has(wanted) == @keeps_in_vain(wanted) }

pub fn Project.new(
  take languages: List<Text>,
  take fallbacks: List<Fallback>,
  take entries: List<Entry>,
  take lookups: List<Lookup>,
  take kept: List<Pattern> = [],
  take trusted_strings: List<Lookup>? = none,
) -> Project {
  index = Index(keys.merge(entries), keys.namespaces(entries))
  unmatched_kept = index.unmatched(kept)
  Project { languages, fallbacks, entries, lookups, kept, trusted_strings, index, unmatched_kept }
}

// Whether it's a pattern for --keep that can produce no name of any key.
pub spec fn Project.keeps_in_vain(self, wanted: Pattern) -> Bool {
  @kept.has(wanted) and @index.reaches_nothing([wanted])
}

// Whether the sources may ask for the pattern. A trusted string takes the place of an opaque one.
pub spec fn Project.may_ask_for(self, wanted: Pattern) -> Bool {
  strings = @trusted_strings else return has_pattern(@lookups, wanted)
  trust.may_ask_for(@lookups, strings, wanted)
}

// Returns the lookups that keep keys alive. An opaque one comes last, so that it's only blamed for
// keys that nothing else explains.
pub fn Project.all_lookups(self) -> List<Lookup> {
  claim every wanted: Pattern {
    has_pattern(result, wanted)
      == (@may_ask_for(wanted) or (@kept.has(wanted) and not @keeps_in_vain(wanted)))
  }

  claim every call in @lookups {
    result.has(call) or (@trusted_strings is not none and call.is_opaque())
  }

  clear = @lookups.filter(call => not call.is_opaque())
  opaque = @lookups.filter(call => call.is_opaque())
  clear
    + @kept_lookups()
    + if @trusted_strings is some(strings) { trust.narrowed(opaque, strings) } else { opaque }
}

// A pattern that matches no key is left out, since a lookup of it would be tried under a prefix.
fn Project.kept_lookups(self) -> List<Lookup> {
  claim every wanted: Pattern {
    has_pattern(result, wanted) == (@kept.has(wanted) and not @keeps_in_vain(wanted))
  }

  unmatched = Set.of(@unmatched_kept)
  @kept
    .filter(wanted => not unmatched.has(wanted))
    .map(wanted => Lookup { query: [wanted], site: :option })
}
