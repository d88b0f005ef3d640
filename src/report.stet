// Runs the whole check, and gathers what it finds.
import ./catalog { Entry }
import ./index { Index }
import ./keys
import ./language { Fallback }
import ./lookup { Lookup, has_pattern }
import ./missing { Missing }
import ./pattern { Pattern, Query }
import ./trust
import ./verdicts

pub data Project {
  languages: List<Text>,
  fallbacks: List<Fallback> = [],
  entries: List<Entry>,
  lookups: List<Lookup>,
  // Keys that the user says are looked up somewhere else.
  kept: List<Lookup> = [],
  // The strings in the sources, if the user says that an opaque lookup only asks for one of those.
  trusted_strings: List<Lookup>? = none,
}

// One key, or all the variants of a plural.
pub data Message { name: Text, keys: List<Text> = [], languages: List<Text> = [] }

pub data PossiblyUsed { message: Message, kept_by: Lookup }

pub data Report {
  languages: List<Text>,
  used: List<Message>,
  possibly_used: List<PossiblyUsed>,
  unused: List<Message>,
  missing: List<Missing>,
  opaque: List<Lookup>,
  trusts_strings: Bool,
}

pub spec fn keys_in(listed: [Message]) -> [Text] { listed.flat_map(message => message.keys) }

pub spec fn Report.unused_keys(self) -> [Text] { keys_in(@unused) }

pub spec fn Report.live_keys(self) -> [Text] {
  keys_in(@used) + keys_in(@possibly_used.map(item => item.message))
}

// Whether the project may ask for the pattern. A trusted string takes the place of an opaque one.
spec fn Project.may_ask_for(self, wanted: Pattern) -> Bool {
  if has_pattern(@kept, wanted) { return true }
  strings = @trusted_strings else return has_pattern(@lookups, wanted)
  trust.may_ask_for(@lookups, strings, wanted)
}

// Whether it's a lookup in the sources that isn't narrowed, or an include in a text that stays.
spec fn Project.runs(self, query: Query, live_keys: [Text]) -> Bool {
  (any call in @lookups {
    call.query == query and (@trusted_strings is none or not call.is_opaque())
  })
    or any outer: Entry, text: keys.Translation {
      @entries.has(outer)
        and live_keys.has(outer.key())
        and keys.is_text_of(outer, text)
        and text.includes.has(query)
    }
}

// Whether the pattern would show the entry if it had a prefix, or were taken for a whole namespace.
spec fn may_mean(wanted: Pattern, entry: Entry) -> Bool {
  (any name: Text { keys.is_name_of(entry, name) and wanted.can_end(name.bytes) })
    or (wanted.is_literal() and entry.origin.namespace == wanted.head)
}

pub fn check(project: Project) -> Report {
  spec indexed = Index(keys.merge(project.entries))
  spec queries = project.all_lookups().map(call => call.query)

  // Each key of the catalogs is listed just once, and nothing else is.
  claim every id: Text {
    (result.live_keys() + result.unused_keys()).count_of(id)
      == if project.entries.any(entry => entry.key() == id) { 1 } else { 0 }
  }

  // The unused keys are safe to delete, and no other key is.
  claim verdicts.is_safe_to_delete(indexed, queries, result.unused_keys())
  claim every deleted: List<Text> {
    if verdicts.is_safe_to_delete(indexed, queries, deleted) {
      every id in deleted { not result.live_keys().has(id) }
    }
  }

  // A lookup is missing in just the languages where it runs, and finds nothing in any fallback.
  claim every miss in result.missing {
    not miss.languages.is_empty() and every tag in miss.languages { project.languages.has(tag) }
  }

  claim every tag in project.languages {
    every call: Lookup {
      missing.reports(result.missing, call, tag) == missing.is_missing(
        indexed,
        project.lookups,
        result.live_keys(),
        call,
        language.chain(tag, project.fallbacks),
      )
    }
  }

  // The harm that must never happen: an entry is offered for deletion though the code may show it,
  // or a text that stays includes it, or another form of its plural stays.
  claim every entry in project.entries {
    every wanted: Pattern, name: Text {
      if project.may_ask_for(wanted)
          and wanted.can_produce(name.bytes)
          and keys.is_name_of(entry, name) {
        not result.unused_keys().has(entry.key())
      }
    }
  } by {
    indexed_by_name(indexed, project.entries, entry, name, wanted)
    prove any query in queries { query.has(wanted) }
    verdicts.spares_reached(indexed, queries, result.unused_keys(), wanted, entry.key())
  }

  claim every outer: Entry, text: keys.Translation, wanted: Pattern, name: Text, inner: Entry {
    if project.entries.has(outer)
        and project.entries.has(inner)
        and result.live_keys().has(outer.key())
        and inner.key() returns _
        and keys.is_text_of(outer, text)
        and text.includes.any(query => query.has(wanted))
        and wanted.can_produce(name.bytes)
        and keys.is_name_of(inner, name) {
      not result.unused_keys().has(inner.key())
    }
  } by {
    indexed_by_name(indexed, project.entries, inner, name, wanted)
    prove verdicts.all_miss(indexed, text.includes, result.unused_keys())
    verdicts.spares_reached(indexed, text.includes, result.unused_keys(), wanted, inner.key())
  }

  claim every first: Entry, second: Entry {
    if first.key() returns _
        and second.key() returns _
        and project.entries.has(first)
        and project.entries.has(second)
        and keys.message_of(project.entries, first.key())
          == keys.message_of(project.entries, second.key())
        and result.unused_keys().has(second.key()) {
      result.unused_keys().has(first.key())
    }
  } by {
    verdicts.spares_variants(indexed, queries, result.unused_keys(), first.key(), second.key())
  }

  // Nor is one offered that a lookup which reaches no key may have meant.
  claim every query: Query, wanted: Pattern, entry: Entry {
    if entry.key() returns _
        and project.runs(query, result.live_keys())
        and indexed.reaches_nothing(query)
        and query.has(wanted)
        and project.entries.has(entry)
        and may_mean(wanted, entry) {
      not result.unused_keys().has(entry.key())
    }
  }

  // Nor is an array's item offered for deletion if that would renumber one that stays.
  claim every later in project.entries {
    if result.live_keys().has(later.key()) {
      verdicts.all_miss(indexed, later.earlier_items, result.unused_keys())
    }
  }

  all = Index(keys.merge(project.entries))
  lookups = project.all_lookups()
  clear = project.lookups.filter(call => not call.is_opaque())
  judged = verdicts.judge(all, lookups.map(call => call.query), clear.map(call => call.query))
  found = gather(project, all, lookups, judged)
  proof verdicts.order_is_ignored(all, queries, judged.unused, found.unused_keys())
  prove every outer: Entry, text: keys.Translation {
    if project.entries.has(outer)
        and found.live_keys().has(outer.key())
        and keys.is_text_of(outer, text) {
      verdicts.all_miss(indexed, text.includes, found.unused_keys())
    }
  } by {
    verdicts.spares_includes(indexed, queries, found.unused_keys(), outer.key(), text)
  }

  prove every later in project.entries {
    if found.live_keys().has(later.key()) {
      verdicts.all_miss(indexed, later.earlier_items, found.unused_keys())
    }
  } by {
    verdicts.spares_earlier_items(
      indexed,
      queries,
      found.unused_keys(),
      later.key(),
      later.earlier_items,
    )
  }

  found
}

fn gather(project: Project, all: Index, lookups: [Lookup], judged: verdicts.Verdicts) -> Report {
  claim every id: Text {
    result.unused_keys().count_of(id) == judged.unused.count_of(id)
  }

  claim every id: Text {
    result.live_keys().count_of(id) == (judged.used + judged.possibly_used).count_of(id)
  }

  claim every id: Text { result.unused_keys().has(id) == judged.unused.has(id) }
  claim every id: Text {
    result.live_keys().has(id) == (judged.used + judged.possibly_used).has(id)
  }

  claim every miss in result.missing {
    not miss.languages.is_empty() and every tag in miss.languages { project.languages.has(tag) }
  }

  claim every tag in project.languages {
    every call: Lookup {
      missing.reports(result.missing, call, tag) == missing.is_missing(
        all,
        project.lookups,
        result.live_keys(),
        call,
        language.chain(tag, project.fallbacks),
      )
    }
  }

  Report {
    languages: project.languages,
    used: messages(all, judged.used),
    possibly_used: messages(all, judged.possibly_used).map(message => {
      position = judged.kept_by.get(message.keys[0]) else panic("a lookup leads to each live key")
      PossiblyUsed { message, kept_by: lookups[position] }
    }),
    unused: messages(all, judged.unused),
    missing: missing.find(
      all,
      project.languages,
      project.fallbacks,
      project.lookups,
      judged.used + judged.possibly_used,
    ),
    opaque: project.lookups.filter(call => call.is_opaque()),
    trusts_strings: project.trusted_strings is not none,
  }
}

// An opaque lookup comes last, so that it's only blamed for keys that nothing else explains.
fn Project.all_lookups(self) -> List<Lookup> {
  claim every wanted: Pattern { has_pattern(result, wanted) == @may_ask_for(wanted) }

  clear = @lookups.filter(call => not call.is_opaque())
  opaque = @lookups.filter(call => call.is_opaque())
  clear
    + @kept
    + if @trusted_strings is some(strings) { trust.narrowed(opaque, strings) } else { opaque }
}

fn messages(all: Index, ids: [Text]) -> List<Message> {
  claim every id: Text { keys_in(result).count_of(id) == ids.count_of(id) }

  var by_name = Map<Text, Message>()
  for at, id in ids {
    invariant every other: Text {
      by_name.values().sum(message => message.keys.count_of(other)) == ids[..at].count_of(other)
    }

    key = all.key(id)
    edit message = by_name.get_or_insert(key.message, Message { name: key.message })
    message.keys.push(id)
    for translation in key.translations { message.languages.push_unique(translation.language) }
    message.languages.sort()
  }

  sorted = by_name.values().sorted_by(message => message.name[..])
  prove every id: Text { keys_in(sorted).count_of(id) == ids.count_of(id) } by {
    counts_add_up(sorted, id)
    prove sorted.sum(message => message.keys.count_of(id))
      == by_name.values().sum(message => message.keys.count_of(id))
  }

  sorted
}

proof fn counts_add_up(listed: [Message], id: Text) {
  claim keys_in(listed).count_of(id) == listed.sum(message => message.keys.count_of(id))
}

proof fn indexed_by_name(all: Index, entries: [Entry], entry: Entry, name: Text, wanted: Pattern) {
  require keys.is_made_of(all.keys, entries), entries.has(entry)
  require keys.is_name_of(entry, name), wanted.can_produce(name.bytes)
  claim all.can_reach(wanted, entry.key())
}
