// Runs the check, which gives each key its verdict and finds the lookups that are missing.
import ./catalog { Entry }
import ./index { Index }
import ./keys
import ./language
import ./lookup { Lookup, has_pattern }
import ./messages { Message, keys_in }
import ./missing { Missing }
import ./pattern { Pattern, Query }
import ./project { Project }
import ./verdicts

pub data PossiblyUsed { message: Message, kept_by: Lookup }

pub data Report {
  languages: List<Text>,
  used: List<Message>,
  possibly_used: List<PossiblyUsed>,
  unused: List<Message>,
  missing: List<Missing>,
  opaque: List<Lookup>,
  trusts_strings: Bool,
}

pub spec fn Report.unused_keys(self) -> [Text] { keys_in(@unused) }

pub spec fn Report.live_keys(self) -> [Text] {
  keys_in(@used) + keys_in(@possibly_used.map(item => item.message))
}

// Whether it's a lookup in the sources that isn't narrowed, or an include in a text that stays.
spec fn runs(project: Project, query: Query, live_keys: [Text]) -> Bool {
  (any call in project.lookups {
    call.query == query and (project.trusted_strings is none or not call.is_opaque())
  })
    or any outer: Entry, text: keys.Translation {
      project.entries.has(outer)
        and live_keys.has(outer.key())
        and keys.is_text_of(outer, text)
        and text.includes.has(query)
    }
}

// Whether the pattern would show the entry if it had a prefix, or were taken for a whole namespace.
spec fn may_mean(wanted: Pattern, entry: Entry) -> Bool {
  (any name: Text { keys.is_name_of(entry, name) and wanted.can_end(name.bytes) })
    or (wanted.is_literal() and entry.origin.namespace == wanted.head)
}

spec fn earlier_items_stay(entries: [Entry], all: Index, live: [Text], unused: [Text]) -> Bool {
  every later in entries {
    if live.has(later.key()) { verdicts.all_miss(all, later.earlier_items, unused) }
  }
}

pub fn check(project: Project) -> Report {
  spec indexed = project.index
  spec queries = project.all_lookups().map(call => call.query)

  // Each key of the catalogs is listed just once, and nothing else is.
  claim every id: Text {
    (result.live_keys() + result.unused_keys()).count_of(id)
      == if project.entries.any(entry => entry.key() == id) { 1 } else { 0 }
  }

  // The unused keys are safe to delete, and no other key is.
  claim verdicts.is_safe_to_delete(indexed, queries, result.unused_keys())
  claim every deleted: List<Text> {
    if verdicts.is_safe_to_delete(indexed, queries, deleted) {
      every id in deleted { not result.live_keys().has(id) }
    }
  }

  // A lookup is missing in just the languages where it runs, and finds nothing in any fallback.
  claim every miss in result.missing {
    not miss.languages.is_empty() and every tag in miss.languages { project.languages.has(tag) }
  }

  claim every tag in project.languages {
    every call: Lookup {
      missing.reports(result.missing, call, tag) == missing.is_missing(
        indexed,
        project.lookups,
        result.live_keys(),
        call,
        language.chain(tag, project.fallbacks),
      )
    }
  }

  // The harm that must never happen: an entry is offered for deletion though the code may show it.
  claim every entry in project.entries {
    every wanted: Pattern, name: Text {
      if (project.may_ask_for(wanted) or project.kept.has(wanted))
          and wanted.can_produce(name.bytes)
          and keys.is_name_of(entry, name) {
        not result.unused_keys().has(entry.key())
      }
    }
  } by {
    indexed_by_name(indexed, project.entries, entry, name, wanted)
    is_among_queries(project, project.all_lookups(), wanted, entry.key())
    verdicts.spares_reached(indexed, queries, result.unused_keys(), wanted, entry.key())
  }

  // Nor is one offered that a text which stays includes.
  //
  // `stet prove` may call this claim "empty". It follows from what's proved before it, that no key
  // is listed twice and that the unused ones are safe to delete, so its own proof needn't look at
  // the code. It still isn't true of every report, and can't be proved if `check` may return any.
  claim every outer: Entry, text: keys.Translation, wanted: Pattern, name: Text, inner: Entry {
    if project.entries.has(outer)
        and project.entries.has(inner)
        and result.live_keys().has(outer.key())
        and inner.key() returns _
        and keys.is_text_of(outer, text)
        and text.includes.any(query => query.has(wanted))
        and wanted.can_produce(name.bytes)
        and keys.is_name_of(inner, name) {
      not result.unused_keys().has(inner.key())
    }
  } by {
    // The include reaches the inner key by that name, and it reaches nothing that's unused.
    indexed_by_name(indexed, project.entries, inner, name, wanted)
    prove verdicts.all_miss(indexed, text.includes, result.unused_keys())
    verdicts.spares_reached(indexed, text.includes, result.unused_keys(), wanted, inner.key())
  }

  // Nor is one offered while another form of its plural stays.
  claim every first: Entry, second: Entry {
    if first.key() returns _
        and second.key() returns _
        and project.entries.has(first)
        and project.entries.has(second)
        and keys.message_of(project.entries, first.key())
          == keys.message_of(project.entries, second.key())
        and result.unused_keys().has(second.key()) {
      result.unused_keys().has(first.key())
    }
  } by {
    verdicts.spares_variants(indexed, queries, result.unused_keys(), first.key(), second.key())
  }

  // Nor is one offered that a lookup which reaches no key may have meant.
  claim every query: Query, wanted: Pattern, entry: Entry {
    if entry.key() returns _
        and verdicts.retries_fit(indexed, query, wanted)
        and runs(project, query, result.live_keys())
        and indexed.reaches_nothing(query)
        and query.has(wanted)
        and project.entries.has(entry)
        and may_mean(wanted, entry) {
      not result.unused_keys().has(entry.key())
    }
  } by {
    runs_safely(project, indexed, queries, query, result.live_keys(), result.unused_keys())
    spares_meant(project.entries, indexed, query, wanted, entry, result.unused_keys())
  }

  // Nor is an array's item offered for deletion if that would renumber one that stays.
  claim earlier_items_stay(project.entries, indexed, result.live_keys(), result.unused_keys())

  all = project.index
  lookups = project.all_lookups()
  clear = project.lookups.filter(call => not call.is_opaque())
  judged = verdicts.judge(all, lookups.map(call => call.query), clear.map(call => call.query))
  found = gather(project, lookups, judged)
  prove every call in project.lookups {
    queries.has(call.query) or (project.trusted_strings is not none and call.is_opaque())
  }

  proof verdicts.order_is_ignored(all, queries, judged.unused, found.unused_keys())
  proof spares_live_includes(project.entries, all, queries, found.live_keys(), found.unused_keys())
  proof spares_live_items(project.entries, all, queries, found.live_keys(), found.unused_keys())
  found
}

fn gather(project: Project, lookups: [Lookup], judged: verdicts.Verdicts) -> Report {
  claim every id: Text {
    result.unused_keys().count_of(id) == judged.unused.count_of(id)
  }

  claim every id: Text {
    result.live_keys().count_of(id) == (judged.used + judged.possibly_used).count_of(id)
  }

  claim every id: Text { result.unused_keys().has(id) == judged.unused.has(id) }
  claim every id: Text {
    result.live_keys().has(id) == (judged.used + judged.possibly_used).has(id)
  }

  claim every miss in result.missing {
    not miss.languages.is_empty() and every tag in miss.languages { project.languages.has(tag) }
  }

  claim every tag in project.languages {
    every call: Lookup {
      missing.reports(result.missing, call, tag) == missing.is_missing(
        project.index,
        project.lookups,
        result.live_keys(),
        call,
        language.chain(tag, project.fallbacks),
      )
    }
  }

  all = project.index
  Report {
    languages: project.languages,
    used: messages.group(all, judged.used),
    possibly_used: messages.group(all, judged.possibly_used).map(message => {
      position = judged.kept_by.get(message.keys[0]) else panic("a lookup leads to each live key")
      PossiblyUsed { message, kept_by: lookups[position] }
    }),
    unused: messages.group(all, judged.unused),
    missing: missing.find(
      all,
      project.languages,
      project.fallbacks,
      project.lookups,
      judged.used + judged.possibly_used,
    ),
    opaque: project.lookups.filter(call => call.is_opaque()),
    trusts_strings: project.trusted_strings is not none,
  }
}

proof fn indexed_by_name(all: Index, entries: [Entry], entry: Entry, name: Text, wanted: Pattern) {
  require keys.is_made_of(all.keys, entries), entries.has(entry)
  require keys.is_name_of(entry, name), wanted.can_produce(name.bytes)
  claim all.can_reach(wanted, entry.key())
}

proof fn spares_live_includes(
  entries: [Entry],
  all: Index,
  queries: [Query],
  live: [Text],
  unused: [Text],
) {
  require keys.is_made_of(all.keys, entries)
  require verdicts.is_safe_to_delete(all, queries, unused), every id in live { not unused.has(id) }
  claim includes_stay(entries, all, live, unused)

  prove every outer: Entry, text: keys.Translation {
    if entries.has(outer) and live.has(outer.key()) and keys.is_text_of(outer, text) {
      verdicts.all_miss(all, text.includes, unused)
    }
  } by {
    verdicts.spares_includes(all, queries, unused, outer.key(), text)
  }
}

proof fn spares_live_items(
  entries: [Entry],
  all: Index,
  queries: [Query],
  live: [Text],
  unused: [Text],
) {
  require keys.is_made_of(all.keys, entries), keys.has_earlier_items(all.keys, entries)
  require verdicts.is_safe_to_delete(all, queries, unused), every id in live { not unused.has(id) }
  claim earlier_items_stay(entries, all, live, unused)

  prove every later in entries {
    if live.has(later.key()) { verdicts.all_miss(all, later.earlier_items, unused) }
  } by {
    verdicts.spares_earlier_items(all, queries, unused, later.key(), later.earlier_items)
  }
}

proof fn spares_meant(
  entries: [Entry],
  all: Index,
  query: Query,
  wanted: Pattern,
  entry: Entry,
  unused: [Text],
) {
  require keys.is_made_of(all.keys, entries), entries.has(entry)
  require entry.origin.namespace is not some(namespace) or all.namespaces.has(namespace)
  require all.reaches_nothing(query), query.has(wanted), may_mean(wanted, entry)
  require verdicts.all_miss(all, [query], unused)
  require verdicts.retries_fit(all, query, wanted), entry.key() returns _
  claim not unused.has(entry.key())

  verdicts.spares_guesses(all, query, wanted, unused)
  prove every name: Text {
    if keys.is_name_of(entry, name) and wanted.can_end(name.bytes) { not unused.has(entry.key()) }
  } by {
    // A pattern that starts with a gap would have reached the entry as it is.
    if wanted.under_prefix() is some(prefixed) {
      indexed_by_name(all, entries, entry, name, prefixed)
    }
  }

  if wanted.is_literal() and entry.origin.namespace == wanted.head {
    indexed_by_name(all, entries, entry, entry.key(), pattern.all_of(wanted.head))
  }
}

proof fn is_among_queries(project: Project, lookups: [Lookup], wanted: Pattern, id: Text) {
  require project.may_ask_for(wanted) or project.kept.has(wanted)
  require project.index.can_reach(wanted, id)
  require has_pattern(lookups, wanted)
    == (project.may_ask_for(wanted)
      or (project.kept.has(wanted) and not project.keeps_in_vain(wanted)))
  claim any query in lookups.map(call => call.query) { query.has(wanted) }
}

proof fn runs_safely(
  project: Project,
  all: Index,
  queries: [Query],
  query: Query,
  live: [Text],
  unused: [Text],
) {
  require runs(project, query, live), verdicts.all_miss(all, queries, unused)
  require every call in project.lookups {
    queries.has(call.query) or (project.trusted_strings is not none and call.is_opaque())
  }

  require includes_stay(project.entries, all, live, unused)
  claim verdicts.all_miss(all, [query], unused)
}

spec fn includes_stay(entries: [Entry], all: Index, live: [Text], unused: [Text]) -> Bool {
  every outer: Entry, text: keys.Translation {
    if entries.has(outer) and live.has(outer.key()) and keys.is_text_of(outer, text) {
      verdicts.all_miss(all, text.includes, unused)
    }
  }
}
