// Selects which of the unused keys to delete.
import ./catalog { Entry }
import ./index { Index }
import ./keys
import ./lookup { Lookup, has_pattern }
import ./messages { Message, keys_in }
import ./missing { Missing }
import ./narrowing
import ./pattern { Pattern, Query }
import ./project { Project }
import ./report { Report }
import ./sparing
import ./verdicts

pub data Request {
  // The strings with no gaps in the sources. They spare what they name.
  sparing_strings: List<Lookup>,
  // If there are any of these, a key is only deleted if it matches one.
  only: List<Pattern>,
}

pub data Spared { message: Message, spared_by: Lookup }

// Each unused key is spared, left or deletable.
pub data Selection {
  spared: List<Spared>,
  left: List<Message>?,  // What --only holds back. This is none without --only.
  deletable: List<Text>,
}

pub fn Selection.holds_any_back(self) -> Bool {
  not @spared.is_empty() or (@left is some(left) and not left.is_empty())
}

pub spec fn Selection.spared_keys(self) -> [Text] { keys_in(@spared.map(item => item.message)) }

pub spec fn Selection.left_keys(self) -> [Text] { keys_in(@left else []) }

// Whether no safe deletion of matching keys, among those that go or are left, has one that's left.
spec fn Selection.leaves_fewest(self, all: Index, only: [Pattern]) -> Bool {
  opaque

  every deleted: List<Text> {
    if verdicts.is_safe_to_delete(all, [], deleted) and every id in deleted {
      (@deletable.has(id) or @left_keys().has(id)) and narrowing.allows(all, only, id)
    } {
      every id in deleted { @deletable.has(id) }
    }
  }
}

// Whether a pattern for --only can produce a name of one of the key's entries.
spec fn is_picked(entries: [Entry], only: [Pattern], id: Text) -> Bool {
  opaque

  any entry in entries {
    entry.key() == id and any wanted in only {
      any name: Text {
        keys.is_name_of(entry, name) and wanted.can_produce(name.bytes)
      }
    }
  }
}

pub fn select(project: Project, found: Report, request: Request) -> Selection {
  spec queries = project.all_lookups().map(call => call.query)

  // Just the unused keys that aren't spared or left are deleted, and that leaves those whole too.
  claim every id: Text {
    result.deletable.has(id)
      == (found.unused_keys().has(id)
        and not result.spared_keys().has(id)
        and not result.left_keys().has(id))
  }

  claim every id: Text {
    result.spared_keys().has(id)
      == sparing.find(
        project.index,
        project.entries,
        found.unused.flat_map(message => message.keys),
        request.sparing_strings,
      ).has(id)
  }

  claim (result.left is none) == request.only.is_empty()
  claim every id: Text {
    if result.left_keys().has(id) {
      found.unused_keys().has(id) and not result.spared_keys().has(id)
    }
  }

  claim if report.check(project) returns checked and identical(found, checked) {
    verdicts.is_safe_to_delete(project.index, queries, result.deletable)
  }

  // A key that matches is only left if it can't be deleted safely.
  claim result.leaves_fewest(project.index, request.only)

  // The harm that must never happen: a key is deleted though no pattern for --only names it.
  claim every id: Text {
    if result.deletable.has(id) {
      request.only.is_empty() or is_picked(project.entries, request.only, id)
    }
  } by {
    allowed_is_picked(project.entries, project.index, request.only, id)
  }

  // The harm that must never happen: a key is deleted though a string in the sources is its name.
  claim every entry in project.entries {
    every wanted: Pattern {
      if has_pattern(request.sparing_strings, wanted)
          and sparing.names(project.index, wanted, entry) {
        not result.deletable.has(entry.key())
      }
    }
  }

  all = project.index
  unused = found.unused.flat_map(message => message.keys)
  spared = sparing.find(all, project.entries, unused, request.sparing_strings)
  unspared = unused.filter(id => not spared.has(id))
  deletable = narrowing.narrow(all, unspared, request.only)
  prove every id: Text { unused.has(id) == found.unused_keys().has(id) }
  prove if report.check(project) returns checked and identical(found, checked) {
    verdicts.is_safe_to_delete(all, queries, deletable)
  } by {
    prove every id in unused { all.keys.has(id) } by { prove found.unused_keys().count_of(id) > 0 }
    verdicts.order_is_ignored(all, queries, found.unused_keys(), unused)
    prove verdicts.is_safe_to_delete(all, queries, unused)
  }

  Selection {
    spared: spared_messages(all, spared),
    left: if request.only.is_empty() { none } else { left_messages(all, unspared, deletable) },
    deletable,
  }
}

fn spared_messages(all: Index, spared: Map<Text, Lookup>) -> List<Spared> {
  claim every id: Text {
    keys_in(result.map(item => item.message)).has(id) == spared.has(id)
  }

  messages.group(all, spared.keys()).map(message => Spared {
    message,
    spared_by: spared.get(message.keys[0]) else panic("a message has just the keys it was given"),
  })
}

fn left_messages(all: Index, unspared: [Text], deletable: [Text]) -> List<Message> {
  claim every id: Text {
    keys_in(result).has(id) == (unspared.has(id) and not deletable.has(id))
  }

  deleted = Set.of(deletable)
  messages.group(all, unspared.filter(id => not deleted.has(id)))
}

// Returns a lookup that would be missing in more languages once the deletable keys were gone. Only
// one that's narrowed to the trusted strings can be, since it doesn't keep all the keys that fit
// it.
pub fn newly_missing(project: Project, found: Report, deletable: [Text]) -> Missing? {
  if not found.trusts_strings or found.opaque.is_empty() { return none }

  deleted = Set.of(deletable)
  afterward = Index(keys.merge(project.entries.filter(entry => not deleted.has(entry.key()))))
  known = Set.of(found.missing)
  misses = missing.find(afterward, project.languages, project.fallbacks, found.opaque, [])
  misses.first_where(miss => not known.has(miss))
}

proof fn allowed_is_picked(entries: [Entry], all: Index, only: [Pattern], id: Text) {
  require keys.is_made_of(all.keys, entries), narrowing.allows(all, only, id)
  claim only.is_empty() or is_picked(entries, only, id)
}
