// Runs the whole check, and gathers what it finds.
import ./catalog { Entry }
import ./index { Index }
import ./keys
import ./language { Fallback }
import ./lookup { Lookup }
import ./missing { Missing }
import ./verdicts

pub data Project {
  languages: List<Text>,
  fallbacks: List<Fallback> = [],
  entries: List<Entry>,
  lookups: List<Lookup>,
  // Keys that the user says are looked up somewhere else.
  kept: List<Lookup> = [],
  // The strings in the sources, if the user says that an opaque lookup only asks for one of those.
  trusted_strings: List<Lookup>? = none,
}

// One key, or all the variants of a plural.
pub data Message { name: Text, keys: List<Text> = [], languages: List<Text> = [] }

pub data PossiblyUsed { message: Message, kept_by: Lookup }

pub data Report {
  languages: List<Text>,
  used: List<Message>,
  possibly_used: List<PossiblyUsed>,
  unused: List<Message>,
  missing: List<Missing>,
  opaque: List<Lookup>,
  trusts_strings: Bool,
}

pub fn check(project: Project) -> Report {
  all = Index(keys.merge(project.entries))

  // An opaque lookup comes last, so that it's only blamed for keys that nothing else explains.
  clear = project.lookups.filter(call => not call.is_opaque())
  opaque = project.lookups.filter(call => call.is_opaque())
  lookups = clear + project.kept + narrowed(opaque, project.trusted_strings)
  judged = verdicts.judge(all, lookups.map(call => call.query), clear.map(call => call.query))
  Report {
    languages: project.languages,
    used: messages(all, judged.used),
    possibly_used: messages(all, judged.possibly_used).map(message => {
      position = judged.kept_by.get(message.keys[0]) else panic("a lookup leads to each live key")
      PossiblyUsed { message, kept_by: lookups[position] }
    }),
    unused: messages(all, judged.unused),
    missing: missing.find(
      all,
      project.languages,
      project.fallbacks,
      project.lookups,
      judged.used + judged.possibly_used,
    ),
    opaque,
    trusts_strings: project.trusted_strings is not none,
  }
}

// What is known of an opaque lookup still counts, such as the second key in `t([key, "error"])`.
fn narrowed(opaque: [Lookup], trusted_strings: List<Lookup>?) -> List<Lookup> {
  strings = trusted_strings else return opaque
  if opaque.is_empty() { return [] }

  // A shape such as `*_*` builds on the string, as a context does.
  shapes = Set.of(opaque.flat_map(call => call.query.filter(key => key.is_opaque())))
  known =
    opaque.map(call => Lookup { ..call, query: call.query.filter(key => not key.is_opaque()) })
  known + strings.map(string => Lookup {
    ..string,
    query: string.query.flat_map(start => shapes.map(shape => shape.with_first_gap(start))),
  })
}

fn messages(all: Index, ids: [Text]) -> List<Message> {
  var by_name = Map<Text, Message>()
  for id in ids {
    key = all.key(id)
    edit message = by_name.get_or_insert(key.message, Message { name: key.message })
    message.keys.push(id)
    for translation in key.translations { message.languages.push_unique(translation.language) }
    message.languages.sort()
  }

  by_name.values().sorted_by(message => message.name[..])
}
