// Narrows opaque lookups to the strings in the sources, for --trust-strings.
import ./lookup { Lookup, has_pattern }
import ./pattern { Pattern }

pub spec fn may_ask_for(lookups: [Lookup], strings: [Lookup], wanted: Pattern) -> Bool {
  (has_pattern(lookups, wanted) and not wanted.is_opaque()) or any shape: Pattern, start: Pattern {
    has_pattern(lookups, shape)
      and shape.is_opaque()
      and has_pattern(strings, start)
      and wanted == shape.with_first_gap(start)
  }
}

// What is known of an opaque lookup still counts, such as the second key in `t([key, "error"])`.
pub fn narrowed(opaque: [Lookup], strings: [Lookup]) -> List<Lookup> {
  claim every wanted: Pattern {
    has_pattern(result, wanted) == may_ask_for(opaque, strings, wanted)
  }

  if opaque.is_empty() { return [] }

  shapes = opaque_patterns(opaque)
  known = known_parts(opaque)
  completed = completions(strings, shapes)
  prove every wanted: Pattern {
    has_pattern(known + completed, wanted)
      == (has_pattern(known, wanted) or has_pattern(completed, wanted))
  }

  known + completed
}

fn opaque_patterns(lookups: [Lookup]) -> List<Pattern> {
  claim every shape: Pattern {
    result.has(shape) == (has_pattern(lookups, shape) and shape.is_opaque())
  }

  Set.of(lookups.flat_map(call => call.query.filter(key => key.is_opaque()))).keys()
}

fn known_parts(lookups: [Lookup]) -> List<Lookup> {
  claim every wanted: Pattern {
    has_pattern(result, wanted) == (has_pattern(lookups, wanted) and not wanted.is_opaque())
  }

  lookups.map(call => Lookup { ..call, query: call.query.filter(key => not key.is_opaque()) })
}

// A shape such as `*_*` builds on the string, as a context does.
fn completions(strings: [Lookup], shapes: [Pattern]) -> List<Lookup> {
  require every shape in shapes { not shape.is_literal() }
  claim every wanted: Pattern {
    has_pattern(result, wanted) == any shape in shapes {
      any start: Pattern {
        has_pattern(strings, start) and wanted == shape.with_first_gap(start)
      }
    }
  }

  strings.map(string => Lookup {
    ..string,
    query: string.query.flat_map(start => shapes.map(shape => shape.with_first_gap(start))),
  })
}
