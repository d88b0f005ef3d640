// A lookup, and where it's written.
import ./pattern { Pattern, Query }

pub type Site = source(file: Text, line: Int) | message(key: Text) | option
pub data Lookup { query: Query, site: Site }

pub fn Site.text(self) -> Text {
  match self {
    :source(file, line) => "{file}:{line}"
    :message(key) => "message {key}"
    :option => "--keep"
  }
}

pub fn Lookup.is_opaque(self) -> Bool { @query.any(key => key.is_opaque()) }

pub spec fn has_pattern(lookups: [Lookup], wanted: Pattern) -> Bool {
  any call in lookups { call.query.has(wanted) }
}
