// Turns a source file's text into lookups.
import scan
import ./lookup { Lookup, Site }
import ./source/calls
import ./source/javascript
import ./source/placed { PlacedQuery }
import ./source/python
import ./source/strings
import ./source/tokens { SyntaxError, Token }
import ./source/vue
import ./spelling

pub type Syntax = javascript | typescript | vue | python

pub data Wanted {
  calls: calls.Options,
  finds_trusted_strings: Bool,
  finds_sparing_strings: Bool = false,
}

pub data Found {
  lookups: List<Lookup>,
  calls_a_function: Bool,
  quoted_calls: List<Site>,
  trusted_strings: List<Lookup>,
  sparing_strings: List<Lookup>,
  unread_blocks: Int,
}

pub data Unreadable { message: Text }

pub fn extension(file: Str) -> Str? {
  ending = try file.cut_last('.').1
  if ending.has('/') { none } else { ending }
}

pub fn syntax_of(file: Str) -> Syntax? {
  match (try extension(file)).lower_ascii() {
    "js" | "mjs" | "cjs" | "jsx" | "tsx" => :javascript
    "ts" | "mts" | "cts" => :typescript
    "vue" => :vue
    "py" => :python
    else => none
  }
}

fn Syntax.read(self, text: Str) -> List<Token> {
  match self {
    :javascript => javascript.read(text)
    :typescript => javascript.read(text, has_jsx: false)
    :vue => vue.read(text)
    :python => python.read(text)
  }
}

pub fn search(file: Str, syntax: Syntax, text: Str, wanted: Wanted) -> Found {
  lines = scan.LineIndex(text)
  code = syntax.read(text) catch failure {
    fail Unreadable {
      message: match failure {
        SyntaxError(e) => "{file}:{lines.line_at(e.offset)}: {e.message}"
        TooDeep(_) => "{file}: the code is nested too deeply"
      },
    }
  }

  found = calls.find(code, wanted.calls)
  Found {
    lookups: located(found.lookups, file, lines),
    calls_a_function: found.calls_a_function,
    quoted_calls: found.quoted_calls.map(offset => Site.source(file, lines.line_at(offset))),
    trusted_strings: if wanted.finds_trusted_strings {
      located(strings.trusted(code), file, lines)
    } else {
      []
    },
    sparing_strings: if wanted.finds_sparing_strings {
      located(strings.sparing(code), file, lines)
    } else {
      []
    },
    unread_blocks: vue.count_i18n_blocks(code),
  }
}

fn located(found: [PlacedQuery], file: Str, lines: scan.LineIndex) -> List<Lookup> {
  found.map(one => Lookup {
    query: spelling.with_dotted(one.query),
    site: :source(file, lines.line_at(one.offset)),
  })
}
