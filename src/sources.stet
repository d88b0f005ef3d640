// Turns a source file's text into lookups.
import scan
import ./lookup { Lookup, Site }
import ./source/calls
import ./source/javascript
import ./source/python
import ./source/strings
import ./source/tokens { SyntaxError, Token }
import ./source/vue
import ./spelling

pub type Syntax = javascript | typescript | vue | python

pub data Wanted { calls: calls.Options, has_strings: Bool, has_literals: Bool = false }

pub data Found {
  lookups: List<Lookup>,
  has_call: Bool,
  quoted_calls: List<Site>,
  strings: List<Lookup>,
  literals: List<Lookup>,
  unread_blocks: Int,
}

pub data Unreadable { message: Text }

pub fn extension(file: Str) -> Str? {
  ending = try file.cut_last('.').1
  if ending.has('/') { none } else { ending }
}

pub fn syntax_of(file: Str) -> Syntax? {
  match (try extension(file)).lower_ascii() {
    "js" | "mjs" | "cjs" | "jsx" | "tsx" => :javascript
    "ts" | "mts" | "cts" => :typescript
    "vue" => :vue
    "py" => :python
    else => none
  }
}

fn Syntax.read(self, text: Str) -> List<Token> {
  match self {
    :javascript => javascript.read(text)
    :typescript => javascript.read(text, has_jsx: false)
    :vue => vue.read(text)
    :python => python.read(text)
  }
}

pub fn search(file: Str, syntax: Syntax, text: Str, wanted: Wanted) -> Found {
  lines = scan.LineIndex(text)
  code = syntax.read(text) catch failure {
    fail Unreadable {
      message: match failure {
        SyntaxError(e) => "{file}:{lines.line_at(e.offset)}: {e.message}"
        TooDeep(_) => "{file}: the code is nested too deeply"
      },
    }
  }

  found = calls.find(code, wanted.calls)
  Found {
    lookups: located(found.lookups, file, lines),
    has_call: found.has_call,
    quoted_calls: found.quoted_calls.map(offset => Site.source(file, lines.line_at(offset))),
    strings: if wanted.has_strings { located(strings.find(code), file, lines) } else { [] },
    literals: if wanted.has_literals { located(strings.literals(code), file, lines) } else { [] },
    unread_blocks: vue.count_i18n_blocks(code),
  }
}

fn located(found: [calls.Call], file: Str, lines: scan.LineIndex) -> List<Lookup> {
  found.map(call => Lookup {
    query: spelling.with_dotted(call.query),
    site: :source(file, lines.line_at(call.offset)),
  })
}
