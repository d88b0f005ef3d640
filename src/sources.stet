// Turns a source file's text into lookups.
import scan
import ./lookup { Lookup, Site }
import ./source/calls
import ./source/javascript
import ./source/placed { PlacedQuery }
import ./source/python
import ./source/strings
import ./source/tokens { SyntaxError, Token }
import ./source/vue
import ./spelling

pub type Syntax = javascript | typescript | vue | python

pub data Wanted {
  calls: calls.Options,
  finds_trusted_strings: Bool = false,
  finds_sparing_strings: Bool = false,
}

// What one source yields, or several together.
pub data Found {
  lookups: List<Lookup> = [],
  calls_a_function: Bool = false,      // Whether any lookup calls one of them, as a tag doesn't.
  quoted_calls: List<Site> = [],       // The strings that seem to call one.
  trusted_strings: List<Lookup> = [],  // What --trust-strings lets an opaque lookup ask for.
  sparing_strings: List<Lookup> = [],  // Those that spare a key from --delete.
  unread_blocks: Int = 0,              // How many <i18n> blocks there are.
}

pub fn Found.append(edit self, take more: Found) {
  @lookups.append(more.lookups)
  if more.calls_a_function { @calls_a_function = true }
  @quoted_calls.append(more.quoted_calls)
  @trusted_strings.append(more.trusted_strings)
  @sparing_strings.append(more.sparing_strings)
  @unread_blocks += more.unread_blocks
}

pub data Unreadable { message: Text }

pub fn extension(file: Str) -> Str? {
  ending = try file.cut_last('.').1
  if ending.has('/') { none } else { ending }
}

pub fn syntax_of(file: Str) -> Syntax? {
  match (try extension(file)).lower_ascii() {
    "js" | "mjs" | "cjs" | "jsx" | "tsx" => :javascript
    "ts" | "mts" | "cts" => :typescript
    "vue" => :vue
    "py" => :python
    else => none
  }
}

fn Syntax.read(self, text: Str) -> List<Token> {
  match self {
    :javascript => javascript.read(text)
    :typescript => javascript.read(text, has_jsx: false)
    :vue => vue.read(text)
    :python => python.read(text)
  }
}

pub fn search(file: Str, syntax: Syntax, text: Str, wanted: Wanted) -> Found {
  lines = scan.LineIndex(text)
  code = syntax.read(text) catch failure {
    fail Unreadable {
      message: match failure {
        SyntaxError(e) => "{file}:{lines.line_at(e.offset)}: {e.message}"
        TooDeep(_) => "{file}: the code is nested too deeply"
      },
    }
  }

  uses = calls.find(code, wanted.calls)
  quoted_calls = calls.quoted_calls(code, uses, wanted.calls.functions)
  trusted = if wanted.finds_trusted_strings { strings.trusted(code) } else { [] }
  sparing = if wanted.finds_sparing_strings { strings.sparing(code) } else { [] }
  Found {
    lookups: located(calls.lookups(code, uses), file, lines),
    calls_a_function: uses.any(use => not use.is_tag),
    quoted_calls: quoted_calls.map(offset => Site.source(file, lines.line_at(offset))),
    trusted_strings: located(trusted, file, lines),
    sparing_strings: located(sparing, file, lines),
    unread_blocks: vue.count_i18n_blocks(code),
  }
}

fn located(found: [PlacedQuery], file: Str, lines: scan.LineIndex) -> List<Lookup> {
  found.map(one => Lookup {
    query: spelling.with_dotted(one.query),
    site: :source(file, lines.line_at(one.offset)),
  })
}
