// A slow model of the whole command, written from README.md and NOTES.md. It uses none of the
// program's code: it writes a project's files, and works out what the report has to say.

pub table Tongue | tag: Str {
  english        | "en"
  spanish        | "es"
  galician       | "gl"
  portuguese     | "pt"
  brazilian      | "pt-BR"
}

// These form cycles, and lead through es-MX, which has no catalog of its own. Nothing leads to gll.
pub table Rule | text: Str {
  last_english | "en"
  last_mexican | "es-MX"
  gl_es        | "gl=es"
  gl_pt        | "gl=pt"
  es_gl        | "es=gl"
  to_child     | "pt=pt-BR"
  to_mexican   | "pt-BR=es-MX"
  from_mexican | "es-MX=en"
  en_pt        | "en=pt"
  mistyped     | "gll=es-MX"
}

table Namespace | text: Str {
  top           | ""
  app           | "app"
  admin         | "admin"
}

// □ is where the text goes. A count may choose the key by its `stem`.
table Name   | path: Str       | member: Str                    | parents: Str   | stem: Str {
  save       | "save"          | `"save": □`                    | ""             | ""
  nested     | "menu.open"     | `"menu": {"open": □}`          | "menu"         | ""
  flat       | "menu.open"     | `"menu.open": □`               | ""             | ""
  item       | "menu.0"        | `"menu": [□]`                  | "menu"         | ""
  cat        | "cat"           | `"cat": □`                     | ""             | ""
  cat_one    | "cat_one"       | `"cat_one": □`                 | ""             | "cat"
  cat_other  | "cat_other"     | `"cat_other": □`               | ""             | "cat"
  nested_one | "cat.one"       | `"cat": {"one": □}`            | "cat"          | "cat"
  context    | "save_draft"    | `"save_draft": □`              | ""             | ""
  app_save   | "app.save"      | `"app": {"save": □}`           | "app"          | ""
  app_open   | "app.menu.open" | `"app": {"menu": {"open": □}}` | "app app.menu" | ""
  app_cat    | "app.cat_one"   | `"app": {"cat_one": □}`        | "app"          | "app.cat"
}

// `tries` has the keys that it asks for, and `strings` those that --trust-strings finds in it.
table Call         | code: Str                 | tries: Str              | strings: Str {
  save             | "t('save')"               | "save"                  | "save"
  colon            | "t('app:save')"           | "app:save"              | "app:save"
  colon_open       | "t('menu:open')"          | "menu:open"             | "menu:open"
  colon_item       | "t('menu:0')"             | "menu:0"                | "menu:0"
  colon_object     | "t('app:menu')"           | "app:menu"              | "app:menu"
  colon_counted    | "t('app:cat', \{count})"  | "app:cat"               | "app:cat"
  dot              | "t('app.cat')"            | "app.cat"               | "app.cat"
  object           | "t('menu')"               | "menu"                  | "menu"
  open             | "t('menu.open')"          | "menu.open"             | "menu.open"
  last_word        | "t('open')"               | "open"                  | "open"
  part_of_word     | "t('pen')"                | "pen"                   | "pen"
  namespace        | "t('app')"                | "app"                   | "app"
  namespace_start  | "t('ad' + x + 'n')"       | "ad*n"                  | "ad*n"
  namespace_option | "t('admin', options)"     | "admin admin_*"         | "admin"
  starts           | "t('menu.' + x)"          | "menu.*"                | "menu.*"
  ends             | "t(x + '.open')"          | "*.open"                | "*.open"
  counted          | "t('cat', \{count})"      | "cat"                   | "cat"
  variant          | "t('cat_one')"            | "cat_one"               | "cat_one"
  context          | "t('save', \{context})"   | "save save_*"           | "save"
  open_context     | "t('menu.open', options)" | "menu.open menu.open_*" | "menu.open"
  listed           | "t(['gone', 'cat'])"      | "gone cat"              | "gone cat"
  variable         | "t(key)"                  | "*"                     | ""
  variable_context | "t(key, options)"         | "* *_*"                 | ""
  variable_first   | "t([key, 'menu.0'])"      | "* menu.0"              | "menu.0"
  only_string      | "let key = 'save'"        | ""                      | "save"
  only_start       | "let key = 'admin:'"      | ""                      | "admin:*"
  alias_plural     | "tc('cat')"               | ""                      | "cat"
  alias_variant    | "tc('cat_one')"           | ""                      | "cat_one"
  alias_colon      | "tc('app:save')"          | ""                      | "app:save"
  alias_nested     | "tc('menu.open')"         | ""                      | "menu.open"
  alias_object     | "tc('menu', 'open')"      | ""                      | "menu open"
  alias_gap        | "tc('cat' + x)"           | ""                      | "cat*"
  comment          | "// t('cat')"             | ""                      | ""
}

table Include | text: Str                        | tries: Str {
  save        | "$t(save)"                       | "save"
  colon       | "$t(admin:cat)"                  | "admin:cat"
  colon_open  | "$t(menu:open)"                  | "menu:open"
  link        | "@:menu.open"                    | "menu.open"
  last_word   | "@:open"                         | "open"
  namespace   | "$t(admin)"                      | "admin"
  cat         | "@:cat"                          | "cat"
  starts      | `$t(menu.{{n}})`                 | "menu.*"
  context     | `$t(save, {'context': 'draft'})` | "save save_*"
  cat_context | `$t(cat, {{options}})`           | "cat cat_*"
  variable    | `$t({{key}})`                    | "*"
  typo        | "$t(gone)"                       | "gone"
}

table Keep  | text: Str {
  variant   | "cat_one"
  namespace | "admin:*"
  absent    | "gone"
  last_word | "open"
  file      | "admin"
}

pub table Only | text: Str {
  everything   | "*"
  object       | "menu"
  inside       | "menu.*"
  plural       | "cat"
  variant      | "cat_one"
  namespace    | "admin:*"
  in_namespace | "app:save"
  starts       | "save*"
  context      | "*_draft"
  last_word    | "open"
  file         | "admin"
}

pub type Onlys = List<Only> where 1 <= it.size <= 3
type Includes = List<Include> where it.size <= 2
type Calls = List<Call> where it.size <= 4
pub type Rules = List<Rule> where it.size <= 4

// One member of a catalog. With no includes at all, it's a null.
data Line { tongue: Tongue, namespace: Namespace, name: Name, includes: Includes? }

pub type Project {
  lines: List<Line>,
  calls: Calls,
  rules: Rules,
  keep: Keep?,
  trusts_strings: Bool,
}

// Drawn projects seldom have a lookup that misses beside the key that it means. So these put each
// lookup, include and --keep pattern beside each kind of key, with none of the others.
pub fn near_misses() -> List<Project> {
  var all = List<Project>()
  for namespace in [Namespace.top, Namespace.admin] {
    for names in [[Name.nested, Name.cat_other], [Name.app_save, Name.app_cat]] {
      lines = names.map(name => Line { tongue: :english, namespace, name, includes: [] })
      quiet = Project { lines, calls: [], rules: [], keep: none, trusts_strings: false }
      for keep in Keep.all { all.push(Project { ..quiet, keep }) }
      for call in Call.all {
        all.push(Project { ..quiet, calls: [call] })
        all.push(Project { ..quiet, calls: [call, :variable], trusts_strings: true })
      }

      for include in Include.all {
        outer = Line { tongue: :spanish, namespace: :app, name: :cat_one, includes: [include] }
        all.push(Project { ..quiet, lines: lines + [outer], calls: [:variant] })
        all.push(Project { ..quiet, lines: lines + [outer], calls: [:alias_variant] })
      }
    }
  }

  all
}

// Nor do they often have a key that matches --only beside one that's left and needs it. So these
// put each include in an unused key that no pattern but `*` matches.
pub fn left_includers() -> List<Project> {
  names = [Name.nested, Name.cat_one, Name.cat_other, Name.save, Name.context]
  lines = names.map(name => Line { tongue: :english, namespace: :admin, name, includes: [] })
  Include.all.map(include => {
    outer = Line { tongue: :spanish, namespace: :top, name: :app_open, includes: [include] }
    Project { lines: lines + [outer], calls: [], rules: [], keep: none, trusts_strings: false }
  })
}

// A file is still there once its keys are `deleted`.
pub fn Project.files(self, deleted: [Text] = []) -> List<(Text, Text)> {
  var files: List<(Text, Text)> = [("app.js", @calls.map(call => "{call.code};\n").join(""))]
  for tongue in Tongue.all {
    for namespace in Namespace.all {
      own = @lines.filter(line => line.tongue == tongue and line.namespace == namespace)
      if own.is_empty() and namespace != :top { continue }
      members = own.filter(line => not deleted.has(line.id())).map(line => line.member())
      files.push((file_name(tongue, namespace), "\{{members.join(",")}}"))
    }
  }

  files
}

fn file_name(tongue: Tongue, namespace: Namespace) -> Text {
  "locales/{tongue.tag}{if namespace == :top { "" } else { "/{namespace.text}" }}.json"
}

fn Line.member(self) -> Text {
  includes = @includes else return @name.member.replace("□", "null")
  @name.member.replace("□", "\"{includes.map(include => include.text).join(" ")}\"")
}

pub fn Project.arguments(self) -> Text {
  var words = "-c locales -f t app.js"
  for rule in @rules { words.add(" --fallback {rule.text}") }
  if @keep is some(keep) { words.add(" --keep {keep.text}") }
  if @trusts_strings { words.add(" --trust-strings") }
  words
}

fn fits(glob: Str, name: Str) -> Bool {
  (head, some(rest)) = glob.cut('*') else return glob == name
  if not name.starts_with(head) { return false }
  for at in head.size..=name.size {
    if fits(rest, name[at..]) { return true }
  }

  false
}

// The last of these is the one that's reported.
fn Line.spellings(self, path: Str) -> List<Text> {
  if @namespace != :top {
    return [path, "{@namespace.text}.{path}", "{@namespace.text}:{path}"]
  }

  is_in_object = @name.member.contains(": \{")
  if is_in_object and path.cut('.') is (object, some(rest)) { return ["{object}:{rest}", path] }
  [path]
}

fn Line.id(self) -> Text {
  @spellings(@name.path).last() else panic("a path isn't empty")
}

fn Line.is_found_by(self, tries: Str) -> Bool {
  names =
    "{@name.path} {@name.parents} {@name.stem}".words().list().flat_map(path => @spellings(path))
  tries.words().any(glob => names.any(name => fits(glob, name)))
}

fn Project.is_variant(self, line: Line) -> Bool {
  line.name.stem == "cat"
    and @lines.any(other => other.namespace == line.namespace and other.name == :cat_other)
}

fn Project.message(self, line: Line) -> (Namespace, Text) {
  (line.namespace, if @is_variant(line) { line.name.stem } else { line.name.path })
}

// The lines whose own name, or whose plural's, is one of the words.
fn Project.named_by(self, words: Str) -> List<Line> {
  @lines.filter(line => {
    names = line.spellings(line.name.path) + line.spellings(@message(line).1)
    words.words().any(word => names.has(word))
  })
}

// A lookup that spells out several messages makes none of them used.
fn Project.spelled_out(self, tries: Str) -> List<Line> {
  named = @named_by(tries)
  if Set.of(named.map(line => @message(line))).size == 1 { named } else { [] }
}

// What may keep keys alive. A lookup in a source or a message has the keys that it tries.
type Keeper = lookup(tries: Text) | keep(pattern: Text) | live_key(id: Text)

fn Keeper.has_context(self) -> Bool { self is :lookup(tries) and tries.ends_with("_*") }

fn Project.kept_by(self, keeper: Keeper) -> List<Line> {
  match keeper {
    :live_key(id) => @lines.filter(line => line.id() == id)
    :keep(pattern) => @lines_found(pattern)
    :lookup(tries) => {
      found = @lines_found(tries)
      if not found.is_empty() { return found }
      hidden = @keys_found(tries.words().map(glob => "*.{glob}").join(" "))
      @lines.filter(line => hidden.has(line.id()) or tries.words().has(line.namespace.text))
    }
  }
}

fn Project.lines_found(self, tries: Str) -> List<Line> {
  found = @keys_found(tries)
  @lines.filter(line => found.has(line.id()))
}

fn Project.reached(self, keepers: [Keeper], is_sure: Bool) -> Set<Text> {
  var live = Set<Text>(), running = Set.of(keepers)
  loop {
    sizes = (live.size, running.size)
    for keeper in running.keys() {
      found = if is_sure and keeper is :lookup(tries) {
        @spelled_out(tries)
      } else {
        @kept_by(keeper)
      }

      messages = Set.of(found.map(line => @message(line)))
      for line in @lines {
        if not messages.has(@message(line)) { continue }
        live.add(line.id())
        for include in line.includes else [] {
          running.add(:lookup(include.tries))
          if not is_sure and keeper.has_context() and found.has(line) {
            running.add(:lookup("{include.tries} {include.tries}_*"))
          }
        }
      }
    }

    if (live.size, running.size) == sizes { return live }
  }
}

// A trusted string is one lookup, and so is the part of an opaque lookup that's known.
fn Project.lookups(self) -> List<Text> {
  var all: List<Text> = @calls.map(call => "{call.tries}")
  if not @trusts_strings { return all }

  shapes = @calls.flat_map(call => call.tries.words().filter(glob => glob is "*" | "*_*"))
  strings = @calls.flat_map(call => call.strings.words().list())
  all.map(tries => tries.words().filter(glob => glob is not "*" | "*_*").join(" "))
    + strings.map(start => shapes.sorted().map(shape => start + shape[1..]).join(" "))
}

fn Project.keepers(self) -> List<Keeper> {
  var all = @lookups().map(tries => Keeper.lookup(tries))
  if @keep is some(keep) { all.push(:keep(keep.text)) }
  all
}

fn visit(tag: Str, rules: [Rule], edit tried: List<Text>) {
  if tried.has(tag) { return }
  tried.push(tag)
  for rule in rules {
    if rule.text.strip_prefix("{tag}=") is some(to) { visit(to, rules, edit tried) }
  }

  if tag.size > 2 { visit(tag[..2], rules, edit tried) }
}

pub fn languages_tried(reader: Tongue, rules: [Rule]) -> List<Text> {
  var tried = List<Text>()
  visit(reader.tag, rules, edit tried)
  for rule in rules {
    if not rule.text.has('=') { visit(rule.text, rules, edit tried) }
  }

  tried
}

pub fn Project.warnings(self) -> Text {
  tried = Tongue.all.flat_map(reader => languages_tried(reader, @rules))
  var lines = List<Text>()
  if @calls.all(call => call.tries == "") { lines.push("nothing calls t") }
  for rule in @rules {
    if rule.text.cut('=') is (from, some(_)) and not tried.has(from) {
      lines.push("--fallback {rule.text}: no language with a catalog tries {from}")
    }
  }

  if @keep is some(keep) and @keys_found(keep.text).is_empty() {
    lines.push("--keep {keep.text}: no key matches it")
  }

  lines.map(line => "keysweep: warning: {line}\n").join("")
}

// A key that's nested in one language's file and flat in another's is one key, with the names of
// both.
fn Project.keys_found(self, tries: Str) -> Set<Text> {
  Set.of(@lines.filter(line => line.is_found_by(tries)).map(line => line.id()))
}

fn Project.misses(self, reader: Tongue, live: Set<Text>) -> List<Text> {
  chain = languages_tried(reader, @rules)
  texts = @lines.filter(line => line.includes is not none and chain.has(line.tongue.tag))
  translated = Set.of(texts.map(line => line.id()))
  var running = List<(Text, Text)>()
  for at, call in @calls {
    if call.tries != "" { running.push(("app.js:{at + 1}", call.tries)) }
  }

  for id in live {
    own = texts.filter(line => line.id() == id)
    shown = chain.first_where(tag => own.any(line => line.tongue.tag == tag)) else continue
    for line in own.filter(text => text.tongue.tag == shown) {
      for include in line.includes else [] { running.push(("message {id}", include.tries)) }
    }
  }

  Set.of(running)
    .keys()
    .filter(((_, tries)) => not @keys_found(tries).has_any(translated))
    .map(((site, tries)) => "{tries} in {reader.tag} ({site})")
}

// Each list is sorted. A miss reads like "save save_* in gl (app.js:1)".
pub data Findings {
  used: List<Text>,
  possibly_used: List<Text>,
  unused: List<Text>,
  missing: List<Text>,
}

pub fn Project.findings(self) -> Findings {
  used = @reached(
    @calls.filter(call => not call.tries.words().has("*")).map(call => Keeper.lookup(call.tries)),
    is_sure: true,
  )
  live = @reached(@keepers(), is_sure: false)
  Findings {
    used: used.keys().sorted(),
    possibly_used: live.difference(used).keys().sorted(),
    unused: Set.of(@lines.map(line => line.id())).difference(live).keys().sorted(),
    missing: Tongue.all.flat_map(reader => @misses(reader, live)).sorted(),
  }
}

// Whether that lookup alone keeps the key alive.
pub fn Project.explains(self, tries: Text, key: Text) -> Bool {
  @reached([:lookup(tries)], is_sure: false).has(key)
}

// Each key that's spared, with the place of the first string that spares it.
pub fn Project.spared(self) -> Map<Text, Text> {
  unused = @findings().unused
  var spared = Map<Text, Text>()
  for at, call in @calls {
    named = @named_by(call.strings).map(line => Keeper.live_key(line.id()))
    for id in @reached(named, is_sure: false) {
      if unused.has(id) and not spared.has(id) { spared[id] = "app.js:{at + 1}" }
    }
  }

  spared
}

// The unused keys that aren't spared, and either match no pattern or are needed by one that
// doesn't.
pub fn Project.left(self, only: [Only]) -> List<Text> {
  if only.is_empty() { return [] }
  (matched, spared) = (@matched(only), @spared())
  unspared = @findings().unused.filter(id => not spared.has(id))
  others = unspared.filter(id => not matched.has(id))
  needed = @reached(others.map(id => Keeper.live_key(id)), is_sure: false)
  unspared.filter(id => needed.has(id))
}

fn Project.matched(self, only: [Only]) -> Set<Text> {
  @keys_found(only.map(one => one.text).join(" "))
}

pub fn Project.warnings_of(self, only: [Only]) -> Text {
  Set.of(only)
    .keys()
    .filter(one => @matched([one]).is_empty())
    .map(one => "keysweep: warning: --only {one.text}: no key matches it\n")
    .join("")
}

// Each file that loses keys, with those keys. Both are sorted.
pub fn Project.losses(self, deleted: [Text]) -> List<(Text, List<Text>)> {
  @lines
    .filter(line => deleted.has(line.id()))
    .group_by(line => file_name(line.tongue, line.namespace))
    .map((file, lines) => ("{file}", Set.of(lines.map(line => line.id())).keys().sorted()))
    .sorted()
}

pub fn Project.without(self, deleted: [Text]) -> Project {
  Project { ..self, lines: @lines.filter(line => not deleted.has(line.id())) }
}
