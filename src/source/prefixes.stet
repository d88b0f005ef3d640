// Finds the key prefixes that a file sets up, as `useTranslation("app", { keyPrefix: "form" })`
// does.
import /src/pattern { Pattern, Query }
import ./callee
import ./expression
import ./sums
import ./tokens { Token }

pub fn find(code: [Token]) -> List<Pattern> {
  var found = Set<Pattern>()
  tokens.each_level(code, level => {
    for at in 0..level.size {
      if prefix_code(level, at) is some(prefix) { found.extend(values_of(prefix)) }
    }
  })

  found.keys()
}

// If a semicolon is left out, the code runs on into the next statement.
fn values_of(prefix: [Token]) -> List<Pattern> {
  values = expression.values(prefix)
  if values.has(pattern.anything()) { return values }
  values + expression.values(sums.before_next_line(prefix) else return values)
}

fn prefix_code(level: [Token], at: Int) -> [Token]? {
  option(level[at], level[at + 1..])
    else argument(level, at, ["getFixedT"], 2)
    else argument(level, at, ["useTranslations", "getTranslations"], 0)
}

// Code that's empty has an unknown value.
fn option(label: Token, after: [Token]) -> [Token]? {
  if label.kind is :attribute("keyPrefix", value) { return value }
  if label.kind is not :name("keyPrefix") | :string([:text("keyPrefix")]) { return none }
  match after.first()?.kind {
    some(:symbol(":" | "=" | "??=" | "||=")) =>
      after[1..after.find_where(token => token.kind is :symbol("," | ";")) else after.size]
    none | some(:symbol(",")) if label.kind is :name(_) => after[..0]  // As in `{ keyPrefix }`.
    else => none
  }
}

fn argument(level: [Token], at: Int, functions: [Text], position: Int) -> [Token]? {
  from level

  for index, code in try callee.arguments_at(level, at, functions) {
    if index == position or callee.is_spread(code) { return code }
  }

  none
}

// Which of a file's lookups has which prefix isn't followed, so each may have any, or none.
pub fn apply(prefixes: [Pattern], query: Query) -> Query {
  query + prefixes.flat_map(prefix => query.map(key => prefix.then(pattern.literal(".")).then(key)))
}
