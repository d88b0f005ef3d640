// Finds the key prefixes that a file sets up, as `useTranslation("app", { keyPrefix: "form" })`
// does.
import /src/pattern { Pattern, Query }
import ./expression
import ./tokens { Token }

pub fn find(code: [Token]) -> List<Pattern> {
  var found = Set<Pattern>()
  tokens.each_level(code, level => {
    for at in 0..level.size {
      if prefix_code(level[at..]) is some(prefix) { found.extend(expression.values(prefix)) }
    }
  })

  found.keys()
}

fn prefix_code(code: [Token]) -> [Token]? {
  match code[0].kind {
    :attribute("keyPrefix", value) => value
    :name("keyPrefix") => match code[1..] {
      [next, ..] if next.is_symbol(":") => expression.split(code[2..], ",")[0]
      [next, ..] if not next.is_symbol(",") => none
      else => code[..1]  // The shorthand `{ keyPrefix }`.
    }
    :name("getFixedT") => argument(code, 2)
    :name("useTranslations" | "getTranslations") => argument(code, 0)
    else => none
  }
}

fn argument(call: [Token], position: Int) -> [Token]? {
  :group(:round, inner) = (try call.get(1)).kind else return none
  arguments = expression.items(inner)
  if position < arguments.size { arguments[position] } else { none }
}

// Which of a file's lookups has which prefix isn't followed, so each may have any, or none.
pub fn apply(prefixes: [Pattern], query: Query) -> Query {
  query + prefixes.flat_map(prefix => query.map(key => prefix.then(pattern.literal(".")).then(key)))
}
