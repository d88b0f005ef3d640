// Compares the whole check with a model that runs every lookup, as an app would.
import ./pattern

table Name  | text: Str   | message: Str {
  apple     | "a.x"       | "a.x"
  apricot   | "a.y"       | "a.y"
  berry     | "b.x"       | "b.x"
  cat_one   | "cat_one"   | "cat"
  cat_other | "cat_other" | "cat"
}

// `values` has all that the lookup could ask for and find.
table Ask | written: Str | in_message: Str | values: Str {
  apple   | "a.x"        | "$t(a.x)"       | "a.x"
  berry   | "b.x"        | "@:b.x"         | "b.x"
  cat     | "cat"        | "$t(cat)"       | "cat"
  starts  | "a.*"        | `$t(a.{{n}})`   | "a.x a.y"
  ends    | "*.x"        | `$t({{n}}.x)`   | "a.x b.x"
  typo    | "z"          | "$t(z)"         | ""
}

table Tongue | tag: Str | chain: Str {
  english    | "en"     | "en"
  german     | "de"     | "de en"
  swiss      | "de-CH"  | "de-CH de en"
}

type Asks = List<Ask> where it.size <= 2
data Line { tongue: Tongue, name: Name, includes: Asks }

fn Ask.finds(self, line: Line) -> Bool { @values.words().has(line.name.message) }

fn reached(lines: [Line], asks: [Ask], follows: fn(Ask) -> Bool) -> Set<Text> {
  var live = Set<Text>()
  for _ in Name.all {
    running = asks + lines.filter(line => live.has(line.name.text)).flat_map(line => line.includes)
    for line in lines {
      if running.any(ask => follows(ask) and ask.finds(line)) { live.add(line.name.text) }
    }
  }

  live
}

fn expected_misses(lines: [Line], asks: [Ask], live: Set<Text>) -> Set<Text> {
  var misses = Set<Text>()
  for reader in Tongue.all {
    chain = reader.chain.words().list()
    var running: List<(Text, Ask)> = asks.map(ask => ("a.js:1", ask))
    for key in live {
      texts = lines.filter(line => line.name.text == key)
      shown = chain.first_where(tag => texts.any(line => line.tongue.tag == tag)) else continue
      for line in texts.filter(text => text.tongue.tag == shown) {
        running.append(line.includes.map(ask => ("message {key}", ask)))
      }
    }

    for (site, ask) in running {
      if not lines.any(line => ask.finds(line) and chain.has(line.tongue.tag)) {
        misses.add("{site} {ask.written} {reader.tag}")
      }
    }
  }

  misses
}

fn keys_of(listed: [Message]) -> List<Text> { listed.flat_map(message => message.keys).sorted() }

test "the report matches a model" (generated: List<Line>, asks: Asks) {
  // This line makes sure that cat is a real plural.
  lines = generated + [Line { tongue: :swiss, name: :cat_other, includes: [] }]
  report = check(
    Project(
      languages: ["de", "de-CH", "en"],
      fallbacks: [language.Fallback { from: none, to: "en" }],
      entries: lines.map(line => Entry {
        origin: catalog.Origin { language: line.tongue.tag },
        path: line.name.text,
        text: line.includes.map(ask => ask.in_message).join(" "),
      }),
      lookups: asks.map(ask => Lookup {
        query: [pattern.parse(ask.written)],
        site: :source("a.js", 1),
      }),
    )
  )

  all = Set.of(lines.map(line => "{line.name.text}"))
  certain = reached(lines, asks, ask => not ask.written.has('*'))
  live = reached(lines, asks, _ => true)
  expect keys_of(report.used) == certain.keys().sorted()
  expect keys_of(report.possibly_used.map(item => item.message))
    == live.difference(certain).keys().sorted()
  expect keys_of(report.unused) == all.difference(live).keys().sorted()

  misses = report.missing.flat_map(
    miss => miss.languages.map(
      tag => "{miss.lookup.site.text()} {pattern.query_text(miss.lookup.query)} {tag}"
    )
  )
  expect Set.of(misses) == expected_misses(lines, asks, live)
}
