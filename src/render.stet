// Writes a report for people to read.
import printf
import ./lookup { Lookup }
import ./pattern
import ./report { Message, Report }

// Keys may be whole sentences, and one of those shouldn't push every other line's details away.
const max_column_width = 48

pub fn text(found: Report, lists_used: Bool) -> Text {
  var sections = List<Text>()
  if lists_used { sections.push(section("Used:", found.used.map(message_row))) }
  sections.push(
    section(
      "Possibly used:",
      found.possibly_used.map(item => (label(item.message), "through {describe(item.kept_by)}")),
    )
  )
  sections.push(section("Unused, so they look safe to delete:", found.unused.map(message_row)))
  sections.push(section("Missing, so these lookups would find nothing:", found.missing.map(miss => {
    languages = if miss.languages == found.languages {
      "every language"
    } else {
      miss.languages.join(", ")
    }

    (pattern.query_text(miss.lookup.query), "in {languages} ({miss.lookup.site.text()})")
  })))

  sections.push(
    section(
      opaque_title(found),
      found.opaque.map(call => (pattern.query_text(call.query), call.site.text())),
    )
  )
  sections.join("") + summary(found)
}

fn opaque_title(found: Report) -> Str {
  if found.trusts_strings {
    "Lookups that were trusted to ask only for strings in the sources:"
  } else {
    "Lookups that could ask for almost any key (see --trust-strings):"
  }
}

fn section(title: Str, rows: [(Text, Text)]) -> Text {
  longest = rows.map(row => row.0.char_count()).max() else return ""
  var output = "{title}\n"
  for (name, details) in rows {
    line = "  {name.pad_end(min(longest, max_column_width))}  {details}"
    output.add("{printf.replace_control_chars(line.trim_end())}\n")
  }

  output + "\n"
}

fn message_row(message: Message) -> (Text, Text) { (label(message), message.languages.join(", ")) }

// A plural is written as a shell would expand it, as in item{_one,_other}.
fn label(message: Message) -> Text {
  if message.keys is [only] { return only }
  "{message.name}\{{message.keys.map(key => key.trim_prefix(message.name)).join(",")}}"
}

fn describe(call: Lookup) -> Text { "{pattern.query_text(call.query)} ({call.site.text()})" }

fn summary(found: Report) -> Text {
  used = found.used.sum(message => message.keys.size)
  possibly_used = found.possibly_used.sum(item => item.message.keys.size)
  unused = found.unused.sum(message => message.keys.size)
  keys = (used + possibly_used + unused).with_noun("key", "keys")
  languages = found.languages.size.with_noun("language", "languages")
  missing = found.missing.size.with_noun("lookup", "lookups")
  "{keys} in {languages}: {used.with_commas()} used, {possibly_used.with_commas()} possibly used, "
    + "{unused.with_commas()} unused. {missing} missing.\n"
}
