// Writes a report for people to read.
import printf
import ./deletion { Deletion }
import ./lookup { Lookup }
import ./messages { Message }
import ./missing { Missing }
import ./pattern
import ./report { Report }

// Keys may be whole sentences, and one of those shouldn't push every other line's details away.
const max_column_width = 48

pub fn text(found: Report, lists_used: Bool, deleting: Deletion?) -> Text {
  possibly_used = found.possibly_used.map(item => through_row(item.message, item.kept_by))
  misses = found.missing.map(miss => missing_row(miss, found.languages))
  (if lists_used { section("Used:", found.used.map(message_row)) } else { "" })
    + section("Possibly used:", possibly_used)
    + section("Unused, so they look safe to delete:", found.unused.map(message_row))
    + section("Missing, so these lookups would find nothing:", misses)
    + section(opaque_title(found), found.opaque.map(call => (asked_for(call), call.site.text())))
    + match deleting {
      some(done) => deletion_sections(done) + summary(found) + deletion_summary(done)
      none => summary(found)
    }
}

fn deletion_sections(done: Deletion) -> Text {
  files = done.edits.map(change => (change.name(), change.keys.size.with_noun("key", "keys")))
  spared = done.selected.spared.map(item => through_row(item.message, item.spared_by))
  section("Spared, since the sources name them:", spared) + section("Deletions by file:", files)
}

fn opaque_title(found: Report) -> Str {
  if found.trusts_strings {
    "Lookups that were trusted to ask only for strings in the sources:"
  } else {
    "Lookups that could ask for almost any key (see --trust-strings):"
  }
}

fn section(title: Str, rows: [(Text, Text)]) -> Text {
  longest = rows.map(row => row.0.char_count()).max() else return ""
  var output = "{title}\n"
  for (name, details) in rows {
    line = "  {name.pad_end(min(longest, max_column_width))}  {details}"
    output.add("{printf.replace_control_chars(line.trim_end())}\n")
  }

  output + "\n"
}

fn message_row(message: Message) -> (Text, Text) { (label(message), message.languages.join(", ")) }

// A plural is written as a shell would expand it, as in item{_one,_other}.
fn label(message: Message) -> Text {
  if message.keys is [only] { return only }
  "{message.name}\{{message.keys.map(key => key.trim_prefix(message.name)).join(",")}}"
}

fn through_row(message: Message, cause: Lookup) -> (Text, Text) {
  (label(message), "through {asked_for(cause)} ({cause.site.text()})")
}

fn missing_row(miss: Missing, all_languages: [Text]) -> (Text, Text) {
  languages = if miss.languages == all_languages {
    "every language"
  } else {
    miss.languages.join(", ")
  }

  (asked_for(miss.lookup), "in {languages} ({miss.lookup.site.text()})")
}

fn asked_for(call: Lookup) -> Text {
  keys = pattern.query_text(call.query)
  if keys.is_empty() { `""` } else { keys }
}

expect asked_for(Lookup { query: [pattern.literal("")], site: :option }) == `""`

fn summary(found: Report) -> Text {
  used = found.used.sum(message => message.keys.size)
  possibly_used = found.possibly_used.sum(item => item.message.keys.size)
  unused = found.unused.sum(message => message.keys.size)
  keys = (used + possibly_used + unused).with_noun("key", "keys")
  languages = found.languages.size.with_noun("language", "languages")
  misses = found.missing.size.with_noun("lookup", "lookups")
  "{keys} in {languages}: {used.with_commas()} used, {possibly_used.with_commas()} possibly used, "
    + "{unused.with_commas()} unused. {misses} missing.\n"
}

fn deletion_summary(done: Deletion) -> Text {
  keys = done.selected.deletable.size.with_noun("key", "keys")
  files = done.edits.size.with_noun("file", "files")
  spared = done.selected.spared.sum(item => item.message.keys.size).with_commas()
  left = done.selected.left.map(listed => listed.sum(message => message.keys.size).with_commas())
  match (done.is_dry_run, left) {
    (true, none) => "Would delete {keys} from {files}, and spare {spared}.\n"
    (true, some(count)) => "Would delete {keys} from {files}, spare {spared}, and leave {count}.\n"
    (false, none) => "Deleted {keys} from {files}, and spared {spared}.\n"
    (false, some(count)) => "Deleted {keys} from {files}, spared {spared}, and left {count}.\n"
  }
}
