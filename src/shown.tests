// Reads both forms of the report back, to compare them with the model's findings.
import json { Json }
import ./model { Findings }

pub data ShownLookup is Json { keys: List<Text>, at: Text }
pub data ShownKey is Json { key: Text, kept_by: ShownLookup? }
pub data ShownMiss is Json { lookup: ShownLookup, languages: List<Text> }

pub data ShownReport is Json {
  used: List<ShownKey>,
  possibly_used: List<ShownKey>,
  unused: List<ShownKey>,
  missing: List<ShownMiss>,
}

pub fn ShownReport.findings(self) -> Findings {
  Findings {
    used: @used.map(item => item.key).sorted(),
    possibly_used: @possibly_used.map(item => item.key).sorted(),
    unused: @unused.map(item => item.key).sorted(),
    missing: @missing
      .flat_map(
        miss => miss.languages.map(
          tag => "{miss.lookup.keys.join(" ")} in {tag} ({miss.lookup.at})"
        )
      )
      .sorted(),
  }
}

// The two columns of each row below the title.
fn rows(stdout: Str, title: Str) -> List<(Text, Text)> {
  section = stdout.split_text("\n\n").first_where(part => part.starts_with(title)) else return []
  section.lines()[1..].map(line => {
    (name, details) = line.trim().cut_text("  ")
    ("{name}", "{(details else "").trim()}")
  })
}

pub fn keys_under(stdout: Str, title: Str) -> List<Text> {
  rows(stdout, title)
    .flat_map(((label, _)) => {
      (stem, endings) = label.trim_suffix("}").cut('{')
      (endings else "").split(',').map(ending => "{stem}{ending}")
    })
    .sorted()
}

pub fn findings_in(stdout: Str) -> Findings {
  Findings {
    used: keys_under(stdout, "Used"),
    possibly_used: keys_under(stdout, "Possibly used"),
    unused: keys_under(stdout, "Unused"),
    missing: rows(stdout, "Missing")
      .flat_map(((keys, details)) => {
        (tags, site) = details.trim_prefix("in ").cut('(')
        tags.replace("every language", "en, es, gl, pt, pt-BR")
          .split(',')
          .map(tag => "{keys.replace(" | ", " ")} in {tag.trim()} ({site else ""}")
      })
      .sorted(),
  }
}

pub data ShownFile is Json { file: Text, keys: List<Text> }

pub data ShownDeletion is Json {
  spared: List<ShownKey>,
  deleted: List<ShownFile>,
  left: List<ShownKey>?,
}
