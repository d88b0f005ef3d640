// Groups keys into messages, as the reports list them.
import ./index { Index }

// One key, or all the variants of a plural.
pub data Message { name: Text, keys: List<Text> = [], languages: List<Text> = [] }

pub spec fn keys_in(listed: [Message]) -> [Text] { listed.flat_map(message => message.keys) }

// The messages are sorted by name.
pub fn group(all: Index, ids: [Text]) -> List<Message> {
  claim every id: Text { keys_in(result).count_of(id) == ids.count_of(id) }

  var by_name = Map<Text, Message>()
  for at, id in ids {
    invariant every other: Text {
      by_name.values().sum(message => message.keys.count_of(other)) == ids[..at].count_of(other)
    }

    key = all.key(id)
    edit message = by_name.get_or_insert(key.message, Message { name: key.message })
    message.keys.push(id)
    for translation in key.translations { message.languages.push_unique(translation.language) }
    message.languages.sort()
  }

  sorted = by_name.values().sorted_by(message => message.name[..])
  prove every id: Text { keys_in(sorted).count_of(id) == ids.count_of(id) } by {
    counts_add_up(sorted, id)
    prove sorted.sum(message => message.keys.count_of(id))
      == by_name.values().sum(message => message.keys.count_of(id))
  }

  sorted
}

proof fn counts_add_up(listed: [Message], id: Text) {
  claim keys_in(listed).count_of(id) == listed.sum(message => message.keys.count_of(id))
}
