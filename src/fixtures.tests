// Helpers that the tests of several modules share.
import ./catalog
import ./source/calls
import ./source/placed { PlacedQuery }
import ./source/tokens { Token }

// Drawn numbers, each of which picks one of some choices.
pub type Picks = List<u16> where it.size <= 5

pub fn pick(choices: [Text], number: Int) -> Text { choices[number % choices.size] }

// Takes each file's name and contents.
pub fn entries_of(files: [(Str, Str)]) -> List<catalog.Entry> {
  files.flat_map(((name, contents)) => {
    catalog.parse(catalog.origin_of(name) else panic("the test names a language"), contents)
  })
}

pub fn placed_lookups(
  code: [Token],
  functions: [Text],
  attributes: [Text] = [],
) -> List<PlacedQuery> {
  calls.lookups(code, calls.find(code, calls.Options { functions, attributes }))
}
