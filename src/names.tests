// With only two letters, runs are often shared and repeated.
type Letter = a | b
type Word = List<Letter> where it.size <= 6

fn spell(word: [Letter]) -> Text { word.map(letter => letter.name).join("") }

test "the matches are those of trying every name, in order" (
  others: List<(Word, Word)>,
  head: Word,
  gap: Word,
  tail: Word,
) {
  wanted = Pattern { head: spell(head), tails: [spell(tail)] }
  all = others.map(((start, end)) => spell(start + end)) + [spell(head + gap + tail)]
  expect Names(all).matching(wanted) == all.filter(name => wanted.matches(name))
}
