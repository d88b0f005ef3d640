// Tests where a string that seems to call a lookup function is noticed.
import /src/fixtures { Picks, pick }
import /src/sources
import /src/surroundings { tsx }
import ./calls

fn quoted_calls_in(code: Str) -> List<Text> {
  wanted = sources.Wanted { calls: calls.Options { functions: ["t", "tr"] } }

  sources.search("", :javascript, code, wanted).quoted_calls.map(site => site.text())
}

test "a call in a string is noticed at any depth, except in a lookup's arguments" (
  wrappers: Picks,
) {
  var code = "□"
  for number in wrappers { code = pick(tsx.wrappers, number).replace("□", "({code})") }
  (quiet, calling) = (code.replace("□", `"tr(x)"`), code.replace("□", `"tr('x')"`))
  expect quoted_calls_in(calling).size == quoted_calls_in(quiet).size + 1
  expect quoted_calls_in("t('k', {calling})") == []
}

expect quoted_calls_in("f([\n`t('a')`],\n`t('b') t('c')`)") == [":2", ":3"]
expect quoted_calls_in("`t($\{a}'b') t$\{c}('d')`") == []
