fn found(message: Str) -> Text {
  find(message).map(query => pattern.query_text(query)).join(", ")
}

expect found("Welcome to $t(app.name), $t( 'common:you' )!") == "app.name, common:you"
expect found(`$t(girls, {"count": {{girls}} }) and $t(boys)`) == "girls, boys"
expect found(`$t(errors.{{code, lowercase}}.title)`) == "errors.*.title"
expect found(`$t(friend, {"context": "{{gender}}"})`) == "friend | friend_*"
expect found("$t(units.$t(unit))") == "units.*, unit"
expect found("$t(cut") == "cut"

expect found("See @:help.title. Or @.upper:faq, @:(a b)") == "help.title, faq, a b"
expect found(`@:{'app.name'}s and @:{target}`) == "app.name, *"
expect found("@:app.name。") == "app.name | app.name。"
expect found("Pay $5 to ann@example.com or @ann: thanks @:") == ""

test "any text can be searched" (before: Text, after: Text) {
  expect found("$t(a) {before}{each("$t(", "@:", "")}{after}").starts_with("a")
}
