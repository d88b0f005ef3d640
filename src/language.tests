import ./model

expect parse_tag("pt_br") == "pt-BR"
expect parse_tag("ZH-hant-tw") == "zh-Hant-TW"
expect parse_tag("es-419") == "es-419"

test "other names aren't tags" {
  expect parse_tag(each("", "common", "e", "en-", "en-é", "12")) is none
}

fn chain_text(language: Str, rules: Str) -> Text {
  fallbacks = rules.words().map(rule => parse_fallback(rule) else panic("the test's rule is valid"))
  chain(language, fallbacks).join(" ")
}

expect chain_text("de", "") == "de"
expect chain_text("zh-Hant-TW", "en") == "zh-Hant-TW zh-Hant zh en"
expect chain_text("pt-BR", "en pt-BR=pt-PT pt=es") == "pt-BR pt-PT pt es en"
expect chain_text("gl", "gl=pt gl=es fr=it en-US") == "gl pt es en-US en"
expect chain_text("nb", "nb=nn nn=nb en") == "nb nn en"
expect chain_text("de", "fr en") == "de fr en"

test "languages are tried in the model's order" (reader: model.Tongue, rules: List<model.Rule>) {
  expect chain_text(reader.tag, rules.map(rule => rule.text).join(" "))
    == model.languages_tried(reader, rules).join(" ")
}
