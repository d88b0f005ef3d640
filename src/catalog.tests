import json

expect origin_of("pt_BR.json") == Origin { language: "pt-BR" }
expect origin_of("en/admin/users.json") == Origin { language: "en", namespace: "admin/users" }
expect origin_of("common.json") is none

fn listed(contents: Str) -> Text {
  entries = parse(Origin { language: "en" }, contents)
  entries.map(entry => "{entry.key()}={entry.text else "?"}").join(" ")
}

expect listed(`{"a": {"b": "x", "c.d": "y"}, "e": {}}`) == "a.b=x a.c.d=y"
expect listed(`{"days": ["Mo", {"long": "Tuesday"}]}`) == "days.0=Mo days.1.long=Tuesday"
expect listed(`{"n": 1.50, "b": true, "todo": null}`) == "n=1.50 b=true todo=?"
expect listed(`{"a": "x", "a": "y"}`) == "a=x a=y"

test "a catalog has to be a whole JSON object" {
  deep = `{"a":`.repeat(200) + "1" + "}".repeat(200)
  expect listed(each("", `["a"]`, `{"a": "x"`)) fails json.Error { .. }
  expect listed(deep) fails json.Error { .. }
}
