// Tests what's taken for a lookup function.
import ./searching { can_ask, expect_found, ways_to_call }

test "a lookup function that's mapped is found however it's written" {
  (owner, function, arguments) =
    each(("keys", "map", "□"), ("keys", "flatMap", "□, self"), ("Array", "from", "keys, □"))
  for call in ways_to_call.filter(way => way.contains("lib") and not way.starts_with("f")) {
    code = call.replace("f", function).replace("lib", owner).replace("□", arguments)
    for value in ["t", "use().t", "i18n['t']", "t as F", "(t ?? echo)", "i18n.t.bind(i18n)"] {
      expect can_ask(:typescript, code.replace("□", value), "k")
    }

    for other in ["t => t", "a => a.t", "row(t)", "t.name", "row.bind(t)"] {
      expect_found(:typescript, "{code.replace("□", other)}; ▸t('k')")
    }
  }
}
