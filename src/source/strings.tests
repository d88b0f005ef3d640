import ./javascript

fn js(source: Str) -> Text {
  find(javascript.read(source)).map(call => pattern.query_text(call.query)).sorted().join(", ")
}

expect js(`const tabs = [{label: 'a'}, {label: on ? 'b' : 'c'}]  // 'd'`) == "a, b, c"
expect js("let k = 'a.' + x + '.b'\nshow(k)\nlet start = 'c.'\nshow(start + y)") == "a.*.b, c.*"
expect js(`<Tab label="a">{x + '.' + y}</Tab>`) == "a"
