import ./sketch { sketch }

expect sketch(bindings(`a { b: "// v-bind(x)" v-bind(f(')', g(1))) v-bind('c.d') }`, 0))
  == `{f («)» , g (…))} {c . d}`
