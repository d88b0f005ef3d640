fn tried(key: Str) -> Text { pattern.query_text(with_dotted([pattern.parse(key)])) }

expect tried("app:a.*") == "app:a.*"
expect tried("*:a[*]:b") == "*:a[*]:b | *:a.*.b"
expect tried("['a.b'].c") == "['a.b'].c | a.b.c"
expect tried("[*]") == "[*] | *"
expect tried("Error: not found: *") == "Error: not found: *"
